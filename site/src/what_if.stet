// Shows what more or fewer days would do to a plan. Nothing here is saved.
import widgets/dialog
import ../../share/cutoff { Line, days_of }
import ../../share/days { Days, figure, in_words }
import ../../share/plan { Plan, available }
import ../../share/specialty { Specialty }
import ./specialty_label { SpecialtyLabel }

pub view WhatIfDialog(current: Plan, on.close) {
  var extra = Map<Text, Int>()
  live real_days = available(current.contributions)
  live tried_days = with_extra(@real_days, @extra)
  live real = cutoff.walk(@real_days, current.items)
  live tried = cutoff.walk(@tried_days, current.items)
  live gained = only_taken_in(@tried, @real)
  live lost = only_taken_in(@real, @tried)

  <dialog.Dialog aria-label="What if?" on.close={on.close()}>
    <hgroup>
      <h2>"What if?"</h2>
      <p>"Try more or fewer days. This doesn't change the plan."</p>
    </hgroup>
    for one in current.specialties {
      <Slider
        specialties={current.specialties}
        shown={one}
        real={days_of(@real_days, one.id)}
        tried={days_of(@tried_days, one.id)}
        extra={@extra.get(one.id) else 0}
        on.slide={@extra[one.id] = value}
      />
    }
    <div class="effect" role="status">
      if @gained.is_empty() and @lost.is_empty() {
        <p class="muted">"The same items would be taken."</p>
      }
      for i, title in @gained key i {
        <p><span class="badge success">"Comes in"</span> " {title}"</p>
      }
      for i, title in @lost key i {
        <p><span class="badge danger">"Drops out"</span> " {title}"</p>
      }
    </div>
    <footer><button on.click={on.close()}>"Close"</button></footer>
  </dialog.Dialog>
}

view Slider(
  specialties: List<Specialty>,
  shown: Specialty,
  real: Days,
  tried: Days,
  extra: Int,
  on.slide: Int,
) {
  <div class="slider">
    <SpecialtyLabel specialties={specialties} id={shown.id}/>
    <input
      type="range"
      min="-20"
      max="20"
      aria-label="Extra {shown.name} days"
      value={extra}
      on.input={on.slide(value)}
    />
    <span class="tried">
      if tried != real { <span class="muted">"{figure(real)} → "</span> }
      {in_words(tried)}
    </span>
  </div>
}

fn with_extra(real: Map<Text, Days>, extra: Map<Text, Int>) -> Map<Text, Days> {
  var tried = copy real
  for id, more in extra { tried[id] = max(0, days_of(real, id) + Days(more)) }
  tried
}

// Both walks are of the same items, so their lines are in the same order.
fn only_taken_in(lines: [Line], others: [Line]) -> List<Text> {
  var titles = List<Text>()
  for i, line in lines {
    if line.verdict is :taken and others[i].verdict is not :taken {
      titles.push(line.item.wording.title)
    }
  }

  titles
}
