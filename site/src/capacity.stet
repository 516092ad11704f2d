// How much of each specialty's days a plan uses.
import ../../share/cutoff { need }
import ../../share/days { Days, figure, in_words }
import ../../share/outcome { Outcome }
import ./specialty_label { SpecialtyLabel, color_of }

pub view Capacity(shown: Outcome, children: view()) {
  <div class="card stack">
    <hgroup>
      <h2>"Days by specialty"</h2>
      <p class="total">
        "{figure(shown.total_planned())} of {in_words(shown.total_available())} planned"
      </p>
    </hgroup>
    for one in shown.specialties { <Meter shown={shown} id={one.id}/> }
    children()
  </div>
}

view Meter(shown: Outcome, id: Text) {
  live available = shown.available_days(id)
  live planned = shown.planned_days(id)
  live held_back = shown.held_back_by(id)
  live givers =
    shown.contributions.filter(it => it.specialty_id == id).map(it => "{it.name} {figure(it.days)}")

  <div class="meter">
    <p>
      <strong><SpecialtyLabel specialties={shown.specialties} id={id}/></strong>
      <span class="usage">"{figure(@planned)} of {in_words(@available)}"</span>
    </p>
    <Bar shown={shown} id={id} available={@available}/>
    <p>
      <small class="givers">
        if @givers.is_empty() { "Nobody" } else { {@givers.join(", ")} }
      </small>
      <small class="left">"{figure(@available - @planned)} left"</small>
    </p>
    if @held_back > 0 {
      <small class="ran-out">
        "Ran out, and holds back {@held_back.with_noun("item", "items")}"
      </small>
    }
  </div>
}

// Each item that's taken has a block, as wide as its share of the days.
view Bar(shown: Outcome, id: Text, available: Days) {
  <div class="bar color-{color_of(shown.specialties, id)}" aria-hidden="true">
    for line in shown.lines key line.item.id {
      amount = need(line.item.estimate, id)
      if line.verdict is :taken and amount > 0 {
        <span
          style.width="{(F64(amount) * 100.0 / F64(available)).round_to(2)}%"
          data-tip="{line.item.wording.title}: {in_words(amount)}"
        ></span>
      }
    }
  </div>
}
