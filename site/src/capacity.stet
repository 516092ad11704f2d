// How much of each specialty's days a plan uses.
import ../../share/cutoff { Line, need }
import ../../share/days { Days, figure, in_words }
import ../../share/outcome { Outcome }
import ./specialty_label { SpecialtyLabel, color_of }

pub view Capacity(shown: Outcome, children: view()) {
  <div class="card stack">
    <hgroup>
      <h2>"Days by specialty"</h2>
      <p class="total">
        "{figure(shown.total_planned())} of {in_words(shown.total_available())} planned"
      </p>
    </hgroup>
    for one in shown.specialties { <Meter shown={shown} id={one.id}/> }
    children()
  </div>
}

view Meter(shown: Outcome, id: Text) {
  live available = shown.available_days(id)
  live planned = shown.planned_days(id)
  live held_back = shown.held_back_by(id)
  live givers =
    shown.contributions.filter(it => it.specialty_id == id).map(it => "{it.name} {figure(it.days)}")

  <div class="meter">
    <p>
      <strong><SpecialtyLabel specialties={shown.specialties} id={id}/></strong>
      <span class="usage">"{figure(@planned)} of {in_words(@available)}"</span>
    </p>
    <Bar shown={shown} id={id} available={@available} planned={@planned}/>
    <p>
      <small class="givers">
        if @givers.is_empty() { "Nobody" } else { {@givers.join(", ")} }
      </small>
      <small class="left">"{figure(@available - @planned)} left"</small>
    </p>
    if @held_back > 0 {
      <small class="ran-out">
        "Ran out, and holds back {@held_back.with_noun("item", "items")}"
      </small>
    }
  </div>
}

// The used part is painted in one piece, since a block may be narrower than a pixel. Each item
// that's taken has a block over that, as wide as its share of the days.
view Bar(shown: Outcome, id: Text, available: Days, planned: Days) {
  <div class="bar color-{color_of(shown.specialties, id)}" aria-hidden="true">
    if planned > 0 {
      <div class="used" style.width="{percent(planned, available)}%"></div>
    }
    for block in blocks_of(shown.lines, id) {
      <span
        style.inset-inline-start="{percent(block.start, available)}%"
        style.width="{percent(block.amount, available)}%"
        data-tip="{block.title}: {in_words(block.amount)}"
      ></span>
    }
  </div>
}

// Each has its own start, so that rounding their widths can't push the later ones out of place.
data Block { key item_id: Text, title: Text, start: Days, amount: Days }

fn blocks_of(lines: [Line], specialty_id: Str) -> List<Block> {
  var blocks = List<Block>(), start = Days(0)
  for line in lines {
    amount = need(line.item.estimate, specialty_id)
    if line.verdict is :taken and amount > 0 {
      blocks.push(Block { item_id: line.item.id, title: line.item.wording.title, start, amount })
      start += amount
    }
  }

  blocks
}

fn percent(part: Days, whole: Days) -> F64 { (F64(part) * 100.0 / F64(whole)).round_to(2) }
