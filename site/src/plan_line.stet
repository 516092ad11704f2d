// One line of a plan, and the cutoff if that's next to it.
import icons { Icon }
import locale
import ../../share/cutoff { Line, Verdict }
import ../../share/days { Days, figure, in_words }
import ../../share/item { Estimate }
import ../../share/outcome { Outcome }
import ../../share/specialty { Specialty }
import ./prerequisite_names { Prerequisite, PrerequisiteNames, prerequisites_at }
import ./specialty_label { SpecialtyLabel }

// All that a row draws. The cutoff is part of a row, since a sortable list has nothing but rows.
pub data PlanRow {
  key id: Text,
  rank: Int,
  line: Line,
  prerequisites: List<Prerequisite>,
  cutoff_above: Text?,
  cutoff_below: Text?,
}

pub fn rows_of(shown: Outcome) -> List<PlanRow> {
  (above, reason) = (shown.lines_above_cutoff(), cutoff_reason(shown))
  List.filled_by(shown.lines.size, i => PlanRow {
    id: shown.lines[i].item.id,
    rank: i + 1,
    line: shown.lines[i],
    prerequisites: prerequisites_at(shown, i),
    cutoff_above: if above == 0 and i == 0 { reason } else { none },
    cutoff_below: if above == i + 1 { reason } else { none },
  })
}

pub fn cutoff_reason(shown: Outcome) -> Text {
  names = shown.ran_out()
  if names.size > 3 { return "{names[0]} and {names.size - 1} others ran out" }
  if not names.is_empty() { return "{locale.list(names)} ran out" }
  if shown.has_blocked_work() { return "Some work is waiting or on hold" }
  if shown.taken_count() == 0 {
    "Nothing is estimated yet"
  } else {
    "Everything that's estimated fits"
  }
}

// `children` has the row's buttons. A committed sprint leaves out `is_owner`, since nothing in it
// can be moved.
pub view PlanLine(
  row: PlanRow,
  specialties: List<Specialty>,
  is_owner: Bool = false,
  on.move_above: Text,
  children: view(),
) {
  live wording = row.line.item.wording
  live verdict = row.line.verdict

  if row.cutoff_above is some(reason) { <Cutoff reason={reason} class="above"/> }
  <div class="line" class.taken={@verdict is :taken}>
    <span class="rank">"{row.rank}"</span>
    <div class="about">
      <h3>{@wording.title}</h3>
      if not @wording.notes.is_blank() { <p class="notes">{@wording.notes}</p> }
      <Needs estimate={row.line.item.estimate} specialties={specialties}/>
      <PrerequisiteNames
        listed={row.prerequisites}
        is_owner={is_owner}
        on.move_above={on.move_above(value)}
      />
      if row.line.item.hold is some(reason) { <p class="hold">"On hold: {reason}"</p> }
    </div>
    <VerdictBadges verdict={@verdict} specialties={specialties}/>
    <div class="buttons">children()</div>
  </div>
  if row.cutoff_below is some(reason) { <Cutoff reason={reason} class="below"/> }
}

view Needs(estimate: Estimate, specialties: List<Specialty>) {
  <p class="needs">
    for one in specialties {
      amount = estimate.get(one.id) else continue
      <span>
        <SpecialtyLabel specialties={specialties} id={one.id}/> " " <b>{figure(amount)}</b>
      </span>
    }
  </p>
}

view VerdictBadges(verdict: Verdict, specialties: List<Specialty>) {
  <div class="verdict">
    match verdict {
      :taken => <span class="badge success"><Icon name={icons.check}/>"Taken"</span>
      :on_hold => <span class="badge"><Icon name={icons.pause}/>"On hold"</span>
      :unestimated => <span class="badge warning">"Not estimated"</span>
      :skipped(shortfalls) => <Shortfalls shortfalls={shortfalls} specialties={specialties}/>
      :waiting(shortfalls) => {
        <span class="badge warning"><Icon name={icons.hourglass}/>"Waiting"</span>
        <Shortfalls shortfalls={shortfalls} specialties={specialties}/>
      }
    }
  </div>
}

view Shortfalls(shortfalls: Map<Text, Days>, specialties: List<Specialty>) {
  for one in specialties {
    short = shortfalls.get(one.id) else continue
    <span class="badge danger">"{one.name} short by {in_words(short)}"</span>
  }
}

view Cutoff(reason: Str, ...p) {
  // A press here mustn't pick up the row.
  <p class="cutoff" on.pointerdown={event.stop_propagation()} ...>
    <Icon name={icons.scissors}/>
    <strong>"The sprint ends here"</strong>
    <span>{reason}</span>
  </p>
}
