// What a plan comes to, once the ranking has been walked.
import ./cutoff { Line, is_right, need, used }
import ./days { Days }
import ./plan { Contribution, Plan, available, given }
import ./specialty { Specialty }
import ./sprint { Sprint }

pub data Outcome {
  sprint: Sprint,
  specialties: List<Specialty>,
  contributions: List<Contribution>,
  lines: List<Line>,
}

pub fn outcome_of(proposed: Plan) -> Outcome {
  claim result.sprint == proposed.sprint and result.specialties == proposed.specialties
  claim result.contributions == proposed.contributions
  claim result.lines.size == proposed.items.size
  claim every i, line in result.lines {
    identical(line.item, proposed.items[i])
      and is_right(available(proposed.contributions), result.lines[..i], line)
  }

  // The chosen items never need more days of a specialty than its people have given.
  claim every id: Text { used(result.lines, id) <= given(result.contributions, id) }

  Plan { sprint: next, specialties, contributions, items, revision: _ } = proposed
  Outcome {
    sprint: next,
    specialties,
    contributions,
    lines: cutoff.walk(available(contributions), items),
  }
}

pub fn Outcome.available_days(self, specialty_id: Str) -> Days {
  claim result.units == given(@contributions, specialty_id)

  cutoff.days_of(available(@contributions), specialty_id)
}

pub fn Outcome.planned_days(self, specialty_id: Str) -> Days {
  claim result.units == used(@lines, specialty_id)

  @lines.sum(line => if line.verdict is :taken {
    need(line.item.estimate, specialty_id)
  } else {
    0
  })
}

pub fn Outcome.is_within_days(self) -> Bool {
  claim result
    == every one in @specialties { used(@lines, one.id) <= given(@contributions, one.id) }

  @specialties.all(one => @planned_days(one.id) <= @available_days(one.id))
}

pub fn Outcome.total_available(self) -> Days { @specialties.sum(one => @available_days(one.id)) }
pub fn Outcome.total_planned(self) -> Days { @specialties.sum(one => @planned_days(one.id)) }
pub fn Outcome.taken_count(self) -> Int { @lines.count(line => line.verdict is :taken) }

// How many lines are above the cutoff, which is drawn after the last item that's taken.
pub fn Outcome.lines_above_cutoff(self) -> Int {
  (@lines.find_last_where(line => line.verdict is :taken) else return 0) + 1
}

// How many skipped items this specialty fell short for.
pub fn Outcome.held_back_by(self, specialty_id: Str) -> Int {
  @lines.count(line => is_short_of(line, specialty_id))
}

// The names of the specialties that fell short for any item, in the order in which they did.
pub fn Outcome.ran_out(self) -> List<Text> {
  @specialties
    .filter(one => @held_back_by(one.id) > 0)
    .sorted_by(one => @lines.find_where(line => is_short_of(line, one.id)) else @lines.size)
    .map(one => Text(one.name))
}

fn is_short_of(line: Line, specialty_id: Str) -> Bool {
  line.verdict is :skipped(shortfalls) and shortfalls.has(specialty_id)
}
