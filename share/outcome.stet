// What a plan comes to, once the ranking has been walked.
import ./cutoff { Line, is_right, need, used }
import ./days { Days }
import ./plan { Contribution, Plan, available, given }
import ./specialty { Specialty }
import ./sprint { Sprint }

pub data Outcome {
  sprint: Sprint,
  specialties: List<Specialty>,
  contributions: List<Contribution>,
  lines: List<Line>,
}

pub fn outcome_of(proposed: Plan) -> Outcome {
  claim result.sprint == proposed.sprint and result.specialties == proposed.specialties
  claim result.contributions == proposed.contributions
  claim result.lines.size == proposed.items.size
  claim every i, line in result.lines {
    identical(line.item, proposed.items[i])
      and is_right(available(proposed.contributions), result.lines[..i], line)
  }

  claim result.follows_the_walk() by {
    prove identical(result.lines.map(line => line.item), proposed.items)
  }

  claim cutoff.takes_nothing_blocked(result.lines)

  // The chosen items never need more days of a specialty than its people have given.
  claim every id: Text { used(result.lines, id) <= given(result.contributions, id) }

  Plan { sprint: next, specialties, contributions, items, revision: _ } = proposed
  Outcome {
    sprint: next,
    specialties,
    contributions,
    lines: cutoff.walk(available(contributions), items),
  }
}

pub fn Outcome.available_days(self, specialty_id: Str) -> Days {
  claim result.units == given(@contributions, specialty_id)

  cutoff.days_of(available(@contributions), specialty_id)
}

pub fn Outcome.planned_days(self, specialty_id: Str) -> Days {
  claim result.units == used(@lines, specialty_id)

  @lines.sum(line => if line.verdict is :taken {
    need(line.item.estimate, specialty_id)
  } else {
    0
  })
}

// This covers a specialty that isn't in the outcome's own list too.
pub spec fn Outcome.overdraws_nothing(self) -> Bool {
  every id: Text { used(@lines, id) <= given(@contributions, id) }
}

pub fn Outcome.is_within_days(self) -> Bool {
  claim result == @overdraws_nothing()

  var needed = Set<Text>()
  for done, line in @lines {
    invariant every id: Text { needed.has(id) or used(@lines[..done], id) == 0 }

    for id, _ in line.item.estimate { needed.add(id) }
  }

  needed.all(id => @planned_days(id) <= @available_days(id))
}

// Whether each verdict is the one that the walk gives.
pub fn Outcome.follows_the_walk(self) -> Bool {
  @lines == cutoff.walk(available(@contributions), @lines.map(line => line.item))
}

pub fn Outcome.total_available(self) -> Days { @specialties.sum(one => @available_days(one.id)) }
pub fn Outcome.total_planned(self) -> Days { @specialties.sum(one => @planned_days(one.id)) }

pub fn Outcome.taken_count(self) -> Int {
  claim (result > 0) == any line in @lines { line.verdict is :taken }

  @lines.count(line => line.verdict is :taken)
}

pub fn Outcome.has_blocked_work(self) -> Bool {
  @lines.any(line => line.verdict is :on_hold | :waiting(_))
}

// The positions of a line's prerequisites, in rank order.
pub fn Outcome.prerequisites_of(self, at: Int) -> List<Int> {
  require 0 <= at < @lines.size
  claim every i: Int {
    result.has(i) == (0 <= i < @lines.size and @lines[at].item.prerequisites.has(@lines[i].item.id))
  }

  claim every later in 0..result.size {
    every i in 0..later { result[i] < result[later] }
  }

  ids = @lines[at].item.prerequisites
  var found = List<Int>()
  for i, line in @lines {
    if ids.has(line.item.id) { found.push(i) }
  }

  found
}

// The positions of those that it's waiting for.
pub fn Outcome.awaited_by(self, at: Int) -> List<Int> {
  require 0 <= at < @lines.size
  claim every i: Int {
    result.has(i)
      == (@lines[at].verdict is :waiting(_)
        and @prerequisites_of(at).has(i)
        and not (i < at and @lines[i].verdict is :taken))
  }

  if @lines[at].verdict is not :waiting(_) { return [] }
  @prerequisites_of(at).filter(i => i >= at or @lines[i].verdict is not :taken)
}

// How many lines are above the cutoff, which is drawn after the last item that's taken.
pub fn Outcome.lines_above_cutoff(self) -> Int {
  claim 0 <= result <= @lines.size
  claim result == 0 or @lines[result - 1].verdict is :taken

  // Nothing below the line is in the sprint.
  claim every i in result..@lines.size { @lines[i].verdict is not :taken }

  (@lines.find_last_where(line => line.verdict is :taken) else return 0) + 1
}

// How many skipped or waiting items this specialty fell short for.
pub fn Outcome.held_back_by(self, specialty_id: Str) -> Int {
  claim result == @lines.count(line => lacks(line, specialty_id))

  @lines.count(line => is_short_of(line, specialty_id))
}

// The names of the specialties that fell short for any item, in the order in which they did.
pub fn Outcome.ran_out(self) -> List<Text> {
  claim result.size == @short_specialties().size
  claim every i, one in @short_specialties() { result[i] == one.name }

  @short_specialties().map(one => Text(one.name))
}

fn Outcome.short_specialties(self) -> List<Specialty> {
  claim is_permutation(result, @specialties.filter(one => @held_back_by(one.id) > 0))
  claim every later in 0..result.size {
    every earlier in 0..later {
      first_to_lack(@lines, result[earlier].id) <= first_to_lack(@lines, result[later].id)
    }
  }

  @specialties.filter(one => @held_back_by(one.id) > 0).sorted_by(one => @first_short_of(one.id))
}

fn Outcome.first_short_of(self, specialty_id: Str) -> Int {
  claim result == first_to_lack(@lines, specialty_id)

  @lines.find_where(line => is_short_of(line, specialty_id)) else @lines.size
}

fn is_short_of(line: Line, specialty_id: Str) -> Bool {
  line.verdict is :skipped(shortfalls) | :waiting(shortfalls) and shortfalls.has(specialty_id)
}

// ## What the cutoff is proved to say

// The claims keep their own version of `is_short_of`, so that a slip in that can't change them too.
spec fn lacks(line: Line, specialty_id: Str) -> Bool {
  match line.verdict {
    :skipped(shortfalls) | :waiting(shortfalls) => shortfalls.get(specialty_id) is not none
    :taken | :unestimated | :on_hold => false
  }
}

spec fn first_to_lack(lines: [Line], specialty_id: Str) -> Int {
  lines.find_where(line => lacks(line, specialty_id)) else lines.size
}

// A team may find more people for a specialty that's blamed, so it has to be one that some item
// really needed more of than was left, and not one that's on hold. And no such specialty goes
// unnamed. `outcome_of` claims what this requires.
pub proof fn only_real_shortages_are_named(
  shown: Outcome,
  totals: Map<Text, Days>,
  one: Specialty,
) {
  spec total = cutoff.days_of(totals, one.id).units

  require every i, line in shown.lines { is_right(totals, shown.lines[..i], line) }
  require used(shown.lines, one.id) <= total

  claim shown.short_specialties().has(one)
    == (shown.specialties.has(one) and any i, line in shown.lines {
      line.item.hold is none and needed_through(shown.lines, i, one.id) > total
    })

  prove every i in 0..shown.lines.size {
    used(shown.lines[..i], one.id) <= used(shown.lines, one.id)
  }

  prove every i, line in shown.lines {
    lacks(line, one.id)
      == (line.item.hold is none and needed_through(shown.lines, i, one.id) > total)
  }

  prove shown.short_specialties().has(one)
    == (shown.specialties.has(one) and shown.held_back_by(one.id) > 0)
}

// What the item at this position needs, together with those that were taken above it.
spec fn needed_through(lines: [Line], at: Int, specialty_id: Str) -> Int {
  require 0 <= at < lines.size

  used(lines[..at], specialty_id) + need(lines[at].item.estimate, specialty_id).units
}
