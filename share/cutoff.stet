// The walk down the ranking, which decides what's in the sprint. The page runs it to draw a plan,
// and the server to commit one. Every Map here is by specialty id.
import ./days { Days, EnteredDays }

pub type Estimate = Map<Text, EnteredDays>

pub type Verdict = taken | skipped(shortfalls: Map<Text, Days>) | unestimated

// What became of one item.
pub data Step { estimate: Estimate, verdict: Verdict }

// The walk and its claims both use these two, so each has a claim of its own.
pub fn need(estimate: Estimate, specialty: Str) -> Days {
  claim if estimate.get(specialty) is some(days) { result == days } else { result == 0 }

  estimate.get(specialty) else 0
}

pub fn days_of(totals: Map<Text, Days>, specialty: Str) -> Days {
  claim if totals.get(specialty) is some(days) { result == days } else { result == 0 }

  totals.get(specialty) else 0
}

// Returns a step for each estimate, in the order of their ranking.
pub fn walk(available: Map<Text, Days>, ranked: [Estimate]) -> List<Step> {
  require every _, days in available { days >= 0 }
  claim result.size == ranked.size
  claim every i in 0..ranked.size { identical(result[i].estimate, ranked[i]) }
  claim every i in 0..ranked.size { is_right(available, result[..i], result[i]) }

  // The chosen items never need more days of a specialty than are available.
  claim every specialty: Text {
    used(result, specialty) <= days_of(available, specialty).units
  }

  var left = copy available, steps = List<Step>()
  for at, estimate in ranked {
    invariant steps.size == at
    invariant every i in 0..at { identical(steps[i].estimate, ranked[i]) }
    invariant every i in 0..at { is_right(available, steps[..i], steps[i]) }
    invariant every specialty: Text {
      0 <= days_of(left, specialty).units == room(available, steps, specialty)
    }

    verdict = judge(left, estimate)
    if verdict is :taken { use_up(edit left, estimate) }
    steps.push(Step { estimate, verdict })
  }

  steps
}

fn judge(left: Map<Text, Days>, estimate: Estimate) -> Verdict {
  if estimate.all((_, days) => days == 0) { return :unestimated }
  missing = shortfalls(left, estimate)
  if missing.is_empty() { :taken } else { :skipped(missing) }
}

fn shortfalls(left: Map<Text, Days>, estimate: Estimate) -> Map<Text, Days> {
  claim every specialty: Text {
    result.has(specialty)
      == (estimate.has(specialty) and need(estimate, specialty) > days_of(left, specialty))
  }

  claim every specialty, days in result {
    days == need(estimate, specialty) - days_of(left, specialty)
  }

  var missing = Map<Text, Days>()
  for specialty, days in estimate {
    if days > days_of(left, specialty) { missing[specialty] = days - days_of(left, specialty) }
  }

  missing
}

fn use_up(edit left: Map<Text, Days>, estimate: Estimate) {
  claim every specialty: Text {
    days_of(left, specialty) == days_of(old left, specialty) - need(estimate, specialty)
  }

  for specialty, days in estimate { left[specialty] = days_of(left, specialty) - days }
}

// ## What the walk is proved to do
// These count in tenths of a day.

spec fn used(steps: [Step], specialty: Str) -> Int {
  steps.sum(step => if step.verdict is :taken { need(step.estimate, specialty).units } else { 0 })
}

// What's left of a specialty after the items that were taken in these steps.
spec fn room(available: Map<Text, Days>, steps: [Step], specialty: Str) -> Int {
  days_of(available, specialty).units - used(steps, specialty)
}

// An item is taken just when it has an estimate that fits in what those above it have left.
// Otherwise its verdict has each specialty that's short, with the exact amount, and no other.
spec fn is_right(available: Map<Text, Days>, above: [Step], step: Step) -> Bool {
  is_estimated = any _, days in step.estimate { days > 0 }
  match step.verdict {
    :unestimated => not is_estimated
    :taken => is_estimated
      and every specialty: Text { excess(available, above, step, specialty) <= 0 }
    :skipped(short) => not short.is_empty() and every specialty: Text {
      if short.get(specialty) is some(days) {
        0 < days.units == excess(available, above, step, specialty)
      } else {
        excess(available, above, step, specialty) <= 0
      }
    }
  }
}

spec fn excess(available: Map<Text, Days>, above: [Step], step: Step, specialty: Str) -> Int {
  need(step.estimate, specialty).units - room(available, above, specialty)
}
