// The walk down the ranking, which decides what's in the sprint. The page runs it to draw a plan,
// and the server to commit one. Every Map here is by specialty id.
import ./days { Days }
import ./item { Estimate, Item }

pub type Verdict = taken | skipped(shortfalls: Map<Text, Days>) | unestimated | on_hold

// What became of one item.
pub data Line { item: Item, verdict: Verdict }

// The walk and its claims both use these two, so each has a claim of its own.
pub fn need(estimate: Estimate, specialty: Str) -> Days {
  claim if estimate.get(specialty) is some(days) { result == days } else { result == 0 }

  estimate.get(specialty) else 0
}

pub fn days_of(totals: Map<Text, Days>, specialty: Str) -> Days {
  claim if totals.get(specialty) is some(days) { result == days } else { result == 0 }

  totals.get(specialty) else 0
}

// Returns a line for each item, in the order of their ranking.
pub fn walk(available: Map<Text, Days>, ranked: [Item]) -> List<Line> {
  require every _, days in available { days >= 0 }
  claim result.size == ranked.size
  claim every i in 0..ranked.size { identical(result[i].item, ranked[i]) }
  claim every i in 0..ranked.size { is_right(available, result[..i], result[i]) }

  // The chosen items never need more days of a specialty than are available.
  claim every specialty: Text {
    used(result, specialty) <= days_of(available, specialty).units
  }

  // Nothing is taken while it's on hold.
  claim every line in result { line.verdict is not :taken or line.item.hold is none }

  var left = copy available, lines = List<Line>()
  for at, next in ranked {
    invariant lines.size == at
    invariant every i in 0..at { identical(lines[i].item, ranked[i]) }
    invariant every i in 0..at { is_right(available, lines[..i], lines[i]) }
    invariant every specialty: Text {
      0 <= days_of(left, specialty).units == room(available, lines, specialty)
    }

    verdict = judge(left, next)
    if verdict is :taken { use_up(edit left, next.estimate) }
    lines.push(Line { item: next, verdict })
  }

  lines
}

fn judge(left: Map<Text, Days>, next: Item) -> Verdict {
  if next.hold is not none { return :on_hold }
  if next.estimate.all((_, days) => days == 0) { return :unestimated }
  missing = shortfalls(left, next.estimate)
  if missing.is_empty() { :taken } else { :skipped(missing) }
}

fn shortfalls(left: Map<Text, Days>, estimate: Estimate) -> Map<Text, Days> {
  claim every specialty: Text {
    result.has(specialty)
      == (estimate.has(specialty) and need(estimate, specialty) > days_of(left, specialty))
  }

  claim every specialty, days in result {
    days == need(estimate, specialty) - days_of(left, specialty)
  }

  var missing = Map<Text, Days>()
  for specialty, days in estimate {
    if days > days_of(left, specialty) { missing[specialty] = days - days_of(left, specialty) }
  }

  missing
}

fn use_up(edit left: Map<Text, Days>, estimate: Estimate) {
  claim every specialty: Text {
    days_of(left, specialty) == days_of(old left, specialty) - need(estimate, specialty)
  }

  for specialty, days in estimate { left[specialty] = days_of(left, specialty) - days }
}

// ## What the walk is proved to do
// These count in tenths of a day.

pub spec fn used(lines: [Line], specialty: Str) -> Int {
  lines.sum(line => if line.verdict is :taken {
    need(line.item.estimate, specialty).units
  } else {
    0
  })
}

// What's left of a specialty after the items that were taken in these lines.
spec fn room(available: Map<Text, Days>, lines: [Line], specialty: Str) -> Int {
  days_of(available, specialty).units - used(lines, specialty)
}

// An item that isn't on hold is taken just when it has an estimate that fits in what those above it
// have left. Otherwise its verdict has each specialty that's short, with the exact amount, and no
// other.
pub spec fn is_right(available: Map<Text, Days>, above: [Line], line: Line) -> Bool {
  if line.item.hold is not none { return line.verdict is :on_hold }
  is_estimated = any _, days in line.item.estimate { days > 0 }
  match line.verdict {
    :on_hold => false
    :unestimated => not is_estimated
    :taken => is_estimated
      and every specialty: Text { excess(available, above, line, specialty) <= 0 }
    :skipped(short) => not short.is_empty() and every specialty: Text {
      if short.get(specialty) is some(days) {
        0 < days.units == excess(available, above, line, specialty)
      } else {
        excess(available, above, line, specialty) <= 0
      }
    }
  }
}

spec fn excess(available: Map<Text, Days>, above: [Line], line: Line, specialty: Str) -> Int {
  need(line.item.estimate, specialty).units - room(available, above, specialty)
}
