// The walk down the ranking, which decides what's in the sprint. The page runs it to draw a plan,
// and the server to commit one. Every Map here is by specialty id.
import ./days { Days }
import ./item { Estimate, Item }

pub type Verdict =
  | taken
  | skipped(shortfalls: Map<Text, Days>)
  | unestimated
  | on_hold
  | waiting(shortfalls: Map<Text, Days>)  // There are none if it would have fitted.

// What became of one item.
pub data Line { item: Item, verdict: Verdict }

// The walk and its claims both use these two, so each has a claim of its own.
pub fn need(estimate: Estimate, specialty: Str) -> Days {
  claim if estimate.get(specialty) is some(days) { result == days } else { result == 0 }

  estimate.get(specialty) else 0
}

pub fn days_of(totals: Map<Text, Days>, specialty: Str) -> Days {
  claim if totals.get(specialty) is some(days) { result == days } else { result == 0 }

  totals.get(specialty) else 0
}

// Returns a line for each item, in the order of their ranking.
pub fn walk(available: Map<Text, Days>, ranked: [Item]) -> List<Line> {
  require every _, days in available { days >= 0 }
  claim result.size == ranked.size
  claim every i in 0..ranked.size { identical(result[i].item, ranked[i]) }
  claim every i in 0..ranked.size { is_right(available, result[..i], result[i]) }

  // The chosen items never need more days of a specialty than are available.
  claim every specialty: Text {
    used(result, specialty) <= days_of(available, specialty).units
  }

  claim takes_nothing_blocked(result)

  var left = copy available, lines = List<Line>(), taken_ids = Set<Text>()
  for at, next in ranked {
    invariant lines.size == at
    invariant every i in 0..at { identical(lines[i].item, ranked[i]) }
    invariant every i in 0..at { is_right(available, lines[..i], lines[i]) }
    invariant every id: Text { taken_ids.has(id) == is_taken_in(lines, id) }
    invariant every specialty: Text {
      0 <= days_of(left, specialty).units == room(available, lines, specialty)
    }

    verdict = judge(left, taken_ids, next)
    if verdict is :taken {
      use_up(edit left, next.estimate)
      taken_ids.add(next.id)
    }

    lines.push(Line { item: next, verdict })
  }

  lines
}

fn judge(left: Map<Text, Days>, taken_ids: Set<Text>, next: Item) -> Verdict {
  if next.hold is not none { return :on_hold }
  if next.estimate.all((_, days) => days == 0) { return :unestimated }
  missing = shortfalls(left, next.estimate)
  if not next.prerequisites.all(id => taken_ids.has(id)) { return :waiting(missing) }
  if missing.is_empty() { :taken } else { :skipped(missing) }
}

fn shortfalls(left: Map<Text, Days>, estimate: Estimate) -> Map<Text, Days> {
  claim every specialty: Text {
    result.has(specialty)
      == (estimate.has(specialty) and need(estimate, specialty) > days_of(left, specialty))
  }

  claim every specialty, days in result {
    days == need(estimate, specialty) - days_of(left, specialty)
  }

  var missing = Map<Text, Days>()
  for specialty, days in estimate {
    if days > days_of(left, specialty) { missing[specialty] = days - days_of(left, specialty) }
  }

  missing
}

fn use_up(edit left: Map<Text, Days>, estimate: Estimate) {
  claim every specialty: Text {
    days_of(left, specialty) == days_of(old left, specialty) - need(estimate, specialty)
  }

  for specialty, days in estimate { left[specialty] = days_of(left, specialty) - days }
}

// Returns none unless these lines took that item.
pub fn taken_item(lines: [Line], id: Str) -> read Item? {
  claim (result is not none) == is_taken_in(lines, id)
  claim if result is some(found) {
    found.id == id and any line in lines { line.verdict is :taken and identical(line.item, found) }
  }

  lines.first_where(line => line.verdict is :taken and line.item.id == id)?.item
}

// ## What the walk is proved to do
// These count in tenths of a day.

pub spec fn used(lines: [Line], specialty: Str) -> Int {
  lines.sum(line => if line.verdict is :taken {
    need(line.item.estimate, specialty).units
  } else {
    0
  })
}

// What's left of a specialty after the items that were taken in these lines.
spec fn room(available: Map<Text, Days>, lines: [Line], specialty: Str) -> Int {
  days_of(available, specialty).units - used(lines, specialty)
}

pub spec fn is_taken_in(lines: [Line], id: Str) -> Bool {
  any line in lines { line.verdict is :taken and line.item.id == id }
}

// No item is taken while it's on hold, or unless each of its prerequisites is taken above it.
pub spec fn takes_nothing_blocked(lines: [Line]) -> Bool {
  every i, line in lines {
    if line.verdict is :taken {
      line.item.hold is none and every id in line.item.prerequisites { is_taken_in(lines[..i], id) }
    }
  }
}

// An item has the first verdict that applies, of on hold, not estimated and waiting. Any other is
// taken just when it fits in what those above it have left.
pub spec fn is_right(available: Map<Text, Days>, above: [Line], line: Line) -> Bool {
  if line.item.hold is not none { return line.verdict is :on_hold }
  if every _, days in line.item.estimate { days == 0 } { return line.verdict is :unestimated }
  is_ready = every id in line.item.prerequisites { is_taken_in(above, id) }
  match line.verdict {
    :on_hold | :unestimated => false
    :waiting(short) => not is_ready and are_shortfalls(available, above, line, short)
    :taken => is_ready and every specialty: Text { excess(available, above, line, specialty) <= 0 }
    :skipped(short) =>
      is_ready and not short.is_empty() and are_shortfalls(available, above, line, short)
  }
}

// These have each specialty that's short, with the exact amount, and no other.
spec fn are_shortfalls(
  available: Map<Text, Days>,
  above: [Line],
  line: Line,
  short: Map<Text, Days>,
) -> Bool {
  every specialty: Text {
    if short.get(specialty) is some(days) {
      0 < days.units == excess(available, above, line, specialty)
    } else {
      excess(available, above, line, specialty) <= 0
    }
  }
}

spec fn excess(available: Map<Text, Days>, above: [Line], line: Line, specialty: Str) -> Int {
  need(line.item.estimate, specialty).units - room(available, above, specialty)
}
