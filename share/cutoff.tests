import ./days { EnteredDays }
import ./item { Wording }

fn item_with(estimate: Estimate) -> Item {
  Item { id: "", wording: Wording { title: "Refunds" }, author: "Bo", estimate }
}

fn needing(design: EnteredDays, backend: EnteredDays) -> Estimate {
  var estimate = Map<Text, EnteredDays>()
  estimate["design"] = design
  estimate["backend"] = backend
  estimate
}

fn totals(pairs: [(Text, Days)]) -> Map<Text, Days> { Map.of(pairs, pair => pair) }

fn verdicts(design: Days, backend: Days, ranked: [Estimate]) -> List<Verdict> {
  walk(totals([("design", design), ("backend", backend)]), ranked.map(item_with))
    .map(line => line.verdict)
}

test "a small item is still taken below one that's skipped, which uses up nothing" {
  expect verdicts(4, 10, [needing(1, 6), needing(3, 5.5), needing(3, 4), needing(0, 0.1)])
    == [:taken, :skipped(totals([("backend", 1.5)])), :taken, :skipped(totals([("backend", 0.1)]))]
}

test "a skipped item names every specialty that's short" {
  expect verdicts(1, 2, [needing(3, 7)]) == [:skipped(totals([("design", 2), ("backend", 5)]))]
}

test "of two equal items with room for one, the higher is taken" {
  expect verdicts(3, 0, [needing(2, 0), needing(2, 0)])
    == [:taken, :skipped(totals([("design", 1)]))]
}

test "tenths of a day add up exactly" {
  expect verdicts(0.3, 0, [needing(0.1, 0), needing(0.2, 0)]) == [:taken, :taken]
}

test "a specialty that nobody gives has no days" {
  expect walk(Map(), [item_with(needing(0, 2))])[0].verdict == :skipped(totals([("backend", 2)]))
}

test "an item that needs no days hasn't been estimated, and isn't taken for free" {
  expect verdicts(5, 5, [Map(), needing(0, 0)]) == [:unestimated, :unestimated]
}

test "an item that's on hold uses up nothing, whether it fits, is short or has no estimate" {
  held = Item { ..item_with(each(needing(2, 0), needing(9, 0), Map())), hold: "No budget" }
  expect walk(totals([("design", 3)]), [held, item_with(needing(3, 0))]).map(it => it.verdict)
    == [:on_hold, :taken]
}

expect verdicts(5, 5, []).is_empty()
