import ./days { EnteredDays }
import ./item { Prerequisites, Wording }

fn item_with(estimate: Estimate) -> Item {
  Item { id: "", wording: Wording { title: "Refunds" }, author: "Bo", estimate }
}

fn needing(design: EnteredDays, backend: EnteredDays) -> Estimate {
  var estimate = Map<Text, EnteredDays>()
  estimate["design"] = design
  estimate["backend"] = backend
  estimate
}

fn totals(pairs: [(Text, Days)]) -> Map<Text, Days> { Map.of(pairs, pair => pair) }

fn verdicts(design: Days, backend: Days, ranked: [Estimate]) -> List<Verdict> {
  walk(totals([("design", design), ("backend", backend)]), ranked.map(item_with))
    .map(line => line.verdict)
}

test "a small item is still taken below one that's skipped, which uses up nothing" {
  expect verdicts(4, 10, [needing(1, 6), needing(3, 5.5), needing(3, 4), needing(0, 0.1)])
    == [:taken, :skipped(totals([("backend", 1.5)])), :taken, :skipped(totals([("backend", 0.1)]))]
}

test "a skipped item names every specialty that's short" {
  expect verdicts(1, 2, [needing(3, 7)]) == [:skipped(totals([("design", 2), ("backend", 5)]))]
}

test "of two equal items with room for one, the higher is taken" {
  expect verdicts(3, 0, [needing(2, 0), needing(2, 0)])
    == [:taken, :skipped(totals([("design", 1)]))]
}

test "tenths of a day add up exactly" {
  expect verdicts(0.3, 0, [needing(0.1, 0), needing(0.2, 0)]) == [:taken, :taken]
}

test "a specialty that nobody gives has no days" {
  expect walk(Map(), [item_with(needing(0, 2))])[0].verdict == :skipped(totals([("backend", 2)]))
}

test "an item that needs no days hasn't been estimated, and isn't taken for free" {
  expect verdicts(5, 5, [Map(), needing(0, 0)]) == [:unestimated, :unestimated]
}

test "an item that's on hold uses up nothing, whether it fits, is short or has no estimate" {
  held = Item { ..item_with(each(needing(2, 0), needing(9, 0), Map())), hold: "No budget" }
  expect walk(totals([("design", 3)]), [held, item_with(needing(3, 0))]).map(it => it.verdict)
    == [:on_hold, :taken]
}

fn after(id: Str, design: EnteredDays, prerequisites: Prerequisites) -> Item {
  Item { ..item_with(needing(design, 0)), id, prerequisites }
}

fn with_five_days(ranked: [Item]) -> List<Verdict> {
  walk(totals([("design", 5)]), ranked).map(line => line.verdict)
}

test "an item waits unless every prerequisite is taken above it, and then uses up nothing" {
  expect with_five_days([after("a", 1, []), after("b", 1, ["a"]), after("c", 1, ["b", "a"])])
    == [:taken, :taken, :taken]
  expect with_five_days([after("a", 1, []), after("b", 4, ["a", "c"]), after("c", 4, [])])
    == [:taken, :waiting(Map()), :taken]
}

test "an item waits for one that's skipped, not estimated, on hold or waiting" {
  first = each(
    after("a", 9, []),
    after("a", 0, []),
    Item { ..after("a", 1, []), hold: "No budget" },
    after("a", 1, ["b"]),
  )
  expect with_five_days([first, after("b", 1, ["a"])])[1] == :waiting(Map())
}

test "a waiting item is short of what was left where it stands" {
  expect with_five_days([after("a", 2, []), after("b", 4, ["c"]), after("c", 3, [])])
    == [:taken, :waiting(totals([("design", 1)])), :taken]
}

test "being on hold or having no estimate comes before waiting" {
  held = Item { ..after("a", 9, ["c"]), hold: "No budget" }
  expect with_five_days([held, after("b", 0, ["c"]), after("c", 1, [])])
    == [:on_hold, :unestimated, :taken]
}

expect verdicts(5, 5, []).is_empty()
