import server/private_rows { Private }
import ./state { Origin, Ranking, put_item, refusal_in, sample_item, sample_state, who_may }

test "members propose and estimate, and only an item's author or the product owner does more" {
  expect who_may(db => put_item(edit db, "icon", sample_item("cy"))) == ["cy"]
  expect who_may(db => put_item(edit db, "icon", sample_item("mal"))).is_empty()
  expect who_may(db => put_item(edit db, "logo", sample_item("bo", 5))) == ["ann", "bo", "cy"]
  expect who_may(db => put_item(edit db, "logo", sample_item("cy"))).is_empty()
  expect who_may(db => db.items.remove(("t", "logo"))) == ["ann", "bo"]

  var reworded = sample_item("bo")
  reworded.wording.notes = "In blue"
  expect who_may(db => put_item(edit db, "logo", reworded)) == ["ann", "bo"]
}

test "only the product owner puts an item on hold or releases it" {
  held = SavedItem { ..sample_item("bo"), hold: "No budget" }
  expect who_may(db => put_item(edit db, "logo", held)) == ["ann"]
  expect who_may(db => put_item(edit db, "icon", held)).is_empty()

  var before = sample_state()
  put_item(edit before, "logo", held)
  changed = SavedItem { ..held, hold: each(none, "Another reason") }
  expect refusal_in(before, "ann", db => put_item(edit db, "logo", changed)) is none
  expect refusal_in(before, "bo", db => put_item(edit db, "logo", changed))
    == "only the product owner puts an item on hold or releases it"
}

test "nobody changes where a listed item came back from" {
  back = SavedItem { ..sample_item("bo"), origin: Origin { number: 1, item_id: "old" } }
  expect who_may(db => put_item(edit db, "icon", back)) == ["bo"]
  expect who_may(db => put_item(edit db, "logo", back)).is_empty()

  var before = sample_state()
  put_item(edit before, "logo", back)
  expect refusal_in(before, "ann", db => put_item(edit db, "logo", sample_item("bo")))
    == "nothing changes where a listed item came back from"
}

test "an item is private to the team that it's filed under" {
  expect who_may(db => db.items.put(("t", "logo"), Private("u", sample_item("bo")))).is_empty()
}

test "only the product owner can reorder the plan" {
  expect who_may(db => db.rankings.put("t", Ranking { item_ids: ["logo"] })) == ["ann"]
}
