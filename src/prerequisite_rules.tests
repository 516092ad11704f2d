import ./state { put_item, refusal_in, sample_item, sample_state }

fn put_after(edit db: State, id: Str, prerequisites: Prerequisites) {
  put_item(edit db, id, SavedItem { ..sample_item("bo"), prerequisites })
}

// The poster comes after the banner, which comes after the logo. The icon stands alone.
fn chained_state() -> State {
  var db = sample_state()
  put_after(edit db, "banner", ["logo"])
  put_after(edit db, "poster", ["banner"])
  put_after(edit db, "icon", [])
  db
}

fn refusal_of(make_edit: fn(edit State)) -> Text? {
  refusal_in(chained_state(), "ann", db => make_edit(edit db))
}

test "prerequisites never form a loop" {
  has_loop = "prerequisites never form a loop"
  for last in ["logo", "banner", "poster"] {
    expect refusal_of(db => put_after(edit db, "logo", ["icon", last])) == has_loop
  }

  expect refusal_of(db => {
    put_after(edit db, "logo", ["icon"])
    put_after(edit db, "icon", ["poster"])
  }) == has_loop

  expect refusal_of(db => put_after(edit db, "icon", ["logo", "banner", "poster"])) is none
}

test "prerequisites are items in the same team's list" {
  unlisted = "prerequisites are items in the same team's list"
  expect refusal_of(db => put_after(edit db, "icon", ["logo", "gone"])) == unlisted
  expect refusal_of(db => db.items.remove(("t", "banner"))) == unlisted
  expect refusal_of(db => db.items.remove(("t", "poster"))) is none
  expect refusal_of(db => db.remove_team("t")) is none

  var before = chained_state()
  before.items.put(("closed", "flyer"), Private("closed", sample_item("di")))
  expect refusal_in(before, "ann", db => put_after(edit db, "icon", ["flyer"])) == unlisted
}
