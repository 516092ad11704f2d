// Proposing again an item that a sprint took, and didn't finish.
import calls
import server/backend { Tx, User }
import server/private_rows { Private }
import ../share/cutoff { Line, taken_item }
import ../share/item { Estimate, Item, Prerequisites, max_prerequisites }
import ../share/specialty { SpecialtyName }
import ./access
import ./access { Viewer }
import ./items
import ./loops { are_apart, form_no_loop }
import ./prerequisite_rules { comes_after }
import ./prerequisites { loop_refusal, with_all_before }
import ./state { ItemRows, Origin, SavedItem, State, inside }

// `id` is the item's id in that sprint. It comes back with a new one, since the saved ranking may
// still have the old. Returns the specialties whose days it has lost, since they've been removed.
export mutation propose_again(
  user: User,
  edit db: State,
  edit tx: Tx,
  team_id: Text,
  number: Int,
  id: Text,
) -> List<SpecialtyName> {
  claim if succeeds {
    inside((old db).commitments.row((team_id, number))) is some(kept)
      and taken_item(kept.outcome.lines, id) is some(was)
      and any new_id: Text {
        is_back(db, old db, team_id, user.id, number, kept.outcome.lines, was, new_id)
      }
  }

  claim identical(db.commitments, (old db).commitments)
  claim identical(db.rankings, (old db).rankings)
  claim if succeeds { links_only_listed(db.items, (old db).items) }
  claim if succeeds and form_no_loop((old db).items) { form_no_loop(db.items) }

  viewer = access.permit(db, user, team_id, :take_part)
  agreed = access.commitment(db, viewer, number).outcome
  taken = taken_item(agreed.lines, id)
    else fail calls.invalid("Sprint {number} didn't take that item, so it can't be proposed again.")

  // This comes first, since making room wouldn't mend it.
  check_title_is_free(db, viewer, taken.wording.title)
  items.check_has_room(db, team_id)
  earlier_ids = listed_for(db, viewer, number, agreed.lines, it => taken.prerequisites.has(it.id))
  later_ids = listed_for(db, viewer, number, agreed.lines, it => it.prerequisites.has(id))
  check_makes_no_loop(db, viewer, earlier_ids, later_ids)
  prerequisites = Prerequisites.of(earlier_ids) else fail calls.invalid(
    "“{taken.wording.title}” would come after more than {max_prerequisites} others. Withdraw one that has come back twice first."
  )

  estimate = without_removed_specialties(db, team_id, taken.estimate)
  saved = SavedItem {
    wording: copy taken.wording,
    author_id: user.id,
    estimate,
    prerequisites,
    origin: Origin { number, item_id: id },
  }

  new_id = tx.new_id()
  bring_back(edit db.items, viewer, new_id, saved, later_ids)
  proof loops.new_item_makes_none(
    (old db).items,
    db.items,
    team_id,
    new_id,
    saved.prerequisites,
    later_ids,
  )
  prove is_back(db, old db, team_id, user.id, number, agreed.lines, taken, new_id)
  agreed.specialties
    .filter(it => taken.estimate.has(it.id) and not estimate.has(it.id))
    .map(it => it.name)
}

fn check_title_is_free(db: State, viewer: Viewer, title: Str) {
  claim if succeeds { has_no_title(db.items, viewer.team_id, title) }

  listed = items.ids(db, viewer.team_id)
  for done, id in listed {
    invariant every i in 0..done {
      inside(db.items.row((viewer.team_id, listed[i])))?.wording.title != title
    }

    if access.item(db, viewer, id).wording.title == title {
      fail calls.invalid("“{title}” is already in the list.")
    }
  }
}

fn without_removed_specialties(db: State, team_id: Str, estimate: Estimate) -> Estimate {
  estimate.filter((id, _) => db.specialties.has((team_id, id)))
}

// The listed items that stand for those of a sprint's that are wanted, in that sprint's order.
fn listed_for(
  db: State,
  viewer: Viewer,
  number: Int,
  lines: [Line],
  is_wanted: fn(Item) -> Bool,
) -> List<Text> {
  claim if succeeds {
    every id: Text {
      result.has(id) == any line in lines {
        is_wanted(line.item) and stands_for(db.items, (viewer.team_id, id), number, line.item)
      }
    }
  }

  listed = origins_of(db, viewer)
  var found = List<Text>()
  for done, line in lines {
    invariant every id: Text {
      found.has(id) == any one in lines[..done] {
        is_wanted(one.item) and stands_for(db.items, (viewer.team_id, id), number, one.item)
      }
    }

    if not is_wanted(line.item) { continue }
    wanted = Origin { number, item_id: line.item.id }
    found += listed.filter((id, origin) => id == wanted.item_id or origin == wanted).keys()
  }

  found
}

// By id, oldest first.
fn origins_of(db: State, viewer: Viewer) -> Map<Text, Origin?> {
  claim if succeeds {
    every id: Text {
      result.get(id) == inside(db.items.row((viewer.team_id, id))).map(it => it.origin)
    }
  }

  listed = items.ids(db, viewer.team_id)
  var origins = Map<Text, Origin?>()
  for done, id in listed {
    invariant every it: Text { origins.has(it) == listed[..done].has(it) }
    invariant every it, origin in origins {
      origin == inside(db.items.row((viewer.team_id, it)))?.origin
    }

    origins[id] = access.item(db, viewer, id).origin
  }

  origins
}

// The item goes between these, so none that's before it may already come after one that follows it.
fn check_makes_no_loop(db: State, viewer: Viewer, earlier_ids: [Text], later_ids: [Text]) {
  claim if succeeds { are_apart(db.items, viewer.team_id, earlier_ids, later_ids) }

  for done, earlier_id in earlier_ids {
    invariant are_apart(db.items, viewer.team_id, earlier_ids[..done], later_ids)

    upstream = with_all_before(db, viewer, earlier_id)
    if later_ids.first_where(it => upstream.has(it)) is some(later_id) {
      fail loop_refusal(access.item(db, viewer, earlier_id), access.item(db, viewer, later_id))
    }
  }
}

fn bring_back(
  edit rows: ItemRows,
  viewer: Viewer,
  new_id: Text,
  saved: SavedItem,
  later_ids: [Text],
) {
  spec at = (viewer.team_id, new_id)
  claim if succeeds {
    (old rows).row(at) is none
      and identical(inside(rows.row(at)), some(saved))
      and rows.row(at)?.owner == viewer.team_id
  }

  claim if succeeds {
    every key: (Text, Text) {
      key == at or is_restored(rows, old rows, key, viewer.team_id, later_ids, new_id)
    }
  }

  for done, id in later_ids {
    invariant every key: (Text, Text) {
      is_restored(rows, old rows, key, viewer.team_id, later_ids[..done], new_id)
    }

    put_after(edit rows, viewer, id, new_id)
  }

  rows.insert((copy viewer.team_id, copy new_id), Private(viewer.team_id, saved))
}

fn put_after(edit rows: ItemRows, viewer: Viewer, id: Text, new_id: Text) {
  spec at = (viewer.team_id, id)
  claim rows.differs_only_at(old rows, at)
  claim if succeeds {
    only_gains(rows.row(at), (old rows).row(at), viewer.team_id, new_id)
  }

  key = (copy viewer.team_id, copy id)
  saved = viewer.open(rows.get(key) else panic("it was just listed"))
  prerequisites = Prerequisites.of(saved.prerequisites + [new_id]) else fail calls.invalid(
    "“{saved.wording.title}” has to come after this, but already comes after {max_prerequisites} others. Remove one of those first."
  )

  rows.put(key, Private(viewer.team_id, SavedItem { ..saved, prerequisites }))
}

// ## What it's proved to do

spec fn is_back(
  db: State,
  before: State,
  team_id: Str,
  user_id: Str,
  number: Int,
  lines: [Line],
  was: Item,
  new_id: Text,
) -> Bool {
  at = (team_id, new_id)
  before.items.row(at) is none
    and has_no_title(before.items, team_id, was.wording.title)
    and is_as_it_was(db.items.row(at), number, was, before, team_id, user_id)
    and has_prerequisites(db.items, before.items, team_id, number, lines, was, new_id)
    and has_followers(db.items, before.items, team_id, number, lines, was, new_id)
}

spec fn is_as_it_was(
  row: Private<SavedItem>?,
  number: Int,
  was: Item,
  db: State,
  team_id: Str,
  user_id: Str,
) -> Bool {
  now = inside(row) else return false
  now.wording == was.wording
    and now.author_id == user_id
    and now.origin == Origin { number, item_id: was.id }
    and now.hold is none
    and every id: Text {
      if db.specialties.row((team_id, id)) is none {
        not now.estimate.has(id)
      } else {
        now.estimate.get(id) == was.estimate.get(id)
      }
    }
}

spec fn has_no_title(rows: ItemRows, team_id: Str, title: Str) -> Bool {
  every key: (Text, Text) {
    key.0 != team_id or inside(rows.row(key))?.wording.title != title
  }
}

// This listed item was `was` in that sprint and has stayed, or is a copy that has come back from
// it.
spec fn stands_for(rows: ItemRows, key: (Text, Text), number: Int, was: Item) -> Bool {
  now = inside(rows.row(key)) else return false
  key.1 == was.id or now.origin == Origin { number, item_id: was.id }
}

// It comes after just the items that stand for its own prerequisites in that sprint.
spec fn has_prerequisites(
  rows: ItemRows,
  old_rows: ItemRows,
  team_id: Str,
  number: Int,
  lines: [Line],
  was: Item,
  new_id: Text,
) -> Bool {
  every id: Text {
    comes_after(rows, team_id, new_id, id) == any line in lines {
      was.prerequisites.has(line.item.id) and stands_for(old_rows, (team_id, id), number, line.item)
    }
  }
}

// An item that stands for one that came after it does so again, and any other is untouched.
spec fn has_followers(
  rows: ItemRows,
  old_rows: ItemRows,
  team_id: Str,
  number: Int,
  lines: [Line],
  was: Item,
  new_id: Text,
) -> Bool {
  every key: (Text, Text) {
    came_after = any line in lines {
      line.item.prerequisites.has(was.id) and stands_for(old_rows, key, number, line.item)
    }

    if key.0 == team_id and came_after {
      only_gains(rows.row(key), old_rows.row(key), team_id, new_id)
    } else {
      key == (team_id, new_id) or identical(rows.row(key), old_rows.row(key))
    }
  }
}

spec fn is_restored(
  rows: ItemRows,
  old_rows: ItemRows,
  key: (Text, Text),
  team_id: Str,
  later_ids: [Text],
  new_id: Text,
) -> Bool {
  if key.0 == team_id and later_ids.has(key.1) {
    only_gains(rows.row(key), old_rows.row(key), team_id, new_id)
  } else {
    identical(rows.row(key), old_rows.row(key))
  }
}

// The row has gained that prerequisite and is otherwise as it was, unless it had gone.
spec fn only_gains(
  row: Private<SavedItem>?,
  old_row: Private<SavedItem>?,
  team_id: Str,
  new_id: Text,
) -> Bool {
  if old_row is none { return row is none }
  (some(now), some(was)) = (inside(row), inside(old_row)) else return false
  row?.owner == team_id
    and identical(now, SavedItem { ..was, prerequisites: now.prerequisites })
    and every id: Text {
      now.prerequisites.has(id) == (was.prerequisites.has(id) or id == new_id)
    }
}

// No item has gone, and each new prerequisite is in the list.
spec fn links_only_listed(rows: ItemRows, old_rows: ItemRows) -> Bool {
  every key: (Text, Text) {
    (old_rows.row(key) is none or rows.row(key) is not none) and every id: Text {
      if comes_after(rows, key.0, key.1, id) {
        comes_after(old_rows, key.0, key.1, id) or rows.row((key.0, id)) is not none
      }
    }
  }
}
