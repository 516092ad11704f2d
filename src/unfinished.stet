// Proposing again an item that a sprint took, and didn't finish.
import calls
import server/backend { Tx, User }
import server/private_rows { Private }
import ../share/cutoff { Line, is_taken_in }
import ../share/item { Estimate, Item, Prerequisites, max_prerequisites }
import ../share/specialty { SpecialtyName }
import ./access
import ./access { Viewer }
import ./items
import ./plan_rules { inside }
import ./prerequisite_rules { form_no_loop, is_loop }
import ./state { ItemRows, SavedItem, State }

// `id` is the item's id in that sprint. It comes back with a new one, since the saved ranking may
// still have the old. Returns the specialties whose days it has lost, since they've been removed.
export mutation propose_again(
  user: User,
  edit db: State,
  edit tx: Tx,
  team_id: Text,
  number: Int,
  id: Text,
) -> List<SpecialtyName> {
  claim if succeeds {
    inside((old db).commitments.row((team_id, number))) is some(kept)
      and taken_in(kept.outcome.lines, id) is some(was)
      and any new_id: Text {
        is_back(db, old db, team_id, user.id, kept.outcome.lines, was, new_id)
      }
  }

  claim identical(db.commitments, (old db).commitments)
  claim identical(db.rankings, (old db).rankings)
  claim if succeeds and form_no_loop((old db).items) { form_no_loop(db.items) }

  viewer = access.permit(db, user, team_id, :take_part)
  agreed = access.commitment(db, viewer, number).outcome
  taken = taken_in(agreed.lines, id)
    else fail calls.invalid("Sprint {number} didn't take that item, so it can't be proposed again.")

  // This comes first, since making room wouldn't mend it.
  check_title_is_free(db, viewer, taken.wording.title)
  items.check_has_room(db, team_id)
  estimate = without_removed_specialties(db, team_id, taken.estimate)
  saved = SavedItem { wording: copy taken.wording, author_id: user.id, estimate }
  new_id = tx.new_id()
  bring_back(edit db.items, viewer, agreed.lines, id, new_id, saved)
  prove is_back(db, old db, team_id, user.id, agreed.lines, taken, new_id)
  agreed.specialties
    .filter(it => taken.estimate.has(it.id) and not estimate.has(it.id))
    .map(it => it.name)
}

fn taken_in(lines: [Line], id: Str) -> Item? {
  claim (result is not none) == is_taken_in(lines, id)
  claim if result is some(found) {
    found.id == id and any line in lines { line.verdict is :taken and identical(line.item, found) }
  }

  lines.first_where(line => line.verdict is :taken and line.item.id == id)?.item
}

fn check_title_is_free(db: State, viewer: Viewer, title: Str) {
  claim if succeeds { has_no_title(db.items, viewer.team_id, title) }

  listed = items.ids(db, viewer.team_id)
  for done, id in listed {
    invariant every i in 0..done {
      inside(db.items.row((viewer.team_id, listed[i])))?.wording.title != title
    }

    if access.item(db, viewer, id).wording.title == title {
      fail calls.invalid("“{title}” is already in the list.")
    }
  }
}

fn without_removed_specialties(db: State, team_id: Str, estimate: Estimate) -> Estimate {
  estimate.filter((id, _) => db.specialties.has((team_id, id)))
}

fn bring_back(
  edit rows: ItemRows,
  viewer: Viewer,
  lines: [Line],
  id: Text,
  new_id: Text,
  saved: SavedItem,
) {
  spec at = (viewer.team_id, new_id)
  claim if succeeds {
    (old rows).row(at) is none
      and identical(inside(rows.row(at)), some(saved))
      and rows.row(at)?.owner == viewer.team_id
  }

  claim if succeeds {
    has_followers(rows, old rows, viewer.team_id, lines, id, new_id)
  }

  claim if succeeds and saved.prerequisites.is_empty() and form_no_loop(old rows) {
    form_no_loop(rows)
  }

  for done, line in lines {
    invariant every key: (Text, Text) {
      is_restored(rows, old rows, key, viewer.team_id, lines[..done], id, new_id)
    }

    if line.item.prerequisites.has(id) { put_after(edit rows, viewer, line.item.id, new_id) }
  }

  rows.insert((copy viewer.team_id, copy new_id), Private(viewer.team_id, saved))

  // An item that comes after nothing is in no loop, and every new prerequisite is that item.
  prove every team_id: Text {
    every ids: List<Text> {
      if saved.prerequisites.is_empty() and is_loop(rows, team_id, ids) {
        is_loop(old rows, team_id, ids)
      }
    }
  }
}

// An item that has left the list stays out.
fn put_after(edit rows: ItemRows, viewer: Viewer, id: Text, new_id: Text) {
  spec at = (viewer.team_id, id)
  claim rows.differs_only_at(old rows, at)
  claim if succeeds {
    only_gains(rows.row(at), (old rows).row(at), viewer.team_id, new_id)
  }

  key = (copy viewer.team_id, copy id)
  saved = viewer.open(rows.get(key) else return)
  prerequisites = Prerequisites.of(saved.prerequisites + [new_id]) else fail calls.invalid(
    "“{saved.wording.title}” has to come after this, but already comes after {max_prerequisites} others. Remove one of those first."
  )

  rows.put(key, Private(viewer.team_id, SavedItem { ..saved, prerequisites }))
}

// ## What it's proved to do

spec fn is_back(
  db: State,
  before: State,
  team_id: Str,
  user_id: Str,
  lines: [Line],
  was: Item,
  new_id: Text,
) -> Bool {
  before.items.row((team_id, new_id)) is none
    and has_no_title(before.items, team_id, was.wording.title)
    and is_as_it_was(db.items.row((team_id, new_id)), was, before, team_id, user_id)
    and has_followers(db.items, before.items, team_id, lines, was.id, new_id)
}

spec fn is_as_it_was(
  row: Private<SavedItem>?,
  was: Item,
  db: State,
  team_id: Str,
  user_id: Str,
) -> Bool {
  now = inside(row) else return false
  now.wording == was.wording
    and now.author_id == user_id
    and now.prerequisites.is_empty()
    and now.hold is none
    and every id: Text {
      if db.specialties.row((team_id, id)) is none {
        not now.estimate.has(id)
      } else {
        now.estimate.get(id) == was.estimate.get(id)
      }
    }
}

spec fn has_no_title(rows: ItemRows, team_id: Str, title: Str) -> Bool {
  every key: (Text, Text) {
    key.0 != team_id or inside(rows.row(key))?.wording.title != title
  }
}

spec fn has_followers(
  rows: ItemRows,
  old_rows: ItemRows,
  team_id: Str,
  lines: [Line],
  id: Text,
  new_id: Text,
) -> Bool {
  every key: (Text, Text) {
    key == (team_id, new_id) or is_restored(rows, old_rows, key, team_id, lines, id, new_id)
  }
}

// A row that came after `id` in these lines now comes after `new_id`, and any other is untouched.
spec fn is_restored(
  rows: ItemRows,
  old_rows: ItemRows,
  key: (Text, Text),
  team_id: Str,
  lines: [Line],
  id: Text,
  new_id: Text,
) -> Bool {
  came_after = any line in lines { line.item.id == key.1 and line.item.prerequisites.has(id) }
  if key.0 == team_id and came_after {
    only_gains(rows.row(key), old_rows.row(key), team_id, new_id)
  } else {
    identical(rows.row(key), old_rows.row(key))
  }
}

// The row has gained that prerequisite and is otherwise as it was, unless it had gone.
spec fn only_gains(
  row: Private<SavedItem>?,
  old_row: Private<SavedItem>?,
  team_id: Str,
  new_id: Text,
) -> Bool {
  if old_row is none { return row is none }
  (some(now), some(was)) = (inside(row), inside(old_row)) else return false
  row?.owner == team_id
    and identical(now, SavedItem { ..was, prerequisites: now.prerequisites })
    and every id: Text {
      now.prerequisites.has(id) == (was.prerequisites.has(id) or id == new_id)
    }
}
