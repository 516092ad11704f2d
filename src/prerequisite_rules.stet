// The rules about which items come after which. `State.invariants` runs them after every change,
// and on all the rows when a new release starts.
import server/private_rows { Private }
import ../share/item { Prerequisites }
import ./state { ItemRows, SavedItem, State, inside }

pub fn prerequisites_in(row: Private<SavedItem>?) -> Prerequisites {
  inside(row)?.prerequisites else []
}

pub spec fn comes_after(rows: ItemRows, team_id: Str, id: Str, earlier_id: Text) -> Bool {
  prerequisites_in(rows.row((team_id, id))).has(earlier_id)
}

pub spec fn are_listed(rows: ItemRows) -> Bool {
  every key: (Text, Text) {
    every id in prerequisites_in(rows.row(key)) { rows.row((key.0, id)) is not none }
  }
}

pub fn stay_listed(before: State, after: State) -> Bool {
  after.items.all_changes(before.items, ((team_id, id), old_row, new_row) => {
    if new_row is none { return none_comes_after(after.items, team_id, id) }
    had = prerequisites_in(old_row)
    prerequisites_in(new_row).all(it => had.has(it) or after.items.has((team_id, it)))
  })
}

fn none_comes_after(rows: ItemRows, team_id: Str, id: Text) -> Bool {
  claim result == every key: (Text, Text) {
    key.0 != team_id or not prerequisites_in(rows.row(key)).has(id)
  }

  rows.keys_in(:under(team_id)).all(key => not prerequisites_in(rows.get(key)).has(id))
}

// Only a new prerequisite can make a loop.
pub fn add_no_loop(before: State, after: State) -> Bool {
  var team_ids = Set<Text>()
  _ = after.items.all_changes(before.items, ((team_id, _), old_row, new_row) => {
    had = prerequisites_in(old_row)
    if not prerequisites_in(new_row).all(id => had.has(id)) { team_ids.add(team_id) }
    true
  })

  team_ids.all(team_id => can_all_be_done(after.items, team_id))
}

// Crosses off each item that has nothing left to wait for, which never happens to one in a loop.
fn can_all_be_done(rows: ItemRows, team_id: Str) -> Bool {
  var left = Map.of(rows.keys_in(:under(team_id)), key => (key.1, prerequisites_in(rows.get(key))))
  while not left.is_empty() {
    ready = left.keys().filter(id => not left[id].any(earlier => left.has(earlier)))
    if ready.is_empty() { return false }
    for id in ready { _ = left.swap_remove(id) }
  }

  true
}
