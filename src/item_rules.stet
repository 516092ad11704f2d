// The rules about who may change the listed items and their order. `State.rules` names them, and
// runs them after every change.
import ./state { SavedItem, State, inside }

pub fn only_members_change_items(before: State, after: State, user_id: Str) -> Bool {
  after.items.all_changes(before.items, ((team_id, _), old_row, new_row) => {
    before.is_member(team_id, user_id)
      and (new_row is none or new_row?.owner == team_id)
      and may_change_item(
        inside(old_row),
        inside(new_row),
        user_id,
        before.is_owner(team_id, user_id),
      )
  })
}

fn may_change_item(
  old_item: SavedItem?,
  new_item: SavedItem?,
  user_id: Str,
  is_owner: Bool,
) -> Bool {
  now = new_item else return is_owner or old_item?.author_id == user_id
  was = old_item else return now.author_id == user_id
  now.author_id == was.author_id
    and (is_owner or was.author_id == user_id or now.wording == was.wording)
}

// A hold goes with its item, so it doesn't stop the author from withdrawing that.
pub fn only_owner_holds(before: State, after: State, user_id: Str) -> Bool {
  after.items.all_changes(before.items, ((team_id, _), old_row, new_row) => {
    now = inside(new_row) else return true
    now.hold == inside(old_row)?.hold or before.is_owner(team_id, user_id)
  })
}

// An item that forgot where it came back from would miss its links with those that come back later.
pub fn items_keep_their_origins(before: State, after: State) -> Bool {
  after.items.all_changes(before.items, (_, old_row, new_row) => {
    (some(was), some(now)) = (inside(old_row), inside(new_row)) else return true
    now.origin == was.origin
  })
}

pub fn only_owner_ranks(before: State, after: State, user_id: Str) -> Bool {
  after.rankings.all_changes(before.rankings, (team_id, _, _) => before.is_owner(team_id, user_id))
}
