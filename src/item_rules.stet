// The rules about who may change the listed items and their order. `State.rules` runs them after
// every change.
import server/saved_state { Tx }
import ./state { SavedItem, State, inside }

pub fn enforce(before: State, after: State, edit tx: Tx) {
  kept_items = tx.keeps_rule(
    "members propose and estimate, and only an item's author or the product owner does more",
    only_members_change_items(before, after, tx.user_id),
  )
  proved require kept_items

  kept_holds = tx.keeps_rule(
    "only the product owner puts an item on hold or releases it",
    only_owner_holds(before, after, tx.user_id),
  )
  proved require kept_holds

  kept_origins = tx.keeps_rule(
    "nothing changes where a listed item came back from",
    items_keep_their_origins(before, after),
  )
  proved require kept_origins

  kept_rankings = tx.keeps_rule(
    "only the product owner can reorder the plan",
    only_owner_ranks(before, after, tx.user_id),
  )
  proved require kept_rankings
}

fn only_members_change_items(before: State, after: State, user_id: Str) -> Bool {
  after.items.all_changes(before.items, ((team_id, _), old_row, new_row) => {
    before.is_member(team_id, user_id)
      and (new_row is none or new_row?.owner == team_id)
      and may_change_item(
        inside(old_row),
        inside(new_row),
        user_id,
        before.is_owner(team_id, user_id),
      )
  })
}

fn may_change_item(
  old_item: SavedItem?,
  new_item: SavedItem?,
  user_id: Str,
  is_owner: Bool,
) -> Bool {
  now = new_item else return is_owner or old_item?.author_id == user_id
  was = old_item else return now.author_id == user_id
  now.author_id == was.author_id
    and (is_owner or was.author_id == user_id or now.wording == was.wording)
}

// A hold goes with its item, so it doesn't stop the author from withdrawing that.
fn only_owner_holds(before: State, after: State, user_id: Str) -> Bool {
  after.items.all_changes(before.items, ((team_id, _), old_row, new_row) => {
    now = inside(new_row) else return true
    now.hold == inside(old_row)?.hold or before.is_owner(team_id, user_id)
  })
}

// An item that forgot where it came back from would miss its links with those that come back later.
fn items_keep_their_origins(before: State, after: State) -> Bool {
  after.items.all_changes(before.items, (_, old_row, new_row) => {
    (some(was), some(now)) = (inside(old_row), inside(new_row)) else return true
    now.origin == was.origin
  })
}

fn only_owner_ranks(before: State, after: State, user_id: Str) -> Bool {
  after.rankings.all_changes(before.rankings, (team_id, _, _) => before.is_owner(team_id, user_id))
}
