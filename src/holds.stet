// Keeping an item out of the sprint, without losing its rank or its estimate.
import calls { Seen }
import server/backend { User }
import server/private_rows { Private }
import ../share/item { HoldReason }
import ./access
import ./state { SavedItem, State }

export mutation hold(user: User, edit db: State, team_id: Text, id: Text, reason: HoldReason) {
  saved = access.item(db, access.permit(db, user, team_id, :hold), id)
  db.items.put((team_id, id), Private(team_id, SavedItem { ..saved, hold: reason }))
}

// A screen that's behind can't release a newer hold, which has another reason.
export mutation release(
  user: User,
  edit db: State,
  team_id: Text,
  id: Text,
  seen: Seen<HoldReason?>,
) {
  saved = access.item(db, access.permit(db, user, team_id, :hold), id)
  seen.check_unchanged(saved.hold)
  db.items.put((team_id, id), Private(team_id, SavedItem { ..saved, hold: none }))
}
