// Proposing again an item that a sprint took, and didn't finish.
import calls
import server/backend { Tx, User }
import server/private_rows { Private }
import ../share/item { Estimate, Prerequisites, max_prerequisites }
import ../share/specialty { SpecialtyName }
import ./access
import ./access { Viewer }
import ./items
import ./state { ItemRows, SavedItem, State }

// `id` is the item's id in that sprint. It comes back with a new one, since the saved ranking may
// still have the old. Returns the specialties whose days it has lost, since they've been removed.
export mutation propose_again(
  user: User,
  edit db: State,
  edit tx: Tx,
  team_id: Text,
  number: Int,
  id: Text,
) -> List<SpecialtyName> {
  viewer = access.permit(db, user, team_id, :take_part)
  agreed = access.commitment(db, viewer, number).outcome
  taken = agreed.lines.first_where(line => line.verdict is :taken and line.item.id == id)?.item
    else fail calls.invalid("Sprint {number} didn't take that item, so it can't be proposed again.")

  // This comes first, since making room wouldn't mend it.
  check_title_is_free(db, viewer, taken.wording.title)
  items.check_has_room(db, team_id)
  estimate = without_removed_specialties(db, team_id, taken.estimate)
  saved = SavedItem { wording: taken.wording, author_id: user.id, estimate }
  new_id = tx.new_id()
  db.items.insert((team_id, new_id), Private(team_id, saved))
  for line in agreed.lines {
    if line.item.prerequisites.has(id) { put_after(edit db.items, viewer, line.item.id, new_id) }
  }

  agreed.specialties
    .filter(it => taken.estimate.has(it.id) and not estimate.has(it.id))
    .map(it => it.name)
}

fn check_title_is_free(db: State, viewer: Viewer, title: Str) {
  for id in items.ids(db, viewer.team_id) {
    if access.item(db, viewer, id).wording.title == title {
      fail calls.invalid("“{title}” is already in the list.")
    }
  }
}

fn without_removed_specialties(db: State, team_id: Str, estimate: Estimate) -> Estimate {
  estimate.filter((id, _) => db.specialties.has((team_id, id)))
}

// An item that has left the list stays out. This can't make a loop, since the one that's back comes
// after nothing.
fn put_after(edit rows: ItemRows, viewer: Viewer, id: Text, new_id: Text) {
  key = (copy viewer.team_id, copy id)
  saved = viewer.open(rows.get(key) else return)
  prerequisites = Prerequisites.of(saved.prerequisites + [new_id]) else fail calls.invalid(
    "“{saved.wording.title}” has to come after this, but already comes after {max_prerequisites} others. Remove one of those first."
  )
  rows.put(key, Private(viewer.team_id, SavedItem { ..saved, prerequisites }))
}
