// Making one item come after another. Each call names one prerequisite, and not the whole list, so
// two people who add different ones at once both keep theirs.
import calls
import server/backend { User }
import server/private_rows { Private }
import ../share/item { Prerequisites, max_prerequisites }
import ./access
import ./access { Viewer }
import ./state { SavedItem, State }

export mutation add(user: User, edit db: State, team_id: Text, id: Text, earlier_id: Text) {
  viewer = access.permit(db, user, team_id, :take_part)
  saved = access.item(db, viewer, id)
  earlier = access.item(db, viewer, earlier_id)
  if earlier_id == id { fail calls.invalid("An item can't come after itself.") }
  if saved.prerequisites.has(earlier_id) { return }
  if with_all_before(db, viewer, earlier_id).has(id) {
    fail calls.invalid(
      "“{earlier.wording.title}” already comes after “{saved.wording.title}”, so that would make a loop."
    )
  }

  prerequisites = Prerequisites.of(saved.prerequisites + [earlier_id])
    else fail calls.invalid("An item can come after {max_prerequisites} others at most.")
  db.items.put((team_id, id), Private(team_id, SavedItem { ..saved, prerequisites }))
}

export mutation remove(user: User, edit db: State, team_id: Text, id: Text, earlier_id: Text) {
  saved = access.item(db, access.permit(db, user, team_id, :take_part), id)
  prerequisites = saved.prerequisites.filter(it => it != earlier_id)
  db.items.put((team_id, id), Private(team_id, SavedItem { ..saved, prerequisites }))
}

// The item, its prerequisites, theirs, and so on. Each is read once, however many ways lead to it.
fn with_all_before(db: State, viewer: Viewer, id: Text) -> List<Text> {
  var found: List<Text> = [id], done = 0
  while done < found.size {
    for earlier_id in access.item(db, viewer, found[done]).prerequisites {
      if not found.has(earlier_id) { found.push(earlier_id) }
    }

    done += 1
  }

  found
}
