// Making one item come after another. Each call names one prerequisite, and not the whole list, so
// two people who add different ones at once both keep theirs.
import calls
import server/backend { User }
import server/private_rows { Private }
import ../share/item { Prerequisites, max_prerequisites }
import ./access
import ./access { Viewer }
import ./loops { form_no_loop, is_closed }
import ./prerequisite_rules { comes_after }
import ./references { needs }
import ./state { SavedItem, State }

export mutation add(user: User, edit db: State, team_id: Text, id: Text, earlier_id: Text) {
  claim if succeeds and form_no_loop((old db).items) { form_no_loop(db.items) }

  viewer = access.permit(db, user, team_id, :take_part)
  saved = access.item(db, viewer, id)
  earlier = access.item(db, viewer, earlier_id)
  if earlier_id == id { fail calls.invalid("An item can't come after itself.") }
  if saved.prerequisites.has(earlier_id) { return }
  upstream = with_all_before(db, viewer, earlier_id)
  if upstream.has(id) { fail loop_refusal(earlier, saved) }
  prerequisites = Prerequisites.of(saved.prerequisites + [earlier_id])
    else fail calls.invalid("An item can come after {max_prerequisites} others at most.")
  db.items.put((team_id, id), Private(team_id, SavedItem { ..saved, prerequisites }))
  proof loops.new_prerequisite_makes_none(
    (old db).items,
    db.items,
    team_id,
    id,
    earlier_id,
    upstream,
  )

  // The rule about specialties needs to know that the estimate is as it was.
  prove every specialty_id: Text {
    needs(db.items.row((team_id, id)), specialty_id)
      == needs((old db).items.row((team_id, id)), specialty_id)
  }
}

export mutation remove(user: User, edit db: State, team_id: Text, id: Text, earlier_id: Text) {
  saved = access.item(db, access.permit(db, user, team_id, :take_part), id)
  prerequisites = saved.prerequisites.filter(it => it != earlier_id)
  db.items.put((team_id, id), Private(team_id, SavedItem { ..saved, prerequisites }))
}

pub fn loop_refusal(follower: SavedItem, leader: SavedItem) -> calls.CallError {
  calls.invalid(
    "“{follower.wording.title}” already comes after “{leader.wording.title}”, so that would make a loop."
  )
}

// The item, its prerequisites, theirs, and so on. Each is read once, however many ways lead to it.
pub fn with_all_before(db: State, viewer: Viewer, id: Text) -> List<Text> {
  claim if succeeds {
    result.has(id) and is_closed(db.items, viewer.team_id, result)
  }

  var found: List<Text> = [id], done = 0
  while done < found.size {
    invariant found.has(id) and 0 <= done <= found.size
    invariant every i in 0..done { db.items.row((viewer.team_id, found[i])) is not none }
    invariant every i in 0..done {
      every it: Text {
        if comes_after(db.items, viewer.team_id, found[i], it) { found.has(it) }
      }
    }

    for earlier_id in access.item(db, viewer, found[done]).prerequisites {
      if not found.has(earlier_id) { found.push(earlier_id) }
    }

    done += 1
  }

  found
}
