// Proposing work, and estimating it.
import calls { Edit, Seen }
import server/backend { Tx, User }
import server/private_rows { Private }
import ../share/days { EnteredDays }
import ../share/item { Estimate, Item, Need, Wording, needs_of }
import ./access
import ./access { Viewer }
import ./account
import ./commit_rules
import ./planning
import ./prerequisite_rules { prerequisites_in }
import ./references
import ./specialties
import ./state { SavedItem, State }

const max_items = 200

pub fn shown(db: State, viewer: Viewer, id: Str) -> Item {
  claim succeeds == (db.items.row((viewer.team_id, id)) is not none)
  claim if succeeds {
    result.id == id and commit_rules.is_saved_item(db, viewer.team_id, result)
  }

  SavedItem { wording, author_id, estimate, prerequisites, hold, origin: _ } =
    access.item(db, viewer, id)
  Item { id, wording, author: account.name_of(db, author_id), estimate, prerequisites, hold }
}

// They're in the order in which they were proposed.
pub fn ids(db: State, team_id: Str) -> List<Text> {
  claim every id: Text { result.has(id) == (db.items.row((team_id, id)) is not none) }
  claim result.size == db.items.count_under(team_id)
  claim every later in 0..result.size {
    every i in 0..later { result[i] < result[later] }
  }

  db.items.keys_in(:under(team_id)).map(key => key.1)
}

// The items that the user may reword or withdraw.
export query changeable_ids(user: User, db: State, team_id: Text) -> List<Text> {
  viewer = access.permit(db, user, team_id, :take_part)
  ids(db, team_id).filter(id => viewer.may_change(access.item(db, viewer, id)))
}

export mutation propose(
  user: User,
  edit db: State,
  edit tx: Tx,
  team_id: Text,
  wording: Wording,
  needs: List<Need>,
) {
  _ = access.permit(db, user, team_id, :take_part)
  check_has_room(db, team_id)
  saved = SavedItem { wording, author_id: user.id, estimate: estimate_of(db, team_id, needs) }
  db.items.insert((team_id, tx.new_id()), Private(team_id, saved))
}

pub fn check_has_room(db: State, team_id: Str) {
  if db.items.count_under(team_id) >= max_items {
    fail calls.invalid("The list is full, with {max_items} items. Withdraw one first.")
  }
}

export mutation set_estimate(
  user: User,
  edit db: State,
  team_id: Text,
  id: Text,
  change: Edit<List<Need>>,
) -> List<Need> {
  saved = access.item(db, access.permit(db, user, team_id, :take_part), id)
  all = specialties.of_team(db, team_id)
  estimate = estimate_of(db, team_id, change.over(needs_of(saved.estimate, all)))
  db.items.put((team_id, id), Private(team_id, SavedItem { ..saved, estimate }))
  needs_of(estimate, all)
}

export mutation reword(
  user: User,
  edit db: State,
  team_id: Text,
  id: Text,
  change: Edit<Wording>,
) -> Wording {
  saved = access.item_to_change(db, access.permit(db, user, team_id, :take_part), id)
  wording = change.over(saved.wording)
  db.items.put((team_id, id), Private(team_id, SavedItem { ..saved, wording }))
  wording
}

export mutation withdraw(user: User, edit db: State, team_id: Text, seen: Seen<Item>) {
  (viewer, id) = (access.permit(db, user, team_id, :take_part), seen.value.id)
  _ = access.item_to_change(db, viewer, id)

  // A hold stops no other change, even one that's newer than their screen.
  seen.check_unchanged(Item { ..shown(db, viewer, id), hold: seen.value.hold })
  check_none_comes_after(db, viewer, id)
  db.items.remove((team_id, id))
}

fn check_none_comes_after(db: State, viewer: Viewer, id: Text) {
  claim if succeeds {
    every key: (Text, Text) {
      key.0 != viewer.team_id or not prerequisites_in(db.items.row(key)).has(id)
    }
  }

  ranked = planning.ranked_ids(db, viewer.team_id)
  for done, other_id in ranked {
    invariant every i in 0..done {
      not prerequisites_in(db.items.row((viewer.team_id, ranked[i]))).has(id)
    }

    other = access.item(db, viewer, other_id)
    if other.prerequisites.has(id) {
      fail calls.invalid("“{other.wording.title}” comes after this, so it has to stay.")
    }
  }
}

// A saved estimate has only the specialties that the item needs some of.
fn estimate_of(db: State, team_id: Str, needs: [Need]) -> Estimate {
  claim if succeeds {
    every id, _ in result { db.specialties.row((team_id, id)) is not none }
  }

  var estimate = Map<Text, EnteredDays>()
  for need in needs {
    if need.days is some(amount) and amount > 0 {
      _ = specialties.name_of(db, team_id, need.specialty_id)
      estimate[need.specialty_id] = amount
    }
  }

  estimate
}

pub fn check_none_needs(db: State, viewer: Viewer, specialty_id: Str) {
  claim if succeeds {
    every key: (Text, Text) {
      key.0 != viewer.team_id or not references.needs(db.items.row(key), specialty_id)
    }
  }

  listed = ids(db, viewer.team_id)
  for done, id in listed {
    invariant every i in 0..done {
      not references.needs(db.items.row((viewer.team_id, listed[i])), specialty_id)
    }

    saved = access.item(db, viewer, id)
    if saved.estimate.has(specialty_id) {
      fail calls.invalid("“{saved.wording.title}” needs that specialty, so it has to stay.")
    }
  }
}
