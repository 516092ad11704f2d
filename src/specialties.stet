// A team's list of specialties.
import calls { Edit, Seen }
import unicode
import server/backend { Tx, User }
import ../share/specialty { Specialty, SpecialtyName }
import ./access
import ./availability
import ./commit_rules
import ./items
import ./state { State }

const max_specialties = 12

export query list(user: User, db: State, team_id: Text) -> List<Specialty> {
  _ = access.permit(db, user, team_id, :take_part)
  of_team(db, team_id)
}

// They're in the order in which they were added.
pub fn of_team(db: State, team_id: Str) -> List<Specialty> {
  claim commit_rules.are_saved_specialties(db, team_id, result)

  db.specialties.keys_in(:under(team_id)).map(key => Specialty {
    id: key.1,
    name: db.specialties.get(key) else panic("its key was just listed"),
  })
}

pub fn name_of(db: State, team_id: Str, id: Str) -> SpecialtyName {
  db.specialties.get((team_id, id)) else fail calls.invalid("That specialty has been removed.")
}

export mutation add(user: User, edit db: State, edit tx: Tx, team_id: Text, name: SpecialtyName) {
  _ = access.permit(db, user, team_id, :take_part)
  if db.specialties.count_under(team_id) >= max_specialties {
    fail calls.invalid("A team can have up to {max_specialties} specialties.")
  }

  id = tx.new_id()
  check_name_is_free(db, team_id, id, name)
  db.specialties.insert((team_id, id), name)
}

export mutation rename(
  user: User,
  edit db: State,
  team_id: Text,
  id: Text,
  change: Edit<SpecialtyName>,
) -> SpecialtyName {
  _ = access.permit(db, user, team_id, :manage)
  name = change.over(name_of(db, team_id, id))
  check_name_is_free(db, team_id, id, name)
  db.specialties.put((team_id, id), name)
  name
}

export mutation remove(user: User, edit db: State, team_id: Text, seen: Seen<Specialty>) {
  viewer = access.permit(db, user, team_id, :manage)
  id = seen.value.id
  name = name_of(db, team_id, id)
  seen.check_unchanged(Specialty { id, name })
  if db.specialties.count_under(team_id) == 1 {
    fail calls.invalid("A team needs at least one specialty.")
  }

  items.check_none_needs(db, viewer, id)
  availability.forget_specialty(edit db, team_id, id)
  db.specialties.remove((team_id, id))
}

// Two spellings of one specialty would split its days, and make it run out early.
fn check_name_is_free(db: State, team_id: Str, id: Str, name: Str) {
  for other in of_team(db, team_id) {
    if other.id != id and unicode.name_key(other.name) == unicode.name_key(name) {
      fail calls.invalid("The team already has {other.name}.")
    }
  }
}
