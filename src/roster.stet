// Who is in a team, and who its product owner is.
import calls
import server/backend { Tx, User }
import ../share/days { Days }
import ./access
import ./access { Viewer }
import ./account
import ./state { database, State, Team }

pub data Teammate {
  key id: Text,
  name: Text,
  is_owner: Bool,
  is_me: Bool,
  specialty_id: Text?,
  days: Days?,
  is_awaited: Bool,
}

export query list(user: User, db: State, team_id: Text) -> List<Teammate> {
  viewer = access.permit(db, user, team_id, :take_part)
  rows = db.memberships.all().under(team_id).to_list().sorted_by(row => row.1.joined_at)
  rows.map(row => teammate(db, viewer, row.0.1))
}

fn teammate(db: State, viewer: Viewer, id: Str) -> Teammate {
  offer = db.offers.get((viewer.team_id, id))
  is_owner = id == viewer.team.owner_id
  Teammate {
    id,
    name: account.name_of(db, id),
    is_owner,
    is_me: id == viewer.id,
    specialty_id: offer?.specialty_id,
    days: offer?.days,

    // Many product owners give no days, so one who has no specialty isn't waited for.
    is_awaited: offer?.days is none and not (is_owner and offer is none),
  }
}

export mutation leave(user: User, edit db: State, team_id: Text) {
  claim if fails { identical(db, old db) } else { not db.is_member(team_id, user.id) }

  drop_member(edit db, access.permit(db, user, team_id, :take_part), user.id)
}

export mutation remove(user: User, edit db: State, team_id: Text, id: Text) {
  // Nothing that the other person does first can stop it.
  claim succeeds
    == ((old db).is_owner(team_id, user.id)
      and (old db).is_member(team_id, user.id)
      and id != user.id)
  claim if succeeds {
    not db.is_member(team_id, id) and db.invitation_codes.row(team_id) is none
  }

  drop_member(edit db, access.permit(db, user, team_id, :manage), id)
}

export mutation hand_over(user: User, edit db: State, edit tx: Tx, team_id: Text, id: Text) {
  viewer = access.permit(db, user, team_id, :manage)
  if not db.is_member(team_id, id) { fail calls.not_found("They're no longer in this team.") }
  team = Team { ..viewer.team, owner_id: id }
  if team.has_lost_owner(tx) {
    fail calls.invalid("Their account has been disabled, so they can't be the product owner.")
  }

  db.teams.put(team_id, team)
}

// Accounts aren't in the State, so this doesn't take `db`.
export query may_take_over(user: User, team_id: Text) -> Bool {
  owner_id = copy access.permit(database.state(), user, team_id, :take_part).team.owner_id
  database.members().get(owner_id)?.disabled == true
}

// Otherwise a team would be stuck once its product owner had left the company.
export mutation take_over(user: User, edit db: State, edit tx: Tx, team_id: Text) {
  team = access.team_to_take_over(db, user, tx, team_id)
  db.teams.put(team_id, Team { ..team, owner_id: user.id })
}

// Their days go with them, and the items that they proposed stay. This ends the invitation link
// too, or they could come straight back in by it.
fn drop_member(edit db: State, viewer: Viewer, id: Str) {
  if id == viewer.team.owner_id {
    fail calls.invalid("A team needs a product owner. Hand that over before you leave.")
  }

  db.remove_membership(viewer.team_id, id)
  db.offers.remove((viewer.team_id, id))
  db.invitation_codes.remove(viewer.team_id)
}
