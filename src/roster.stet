// Who is in a team.
import server/backend { User }
import ../share/days { Days }
import ./access
import ./access { Viewer }
import ./account
import ./state { State }

pub data Teammate {
  key id: Text,
  name: Text,
  is_owner: Bool,
  is_me: Bool,
  specialty_id: Text?,
  days: Days?,
}

export query list(user: User, db: State, team_id: Text) -> List<Teammate> {
  viewer = access.permit(db, user, team_id, :take_part)
  rows = db.memberships.all().under(team_id).to_list().sorted_by(row => row.1.joined_at)
  rows.map(row => teammate(db, viewer, row.0.1))
}

fn teammate(db: State, viewer: Viewer, id: Str) -> Teammate {
  offer = db.offers.get((viewer.team_id, id))
  Teammate {
    id,
    name: account.name_of(db, id),
    is_owner: id == viewer.team.owner_id,
    is_me: id == viewer.id,
    specialty_id: offer?.specialty_id,
    days: offer?.days,
  }
}
