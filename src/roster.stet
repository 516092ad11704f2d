// Who is in a team.
import server/backend { User }
import ../share/days { Days }
import ./access
import ./access { Viewer }
import ./account
import ./state { State }

pub data Teammate {
  key id: Text,
  name: Text,
  is_owner: Bool,
  is_me: Bool,
  specialty_id: Text?,
  days: Days?,
  is_awaited: Bool,
}

export query list(user: User, db: State, team_id: Text) -> List<Teammate> {
  viewer = access.permit(db, user, team_id, :take_part)
  rows = db.memberships.all().under(team_id).to_list().sorted_by(row => row.1.joined_at)
  rows.map(row => teammate(db, viewer, row.0.1))
}

fn teammate(db: State, viewer: Viewer, id: Str) -> Teammate {
  offer = db.offers.get((viewer.team_id, id))
  is_owner = id == viewer.team.owner_id
  Teammate {
    id,
    name: account.name_of(db, id),
    is_owner,
    is_me: id == viewer.id,
    specialty_id: offer?.specialty_id,
    days: offer?.days,

    // Many product owners give no days, so one who has no specialty isn't waited for.
    is_awaited: offer?.days is none and not (is_owner and offer is none),
  }
}
