// Who is in a team.
import server/backend { User }
import ./access
import ./account
import ./state { State }

pub data Teammate { key id: Text, name: Text, is_owner: Bool, is_me: Bool }

export query list(user: User, db: State, team_id: Text) -> List<Teammate> {
  viewer = access.permit(db, user, team_id, :take_part)
  rows = db.memberships.all().under(team_id).to_list().sorted_by(row => row.1.joined_at)
  rows.map((((_, id), _)) => Teammate {
    id,
    name: account.name_of(db, id),
    is_owner: id == viewer.team.owner_id,
    is_me: id == viewer.id,
  })
}
