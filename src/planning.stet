// The plan for a team's next sprint.
import server/backend { User }
import ../share/plan { Plan }
import ./access
import ./access { Viewer }
import ./availability
import ./items
import ./specialties
import ./sprints
import ./state { State }

export query current(user: User, db: State, team_id: Text) -> Plan {
  plan_for(db, access.permit(db, user, team_id, :take_part))
}

pub fn plan_for(db: State, viewer: Viewer) -> Plan {
  Plan {
    sprint: sprints.next(db, viewer.team_id),
    specialties: specialties.of_team(db, viewer.team_id),
    contributions: availability.contributions(db, viewer.team_id),
    items: items.ids(db, viewer.team_id).map(id => items.shown(db, viewer, id)),
  }
}
