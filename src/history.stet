// The sprints that a team has committed.
import server/backend { User }
import ../share/days { Days }
import ../share/outcome { Outcome }
import ../share/sprint { Sprint }
import ./access
import ./state { State }

pub data PastSprint {
  sprint: Sprint,
  taken_count: Int,
  planned: Days,
  available: Days,
  ran_out: List<Text>,
}

pub data CommittedPlan { outcome: Outcome, committed_by: Text, committed_at: Moment }

// Gives the newest first.
export query list(user: User, db: State, team_id: Text) -> List<PastSprint> {
  viewer = access.permit(db, user, team_id, :take_part)
  db.commitments.all()
    .under(team_id)
    .reversed()
    .map(row => summary(viewer.open(row.value()).outcome))
}

fn summary(agreed: Outcome) -> PastSprint {
  PastSprint {
    sprint: agreed.sprint,
    taken_count: agreed.taken_count(),
    planned: agreed.total_planned(),
    available: agreed.total_available(),
    ran_out: agreed.ran_out(),
  }
}

export query one(user: User, db: State, team_id: Text, number: Int) -> CommittedPlan {
  saved = access.commitment(db, access.permit(db, user, team_id, :take_part), number)
  CommittedPlan {
    outcome: saved.outcome,
    committed_by: saved.committed_by,
    committed_at: saved.committed_at,
  }
}
