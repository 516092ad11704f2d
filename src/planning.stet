// The plan for a team's next sprint.
import calls
import server/backend { User }
import ../share/plan { Plan }
import ../share/ranking
import ./access
import ./access { Viewer }
import ./availability
import ./commit_rules
import ./items
import ./specialties
import ./sprints
import ./state { Ranking, State }

export query current(user: User, db: State, team_id: Text) -> Plan {
  claim if succeeds { commit_rules.is_saved_plan(db, team_id, result) }

  plan_for(db, access.permit(db, user, team_id, :take_part))
}

pub fn plan_for(db: State, viewer: Viewer) -> Plan {
  claim succeeds and commit_rules.is_saved_plan(db, viewer.team_id, result)

  Plan {
    sprint: sprints.next(db, viewer.team_id),
    specialties: specialties.of_team(db, viewer.team_id),
    contributions: availability.contributions(db, viewer.team_id),
    items: ranked_ids(db, viewer.team_id).map(id => items.shown(db, viewer, id)),
    revision: db.revisions.get(viewer.team_id) else 0,
  }
}

// Moves one item, and not the whole list, so a screen that's behind can't undo other moves.
export mutation move(user: User, edit db: State, team_id: Text, id: Text, before: Text?) {
  // It starts from the order that the plan shows, and only refuses a move that can't be made there.
  spec wanted = ranking.moved(ranked_ids(old db, team_id), id, before)
  claim succeeds
    == ((old db).is_owner(team_id, user.id)
      and (old db).is_member(team_id, user.id)
      and wanted is not none)
  claim if succeeds { db.rankings.row(team_id)?.item_ids == wanted }

  _ = access.permit(db, user, team_id, :rank)
  item_ids = ranking.moved(ranked_ids(db, team_id), id, before)
    else fail calls.invalid("The list changed while you were moving that. Try again.")
  db.rankings.put(team_id, Ranking { item_ids })
}

pub fn ranked_ids(db: State, team_id: Str) -> List<Text> {
  claim every id in result { db.items.row((team_id, id)) is not none }
  claim commit_rules.is_saved_order(db, team_id, result)

  ranking.in_order(items.ids(db, team_id), db.rankings.get(team_id)?.item_ids else [])
}
