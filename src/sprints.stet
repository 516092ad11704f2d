// The sprint that a team is planning.
import calls { Edit }
import time
import server/backend { Tx, User }
import ../share/sprint { Sprint }
import ./access
import ./availability
import ./state { NextSprint, State }

pub fn next(db: State, team_id: Str) -> Sprint {
  NextSprint { number, goal, dates } =
    db.next_sprints.get(team_id) else panic("a team always has a sprint to plan")
  Sprint { number, goal, dates }
}

export mutation reschedule(
  user: User,
  edit db: State,
  edit tx: Tx,
  team_id: Text,
  change: Edit<Sprint>,
) -> Sprint {
  _ = access.permit(db, user, team_id, :manage)
  saved = next(db, team_id)
  Sprint { goal, dates, .. } = change.over(saved)
  if dates.are_over(tx.now) { fail calls.invalid("Those dates have already passed.") }
  if time.days_between(time.date(tx.now), dates.starts) > 366 {
    fail calls.invalid("The next sprint has to start within a year.")
  }

  if not dates.include(saved.dates) { availability.clear_days(edit db.offers, team_id) }
  db.next_sprints.put(team_id, NextSprint { number: saved.number, goal, dates })
  next(db, team_id)
}
