// Committing a plan.
import calls { Seen }
import server/backend { Tx, User }
import server/private_rows { Private }
import server/store
import ../share/cutoff { Line }
import ../share/outcome { Outcome, outcome_of }
import ../share/plan { Plan, describe_change }
import ./access
import ./account
import ./availability
import ./planning
import ./state { Commitment, NextSprint, SavedItem, State }

// `seen` comes from the browser, so it's only compared. What's saved is worked out from the rows.
export mutation commit(user: User, edit db: State, edit tx: Tx, team_id: Text, seen: Seen<Plan>) {
  viewer = access.permit(db, user, team_id, :commit)
  agreed = outcome_to_commit(seen, planning.plan_for(db, viewer), tx.now)
  saved = Commitment {
    outcome: agreed,
    committed_by: account.name_of(db, user.id),
    committed_at: tx.now,
  }

  db.commitments.insert((team_id, agreed.sprint.number), Private(team_id, saved))
  open_following_sprint(edit db, team_id, agreed)
}

fn outcome_to_commit(seen: Seen<Plan>, current: Plan, now: Moment) -> Outcome {
  // A plan is refused if anything in it differs from what was shown. Otherwise it's only refused if
  // its dates have passed or nothing fits.
  claim succeeds
    == (seen.value == current
      and not current.sprint.dates.are_over(now)
      and outcome_of(current).taken_count() > 0)
  claim if succeeds {
    identical(result, outcome_of(current)) and result.is_within_days()
  }

  seen.check_unchanged(current, message: describe_change(seen.value, current))
  if current.sprint.dates.are_over(now) {
    fail calls.invalid("This sprint's dates have passed. Edit the sprint, and then commit it.")
  }

  agreed = outcome_of(current)
  if agreed.taken_count() == 0 {
    fail calls.invalid("No item fits yet, so there's nothing to commit.")
  }

  agreed
}

// What was skipped stays in the list, in its order, and everyone is asked for their days again.
fn open_following_sprint(edit db: State, team_id: Str, agreed: Outcome) {
  remove_taken(edit db.items, team_id, agreed.lines)
  availability.clear_days(edit db.offers, team_id)
  following = NextSprint {
    number: agreed.sprint.number + 1,
    dates: agreed.sprint.dates.following(),
  }

  db.next_sprints.put(team_id, following)
}

fn remove_taken(
  edit rows: store.Table<(Text, Text), Private<SavedItem>>,
  team_id: Str,
  lines: [Line],
) {
  claim every key: (Text, Text) {
    identical(rows.row(key), (old rows).row(key)) or (key.0 == team_id and rows.row(key) is none)
  }

  for line in lines {
    if line.verdict is :taken { rows.remove((team_id, line.item.id)) }
  }
}
