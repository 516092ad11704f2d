// Committing a plan.
import calls { Seen }
import server/backend { Tx, User }
import server/private_rows { Private }
import ../share/cutoff { Line, taken_item }
import ../share/outcome { Outcome, outcome_of }
import ../share/plan { Plan, describe_change }
import ./access
import ./access { Viewer }
import ./account
import ./availability
import ./commit_limit
import ./commit_rules
import ./item_changes {
  adds_no_prerequisite, is_without_taken, orphans_nothing, row_is_without_taken,
}
import ./loops { form_no_loop }
import ./planning
import ./prerequisite_rules { are_listed }
import ./references
import ./state { Commitment, ItemRows, NextSprint, SavedItem, State, inside }

// `seen` comes from the browser, so it's only compared. What's saved is worked out from the rows.
export mutation commit(user: User, edit db: State, edit tx: Tx, team_id: Text, seen: Seen<Plan>) {
  claim if succeeds {
    inside(db.commitments.row((team_id, seen.value.sprint.number))) is some(kept)
      and commit_rules.is_copy_of_rows(old db, team_id, kept.outcome)
      and is_as_shown(kept.outcome, seen.value)
      and kept.outcome.follows_the_walk()
      and kept.outcome.overdraws_nothing()
      and cutoff.takes_nothing_blocked(kept.outcome.lines)
  }

  claim if succeeds
      and inside(db.commitments.row((team_id, seen.value.sprint.number))) is some(kept) {
    is_without_taken(db.items, (old db).items, team_id, kept.outcome.lines)
  }

  claim if succeeds {
    seen.value.revision == ((old db).revisions.row(team_id) else 0)
  }

  viewer = access.permit(db, user, team_id, :commit)
  agreed = agreed_outcome(db, viewer, seen, tx.now)

  // Every other refusal comes first, since waiting wouldn't mend any of those.
  commit_limit.count_commit(edit db.recent_commits, user.id, tx.now)
  saved = Commitment {
    outcome: agreed,
    committed_by: account.name_of(db, user.id),
    committed_at: tx.now,
  }

  db.commitments.insert((team_id, agreed.sprint.number), Private(team_id, saved))
  open_following_sprint(edit db, viewer, agreed)
  prove seen.value.sprint.number == agreed.sprint.number
  prove (old db).commitments.row((team_id, agreed.sprint.number)) is none
  prove inside(db.commitments.row((team_id, agreed.sprint.number))) is some(kept)
    and identical(kept.outcome.lines, agreed.lines)
  prove is_without_taken(db.items, (old db).items, team_id, agreed.lines)
}

fn agreed_outcome(db: State, viewer: Viewer, seen: Seen<Plan>, now: Moment) -> Outcome {
  claim if succeeds { commit_rules.is_copy_of_rows(db, viewer.team_id, result) }
  claim if succeeds { is_as_shown(result, seen.value) }
  claim if succeeds {
    seen.value.revision == (db.revisions.row(viewer.team_id) else 0)
  }

  claim if succeeds { result.follows_the_walk() and result.overdraws_nothing() }
  claim if succeeds { cutoff.takes_nothing_blocked(result.lines) }

  current = planning.plan_for(db, viewer)
  agreed = outcome_to_commit(seen, current, now)
  prove identical(agreed.lines.map(line => line.item), current.items)
  agreed
}

spec fn is_as_shown(agreed: Outcome, shown: Plan) -> Bool {
  shown.sprint == agreed.sprint
    and shown.specialties == agreed.specialties
    and shown.contributions == agreed.contributions
    and shown.items == agreed.lines.map(line => line.item)
}

fn outcome_to_commit(seen: Seen<Plan>, current: Plan, now: Moment) -> Outcome {
  // A plan is refused if anything in it differs from what was shown. Otherwise it's only refused if
  // its dates have passed or nothing fits.
  claim succeeds
    == (seen.value == current
      and not current.sprint.dates.are_over(now)
      and outcome_of(current).taken_count() > 0)
  claim if succeeds {
    identical(result, outcome_of(current)) and result.overdraws_nothing()
  }

  seen.check_unchanged(current, message: describe_change(seen.value, current))
  if current.sprint.dates.are_over(now) {
    fail calls.invalid("This sprint's dates have passed. Edit the sprint, and then commit it.")
  }

  agreed = outcome_of(current)
  if agreed.taken_count() == 0 {
    fail calls.invalid("No item fits yet, so there's nothing to commit.")
  }

  agreed
}

// What wasn't taken stays in the list, in its order, and everyone is asked for their days again.
fn open_following_sprint(edit db: State, viewer: Viewer, agreed: Outcome) {
  claim is_without_taken(db.items, (old db).items, viewer.team_id, agreed.lines)
  claim adds_no_prerequisite(db.items, (old db).items)
  claim orphans_nothing(db.items, (old db).items)
  claim if are_listed((old db).items) { are_listed(db.items) }
  claim if form_no_loop((old db).items) { form_no_loop(db.items) }
  claim every key: (Text, Text) {
    every id: Text {
      if references.needs(db.items.row(key), id) { references.needs((old db).items.row(key), id) }
    }
  }

  remove_taken(edit db.items, viewer, agreed.lines)
  availability.clear_days(edit db.offers, viewer.team_id)
  following = NextSprint {
    number: agreed.sprint.number + 1,
    dates: agreed.sprint.dates.following(),
  }

  db.next_sprints.put(viewer.team_id, following)
}

fn remove_taken(edit rows: ItemRows, viewer: Viewer, lines: [Line]) {
  claim is_without_taken(rows, old rows, viewer.team_id, lines)
  claim orphans_nothing(rows, old rows)

  keys = rows.keys_in(:under(viewer.team_id))
  for done, key in keys {
    invariant every other: (Text, Text) {
      if keys[..done].has(other) {
        row_is_without_taken(rows.row(other), (old rows).row(other), other, lines)
      } else {
        identical(rows.row(other), (old rows).row(other))
      }
    }

    settle(edit rows, viewer, key.1, lines)
  }
}

// What was taken counts as done, so nothing has to wait for it any longer.
fn settle(edit rows: ItemRows, viewer: Viewer, id: Text, lines: [Line]) {
  spec at = (viewer.team_id, id)
  claim rows.differs_only_at(old rows, at)
  claim row_is_without_taken(rows.row(at), (old rows).row(at), at, lines)

  key = (copy viewer.team_id, copy id)
  saved = viewer.open(rows.get(key) else return)
  if taken_item(lines, id) is not none {
    rows.remove(key)
  } else if saved.prerequisites.any(it => taken_item(lines, it) is not none) {
    prerequisites = saved.prerequisites.filter(it => taken_item(lines, it) is none)
    rows.put(key, Private(viewer.team_id, SavedItem { ..saved, prerequisites }))
  }
}
