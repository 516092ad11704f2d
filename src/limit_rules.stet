// The rules about how many plans one account may commit. `State.rules` runs them after every
// change. They have their own figures, so a slip in the code's can't change them.
import server/saved_state { Tx }
import ./state { State }

pub fn enforce(before: State, after: State, edit tx: Tx) {
  kept_limit = tx.keeps_rule(
    "no account commits more than 20 plans in 24 hours",
    commits_are_within_limit(before, after, tx),
  )
  proved require kept_limit

  kept_counts = tx.keeps_rule(
    "only an account's own commit changes its count",
    only_commits_are_counted(before, after, tx.user_id),
  )
  proved require kept_counts
}

// A commit has to be its account's 20th in 24 hours at most, and has to be saved with the others.
fn commits_are_within_limit(before: State, after: State, tx: Tx) -> Bool {
  after.commitments.all_changes(before.commitments, (key, _, new_row) => {
    if new_row is none { return true }
    earlier = within_a_day(before.recent_commits.get(tx.user_id)?.times else [], tx.now)
    earlier.size < 20
      and after.recent_commits.get(tx.user_id)?.times == earlier + [tx.now]
      and is_only_commit(before, after, key)
  })
}

// Two commits in one change would be counted as one.
fn is_only_commit(before: State, after: State, key: (Text, Int)) -> Bool {
  after.commitments.all_changes(before.commitments, (other, _, row) => row is none or other == key)
}

fn only_commits_are_counted(before: State, after: State, user_id: Str) -> Bool {
  after.recent_commits.all_changes(before.recent_commits, (id, _, _) => {
    id == user_id
      and not after.commitments.all_changes(before.commitments, (_, _, row) => row is none)
  })
}

pub fn within_a_day(times: [Moment], now: Moment) -> List<Moment> {
  times.filter(time => now - time < 24h)
}

// So the saved times give the same count as an account's whole history would, unless the clock is
// set back.
pub proof fn older_commits_can_be_forgotten(history: [Moment], latest: Moment, now: Moment) {
  require latest <= now
  claim within_a_day(within_a_day(history, latest), now) == within_a_day(history, now)

  if history.size > 0 {
    older_commits_can_be_forgotten(history[..history.size - 1], latest, now)
  }
}
