import server/saved_state
import ./state {
  commit_by_hand, refusal_for, refusal_in, sample_outcome, sample_state, set_commit_times,
}

const over_limit = "no account commits more than 20 plans in 24 hours"
const not_a_commit = "only an account's own commit changes its count"

// The rules' tests make their changes at this time.
const now = Moment.epoch()

// Returns the rule that stops Ann from committing after those at `earlier`, and saving `saved`.
fn committing_after(earlier: List<Moment>, saved: List<Moment>) -> Text? {
  var before = sample_state()
  set_commit_times(edit before, "ann", earlier)
  refusal_in(before, "ann", db => {
    commit_by_hand(edit db, sample_outcome(2, 3))
    set_commit_times(edit db, "ann", saved)
  })
}

test "no account commits more than 20 plans in 24 hours" {
  nineteen = List.filled(19, now - 1h)
  expect committing_after(nineteen, nineteen + [now]) is none
  expect committing_after([now - 24h] + nineteen, nineteen + [now]) is none

  twenty = [each(now - 24h + 1ms, now, now + 1h)] + nineteen
  expect committing_after(twenty, twenty + [now]) == over_limit
  expect committing_after(twenty, nineteen + [now]) == over_limit
}

test "a commit is counted at its true time, beside those that still count" {
  for saved in [List<Moment>(), [now - 1h], [now], [now - 1h, now - 1ms]] {
    expect committing_after([now - 1h], saved) == over_limit
  }
}

test "two commits can't be counted as one" {
  var after = sample_state()
  commit_by_hand(edit after, sample_outcome(2, 3))
  tx = saved_state.fake_tx("ann", now)
  expect commits_are_within_limit(sample_state(), after, tx)
  commit_by_hand(edit after, sample_outcome(3, 3))
  expect not commits_are_within_limit(sample_state(), after, tx)
}

test "only an account's own commit changes its count" {
  var before = sample_state()
  set_commit_times(edit before, "ann", [now - 1h])
  expect refusal_in(before, "ann", db => set_commit_times(edit db, "ann", [now - 1h, now]))
    == not_a_commit
  expect refusal_in(before, "ann", db => {
    db.remove_team("t")
    db.recent_commits.remove("ann")
  }) == not_a_commit

  expect refusal_for("ann", db => {
    commit_by_hand(edit db, sample_outcome(2, 3))
    set_commit_times(edit db, "bo", [now])
  }) == not_a_commit
}
