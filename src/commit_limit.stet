// How many plans one account may commit. Each keeps a copy of the whole list, so with no limit
// anyone could fill the server.
import calls
import server/store
import ./limit_rules { within_a_day }
import ./state { RecentCommits }

const max_commits = 20
const period = 24h

// Counts a commit against this account, or refuses it if that has reached its limit.
pub fn count_commit(edit recent: store.Table<Text, RecentCommits>, user_id: Str, now: Moment) {
  spec earlier = within_a_day((old recent).row(user_id)?.times else [], now)
  claim fails == (earlier.size >= 20)
  claim if succeeds { recent.row(user_id)?.times == earlier + [now] }
  claim recent.differs_only_at(old recent, user_id)

  var times = (recent.get(user_id)?.times else []).filter(time => now - time < period)
  if times.size >= max_commits {
    fail calls.invalid(
      "You've committed {max_commits} plans in the last 24 hours. Try again later."
    )
  }

  times.push(now)
  recent.put(user_id, RecentCommits { times })
}
