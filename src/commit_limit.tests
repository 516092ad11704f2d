import tasks
import test_tabs { css }
import server/scenarios { becomes_true, checkpoint, kill, start, wait }
import ./crew { Crew, new_crew }
import ./history
import ./main { play }
import ./roster
import ./teams

const over_limit = "You've committed 20 plans in the last 24 hours. Try again later."

fn commit_fixes(crew: Crew, count: Int) {
  for _ in 0..count { crew.ann.send(crew.committing_a_fix()) }
}

fn committed_at(crew: Crew, number: Int) -> Moment {
  crew.ann.send(Server.history.one(crew.id, number)).committed_at
}

fn wait_until(time: Moment) { wait(Duration.from_ms(time.ms() - checkpoint().at)) }

test "a commit counts for 24 hours, in any team, even after a deletion and a restart"
    with scenarios {
  play(() => {
    crew = new_crew()
    other = crew.with_new_team("Search")
    commit_fixes(crew, 1)
    wait(1h)
    commit_fixes(crew, 9)
    commit_fixes(other, 10)
    crew.ann.send(Server.teams.delete(other.id, "Search"))
    kill()
    start([])

    (committing, before) = (crew.committing_a_fix(), crew.plan())
    wait_until(committed_at(crew, 1) + 24h - 1s)
    expect crew.ann.send(committing) fails e and e.message == over_limit
    expect crew.plan() == before and crew.ann.send(Server.history.list(crew.id)).size == 10
    wait(1s)
    crew.ann.send(committing)

    next = crew.committing_a_fix()
    expect crew.ann.send(next) fails e and e.message == over_limit
    wait_until(committed_at(crew, 2) + 24h - 1s)
    expect crew.ann.send(next) fails e and e.message == over_limit
    wait(1s)
    crew.ann.send(next)
  })
}

test "refused commits don't count, other refusals come first, and each account has its own limit"
    with scenarios {
  play(() => {
    crew = new_crew()
    late = crew.committing()
    commit_fixes(crew, 19)
    for _ in 0..3 {
      expect crew.ann.send(late) fails e and e.code == "changed_elsewhere"
    }

    commit_fixes(crew, 1)

    expect crew.ann.send(late) fails e and e.code == "changed_elsewhere"
    expect crew.ann.send(crew.committing()) fails e and e.message.starts_with("No item fits")
    committing = crew.committing_a_fix()
    expect crew.ann.send(committing) fails e and e.message == over_limit

    crew.ann.send(Server.roster.hand_over(crew.id, crew.id_of("Bo")))
    expect crew.ann.send(committing) fails e and e.kind is :forbidden
    crew.bo.send(committing)

    // Handing over and leaving have given her none back.
    crew.ann.send(Server.roster.leave(crew.id))
    other = crew.with_new_team("Search")
    expect crew.ann.send(other.committing_a_fix()) fails e and e.message == over_limit
  })
}

test "of two commits that race for the last place, exactly one is saved" with scenarios {
  play(() => {
    crew = new_crew()
    other = crew.with_new_team("Search")
    commit_fixes(crew, 19)
    rivals = [crew.committing_a_fix(), other.committing_a_fix()]
    simulate(only: [], () => {
      replies = tasks.map_index(2, i => crew.ann.post_call(rivals[i]))
      expect replies.count(reply => reply.status() == 200) == 1
      expect replies.count(reply => reply.contains(over_limit)) == 1
    })
  })
}

test "a commit whose reply is lost counts once, and the dialog gives the limit"
    with scenarios, test_tabs {
  play(() => {
    crew = new_crew()
    commit_fixes(crew, 18)
    _ = crew.committing_a_fix()
    tab = crew.ann.open_tab("/teams/{crew.id}")
    tab.click("Commit plan")
    tab.set_network(:lost_reply(1))
    tab.click("Commit")
    expect becomes_true(20s, () => tab.address() == "/teams/{crew.id}/sprints/19")
    commit_fixes(crew, 1)

    _ = crew.committing_a_fix()
    tab.visit("/teams/{crew.id}")
    tab.click("Commit plan")
    tab.click("Commit")
    expect tab.has_text(css("dialog"), over_limit) and crew.plan().sprint.number == 21
  })
}

// After each wait, someone tries several commits at once. The waits often add up to just a day.
type Wait = nothing | instant | almost_half_a_day | half_a_day
type Tries = Int where 0 <= it <= 21

table Wait.length(self) -> Duration {
  :nothing           => 0s
  :instant           => 1ms
  :almost_half_a_day => 12h - 1ms
  :half_a_day        => 12h
}

test "a commit is refused just when it would be the 21st of some 24 hours" (
  bursts: List<(Wait, Tries)>,
) {
  var recent = store.Table<Text, RecentCommits>(), now = Moment.epoch(), accepted = List<Moment>()
  for (pause, tries) in bursts {
    now += pause.length()
    for _ in 0..tries {
      if accepted.size >= 20 and now - accepted[accepted.size - 20] < 24h {
        expect count_commit(edit recent, "ann", now) fails e and e.message == over_limit
      } else {
        count_commit(edit recent, "ann", now)
        accepted.push(now)
      }
    }
  }
}
