import tasks
import server/scenarios { wait }
import ../share/sprint { dates }
import ./crew { new_crew, planning_crew }
import ./main { play }
import ./sprints { rescheduling }

test "a commit takes the chosen items off the list, and opens the following sprint" with scenarios {
  play(() => {
    crew = planning_crew()
    crew.ann.send(crew.committing())
    following = crew.plan()
    expect following.sprint.number == 2
      and following.sprint.dates == dates("2027-03-22", "2027-04-02")
    expect following.contributions.is_empty()
    expect crew.titles() == ["Gift cards", "Wallet", "Dark mode"]
  })
}

test "only the product owner can commit" with scenarios {
  play(() => {
    crew = planning_crew()
    expect crew.bo.send(crew.committing()) fails e
      and e.message == "Only the product owner can commit the plan."
  })
}

test "a commit fails if an estimate has changed, even one below the cutoff" with scenarios {
  play(() => {
    crew = planning_crew()
    late = crew.committing()
    _ = crew.cy.send(crew.estimating(each("Refunds", "Wallet"), [("Backend", 9)]))
    expect crew.ann.send(late) fails e and e.message.starts_with("The estimates have changed")
    expect crew.plan().sprint.number == 1
  })
}

test "a commit fails if availability has changed, even if it's then changed back" with scenarios {
  play(() => {
    crew = planning_crew()
    late = crew.committing()
    crew.give(crew.cy, "Backend", 2.6)
    expect crew.ann.send(late) fails e
      and e.message.starts_with("Someone's availability has changed")
    crew.give(crew.cy, "Backend", 2.5)
    expect crew.ann.send(late) fails e and e.code == "changed_elsewhere"
  })
}

test "a commit fails if an estimate was changed and changed back" with scenarios {
  play(() => {
    crew = planning_crew()
    late = crew.committing()
    _ = crew.cy.send(crew.estimating("Dark mode", [("QA", 1)]))
    _ = crew.cy.send(crew.estimating("Dark mode", []))
    expect crew.ann.send(late) fails e and e.code == "changed_elsewhere"
  })
}

test "a commit fails if the ranking or the dates have changed in another tab" with scenarios {
  play(() => {
    crew = planning_crew()
    late = crew.committing()
    if each(false, true) {
      crew.ann.send(Server.planning.move(crew.id, crew.item("Refunds").id, none))
    } else {
      _ = crew.ann.send(rescheduling(crew, "2027-03-15", "2027-03-26"))
    }

    expect crew.ann.send(late) fails e and e.code == "changed_elsewhere"
  })
}

test "saving the same figures again doesn't stop a commit, but a second commit fails"
    with scenarios {
  play(() => {
    crew = planning_crew()
    committing = crew.committing()
    crew.give(crew.cy, "Backend", 2.5)
    _ = crew.cy.send(crew.estimating("Wallet", [("Design", 2), ("Backend", 2)]))
    crew.ann.send(committing)
    expect crew.ann.send(committing) fails e and e.message == "Sprint 1 has already been committed."
  })
}

test "a plan with made-up days can't be committed" with scenarios {
  play(() => {
    crew = planning_crew()
    var forged = crew.plan()
    for edit one in forged.contributions { one.days = 99 }
    expect crew.ann.send(Server.commitments.commit(crew.id, Seen.of(forged))) fails e
      and e.code == "changed_elsewhere"
  })
}

test "a plan can't be committed if nothing fits, or once its dates have passed" with scenarios {
  play(() => {
    crew = new_crew()
    _ = crew.ann.send(rescheduling(crew, "2027-03-01", "2027-03-01"))
    crew.propose("Refunds", [("QA", 1)])
    expect crew.ann.send(crew.committing()) fails e and e.message.starts_with("No item fits")
    crew.give(crew.bo, "QA", 1)
    wait(28h)
    expect crew.ann.send(crew.committing()) fails e and e.message.contains("dates have passed")
  })
}

test "of a commit and a new estimate that race, exactly one is saved" with scenarios {
  play(() => {
    crew = planning_crew()
    (committing, estimating) = (crew.committing(), crew.estimating("Refunds", [("Backend", 9)]))
    simulate(only: [], () => {
      replies = tasks.map_index(2, i => if i == 0 {
        crew.ann.post_call(committing)
      } else {
        crew.bo.post_call(estimating)
      })

      expect replies.count(reply => reply.status() == 200) == 1
      expect (replies[0].status() == 200) == (crew.plan().sprint.number == 2)
    })
  })
}

test "a commit is saved whole and once, even if the server crashes or its disk fails"
    with scenarios {
  play(() => {
    crew = planning_crew()
    (same_call, committing) = (crew.ann.with_header("idempotency-key", "first"), crew.committing())
    _ = simulate(() => same_call.post_call(committing))
    same_call.send(committing)
    expect crew.plan().sprint.number == 2 and crew.titles() == ["Gift cards", "Wallet", "Dark mode"]
  })
}
