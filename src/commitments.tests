import tasks
import test_tabs { css }
import server/scenarios { becomes_true, wait }
import ../share/sprint { dates }
import ./crew { new_crew, planning_crew }
import ./main { play }

test "a commit takes the chosen items off the list, and opens the following sprint" with scenarios {
  play(() => {
    crew = planning_crew()
    crew.ann.send(crew.committing())
    following = crew.plan()
    expect following.sprint.number == 2
      and following.sprint.dates == dates("2027-03-22", "2027-04-02")
    expect following.contributions.is_empty()
    expect crew.titles() == ["Gift cards", "Wallet", "Dark mode"]
  })
}

test "only the product owner can commit" with scenarios {
  play(() => {
    crew = planning_crew()
    expect crew.bo.send(crew.committing()) fails e
      and e.message == "Only the product owner can commit the plan."
  })
}

test "a commit fails if an estimate has changed, even one below the cutoff" with scenarios {
  play(() => {
    crew = planning_crew()
    late = crew.committing()
    _ = crew.cy.send(crew.estimating(each("Refunds", "Wallet"), [("Backend", 9)]))
    expect crew.ann.send(late) fails e and e.message.starts_with("The estimates have changed")
    expect crew.plan().sprint.number == 1
  })
}

test "a commit fails if availability has changed, even if it's then changed back" with scenarios {
  play(() => {
    crew = planning_crew()
    late = crew.committing()
    crew.give(crew.cy, "Backend", 2.6)
    expect crew.ann.send(late) fails e
      and e.message.starts_with("Someone's availability has changed")
    crew.give(crew.cy, "Backend", 2.5)
    expect crew.ann.send(late) fails e and e.code == "changed_elsewhere"
  })
}

test "a commit fails if an estimate was changed and changed back" with scenarios {
  play(() => {
    crew = planning_crew()
    late = crew.committing()
    _ = crew.cy.send(crew.estimating("Dark mode", [("QA", 1)]))
    _ = crew.cy.send(crew.estimating("Dark mode", []))
    expect crew.ann.send(late) fails e and e.code == "changed_elsewhere"
  })
}

test "a commit fails if the ranking or the dates have changed in another tab" with scenarios {
  play(() => {
    crew = planning_crew()
    late = crew.committing()
    if each(false, true) {
      crew.ann.send(crew.moving_to_end("Refunds"))
    } else {
      _ = crew.ann.send(crew.rescheduling("2027-03-15", "2027-03-26"))
    }

    expect crew.ann.send(late) fails e and e.code == "changed_elsewhere"
  })
}

test "saving the same figures again doesn't stop a commit, but a second commit fails"
    with scenarios {
  play(() => {
    crew = planning_crew()
    committing = crew.committing()
    crew.give(crew.cy, "Backend", 2.5)
    _ = crew.cy.send(crew.estimating("Wallet", [("Design", 2), ("Backend", 2)]))
    crew.ann.send(committing)
    expect crew.ann.send(committing) fails e and e.message == "Sprint 1 has already been committed."
  })
}

test "a plan with made-up days can't be committed" with scenarios {
  play(() => {
    crew = planning_crew()
    var forged = crew.plan()
    for edit one in forged.contributions { one.days = 99 }
    expect crew.ann.send(Server.commitments.commit(crew.id, Seen.of(forged))) fails e
      and e.code == "changed_elsewhere"
  })
}

test "a plan can't be committed if nothing fits, or once its dates have passed" with scenarios {
  play(() => {
    crew = new_crew()
    _ = crew.ann.send(crew.rescheduling("2027-03-01", "2027-03-01"))
    crew.propose("Refunds", [("QA", 1)])
    expect crew.ann.send(crew.committing()) fails e and e.message.starts_with("No item fits")
    crew.give(crew.bo, "QA", 1)
    wait(28h)
    expect crew.ann.send(crew.committing()) fails e and e.message.contains("dates have passed")
  })
}

test "of a commit and a new estimate that race, exactly one is saved" with scenarios {
  play(() => {
    crew = planning_crew()
    (committing, estimating) = (crew.committing(), crew.estimating("Refunds", [("Backend", 9)]))
    simulate(only: [], () => {
      replies = tasks.map_index(2, i => if i == 0 {
        crew.ann.post_call(committing)
      } else {
        crew.bo.post_call(estimating)
      })

      expect replies.count(reply => reply.status() == 200) == 1
      expect (replies[0].status() == 200) == (crew.plan().sprint.number == 2)
    })
  })
}

test "a commit is saved whole and once, even if the server crashes or its disk fails"
    with scenarios {
  play(() => {
    crew = planning_crew()
    (same_call, committing) = (crew.ann.with_header("idempotency-key", "first"), crew.committing())
    _ = simulate(() => same_call.post_call(committing))
    same_call.send(committing)
    expect crew.plan().sprint.number == 2 and crew.titles() == ["Gift cards", "Wallet", "Dark mode"]
  })
}

// ## Through the page

const days_changed =
  "Someone's availability has changed since this plan was shown, so it can't be committed."

test "the product owner reviews the plan and commits it, even if the reply is lost"
    with scenarios, test_tabs {
  play(() => {
    crew = planning_crew()
    (ann, bo) = (crew.ann.open_tab("/teams/{crew.id}"), crew.bo.open_tab("/teams/{crew.id}"))
    expect not bo.is_visible("Commit plan")
    ann.click("Commit plan")
    expect ann.texts(css(".chosen li")) == ["Refunds", "Receipts"]
    expect ann.is_visible("That uses 13 of 14 days. Backend and Design ran out.")
    ann.set_network(each(:ok, :lost_reply(1)))
    ann.click("Commit")
    expect becomes_true(20s, () => ann.address() == "/teams/{crew.id}/sprints/1")
    expect becomes_true(5s, () => bo.is_visible("Sprint 2") and bo.value("Days") == "")
    expect bo.is_visible("Waiting for days from Ann, Bo, and Cy.")
  })
}

test "someone whose specialty is removed is waited for, and the plan can still be committed"
    with scenarios, test_tabs {
  play(() => {
    crew = new_crew()
    crew.give(crew.bo, "QA", 2)
    crew.give(crew.cy, "Design", 0)
    crew.propose("Fix", [("QA", 1)])
    tab = crew.ann.open_tab("/teams/{crew.id}")
    expect not tab.screen().contains("Waiting for days")
    crew.ann.send(crew.removing_specialty("Design"))
    expect becomes_true(5s, () => tab.is_visible("Waiting for days from Cy."))

    tab.click("Commit plan")
    expect tab.is_visible("That uses 1 of 2 days. Everything that's estimated fits.")
    expect tab.is_visible("This has no days from Cy yet.")
    tab.click("Commit")
    expect tab.address() == "/teams/{crew.id}/sprints/1" and crew.plan().sprint.number == 2
  })
}

test "a plan that changes during its review has to be looked at again" with scenarios, test_tabs {
  play(() => {
    crew = planning_crew()
    tab = crew.ann.open_tab("/teams/{crew.id}")
    tab.click("Commit plan")
    crew.give(crew.cy, "Backend", 4)
    expect becomes_true(5s, () => tab.is_visible(days_changed)) and tab.is_disabled("Commit")
    expect tab.texts(css(".chosen li")) == ["Refunds", "Receipts"]
    wait(1s)
    tab.click("Show the current plan")
    expect tab.texts(css(".chosen li")) == ["Refunds", "Gift cards"]
    tab.click("Commit")
    expect crew.titles() == ["Receipts", "Wallet", "Dark mode"]
  })
}

test "a commit fails if a change overtakes it on the way to the server" with scenarios, test_tabs {
  play(() => {
    crew = planning_crew()
    tab = crew.ann.open_tab("/teams/{crew.id}")
    tab.click("Commit plan")
    tab.set_network(:late_request(1s))
    tab.click("Commit")
    crew.give(crew.cy, "Backend", 0)
    expect becomes_true(20s, () => tab.is_visible(days_changed))
    expect crew.plan().sprint.number == 1
  })
}
