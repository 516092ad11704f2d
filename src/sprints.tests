import test_tabs
import server/scenarios
import ../share/sprint { dates }
import ./crew { new_crew }
import ./main { play }

test "the product owner sets the sprint's goal and dates" with scenarios, test_tabs {
  play(() => {
    crew = new_crew()
    tab = crew.ann.open_tab("/teams/{crew.id}")
    expect tab.is_visible("Sprint 1") and tab.is_visible("Mar 8 – Mar 19, 2027")
    tab.click("Edit sprint")
    tab.type("Goal", "Faster checkout")
    tab.type("Last day", "2027-03-05")
    tab.click("Save sprint")
    expect tab.is_visible("A sprint lasts from one day to six weeks.")
    tab.type("Last day", "2027-03-12")
    tab.click("Save sprint")
    expect tab.is_visible("Mar 8 – Mar 12, 2027 · Faster checkout")
  })
}

test "a sprint can't be in the past, or years away" with scenarios {
  play(() => {
    crew = new_crew()
    expect crew.ann.send(crew.rescheduling("2027-02-15", "2027-02-26")) fails e
      and e.message == "Those dates have already passed."
    expect crew.ann.send(crew.rescheduling("9999-12-20", "9999-12-31")) fails e
      and e.message == "The next sprint has to start within a year."
  })
}

test "a sprint may start 366 days from today, but not 367" with scenarios {
  play(() => {
    crew = new_crew()  // Today is March 1, 2027.
    expect crew.ann.send(crew.rescheduling("2028-03-02", "2028-03-10")) fails e
      and e.message == "The next sprint has to start within a year."
    _ = crew.ann.send(crew.rescheduling("2028-03-01", "2028-03-10"))
    expect crew.plan().sprint.dates == dates("2028-03-01", "2028-03-10")
  })
}

test "the longest sprint has 42 days to give, and the next is as long" with scenarios, test_tabs {
  play(() => {
    crew = new_crew()
    ann = crew.ann.open_tab("/teams/{crew.id}")
    ann.click("Edit sprint")
    ann.type("Last day", "2027-04-19")
    ann.click("Save sprint")
    expect ann.is_visible("A sprint lasts from one day to six weeks.")
    ann.type("Last day", "2027-04-18")
    ann.click("Save sprint")
    expect crew.plan().sprint.dates == dates("2027-03-08", "2027-04-18")

    bo = crew.bo.open_tab("/teams/{crew.id}")
    bo.type("Specialty", "QA")
    bo.type("Days", "42.1")
    bo.click("Save my days")
    expect bo.is_visible("The sprint has only 42 days.")
    bo.type("Days", "42")
    bo.click("Save my days")

    crew.propose("Audit", [("QA", 42)])
    crew.ann.send(crew.committing())
    next = crew.plan().sprint
    expect next.number == 2 and next.dates == dates("2027-04-19", "2027-05-30")
  })
}

test "a member can't edit the sprint" with scenarios, test_tabs {
  play(() => {
    crew = new_crew()
    expect not crew.bo.open_tab("/teams/{crew.id}").is_visible("Edit sprint")
    expect crew.bo.send(crew.rescheduling("2027-03-08", "2027-03-12")) fails e
      and e.kind is :forbidden
  })
}
