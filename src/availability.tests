import test_tabs { css }
import server/scenarios
import ../share/sprint { Sprint }
import ./crew { new_crew, planning_crew }
import ./main { play }
import ./sprints
import ./teams

test "a member enters their specialty and days, and the team sees them" with scenarios, test_tabs {
  play(() => {
    crew = new_crew()
    tab = crew.bo.open_tab("/teams/{crew.id}")
    expect tab.is_visible("The sprint has 10 weekdays.")
    tab.type("Specialty", "Backend")
    tab.type("Days", "13")
    tab.click("Save my days")
    expect tab.is_visible("The sprint has only 12 days.")
    tab.type("Days", "7.5")
    tab.click("Save my days")
    crew.give(crew.cy, "QA", 0)
    roster = crew.ann.open_tab("/teams/{crew.id}/team")
    expect roster.texts(css("td .specialty, td .given"))
      == ["Not entered", "Backend", "7.5 days", "QA", "0 days"]
    expect not roster.is_visible("Removed specialty")
  })
}

test "everyone's days stay if the sprint only gains dates, and go if it loses any" with scenarios {
  play(() => {
    crew = new_crew()
    crew.give(crew.bo, "Backend", 8)
    crew.give(crew.cy, "Design", 5)
    _ = crew.ann.send(crew.rescheduling("2027-03-08", each("2027-03-19", "2027-03-26")))
    expect crew.plan().contributions.map(it => it.days) == [8, 5]
    _ = crew.ann.send(crew.rescheduling("2027-03-08", "2027-03-12"))
    expect crew.plan().contributions.is_empty()
    expect crew.bo.send(Server.availability.mine(crew.id))
      == Entry { specialty_id: crew.specialty("Backend").id, days: none }
  })
}

test "a new name, order or goal, or a longer sprint, leaves someone's days" with scenarios {
  play(() => {
    crew = new_crew()
    crew.give(crew.bo, "Backend", 8)
    for title in ["Refunds", "Receipts"] { crew.propose(title, [("Backend", 5)]) }
    _ = crew.ann.send(Server.teams.rename(crew.id, Edit.of("Checkout", "Payments")))
    crew.ann.send(crew.moving_to_end("Refunds"))
    next = crew.plan().sprint
    _ = crew.ann.send(Server.sprints.reschedule(crew.id, Edit.of(next, Sprint {
      ..next,
      goal: "Ship",
    })))

    _ = crew.ann.send(crew.rescheduling("2027-03-08", "2027-03-26"))
    expect crew.plan().contributions.map(it => (it.name, it.days)) == [("Bo", 8)]
  })
}

test "days that were given for March can't be committed to a sprint in August" with scenarios {
  play(() => {
    crew = planning_crew()
    _ = crew.ann.send(crew.rescheduling("2027-08-02", "2027-08-13"))
    expect crew.ann.send(crew.committing()) fails e and e.message.starts_with("No item fits")
    expect crew.bo.send(Server.availability.mine(crew.id))
      == Entry { specialty_id: crew.specialty("Backend").id, days: none }
  })
}

test "days aren't saved for other dates than the member saw, or for an unknown specialty"
    with scenarios {
  play(() => {
    crew = new_crew()
    (seen, blank) = (Seen.of(crew.plan().sprint.dates), Entry { specialty_id: "", days: none })
    unknown = Edit.of(blank, Entry { specialty_id: "gone", days: 3 })
    expect crew.bo.send(Server.availability.enter(crew.id, seen, unknown)) fails e
      and e.message == "That specialty has been removed."

    _ = crew.ann.send(crew.rescheduling("2027-04-05", "2027-04-16"))
    change = Edit.of(blank, Entry { specialty_id: crew.specialty("QA").id, days: 3 })
    expect crew.bo.send(Server.availability.enter(crew.id, seen, change)) fails e
      and e.message.contains("different dates")
  })
}

test "a specialty stays while someone gives days of it" with scenarios {
  play(() => {
    crew = new_crew()
    crew.give(crew.bo, "QA", 2)
    removing = crew.removing_specialty("QA")
    expect crew.ann.send(removing) fails e and e.message.starts_with("Bo is giving days")
    crew.give(crew.bo, "QA", 0)
    crew.ann.send(removing)
    expect crew.plan().contributions.is_empty()
  })
}
