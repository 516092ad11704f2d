import calls { Edit, Seen }
import tasks
import test_tabs { css, open_tab }
import server/scenarios { TestClient, anonymous, becomes_true, checkpoint, wait }
import ./account { mailed_code, signed_in }
import ./availability { Entry }
import ./crew { new_crew, verdicts_in }
import ./history
import ./main { play }
import ./people
import ./reset
import ./roles { Role }

// Returns someone whom the admin has invited, and their account's id.
pub fn invited(name: Str, role: Role = :member) -> (TestClient, Text) {
  (admin, since) = (signed_in("admin"), checkpoint())
  admin.send(Server.people.invite(name, "{name}@example.com", role))
  anonymous().send(Server.reset.set_password(mailed_code(name, since), "a-password"))
  (signed_in(name), id_of(admin, name))
}

fn id_of(staff: TestClient, name: Str) -> Text {
  everyone = staff.send(Server.people.list())
  copy (everyone.first_where(it => it.email == "{name}@example.com") else panic("not listed")).id
}

test "an admin invites someone as staff, demotes them, and disables them"
    with scenarios, test_tabs {
  play(() => {
    (office, since) = (signed_in("admin").open_tab("/account"), checkpoint())
    office.click("People")
    office.type("Their name", "ann")
    office.type("Their email", "ann@example.com")
    office.type("Their role", "staff")
    office.click("Invite")
    anonymous().send(Server.reset.set_password(mailed_code("ann", since), "a-password"))

    ann = signed_in("ann")
    expect ann.send(Server.people.list()).size == 2
    office.click("Make ann@example.com member")
    expect ann.send(Server.people.list()) fails e and e.kind is :forbidden
    office.click("Disable ann@example.com")
    expect ann.send(Server.people.list()) fails e and e.kind is :signed_out
  })
}

test "staff can't give a role, or change their equals or an admin" with scenarios {
  play(() => {
    ((ann, _), _) = (invited("ann", :staff), invited("bo", :staff))
    inviting = Server.people.invite("cy", "cy@example.com", :staff)
    expect ann.send(inviting) fails e and e.kind is :forbidden
    for person in ann.send(Server.people.list()) {
      expect ann.send(Server.people.set_disabled(person.id, true)) fails e and e.kind is :forbidden
    }
  })
}

test "an admin can disable another, even the first, but not themselves" with scenarios {
  play(() => {
    ((ann, ann_id), first) = (invited("ann", :admin), signed_in("admin"))
    ann.send(Server.people.set_disabled(id_of(ann, "admin"), true))
    expect first.send(Server.people.list()) fails e and e.kind is :signed_out
    expect ann.send(Server.people.set_disabled(ann_id, true)) fails e and e.kind is :forbidden
  })
}

test "staff can disable someone twice, or before they've accepted, but not a made-up account"
    with scenarios {
  play(() => {
    admin = signed_in("admin")
    admin.send(Server.people.invite("ann", "ann@example.com", :member))
    for _ in 0..2 {
      admin.send(Server.people.set_disabled(id_of(admin, "ann"), true))
    }

    expect admin.send(Server.people.set_disabled("nobody", true)) fails e and e.kind is :not_found
  })
}

// ## A disabled person's days

test "a disabled person's days stop counting, even in a plan that's being reviewed"
    with scenarios, test_tabs {
  play(() => {
    crew = new_crew()
    crew.give(crew.bo, "Backend", 8)
    crew.give(crew.cy, "Backend", 2)
    crew.propose("Refund API", [("Backend", 5)])
    crew.propose("Fix", [("Backend", 2)])
    (tab, late) = (crew.ann.open_tab("/teams/{crew.id}"), crew.committing())
    expect verdicts_in(tab) == ["Taken", "Taken"]
    tab.click("Commit plan")

    signed_in("admin").send(Server.people.set_disabled(crew.id_of("Bo"), true))
    expect crew.ann.send(late) fails e
      and e.message.starts_with("Someone's availability has changed")
    expect becomes_true(5s, () => tab.is_disabled("Commit"))
    expect verdicts_in(tab) == ["Backend short by 3 days", "Taken"]

    wait(1s)
    tab.click("Show the current plan")
    expect tab.texts(css(".chosen li")) == ["Fix"]
    tab.click("Commit")
    expect crew.titles() == ["Refund API"]
  })
}

test "disabling clears someone's days in every team, and enabling doesn't bring them back"
    with scenarios {
  play(() => {
    crew = new_crew()
    other = crew.with_new_team("Search")
    crew.give(crew.bo, "Backend", 6)
    crew.propose("Refunds", [("Backend", 6)])
    crew.ann.send(crew.committing())
    committed = crew.ann.send(Server.history.one(crew.id, 1))
    crew.give(crew.bo, "Backend", 8)
    crew.give(crew.cy, "Backend", 2)
    other.give(crew.bo, "QA", 3)

    (clerk, _) = invited("clerk", :staff)
    for is_disabled in [true, false] {
      clerk.send(Server.people.set_disabled(crew.id_of("Bo"), is_disabled))
      expect crew.plan().contributions.map(it => (it.name, it.days)) == [("Cy", 2)]
      expect other.plan().contributions.is_empty()
    }

    bo = signed_in("Bo")
    for (team, name) in [(copy crew, "Backend"), (other, "QA")] {
      expect bo.send(Server.availability.mine(team.id))
        == Entry { specialty_id: team.specialty(name).id, days: none }
      team.give(bo, name, 4)
      expect team.plan().contributions.any(it => it.name == "Bo" and it.days == 4)
    }

    expect crew.ann.send(Server.history.one(crew.id, 1)) == committed
    expect committed.outcome.contributions.map(it => it.days) == [6]
  })
}

test "days that are entered just as someone is disabled don't count" with scenarios {
  play(() => {
    (crew, admin) = (new_crew(), signed_in("admin"))
    change = Edit.of(
      Entry { specialty_id: "", days: none },
      Entry { specialty_id: crew.specialty("QA").id, days: 3 },
    )
    entering = Server.availability.enter(crew.id, Seen.of(crew.plan().sprint.dates), change)
    disabling = Server.people.set_disabled(crew.id_of("Bo"), true)
    bo = if each(false, true) { crew.bo.with_slow_body(1s) } else { crew.bo }
    simulate(only: [], () => {
      replies = tasks.map_index(2, i => if i == 0 {
        bo.post_call(entering)
      } else {
        admin.post_call(disabling)
      })

      expect replies[1].status() == 200 and crew.plan().contributions.is_empty()
    })
  })
}
