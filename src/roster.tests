import test_tabs { css }
import server/scenarios { becomes_true, wait }
import ./account { joined, signed_in }
import ./crew { planning_crew }
import ./main { play }
import ./invitations
import ./people
import ./teams

test "someone who is removed takes their days, and can't see the team or come back"
    with scenarios, test_tabs {
  play(() => {
    crew = planning_crew()
    (code, late) = (crew.code(), crew.committing())
    (ann, bo) = (crew.ann.open_tab("/teams/{crew.id}/team"), crew.bo.open_tab("/teams/{crew.id}"))
    ann.click("More for Bo")
    ann.click("Remove from the team")
    ann.click("Remove")
    expect crew.names() == ["Ann", "Cy"] and crew.titles().size == 5
    expect crew.plan().contributions.map(it => it.name) == ["Ann", "Cy"]
    expect crew.ann.send(late) fails e and e.message.contains("availability has changed")
    expect becomes_true(5s, () => bo.is_visible("You aren't in that team, or it no longer exists."))
    expect crew.bo.send(Server.invitations.team_name(crew.id, code)) fails e
      and e.kind is :not_found
    expect crew.bo.send(Server.invitations.accept(crew.id, code)) fails e and e.kind is :not_found
  })
}

test "someone who leaves just before they're removed can't come back by a newer link"
    with scenarios, test_tabs {
  play(() => {
    crew = planning_crew()
    (code, tab) = (crew.code(), crew.ann.open_tab("/teams/{crew.id}/team"))
    tab.click("More for Bo")
    tab.click("Remove from the team")
    crew.bo.send(Server.roster.leave(crew.id))
    crew.ann.send(Server.invitations.make_link(crew.id))
    codes = [code, crew.code()]
    wait(2s)
    tab.click("Remove")
    for one in codes {
      expect crew.bo.send(Server.invitations.accept(crew.id, one)) fails e and e.kind is :not_found
    }
  })
}

const link_ended = "That invitation no longer works. Ask the product owner for a new link."

test "leaving ends the link, though a leave that's refused doesn't" with scenarios {
  play(() => {
    (crew, again) = (planning_crew(), joined("Cyril"))
    code = crew.code()
    expect crew.ann.send(Server.roster.leave(crew.id)) fails e and e.kind is :invalid
    expect again.send(Server.roster.leave(crew.id)) fails e and e.kind is :not_found
    expect again.send(Server.invitations.team_name(crew.id, code)) == "Checkout"

    crew.cy.send(Server.roster.leave(crew.id))
    joining = Server.invitations.accept(crew.id, code)
    for person in [copy crew.cy, copy again] {
      expect person.send(joining) fails e and e.message == link_ended
    }

    crew.ann.send(Server.invitations.make_link(crew.id))
    expect again.send(joining) fails e and e.message == link_ended
    crew.cy.send(Server.invitations.accept(crew.id, crew.code()))
    expect crew.names() == ["Ann", "Bo", "Cy"]
  })
}

test "after a handover, only the new product owner can commit" with scenarios, test_tabs {
  play(() => {
    crew = planning_crew()
    tab = crew.ann.open_tab("/teams/{crew.id}/team")
    tab.click("More for Bo")
    tab.click("Make product owner")
    tab.click("Hand over")
    expect not tab.is_visible("More for Cy") and not tab.screen().contains("Only the product owner")
    expect crew.ann.send(crew.committing()) fails e and e.kind is :forbidden
    crew.bo.send(crew.committing())
  })
}

test "a team can't be handed over to someone who is disabled" with scenarios {
  play(() => {
    crew = planning_crew()
    signed_in("admin").send(Server.people.set_disabled(crew.id_of("Bo"), true))
    expect crew.ann.send(Server.roster.hand_over(crew.id, crew.id_of("Bo"))) fails e
      and e.message == "Their account has been disabled, so they can't be the product owner."
    expect crew.cy.send(Server.roster.take_over(crew.id)) fails e and e.kind is :forbidden
  })
}

test "a member leaves, but the team is never left without a product owner"
    with scenarios, test_tabs {
  play(() => {
    crew = planning_crew()
    (cy_id, tab) = (crew.id_of("Cy"), crew.cy.open_tab("/teams/{crew.id}/team"))
    tab.click("Leave team")
    expect tab.has_text(css("dialog"), "the team's invitation link will be turned off")
    tab.click("Leave")
    expect tab.is_visible("You aren't in a team yet")
    expect crew.plan().contributions.map(it => it.name) == ["Ann", "Bo"]
    expect crew.ann.send(Server.roster.hand_over(crew.id, cy_id)) fails e and e.kind is :not_found
    expect crew.ann.send(Server.roster.leave(crew.id)) fails e
      and e.message.contains("Hand that over")
    expect crew.ann.send(Server.roster.remove(crew.id, crew.id_of("Ann"))) fails e
      and e.kind is :invalid
  })
}

test "a member can't remove anyone, or make themselves product owner" with scenarios, test_tabs {
  play(() => {
    crew = planning_crew()
    expect not crew.bo.open_tab("/teams/{crew.id}/team").is_visible("More for Cy")
    expect crew.bo.send(Server.roster.remove(crew.id, crew.id_of("Cy"))) fails e
      and e.kind is :forbidden
    expect crew.bo.send(Server.roster.hand_over(crew.id, crew.id_of("Bo"))) fails e
      and e.kind is :forbidden
  })
}

test "one member can take over, but only from a product owner who is disabled"
    with scenarios, test_tabs {
  play(() => {
    crew = planning_crew()
    (tab, taking_over) =
      (crew.bo.open_tab("/teams/{crew.id}/team"), Server.roster.take_over(crew.id))
    expect not tab.is_visible("Become product owner")
    expect crew.bo.send(taking_over) fails e and e.kind is :forbidden

    signed_in("admin").send(Server.people.set_disabled(crew.id_of("Ann"), true))
    expect joined("Mal").send(taking_over) fails e and e.kind is :not_found
    tab.reload()
    tab.click("Become product owner")
    expect crew.cy.send(Server.teams.summary(crew.id)).owner == "Bo"
    expect crew.cy.send(taking_over) fails e and e.kind is :forbidden
  })
}
