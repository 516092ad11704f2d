import test_tabs { css, open_tab }
import server/scenarios
import ./account { join_by_form, joined }
import ./crew { new_crew }
import ./main { play }

test "a newcomer follows the link, creates an account and joins" with scenarios, test_tabs {
  play(() => {
    ann = joined("Ann")
    team_id = ann.send(Server.teams.start("Checkout"))
    owner = ann.open_tab("/teams/{team_id}/team")
    owner.click("Make a link")
    owner.click("Copy link")
    link = owner.copied() else panic("nothing was copied")
    expect link == owner.value("Invitation link") and link.starts_with("http")

    newcomer = open_tab("/join/{link.cut_text("/join/").1 else ""}", browser: "phone")
    join_by_form(newcomer, "Bo")
    expect newcomer.is_visible("You're invited to Checkout")
    newcomer.click("Join the team")
    newcomer.click("Team")
    expect newcomer.texts(css(".person strong")) == ["Ann", "Bo"]
  })
}

test "a link that's been turned off, or guessed, lets nobody in" with scenarios, test_tabs {
  play(() => {
    (crew, mal) = (new_crew(), joined("Mal"))
    old_code = crew.code()
    owner = crew.ann.open_tab("/teams/{crew.id}/team")
    owner.click("Turn off")
    if each(false, true) { owner.click("Make a link") }
    expect mal.send(Server.invitations.accept(crew.id, old_code)) fails e and e.kind is :not_found
    expect mal.send(Server.invitations.accept(crew.id, "")) fails e and e.kind is :not_found
    expect mal.open_tab("/join/{crew.id}#{old_code}").has_text(css("main"), "no longer works")
  })
}

test "only the product owner sees, makes or ends the link" with scenarios, test_tabs {
  play(() => {
    crew = new_crew()
    expect not crew.bo.open_tab("/teams/{crew.id}/team").is_visible("Copy link")
    expect crew.bo.send(Server.invitations.current_code(crew.id)) fails e and e.kind is :forbidden
    expect crew.bo.send(Server.invitations.make_link(crew.id)) fails e and e.kind is :forbidden
    expect crew.bo.send(Server.invitations.end_link(crew.id)) fails e and e.kind is :forbidden
  })
}

test "making a link twice, or joining twice, changes nothing" with scenarios {
  play(() => {
    crew = new_crew()
    code = crew.code()
    crew.ann.send(Server.invitations.make_link(crew.id))
    crew.bo.send(Server.invitations.accept(crew.id, code))
    expect crew.names() == ["Ann", "Bo", "Cy"]
  })
}
