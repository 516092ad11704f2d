import tasks
import test_tabs { css, open_tab }
import server/scenarios { becomes_true, served_routes }
import ./account { join_by_form, joined, signed_in }
import ./crew { new_crew }
import ./main { play }
import ./people { invited }
import ./roster
import ./teams

test "a newcomer follows the link, creates an account and joins" with scenarios, test_tabs {
  play(() => {
    ann = joined("Ann")
    team_id = ann.send(Server.teams.start("Checkout"))
    owner = ann.open_tab("/teams/{team_id}/team")
    owner.click("Make a link")
    owner.click("Copy link")
    link = owner.copied() else panic("nothing was copied")
    expect link == owner.value("Invitation link") and link.starts_with("http")

    newcomer = open_tab("/join/{link.cut_text("/join/").1 else ""}", browser: "phone")
    join_by_form(newcomer, "Bo")
    expect newcomer.is_visible("You're invited to Checkout")
    newcomer.click("Join the team")
    newcomer.click("Team")
    expect newcomer.texts(css(".person strong")) == ["Ann", "Bo"]
  })
}

test "a link that's been turned off, or guessed, lets nobody in" with scenarios, test_tabs {
  play(() => {
    (crew, mal) = (new_crew(), joined("Mal"))
    old_code = crew.code()
    owner = crew.ann.open_tab("/teams/{crew.id}/team")
    owner.click("Turn off")
    if each(false, true) { owner.click("Make a link") }
    expect mal.send(Server.invitations.accept(crew.id, old_code)) fails e and e.kind is :not_found
    expect mal.send(Server.invitations.accept(crew.id, "")) fails e and e.kind is :not_found
    expect mal.open_tab("/join/{crew.id}#{old_code}").has_text(css("main"), "no longer works")
  })
}

test "no call lets in someone who has the team's id, but not its link's code" with scenarios {
  play(() => {
    crew = new_crew()
    (zed, zed_id) = invited("zed")
    own_id = zed.send(Server.teams.start("Search"))
    zed.send(Server.invitations.make_link(own_id))
    own_code = zed.send(Server.invitations.current_code(own_id)) else panic("it was just made")

    var arguments: List<Text> = ["", `,"id":"` + zed_id + `"`]
    for code in ["", own_code, Text(crew.code().first_bytes(31)), crew.code() + "0"] {
      arguments.push(`,"code":"` + code + `"`)
    }

    // This finds an export that's added later, too.
    var refusals = 0
    for (method, path) in served_routes() {
      if not path.starts_with("/_calls/") or path == "/_calls/sign_out" { continue }
      for more in arguments {
        reply = zed.call(method, path, `{"team_id":"` + crew.id + `"` + more + "}")
        if reply.contains("That invitation no longer works") { refusals += 1 }
      }
    }

    expect refusals == 8  // Each wrong code reached `team_name` and `accept`.
    expect crew.names() == ["Ann", "Bo", "Cy"]
  })
}

test "someone who has been disabled can't come back by their link, with a new account"
    with scenarios {
  play(() => {
    crew = new_crew()
    joining = Server.invitations.accept(crew.id, crew.code())
    signed_in("admin").send(Server.people.set_disabled(crew.id_of(each("Ann", "Cy")), true))
    again = joined("Mal")
    expect again.send(joining) fails e and e.kind is :forbidden
    expect again.send(Server.roster.take_over(crew.id)) fails e and e.kind is :not_found
  })
}

test "the product owner is told to remove a disabled member, and then only a new link works"
    with scenarios, test_tabs {
  play(() => {
    (crew, di) = (new_crew(), joined("Di"))
    old_code = crew.code()
    signed_in("admin").send(Server.people.set_disabled(crew.id_of("Cy"), true))
    owner = crew.ann.open_tab("/teams/{crew.id}/team")
    expect owner.texts(css(".alert"))
      == ["Nobody can join while a member's account is disabled. Remove Cy first."]

    owner.click("More for Cy")
    owner.click("Remove from the team")
    owner.click("Remove")
    expect becomes_true(5s, () => owner.count(css(".alert")) == 0)
    crew.ann.send(Server.invitations.make_link(crew.id))
    expect di.send(Server.invitations.accept(crew.id, old_code)) fails e and e.kind is :not_found
    di.send(Server.invitations.accept(crew.id, crew.code()))
  })
}

test "only the product owner sees, makes or ends the link" with scenarios, test_tabs {
  play(() => {
    crew = new_crew()
    expect not crew.bo.open_tab("/teams/{crew.id}/team").is_visible("Copy link")
    expect crew.bo.send(Server.invitations.current_code(crew.id)) fails e and e.kind is :forbidden
    expect crew.bo.send(Server.invitations.make_link(crew.id)) fails e and e.kind is :forbidden
    expect crew.bo.send(Server.invitations.end_link(crew.id)) fails e and e.kind is :forbidden
    expect crew.bo.send(Server.invitations.disabled_names(crew.id)) fails e and e.kind is :forbidden
  })
}

test "making a link twice, or joining twice, changes nothing" with scenarios {
  play(() => {
    crew = new_crew()
    code = crew.code()
    crew.ann.send(Server.invitations.make_link(crew.id))
    crew.bo.send(Server.invitations.accept(crew.id, code))
    expect crew.names() == ["Ann", "Bo", "Cy"]
  })
}

test "a team has up to 50 members, even if two race for the last place" with scenarios {
  set_time_limit(2m)
  play(() => {
    crew = new_crew()
    joining = Server.invitations.accept(crew.id, crew.code())
    for number in 4..=49 { joined("member-{number}").send(joining) }

    rivals = [joined("Di"), joined("Ed")]
    replies = tasks.map_index(2, i => rivals[i].post_call(joining))
    expect replies.count(reply => reply.status() == 200) == 1 and crew.names().size == 50
    loser = if replies[0].status() == 200 { 1 } else { 0 }
    expect replies[loser].contains("That team is full, with 50 members.")

    // A member can still follow the link, and one who leaves makes room.
    crew.bo.send(joining)
    crew.bo.send(Server.roster.leave(crew.id))
    crew.ann.send(Server.invitations.make_link(crew.id))
    rivals[loser].send(Server.invitations.accept(crew.id, crew.code()))
    expect crew.names().size == 50
  })
}

test "someone who is in 50 teams can't join another, until they're in fewer" with scenarios {
  play(() => {
    (crew, di) = (new_crew(), joined("Di"))
    own_ids = List.filled_by(50, _ => di.send(Server.teams.start("Search")))
    joining = Server.invitations.accept(crew.id, crew.code())
    expect di.send(joining) fails e and e.message.contains("50 teams")
    di.send(Server.teams.delete(own_ids[0], "Search"))
    di.send(joining)
    expect crew.names() == ["Ann", "Bo", "Cy", "Di"]
  })
}
