import test_tabs { css, open_tab }
import server/scenarios { anonymous }
import ./account { join_by_form, joined }
import ./crew { planning_crew }
import ./main { play }

test "someone who starts a team is its product owner" with scenarios, test_tabs {
  play(() => {
    tab = open_tab("/")
    join_by_form(tab, "ann")
    expect tab.is_visible("You aren't in a team yet")
    tab.type("Team name", "Checkout")
    tab.click("Start team")
    tab.visit("/")
    expect tab.texts(css(".team-card h2")) == ["Checkout"]
    expect tab.texts(css(".team-card p")) == ["1 member · You're the product owner"]
  })
}

test "a stranger can't see a team" with scenarios {
  play(() => {
    (team_id, stranger) = (joined("ann").send(Server.teams.start("Checkout")), joined("mal"))
    expect stranger.send(Server.teams.mine()).is_empty()
    expect stranger.send(Server.teams.summary(team_id)) fails e and e.kind is :not_found
    expect anonymous().send(Server.teams.summary(team_id)) fails e and e.kind is :signed_out
  })
}

test "nobody starts more than 50 teams" with scenarios {
  play(() => {
    ann = joined("ann")
    for _ in 0..50 { _ = ann.send(Server.teams.start("Checkout")) }
    expect ann.send(Server.teams.start("Search")) fails e and e.message.contains("50 teams")
  })
}

test "the product owner renames a team, and deletes it by typing its name"
    with scenarios, test_tabs {
  play(() => {
    crew = planning_crew()
    crew.ann.send(crew.committing())
    expect crew.bo.send(Server.teams.rename(crew.id, Edit.of("Checkout", "Mine"))) fails e
      and e.kind is :forbidden
    expect crew.bo.send(Server.teams.delete(crew.id, "Checkout")) fails e and e.kind is :forbidden
    _ = crew.bo.send(Server.teams.start("Search"))

    tab = crew.ann.open_tab("/teams/{crew.id}/team")
    tab.type("Team name", "Payments")
    tab.click("Rename")
    expect tab.texts(css("h1")) == ["Payments"]
    tab.click("Delete team")
    tab.type("Type its name to confirm", "Checkout")
    tab.click("Delete for good")
    expect tab.is_visible("That isn't the team's name.")
    tab.type("Type its name to confirm", "Payments")
    tab.click("Delete for good")
    expect tab.is_visible("You aren't in a team yet")
    expect crew.bo.send(Server.teams.mine()).map(it => Text(it.name)) == ["Search"]
  })
}
