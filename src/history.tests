import calls { Edit }
import test_tabs { css }
import server/scenarios
import ./crew { planning_crew, ranking_in, verdicts_in }
import ./main { play }
import ./specialties

test "the committed sprints are listed, newest first, with what ran out" with scenarios, test_tabs {
  play(() => {
    crew = planning_crew()
    tab = crew.cy.open_tab("/teams/{crew.id}/sprints")
    expect tab.is_visible("No sprint has been committed")
    crew.ann.send(crew.committing())
    crew.give(crew.ann, "Design", 5)
    crew.give(crew.bo, "Backend", 6)
    crew.ann.send(crew.committing())
    tab.reload()
    cells = tab.texts(css("td"))
    expect cells[..5] == ["Sprint 2", "Mar 22 – Apr 2, 2027", "1", "8.5 of 11", "Backend"]
    expect cells[5..] == ["Sprint 1", "Mar 8 – Mar 19, 2027", "2", "13 of 14", "Backend, Design"]
    tab.visit("/teams/{crew.id}/sprints/3")
    expect tab.is_visible("That sprint hasn't been committed.")
  })
}

test "a committed plan stays as it was shown, whatever is edited later" with scenarios, test_tabs {
  play(() => {
    crew = planning_crew()
    tab = crew.cy.open_tab("/teams/{crew.id}")
    as_shown = (ranking_in(tab), verdicts_in(tab), tab.texts(css(".meter, .needs")))
    crew.ann.send(crew.committing())
    _ = crew.bo.send(crew.estimating("Wallet", [("QA", 1)]))
    backend_id = crew.specialty("Backend").id
    _ = crew.ann.send(Server.specialties.rename(crew.id, backend_id, Edit.of("Backend", "Server")))
    tab.visit("/teams/{crew.id}/sprints")
    tab.click("Sprint 1")
    expect (ranking_in(tab), verdicts_in(tab), tab.texts(css(".meter, .needs"))) == as_shown
    expect tab.is_visible("Committed by Ann on Mar 1, 2027")
  })
}

test "unfinished work is proposed again, with its old estimate" with scenarios, test_tabs {
  play(() => {
    crew = planning_crew()
    estimate = crew.item("Receipts").estimate
    crew.ann.send(crew.committing())
    tab = crew.cy.open_tab("/teams/{crew.id}/sprints/1")
    tab.click("Propose again: Receipts")
    expect crew.titles() == ["Gift cards", "Wallet", "Dark mode", "Receipts"]
    expect crew.item("Receipts").estimate == estimate
    expect not tab.is_visible("Propose again: Receipts")
  })
}
