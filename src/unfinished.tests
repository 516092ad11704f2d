import calls { Edit }
import tasks
import test_tabs { BrowserTab, css }
import server/scenarios { becomes_true, kill, start, wait }
import ../share/item { Title, Wording }
import ./account { joined }
import ./crew { Crew, new_crew, verdicts_in }
import ./main { play }
import ./specialties

// Sprint 1 took Ledger and Dark mode. In it, Gift screen and Gift report came after Ledger, and
// Gift email after Gift screen. Sprint 2 has the days for those three.
fn second_sprint_crew() -> Crew {
  crew = new_crew()
  crew.give(crew.bo, "Backend", 8)
  crew.give(crew.cy, "Frontend", 3)
  ledger = Wording { title: "Ledger", notes: "Double entry" }
  crew.bo.send(Server.items.propose(crew.id, ledger, crew.needs([
    ("Backend", 4.5), ("Frontend", 1),
  ])))
  crew.propose("Dark mode", [("Frontend", 2)])
  crew.propose("Gift screen", [("Frontend", 4)])
  crew.propose("Gift email", [("Frontend", 1)])
  crew.propose("Gift report", [("Backend", 4)])
  crew.bo.send(crew.linking("Gift screen", "Ledger"))
  crew.bo.send(crew.linking("Gift report", "Ledger"))
  crew.bo.send(crew.linking("Gift email", "Gift screen"))
  crew.ann.send(crew.committing())
  crew.give(crew.bo, "Backend", 8)
  crew.give(crew.cy, "Frontend", 6)
  crew
}

const gifts: List<Text> = ["Gift screen", "Gift email", "Gift report"]

const back_notice =
  "It's back in the plan with its old estimate. Lower that if some of the work is done."

const is_listed = "“Ledger” is already in the list."

fn needs_in(tab: BrowserTab) -> List<Text> { tab.texts(css(".needs")) }

test "any member brings an item back, last, with its notes and estimate, and is its author"
    with scenarios, test_tabs {
  play(() => {
    crew = second_sprint_crew()

    tab = crew.cy.open_tab("/teams/{crew.id}/sprints/1")
    tab.set_network(each(:ok, :lost_reply(1)))
    tab.click("Propose again: Ledger")
    expect becomes_true(20s, () => tab.is_visible(back_notice))
    expect not tab.is_visible("Propose again: Ledger")

    tab.visit("/teams/{crew.id}")
    expect tab.texts(css(".line h3, .line .notes")) == gifts + ["Ledger", "Double entry"]
    expect needs_in(tab)[3] == "Frontend 1 Backend 4.5"
    expect crew.bo.send(crew.rewording("Ledger", "Books")) fails e and e.kind is :forbidden
    _ = crew.cy.send(crew.rewording("Ledger", "Books"))
  })
}

test "an item comes back without its old rank, or a prerequisite that was finished" with scenarios {
  play(() => {
    crew = new_crew()
    crew.give(crew.bo, "QA", 2)
    for title in ["Later", "Base", "Top"] { crew.propose(title, [("QA", 1)]) }
    crew.bo.send(crew.linking("Top", "Base"))
    crew.ann.send(crew.moving_to_end("Later"))
    crew.ann.send(crew.committing())
    _ = crew.cy.send(crew.proposing_again(1, "Top"))
    expect crew.plan().items.all(it => it.prerequisites.is_empty() and it.hold is none)
    _ = crew.cy.send(crew.proposing_again(1, "Base"))
    expect crew.titles() == ["Later", "Top", "Base"]
  })
}

test "an item comes back without a removed specialty's days, and the message names that"
    with scenarios, test_tabs {
  play(() => {
    crew = second_sprint_crew()
    for title in ["Gift screen", "Gift email"] { _ = crew.cy.send(crew.estimating(title, [])) }
    crew.give(crew.cy, "Backend", 1)
    for name in ["Frontend", "QA"] { crew.ann.send(crew.removing_specialty(name)) }

    backend_id = crew.specialty("Backend").id
    _ = crew.ann.send(Server.specialties.rename(crew.id, backend_id, Edit.of("Backend", "Server")))
    if each(false, true) { crew.ann.send(Server.specialties.add(crew.id, "Frontend")) }

    tab = crew.cy.open_tab("/teams/{crew.id}/sprints/1")
    tab.click("Propose again: Ledger")
    wait(1m)
    expect tab.is_visible(
      "It's back in the plan without its days of Frontend, which the team has since removed. Check its estimate."
    )
    expect crew.cy.send(crew.proposing_again(1, "Dark mode")) == ["Frontend"]
    tab.visit("/teams/{crew.id}")
    expect needs_in(tab).last() == "Server 4.5"
    expect crew.item("Ledger").estimate.size == 1 and crew.item("Dark mode").estimate.is_empty()
  })
}

// ## What came after an item that's back

test "what came after a returned item waits for it again, until that's moved above"
    with scenarios, test_tabs {
  play(() => {
    crew = second_sprint_crew()
    (first_sprint, tab) = (crew.committed(1), crew.ann.open_tab("/teams/{crew.id}"))
    expect verdicts_in(tab) == ["Taken", "Taken", "Taken"]
    _ = crew.cy.send(crew.proposing_again(1, "Ledger"))
    short: Text = "Backend short by 0.5 days"
    expect becomes_true(5s, () => verdicts_in(tab) == ["Waiting", "Waiting", "Waiting", "Taken"])
    expect tab.is_visible("5.5 of 14 days planned")
    below: Text = "Waiting for “Ledger”, which is ranked below it"
    expect tab.texts(css(".prerequisite")) == [below, "Waiting for “Gift screen”", below]

    tab.click(css("li:first-child .below button"))
    expect crew.titles() == ["Ledger", "Gift screen", "Gift email", "Gift report"]
    expect verdicts_in(tab) == ["Taken", "Taken", "Taken", short]
    _ = crew.bo.send(crew.estimating("Ledger", [("Backend", 2), ("Frontend", 1)]))
    expect becomes_true(5s, () => verdicts_in(tab) == ["Taken", "Taken", "Taken", "Taken"])
    expect tab.is_visible("12 of 14 days planned")

    tab.visit("/teams/{crew.id}/sprints/1")
    expect needs_in(tab)[0] == "Frontend 1 Backend 4.5" and crew.committed(1) == first_sprint
  })
}

test "a reworded or held item waits for its returned prerequisite, but a new namesake doesn't"
    with scenarios {
  play(() => {
    crew = second_sprint_crew()
    _ = crew.ann.send(crew.rewording("Gift screen", "Gift page"))
    crew.ann.send(crew.holding("Gift page", "No design yet"))
    crew.ann.send(crew.withdrawing("Gift report"))
    crew.ann.send(Server.items.propose(crew.id, Wording { title: "Gift report" }, []))
    var expected = crew.plan().items
    _ = crew.cy.send(crew.proposing_again(1, "Ledger"))
    expected[0].prerequisites = [crew.item("Ledger").id]
    expect crew.plan().items[..3] == expected and crew.item("Gift page").hold == "No design yet"
    expect crew.prerequisites_of("Gift report").is_empty()
    expect crew.cy.send(crew.withdrawing("Ledger")) fails e
      and e.message == "“Gift page” comes after this, so it has to stay."
  })
}

test "proposing again keeps others' newer prerequisites, and leaves unlinked items alone"
    with scenarios {
  play(() => {
    crew = second_sprint_crew()
    crew.bo.send(crew.linking("Gift report", "Gift email"))
    _ = crew.bo.send(crew.proposing_again(1, "Ledger"))
    expect crew.prerequisites_of("Gift report") == ["Gift email", "Ledger"]

    before = crew.plan().items
    _ = crew.bo.send(crew.proposing_again(1, "Dark mode"))
    dark_mode = crew.item("Dark mode")
    expect crew.plan().items == before + [copy dark_mode]
    expect dark_mode.estimate.size == 1
      and dark_mode.estimate.get(crew.specialty("Frontend").id) == 2
  })
}

test "a returned item stops a commit of the plan from before, and can come back a second time"
    with scenarios, test_tabs {
  play(() => {
    crew = second_sprint_crew()
    (tab, late) = (crew.ann.open_tab("/teams/{crew.id}"), crew.committing())
    tab.click("Commit plan")
    _ = crew.bo.send(crew.proposing_again(1, "Ledger"))
    expect crew.ann.send(late) fails e and e.code == "changed_elsewhere"
    expect becomes_true(5s, () => tab.is_disabled("Commit"))
    wait(1s)
    tab.click("Show the current plan")
    expect tab.texts(css(".chosen li")) == ["Ledger"]
    tab.click("Commit")
    expect crew.titles() == gifts and crew.prerequisites_of("Gift screen").is_empty()

    crew.bo.open_tab("/teams/{crew.id}/sprints/2").click("Propose again: Ledger")
    expect gifts.map(title => crew.prerequisites_of(title))
      == [["Ledger"], ["Gift screen"], ["Ledger"]]
  })
}

test "proposing again is saved whole or not at all, even if the server or its disk fails"
    with scenarios {
  play(() => {
    crew = second_sprint_crew()
    call = crew.proposing_again(1, "Ledger")
    reply = simulate(() => crew.cy.post_call(call))
    kill()
    start([])
    is_saved = crew.titles().has("Ledger")
    expect is_saved or reply.end is not :status(200)
    for title in ["Gift screen", "Gift report"] {
      expect (crew.prerequisites_of(title) == ["Ledger"]) == is_saved
    }
  })
}

// ## Items that come back from the same sprint

// Sprint 1 took Schema, then Ledger, which came after it, and Gift screen, which came after Ledger.
// Sprint 2 has too few Backend days for Ledger.
fn chain_crew() -> Crew {
  crew = new_crew()
  crew.give(crew.bo, "Backend", 7)
  crew.give(crew.cy, "Frontend", 4)
  crew.propose("Schema", [("Backend", 1)])
  crew.propose("Ledger", [("Backend", 6)])
  crew.propose("Gift screen", [("Frontend", 4)])
  crew.bo.send(crew.linking("Ledger", "Schema"))
  crew.bo.send(crew.linking("Gift screen", "Ledger"))
  crew.ann.send(crew.committing())
  crew.give(crew.bo, "Backend", 2)
  crew.give(crew.cy, "Frontend", 6)
  crew
}

fn bring(crew: Crew, titles: [Str]) {
  for title in titles { _ = crew.cy.send(crew.proposing_again(1, title)) }
}

// Each link in the list, as an item's title and its prerequisite's, in alphabetical order.
fn links_in(crew: Crew) -> List<Text> {
  crew.titles()
    .flat_map(title => crew.prerequisites_of(title).map(it => "{title} after {it}"))
    .sorted()
}

test "a returned item waits for its returned prerequisite, whichever came back first"
    with scenarios, test_tabs {
  play(() => {
    (crew, is_gift_first) = (chain_crew(), each(true, false))
    bring(crew, if is_gift_first { ["Gift screen", "Ledger"] } else { ["Ledger", "Gift screen"] })
    expect links_in(crew) == ["Gift screen after Ledger"]
    tab = crew.ann.open_tab("/teams/{crew.id}")
    short: Text = "Backend short by 4 days"
    expect verdicts_in(tab) == if is_gift_first { ["Waiting", short] } else { [short, "Waiting"] }

    bring(crew, ["Schema"])
    expect links_in(crew) == ["Gift screen after Ledger", "Ledger after Schema"]
    expect becomes_true(5s, () => tab.is_visible("1 of 8 days planned"))
    expect tab.texts(css(".plan-list > li:has(.taken) h3")) == ["Schema"]
  })
}

test "a returned item gets its link back after a rewording, a hold, a commit and a restart"
    with scenarios {
  play(() => {
    crew = chain_crew()
    bring(crew, ["Gift screen"])
    _ = crew.cy.send(crew.rewording("Gift screen", "Gift page"))
    crew.ann.send(crew.holding("Gift page", "No design yet"))
    bring(crew, ["Schema"])
    crew.ann.send(crew.committing())
    kill()
    start([])
    _ = crew.bo.send(crew.proposing_again(1, "Ledger"))
    expect crew.titles() == ["Gift page", "Ledger"] and links_in(crew) == ["Gift page after Ledger"]
    expect crew.item("Gift page").hold == "No design yet"
  })
}

test "a returned item isn't linked to one that only has its prerequisite's title" with scenarios {
  play(() => {
    crew = chain_crew()
    crew.propose("Ledger", [])
    bring(crew, ["Gift screen", "Schema"])
    expect crew.titles().size == 3 and links_in(crew).is_empty()
  })
}

test "each returned copy of an item is linked, but not one from another sprint" with scenarios {
  play(() => {
    crew = chain_crew()
    bring(crew, ["Schema"])
    crew.ann.send(crew.committing())
    _ = crew.cy.send(crew.proposing_again(2, "Schema"))
    bring(crew, ["Ledger"])
    _ = crew.cy.send(crew.rewording("Ledger", "Books"))
    bring(crew, each(["Ledger", "Gift screen"], ["Gift screen", "Ledger"]))
    expect links_in(crew) == ["Gift screen after Books", "Gift screen after Ledger"]
  })
}

test "two people who bring back a linked pair at once get the link" with scenarios {
  play(() => {
    crew = chain_crew()
    rivals = [copy crew.bo, copy crew.cy]
    racing = [crew.proposing_again(1, "Ledger"), crew.proposing_again(1, "Gift screen")]
    simulate(only: [], () => {
      _ = tasks.map_index(2, i => rivals[i].send(racing[i]))
      expect links_in(crew) == ["Gift screen after Ledger"]
    })
  })
}

test "copies can't give an item an eleventh prerequisite, whichever comes back last"
    with scenarios {
  play(() => {
    crew = chain_crew()
    for i in 0..11 {
      bring(crew, ["Schema"])
      _ = crew.cy.send(crew.rewording("Schema", "Schema {i}"))
    }

    before = crew.plan()
    expect crew.cy.send(crew.proposing_again(1, "Ledger")) fails e
      and e.message
        == "“Ledger” would come after more than 10 others. Withdraw one that has come back twice first."
    expect crew.plan() == before

    crew.cy.send(crew.withdrawing("Schema 0"))
    bring(crew, ["Ledger"])
    full = crew.plan()
    expect crew.prerequisites_of("Ledger").size == 10
    expect crew.cy.send(crew.proposing_again(1, "Schema")) fails e
      and e.message.starts_with("“Ledger” has to come after this, but already comes after 10")
    expect crew.plan() == full
  })
}

test "a return that would loop through other items is refused, by the titles that they have now"
    with scenarios {
  play(() => {
    crew = chain_crew()
    bring(crew, ["Schema", "Gift screen"])
    crew.propose("Audit", [])
    crew.bo.send(crew.linking("Schema", "Audit"))
    crew.bo.send(crew.linking("Audit", "Gift screen"))
    _ = crew.cy.send(crew.rewording("Gift screen", "Gift page"))
    expect crew.cy.send(crew.proposing_again(1, "Ledger")) fails e
      and e.message == "“Schema” already comes after “Gift page”, so that would make a loop."
  })
}

test "a return whose links would make a loop is refused, and changes nothing" with scenarios {
  play(() => {
    crew = chain_crew()
    bring(crew, ["Schema", "Gift screen"])
    crew.bo.send(crew.linking("Schema", "Gift screen"))
    (before, committing) = (crew.plan(), crew.committing())
    expect crew.cy.send(crew.proposing_again(1, "Ledger")) fails e
      and e.message == "“Schema” already comes after “Gift screen”, so that would make a loop."
    expect crew.plan() == before

    if each(false, true) {
      crew.ann.send(committing)
    } else {
      crew.bo.send(crew.unlinking("Schema", "Gift screen"))
      bring(crew, ["Ledger"])
      expect links_in(crew) == ["Gift screen after Ledger", "Ledger after Schema"]
    }
  })
}

// ## Refusals

// They're called "Item 0" to "Item 9".
fn put_after_ten_new_items(crew: Crew, titles: [Str]) {
  for earlier in List.filled_by(10, i => Title("Item {i}")) {
    crew.propose(earlier, [])
    for title in titles { crew.bo.send(crew.linking(title, earlier)) }
  }
}

fn has_ten(title: Str) -> Text {
  "“{title}” has to come after this, but already comes after 10 others. Remove one of those first."
}

test "nothing comes back if that would give another item an eleventh prerequisite"
    with scenarios, test_tabs {
  play(() => {
    crew = second_sprint_crew()
    put_after_ten_new_items(crew, ["Gift report"])
    _ = crew.bo.send(crew.rewording("Gift report", "Gift totals"))
    (before, tab) = (crew.plan(), crew.cy.open_tab("/teams/{crew.id}/sprints/1"))
    tab.click("Propose again: Ledger")
    expect tab.is_visible(has_ten("Gift totals"))
    expect crew.plan() == before

    crew.bo.send(crew.unlinking("Gift totals", "Item 0"))
    tab.click("Propose again: Ledger")
    expect crew.prerequisites_of("Gift totals")[9] == "Ledger"
  })
}

test "of two people who propose an item again at once, the second is refused" with scenarios {
  play(() => {
    crew = second_sprint_crew()
    (rivals, call) = ([copy crew.bo, copy crew.cy], crew.proposing_again(1, "Ledger"))
    simulate(only: [], () => {
      replies = tasks.map_index(2, i => rivals[i].post_call(call))
      expect replies.count(reply => reply.status() == 200) == 1
      expect replies.count(reply => reply.contains(is_listed)) == 1
      expect crew.titles() == gifts + ["Ledger"]
      expect crew.prerequisites_of("Gift screen") == ["Ledger"]
    })
  })
}

test "the page says why an item can't be proposed again, though its button has gone by then"
    with scenarios, test_tabs {
  play(() => {
    crew = second_sprint_crew()
    tab = crew.cy.open_tab("/teams/{crew.id}/sprints/1")
    tab.set_network(:late_request(1s))
    tab.click("Propose again: Ledger")
    _ = crew.bo.send(crew.proposing_again(1, "Ledger"))
    wait(4s)
    expect tab.is_visible(is_listed) and not tab.is_visible(back_notice)
    expect not tab.is_visible("Propose again: Ledger")
  })
}

test "nothing comes back to a full list, and a plan that was shown can still be committed"
    with scenarios {
  set_time_limit(2m)
  play(() => {
    crew = second_sprint_crew()
    for i in 3..200 {
      crew.bo.send(Server.items.propose(crew.id, Wording { title: "Item {i}" }, []))
    }

    (before, committing) = (crew.plan(), crew.committing())
    expect crew.cy.send(crew.proposing_again(1, "Ledger")) fails e
      and e.message == "The list is full, with 200 items. Withdraw one first."
    expect crew.plan() == before and crew.prerequisites_of("Gift screen").is_empty()
    crew.ann.send(committing)

    // Someone who loses the last place to the same item is told that it's there.
    for title in ["Item 1", "Item 2"] { crew.propose(title, []) }
    _ = crew.bo.send(crew.proposing_again(1, "Ledger"))
    expect crew.titles().size == 200
    expect crew.cy.send(crew.proposing_again(1, "Ledger")) fails e and e.message == is_listed
  })
}

test "a return is refused for a full list, then for a loop, and then for an eleventh prerequisite"
    with scenarios {
  set_time_limit(2m)
  play(() => {
    crew = chain_crew()
    bring(crew, ["Schema", "Gift screen"])
    crew.bo.send(crew.linking("Schema", "Gift screen"))
    put_after_ten_new_items(crew, ["Gift screen"])
    for i in 12..200 { crew.propose("Spare {i}", []) }
    returning = crew.proposing_again(1, "Ledger")
    expect crew.bo.send(returning) fails e
      and e.message == "The list is full, with 200 items. Withdraw one first."

    crew.bo.send(crew.withdrawing("Spare 12"))
    expect crew.bo.send(returning) fails e
      and e.message == "“Schema” already comes after “Gift screen”, so that would make a loop."

    crew.bo.send(crew.unlinking("Schema", "Gift screen"))
    expect crew.bo.send(returning) fails e and e.message == has_ten("Gift screen")

    crew.bo.send(crew.unlinking("Gift screen", "Item 0"))
    _ = crew.bo.send(returning)
    expect crew.prerequisites_of("Ledger") == ["Schema"]
    expect crew.prerequisites_of("Gift screen")[9..] == ["Ledger"]
  })
}

test "a refused return names an item by its sprint's ranking, and a refused withdrawal by today's"
    with scenarios {
  play(() => {
    crew = new_crew()
    crew.give(crew.bo, "QA", 1)
    for title in ["Ledger", "Gift screen", "Gift report"] { crew.propose(title, [("QA", 1)]) }
    for title in ["Gift screen", "Gift report"] { crew.bo.send(crew.linking(title, "Ledger")) }
    crew.ann.send(crew.moving_above("Gift report", "Ledger"))
    crew.ann.send(crew.committing())
    expect crew.titles() == ["Gift report", "Gift screen"]

    crew.ann.send(crew.moving_above("Gift screen", "Gift report"))
    put_after_ten_new_items(crew, ["Gift screen", "Gift report"])
    expect crew.bo.send(crew.proposing_again(1, "Ledger")) fails e
      and e.message == has_ten("Gift report")
    expect crew.bo.send(crew.withdrawing("Item 0")) fails e
      and e.message == "“Gift screen” comes after this, so it has to stay."
  })
}

test "only an item that the sprint took comes back, and only for a member" with scenarios {
  play(() => {
    (crew, mal) = (second_sprint_crew(), joined("Mal"))
    if each(false, true) { crew.bo.send(crew.withdrawing("Gift report")) }
    (before, ledger_id) = (crew.plan(), crew.committed(1).lines[0].item.id)
    expect crew.bo.send(crew.proposing_again(1, "Gift report")) fails e
      and e.message == "Sprint 1 didn't take that item, so it can't be proposed again."
    for team_id in [copy crew.id, "none"] {
      expect mal.send(Server.unfinished.propose_again(team_id, 1, ledger_id)) fails e
        and e.kind is :not_found
        and e.message == "You aren't in that team, or it no longer exists."
    }

    other = crew.with_new_team("Search")
    for (team_id, number) in [(copy crew.id, 2), (other.id, 1)] {
      expect crew.bo.send(Server.unfinished.propose_again(team_id, number, ledger_id)) fails e
        and e.message == "That sprint hasn't been committed."
    }

    expect crew.plan() == before
  })
}
