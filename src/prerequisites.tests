import tasks
import test_tabs { BrowserTab, css }
import server/scenarios { TestClient, becomes_true, wait }
import ../share/item { Title }
import ./crew { Crew, gift_crew, new_crew, verdicts_in }
import ./main { play }
import ./roster

test "any member adds and removes a prerequisite, and rewording keeps it" with scenarios {
  play(() => {
    crew = gift_crew()
    crew.cy.send(crew.linking("Gift screen", "Dark mode"))
    _ = crew.bo.send(crew.rewording("Gift screen", "Gift page"))
    _ = crew.cy.send(crew.estimating("Gift page", [("Frontend", 2)]))
    expect crew.prerequisites_of("Gift page") == ["Ledger", "Dark mode"]
    expect crew.prerequisites_of("Gift email") == ["Gift page"]
    crew.cy.send(crew.unlinking("Gift page", "Ledger"))
    expect crew.prerequisites_of("Gift page") == ["Dark mode"]
  })
}

test "adding a prerequisite that's there, or removing one that isn't, changes nothing"
    with scenarios {
  play(() => {
    crew = gift_crew()
    before = crew.plan()
    crew.cy.send(crew.linking("Gift screen", "Ledger"))
    crew.cy.send(crew.unlinking("Gift email", "Ledger"))
    expect crew.plan() == before
  })
}

test "a prerequisite can't make a loop, or be the item itself, a withdrawn one or another team's"
    with scenarios {
  play(() => {
    crew = gift_crew()
    other = crew.with_new_team("Search")
    other.propose("Filters", [])
    (late, ledger) = (crew.linking("Ledger", "Dark mode"), crew.item("Ledger"))
    crew.bo.send(crew.withdrawing("Dark mode"))
    before = crew.plan()

    expect crew.bo.send(crew.linking("Ledger", "Gift email")) fails e
      and e.message == "“Gift email” already comes after “Ledger”, so that would make a loop."
    expect crew.bo.send(crew.linking("Ledger", "Gift screen")) fails e
      and e.message == "“Gift screen” already comes after “Ledger”, so that would make a loop."
    expect crew.bo.send(crew.linking("Ledger", "Ledger")) fails e
      and e.message == "An item can't come after itself."
    for call in [late, Server.prerequisites.add(crew.id, ledger.id, other.item("Filters").id)] {
      expect crew.bo.send(call) fails e
        and e.message == "That item has been withdrawn, or committed to a sprint."
    }

    expect crew.plan() == before
  })
}

test "an eleventh prerequisite is refused, and as a loop if it would also make one" with scenarios {
  play(() => {
    crew = new_crew()
    titles = List.filled_by(13, i => Title("Item {i}"))
    for title in titles { crew.propose(title, []) }
    for title in titles[1..11] { crew.cy.send(crew.linking("Item 0", title)) }
    crew.cy.send(crew.linking("Item 12", "Item 0"))
    before = crew.plan()
    crew.cy.send(crew.linking("Item 0", "Item 10"))
    expect crew.cy.send(crew.linking("Item 0", "Item 11")) fails e
      and e.message == "An item can come after 10 others at most."
    expect crew.cy.send(crew.linking("Item 0", "Item 12")) fails e and e.message.ends_with("loop.")
    expect crew.plan() == before and crew.prerequisites_of("Item 0").size == 10
  })
}

test "of two people who link a pair in opposite ways at once, exactly one succeeds" with scenarios {
  play(() => {
    crew = gift_crew()
    (bos, cys) = (crew.linking("Dark mode", "Refund API"), crew.linking("Refund API", "Dark mode"))
    simulate(only: [], () => {
      replies = tasks.map_index(2, i => if i == 0 {
        crew.bo.post_call(bos)
      } else {
        crew.cy.post_call(cys)
      })

      saved = ["Dark mode", "Refund API"].map(title => crew.prerequisites_of(title).size == 1)
      expect saved[0] != saved[1] and replies.map(reply => reply.status() == 200) == saved
      expect replies.any(reply => reply.contains("would make a loop"))
    })
  })
}

test "two people who add different prerequisites at once both keep theirs" with scenarios {
  play(() => {
    crew = gift_crew()
    (bos, cys) = (crew.linking("Gift email", "Ledger"), crew.linking("Gift email", "Dark mode"))
    simulate(only: [], () => {
      _ = tasks.map_index(2, i => if i == 0 { crew.bo.send(bos) } else { crew.cy.send(cys) })
      expect crew.prerequisites_of("Gift email") == ["Ledger", "Gift screen", "Dark mode"]
    })
  })
}

// ## Leaving the list

fn staying_for(title: Str) -> Text { "“{title}” comes after this, so it has to stay." }

test "an item can't be withdrawn while others come after it" with scenarios {
  play(() => {
    crew = gift_crew()
    crew.bo.send(crew.linking("Dark mode", "Ledger"))
    before = crew.plan()
    expect crew.bo.send(crew.withdrawing("Ledger")) fails e
      and e.message == staying_for("Gift screen")
    expect crew.plan() == before

    crew.bo.send(crew.withdrawing("Gift email"))
    crew.bo.send(crew.withdrawing("Gift screen"))
    expect crew.bo.send(crew.withdrawing("Ledger")) fails e
      and e.message == staying_for("Dark mode")
    crew.cy.send(crew.unlinking("Dark mode", "Ledger"))
    crew.bo.send(crew.withdrawing("Ledger"))
    expect crew.titles() == ["Refund API", "Dark mode"]
  })
}

test "a refused withdrawal names the highest ranked item that comes after, and not the oldest"
    with scenarios {
  play(() => {
    crew = gift_crew()
    crew.bo.send(crew.linking("Dark mode", "Ledger"))
    crew.ann.send(crew.moving_above("Dark mode", "Ledger"))
    expect crew.ann.send(crew.withdrawing("Ledger")) fails e
      and e.message == staying_for("Dark mode")
  })
}

test "of a withdrawal and a new prerequisite that race, exactly one is saved" with scenarios {
  play(() => {
    crew = gift_crew()
    racing = [crew.withdrawing("Dark mode"), crew.linking("Ledger", "Dark mode")]
    simulate(only: [], () => {
      replies = tasks.map_index(2, i => crew.bo.post_call(racing[i]))
      expect replies.count(reply => reply.status() == 200) == 1
      expect replies.all(reply => reply.status() < 500)
      expect crew.titles().has("Dark mode") == (crew.prerequisites_of("Ledger") == ["Dark mode"])
    })
  })
}

test "what a commit takes stops being a prerequisite, and the rest stay" with scenarios {
  play(() => {
    crew = gift_crew()
    crew.bo.send(crew.linking("Gift screen", "Dark mode"))
    crew.bo.send(crew.linking("Ledger", "Refund API"))
    crew.ann.send(crew.committing())
    expect crew.titles().map(title => crew.prerequisites_of(title))
      == [[], ["Ledger"], ["Gift screen"]]
  })
}

// ## Through the page

fn choosing_for(crew: Crew, member: TestClient, title: Str) -> BrowserTab {
  tab = member.open_tab("/teams/{crew.id}")
  tab.click("More for {title}")
  tab.click("Prerequisites")
  tab
}

fn pick(tab: BrowserTab, typed: Str) {
  tab.type("Find an item", typed)
  tab.click(css("[role=option]"))
  wait(10ms)
}

test "any member finds a prerequisite by typing, and removes one" with scenarios, test_tabs {
  play(() => {
    crew = gift_crew()
    tab = choosing_for(crew, crew.cy, "Gift screen")
    tab.type("Find an item", "GIFT")
    expect tab.texts(css("[role=option]")) == ["5. Gift email"]
    pick(tab, "dark")
    expect crew.prerequisites_of("Gift screen") == ["Ledger", "Dark mode"]
    tab.click("Remove: 2. Ledger")
    tab.click("Done")
    wait(10ms)
    expect tab.texts(css(".prerequisite"))[0] == "Waiting for “Dark mode”, which is ranked below it"
    expect crew.prerequisites_of("Gift screen") == ["Dark mode"]
  })
}

test "the prerequisites dialog stays open through a move and a handover, and has the new ranks"
    with scenarios, test_tabs {
  play(() => {
    crew = new_crew()
    for title in ["Logo", "Wallet"] { crew.propose(title, []) }
    tab = choosing_for(crew, crew.cy, "Wallet")
    crew.ann.send(crew.moving_to_end("Logo"))
    crew.ann.send(Server.roster.hand_over(crew.id, crew.id_of("Cy")))
    expect becomes_true(5s, () => tab.screen().contains("Drag to reorder."))
    expect tab.texts(css("dialog h2")) == ["“Wallet” comes after"]
    tab.type("Find an item", "lo")
    expect tab.texts(css("[role=option]")) == ["2. Logo"]
  })
}

test "Backspace in the search removes no prerequisite, but keys can on purpose"
    with scenarios, test_tabs {
  play(() => {
    crew = gift_crew()
    crew.bo.send(crew.withdrawing("Gift email"))
    tab = choosing_for(crew, crew.bo, "Gift screen")
    tab.type("Find an item", "ref")
    for _ in 0..10 { tab.press("backspace") }
    wait(2s)
    expect tab.value("Find an item") == "" and crew.prerequisites_of("Gift screen") == ["Ledger"]
    expect verdicts_in(tab) == ["Taken", "Backend short by 1 day", "Waiting", "Taken"]

    tab.press("left")
    tab.press(each("enter", "space", "backspace", "delete"))
    wait(2s)
    expect verdicts_in(tab)
      == ["Taken", "Backend short by 1 day", "Taken", "Frontend short by 1 day"]
  })
}

const editing_keys: List<Text> = [
  "backspace", "shift+backspace", "ctrl+backspace", "delete", "home", "end", "ctrl+a", "ctrl+x",
  "ctrl+z", "space", "tab",
]

test "nothing that's done to the text of a search changes the plan" with scenarios, test_tabs {
  set_time_limit(2m)
  play(() => {
    crew = gift_crew()
    crew.bo.send(crew.linking("Gift screen", "Dark mode"))
    (before, tab) = (crew.plan(), choosing_for(crew, crew.bo, "Gift screen"))

    // These include whole labels, and what would end a tag in another kind of field.
    text = each("", "ref", "1. Refund API", "2. Ledger", "dark, refund;")
    is_pasted = each(false, true)
    for key in editing_keys {
      tab.type("Find an item", if is_pasted { "" } else { text })
      if is_pasted { tab.paste("Find an item", text) }
      for _ in 0..4 { tab.press_in("Find an item", key) }
      wait(1s)
      expect (key, crew.plan() == before, tab.count(css(".chip"))) == (key, true, 2)
    }
  })
}

test "a tap removes a prerequisite" with scenarios, test_tabs {
  play(() => {
    crew = gift_crew()
    tab = choosing_for(crew, crew.bo, "Gift screen")
    tab.tap("Remove: 2. Ledger")
    expect becomes_true(2s, () => crew.prerequisites_of("Gift screen").is_empty())
  })
}

test "the dialog says why a prerequisite is refused, until the next is chosen"
    with scenarios, test_tabs {
  play(() => {
    crew = gift_crew()
    tab = choosing_for(crew, crew.bo, "Ledger")
    pick(tab, "email")
    expect tab.texts(css("dialog .alert"))
      == ["“Gift email” already comes after “Ledger”, so that would make a loop."]
    expect tab.count(css(".chip")) == 0
    pick(tab, "refund")
    expect tab.count(css("dialog .alert")) == 0
    expect becomes_true(1s, () => tab.count(css(".chip")) == 1)
  })
}

test "a prerequisite that's slow to arrive undoes no other change, whoever made it"
    with scenarios, test_tabs {
  play(() => {
    crew = gift_crew()
    tab = choosing_for(crew, crew.bo, "Gift email")
    tab.set_network(:late_request(2s))
    pick(tab, "ledger")
    pick(tab, "refund")
    crew.cy.send(crew.linking("Gift email", "Dark mode"))
    crew.cy.send(crew.unlinking("Gift email", "Gift screen"))
    if each(false, true) { tab.click("Done") }
    wait(30s)
    expect crew.prerequisites_of("Gift email") == ["Refund API", "Ledger", "Dark mode"]
  })
}

test "a prerequisite's refusal is still shown if it comes after the dialog has closed"
    with scenarios, test_tabs {
  play(() => {
    crew = gift_crew()
    tab = choosing_for(crew, crew.bo, "Ledger")
    tab.set_network(:late_request(2s))
    pick(tab, "email")
    tab.click("Done")
    expect tab.count(css("dialog")) == 0
    wait(5s)
    expect tab.screen().contains("so that would make a loop.")
  })
}

test "the page says why an item can't be withdrawn" with scenarios, test_tabs {
  play(() => {
    crew = gift_crew()
    tab = crew.bo.open_tab("/teams/{crew.id}")
    tab.click("More for Ledger")
    tab.click("Withdraw")
    tab.click("Withdraw it")
    expect tab.is_visible(staying_for("Gift screen"))
  })
}

test "a search for a prerequisite isn't taken for typing that has been lost"
    with scenarios, test_tabs {
  play(() => {
    crew = gift_crew()
    tab = choosing_for(crew, crew.bo, "Ledger")
    tab.type("Find an item", each("refund", "email"))
    if each(false, true) { tab.press("enter") }
    wait(2s)
    tab.click("Done")
    wait(2s)
    expect not tab.screen().contains("You had typed")
  })
}
