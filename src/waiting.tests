// What the plan shows when work has to wait. Each scene starts from `gift_crew`.
import test_tabs { BrowserTab, css }
import server/scenarios { becomes_true, wait }
import ../share/item { HoldReason, Title }
import ./crew { cut, cutoff_in, expect_parts_have_room, gift_crew, ranking_in, verdicts_in }
import ./main { play }

fn prerequisites_in(tab: BrowserTab) -> List<Text> { tab.texts(css(".prerequisite")) }

test "an item waits for one that's skipped, both on the plan and in What if"
    with scenarios, test_tabs {
  play(() => {
    crew = gift_crew()
    tab = crew.cy.open_tab("/teams/{crew.id}")
    expect ranking_in(tab)
      == ["Refund API", "Ledger", "Gift screen", "Dark mode", cut, "Gift email"]
    expect verdicts_in(tab) == ["Taken", "Backend short by 1 day", "Waiting", "Taken", "Waiting"]
    expect prerequisites_in(tab) == ["Waiting for “Ledger”", "Waiting for “Gift screen”"]
    expect tab.is_visible("8 of 14 days planned") and cutoff_in(tab) == ["Backend ran out"]
    expect tab.texts(css(".ran-out")) == ["Ran out, and holds back 1 item"]

    tab.click("What if?")
    tab.type("Extra Backend days", "1")
    expect tab.texts(css(".effect p"))
      == ["Comes in Ledger", "Comes in Gift screen", "Comes in Gift email", "Drops out Dark mode"]
  })
}

test "a hold frees days for the rest, and the committed sprint keeps it" with scenarios, test_tabs {
  play(() => {
    crew = gift_crew()
    crew.ann.send(crew.holding("Refund API", "Waiting for the bank"))
    tab = crew.ann.open_tab("/teams/{crew.id}")
    verdicts: List<Text> = ["On hold", "Taken", "Taken", "Frontend short by 1 day", "Taken"]
    expect verdicts_in(tab) == verdicts and cutoff_in(tab) == ["Frontend ran out"]
    expect crew.bo.send(crew.releasing("Refund API")) fails e and e.kind is :forbidden
    expect crew.bo.send(crew.holding("Ledger", "Mine")) fails e and e.kind is :forbidden

    crew.ann.send(crew.committing())
    expect becomes_true(5s, () => ranking_in(tab) == [cut, "Refund API", "Dark mode"])
    expect verdicts_in(tab)[0] == "On hold" and tab.texts(css(".needs > *"))[0] == "Backend 5"

    crew.ann.send(crew.releasing("Refund API"))
    tab.visit("/teams/{crew.id}/sprints/1")
    expect verdicts_in(tab) == verdicts
    expect tab.texts(css(".hold")) == ["On hold: Waiting for the bank"]
    expect prerequisites_in(tab) == ["Comes after “Ledger”", "Comes after “Gift screen”"]
  })
}

const ledger_below: List<Text> = [
  "Waiting for “Ledger”, which is ranked below it",
  "Waiting for “Gift screen”",
]

test "the product owner is offered to move a prerequisite that's ranked below"
    with scenarios, test_tabs {
  play(() => {
    crew = gift_crew()
    first_order = crew.titles()
    crew.ann.send(crew.holding("Refund API", "Waiting for the bank"))
    crew.ann.send(crew.moving_to_end("Ledger"))
    (ann, bo) = (crew.ann.open_tab("/teams/{crew.id}"), crew.bo.open_tab("/teams/{crew.id}"))
    for tab in [ann, bo] {
      expect ranking_in(tab)
        == ["Refund API", "Gift screen", "Dark mode", "Gift email", "Ledger", cut]
      expect verdicts_in(tab) == ["On hold", "Waiting", "Taken", "Waiting", "Taken"]
      expect prerequisites_in(tab) == ledger_below
      expect cutoff_in(tab) == ["Some work is waiting or on hold"]
    }

    expect not bo.is_visible("Move it above")
    ann.click("Move it above")
    expect crew.titles() == first_order and not ann.is_visible("Move it above")
  })
}

test "a committed sprint keeps what an item was waiting for, under the old titles"
    with scenarios, test_tabs {
  play(() => {
    crew = gift_crew()
    crew.ann.send(crew.holding("Refund API", "Waiting for the bank"))
    crew.ann.send(crew.moving_to_end("Ledger"))
    crew.ann.send(crew.committing())
    _ = crew.ann.send(crew.rewording("Gift screen", "Gift page"))
    expect crew.prerequisites_of("Gift page").is_empty()
    expect crew.prerequisites_of("Gift email") == ["Gift page"]

    tab = crew.ann.open_tab("/teams/{crew.id}/sprints/1")
    expect ranking_in(tab)[1] == "Gift screen" and verdicts_in(tab)[1] == "Waiting"
    expect prerequisites_in(tab) == ledger_below and not tab.is_visible("Move it above")
  })
}

test "a waiting item's shortfalls count, until another verdict comes first"
    with scenarios, test_tabs {
  play(() => {
    crew = gift_crew()
    crew.give(crew.cy, "Frontend", 3)
    tab = crew.ann.open_tab("/teams/{crew.id}")
    short: Text = "Frontend short by 1 day"
    expect verdicts_in(tab)
      == ["Taken", "Backend short by 1 day", "Waiting", short, "Taken", "Waiting", short]
    expect cutoff_in(tab) == ["Backend and Frontend ran out"]
    expect tab.texts(css(".ran-out"))
      == ["Ran out, and holds back 2 items", "Ran out, and holds back 1 item"]

    for title in ["Ledger", "Gift email"] { _ = crew.bo.send(crew.estimating(title, [])) }
    wait(2s)
    expect verdicts_in(tab)
      == ["Taken", "Not estimated", "Waiting", short, "Taken", "Not estimated"]
    expect prerequisites_in(tab) == ["Waiting for “Ledger”", "Comes after “Gift screen”"]

    for title in ["Ledger", "Gift screen"] { crew.ann.send(crew.holding(title, "No budget")) }
    wait(2s)
    expect verdicts_in(tab) == ["Taken", "On hold", "On hold", "Taken", "Not estimated"]
    expect cutoff_in(tab) == ["Some work is waiting or on hold"] and tab.count(css(".ran-out")) == 0
  })
}

test "a row names each prerequisite once, in rank order, however they were added"
    with scenarios, test_tabs {
  play(() => {
    crew = gift_crew()
    for title in ["Receipts", "Wallet"] { crew.propose(title, []) }
    for title in ["Wallet", "Dark mode", "Receipts", "Ledger", "Refund API"] {
      crew.cy.send(crew.linking("Gift email", title))
    }

    tab = crew.ann.open_tab("/teams/{crew.id}")
    expect prerequisites_in(tab)[1..] == [
      "Comes after “Refund API” and “Dark mode”",
      "Waiting for “Ledger” and “Gift screen”",
      "Waiting for “Receipts”, which is ranked below it",
      "Waiting for “Wallet”, which is ranked below it",
    ]

    tab.click(css("button[aria-description=Wallet]"))
    expect crew.titles()[3..] == ["Dark mode", "Wallet", "Gift email", "Receipts"]
  })
}

test "a change to a prerequisite or a hold stops a commit even if it's undone, but a refusal doesn't"
    with scenarios, test_tabs {
  play(() => {
    crew = gift_crew()
    tab = crew.ann.open_tab("/teams/{crew.id}")
    tab.click("Commit plan")
    for is_hold in [false, true] {
      late = crew.committing()
      if is_hold {
        crew.ann.send(crew.holding("Dark mode", "No budget"))
        crew.ann.send(crew.releasing("Dark mode"))
      } else {
        crew.bo.send(crew.linking("Dark mode", "Refund API"))
        crew.bo.send(crew.unlinking("Dark mode", "Refund API"))
      }

      expect crew.ann.send(late) fails e and e.code == "changed_elsewhere"
      wait(2s)
      expect tab.is_disabled("Commit")
      tab.click("Show the current plan")
    }

    expect crew.bo.send(crew.linking("Ledger", "Gift email")) fails e
      and e.message.ends_with("loop.")
    wait(2s)
    tab.click("Commit")
    expect crew.titles() == ["Ledger", "Gift screen", "Gift email"]
  })
}

test "on a phone, the longest titles and reasons have room in the rows and the dialogs"
    with scenarios, test_tabs {
  set_time_limit(3m)
  play(() => {
    crew = gift_crew()
    stem = if each(false, true) {
      "W".repeat(119)
    } else {
      "Gift cards ".repeat(11).first_bytes(119)
    }

    (first, last) = (Title("{stem}1"), Title("{stem}2"))
    crew.propose(first, [("QA", 1)])
    crew.propose(last, [])
    crew.ann.send(crew.holding("Refund API", HoldReason("{stem}3")))
    for title in ["Refund API", "Ledger", last[..]] { crew.bo.send(crew.linking(first, title)) }
    crew.bo.send(crew.linking("Gift email", first))

    tab = crew.ann.open_tab("/teams/{crew.id}")
    for width in [1280, 640, 390, 320] {
      tab.resize(width, 800)
      expect_parts_have_room(tab)
      expect not tab.overflows_horizontally(css(".plan-list"))
    }

    tab.click("More for {last}")
    tab.click("Put on hold")
    expect not tab.overflows_horizontally(css("dialog"))
    tab.click("Cancel")
    tab.click("More for {last}")
    tab.click("Prerequisites")
    tab.type("Find an item", "{stem}1")
    expect not tab.overflows_horizontally(css("[role=option]"))
    tab.click(css("[role=option]"))
    wait(10ms)
    expect tab.has_text(css("dialog .alert"), "loop")
      and not tab.overflows_horizontally(css("dialog"))
    tab.click("Done")
    tab.click("More for Gift email")
    tab.click("Prerequisites")
    expect tab.count(css(".chip")) == 2 and not tab.overflows_horizontally(css("dialog"))
  })
}
