import test_tabs { css }
import server/scenarios { becomes_true, kill, start, wait }
import ../share/specialty { SpecialtyName }
import ./crew {
  cut, cutoff_in, expect_parts_have_room, new_crew, planning_crew, ranking_in, verdicts_in,
}
import ./main { play }

test "the list shows what's taken, what fell short, and where the sprint ends"
    with scenarios, test_tabs {
  play(() => {
    crew = planning_crew()
    tab = crew.cy.open_tab("/teams/{crew.id}")
    expect ranking_in(tab) == ["Refunds", "Gift cards", "Receipts", cut, "Wallet", "Dark mode"]
    expect tab.texts(css(".rank")) == ["1", "2", "3", "4", "5"]
    expect cutoff_in(tab) == ["Backend and Design ran out"]
    expect tab.texts(css(".needs b")) == ["1", "6", "3", "5.5", "2", "4", "2", "2"]
    expect tab.texts(css(".needs .specialty"))[..2] == ["Design", "Backend"]
    expect verdicts_in(tab) == [
      "Taken",
      "Backend short by 1.5 days",
      "Taken",
      "Design short by 1 day",
      "Backend short by 2 days",
      "Not estimated",
    ]
  })
}

test "the cutoff moves on everyone's screen as people give more days" with scenarios, test_tabs {
  play(() => {
    crew = planning_crew()
    tab = crew.bo.open_tab("/teams/{crew.id}")
    crew.give(crew.cy, "Backend", 4)
    expect becomes_true(5s, () => ranking_in(tab)[..3] == ["Refunds", "Gift cards", cut])
    crew.give(crew.cy, "Backend", 10)
    crew.give(crew.ann, "Design", 8)
    expect becomes_true(5s, () => ranking_in(tab)[4] == cut)
    expect cutoff_in(tab) == ["Everything that's estimated fits"]
  })
}

test "with no items there's no cutoff, and with no days it's at the top" with scenarios, test_tabs {
  play(() => {
    crew = new_crew()
    tab = crew.ann.open_tab("/teams/{crew.id}")
    expect tab.is_visible("No work has been proposed") and ranking_in(tab).is_empty()
    crew.propose("Refunds", [("QA", 2)])
    expect becomes_true(5s, () => ranking_in(tab) == [cut, "Refunds"])
    expect tab.is_visible("QA ran out") and verdicts_in(tab) == ["QA short by 2 days"]
    expect tab.is_disabled("Commit plan")
    crew.propose("Wallet", [("Design", 1), ("Frontend", 1), ("Backend", 1)])
    expect becomes_true(5s, () => tab.is_visible("QA and 3 others ran out"))
  })
}

test "the cutoff says when nothing is estimated, and names three specialties as they ran out"
    with scenarios, test_tabs {
  play(() => {
    crew = new_crew()
    crew.propose("Logo", [])
    tab = crew.ann.open_tab("/teams/{crew.id}")
    expect ranking_in(tab) == [cut, "Logo"] and cutoff_in(tab) == ["Nothing is estimated yet"]
    expect tab.is_disabled("Commit plan")
    _ = crew.bo.send(crew.estimating("Logo", [("QA", 1)]))
    crew.propose("Wallet", [("Backend", 1), ("Design", 1)])
    expect becomes_true(5s, () => cutoff_in(tab) == ["QA, Design, and Backend ran out"])
  })
}

test "each meter shows a specialty's days, who gives them and what uses them"
    with scenarios, test_tabs {
  play(() => {
    crew = planning_crew()
    tab = crew.cy.open_tab("/teams/{crew.id}")
    expect tab.texts(css(".total")) == ["13 of 14 days planned"]
    expect tab.texts(css(".meter .specialty")) == ["Design", "Frontend", "Backend", "QA"]
    expect tab.texts(css(".usage"))
      == ["3 of 4 days", "0 of 0 days", "10 of 10 days", "0 of 0 days"]
    expect tab.texts(css(".left")) == ["1 left", "0 left", "0 left", "0 left"]
    expect tab.texts(css(".givers")) == ["Ann 4", "Nobody", "Bo 7.5, Cy 2.5", "Nobody"]
    expect tab.texts(css(".ran-out"))
      == ["Ran out, and holds back 1 item", "Ran out, and holds back 2 items"]

    blocks = ["Refunds: 1 day", "Receipts: 2 days", "Refunds: 6 days", "Receipts: 4 days"]
    expect tab.count(css(".bar span")) == blocks.size
    for i, percent in [25, 50, 60, 40] {
      style = tab.attribute(css("[data-tip='{blocks[i]}']"), "style") else ""
      expect style.contains("width: {percent}")
    }
  })
}

// test/bars.py reads the colors.
test "large items are blocks that cover their share of the bar, each with its own tip"
    with scenarios, test_tabs {
  play(() => {
    crew = new_crew()
    for member in [copy crew.ann, copy crew.bo, copy crew.cy] { crew.give(member, "QA", 10) }
    crew.propose("Audit", [("QA", 18)])
    crew.propose("Smoke tests", [("QA", 6)])
    tab = crew.cy.open_tab("/teams/{crew.id}")
    tab.resize(each(1280, 390), 1200)
    bar = tab.bounding_box(css(".bar:has(span)"))
    expect bar.y + bar.height < 1200.0  // Otherwise hovering would scroll, which hides a tip.
    for (tip, start, share) in [("Audit: 18 days", 0.0, 0.6), ("Smoke tests: 6 days", 0.6, 0.2)] {
      block = tab.bounding_box(css("[data-tip='{tip}']"))
      expect (block.x - bar.x - start * bar.width).abs() < 1.0
      expect (block.width - share * bar.width).abs() < 1.0
      tab.hover(css("[data-tip='{tip}']"))
      expect becomes_true(3s, () => tab.texts(css("[role=tooltip]")) == [tip])
    }
  })
}

test "the plan says whose days are still missing" with scenarios, test_tabs {
  play(() => {
    crew = new_crew()
    tab = crew.ann.open_tab("/teams/{crew.id}")
    expect tab.is_visible("Waiting for days from Bo and Cy.")
    crew.give(crew.bo, "QA", 0)
    expect becomes_true(5s, () => tab.is_visible("Waiting for days from Cy."))
  })
}

test "What if shows what other days would bring in or push out, and saves nothing"
    with scenarios, test_tabs {
  play(() => {
    crew = planning_crew()
    (before, tab) = (crew.plan(), crew.cy.open_tab("/teams/{crew.id}"))
    tab.click("What if?")
    tab.type("Extra Backend days", "1")
    expect tab.is_visible("The same items would be taken.")
    tab.type("Extra Backend days", "2")
    expect tab.texts(css(".effect p")) == ["Comes in Gift cards", "Drops out Receipts"]
    tab.type("Extra Design days", "-20")
    expect tab.texts(css(".tried")) == ["4 → 0 days", "0 days", "10 → 12 days", "0 days"]
    expect tab.texts(css(".effect p")) == ["Drops out Refunds", "Drops out Receipts"]
    expect crew.plan() == before
  })
}

test "on a phone, no shortfall runs under a button" with scenarios, test_tabs {
  play(() => {
    crew = planning_crew()
    tab = crew.ann.open_tab("/teams/{crew.id}")
    tab.resize(360, 800)
    buttons = tab.bounding_boxes(css(".buttons"))
    for badge in tab.bounding_boxes(css(".verdict > *")) {
      expect not buttons.any(it => it.overlaps(badge))
    }
  })
}

test "every part of the list has its own space, whatever the names and the width"
    with scenarios, test_tabs {
  set_time_limit(3m)
  play(() => {
    crew = new_crew()
    crew.give(crew.bo, "QA", each(0, 1))  // The cutoff is above the first row, or below it.
    crew.propose("Refunds", [("QA", 1)])
    stem = if each(false, true) { "W".repeat(23) } else { "Technical documentation" }
    for number in 1..=3 {
      name: SpecialtyName = "{stem}{number}"
      crew.bo.send(Server.specialties.add(crew.id, name))
      crew.propose("Item {number}", [(name, 998.5)])
    }

    for person in [copy crew.ann, copy crew.cy] {
      tab = person.open_tab("/teams/{crew.id}")
      for width in [320, 390, 640, 960, 1280] {
        tab.resize(width, 800)
        expect_parts_have_room(tab)
      }
    }
  })
}

// ## Ranking

test "the product owner reorders the list, and the cutoff follows" with scenarios, test_tabs {
  play(() => {
    crew = planning_crew()
    tab = crew.ann.open_tab("/teams/{crew.id}")
    tab.click("More for Gift cards")
    tab.click("Move to the top")
    expect ranking_in(tab) == ["Gift cards", cut, "Refunds", "Receipts", "Wallet", "Dark mode"]
    expect verdicts_in(tab)[..3] == ["Taken", "Backend short by 1.5 days", "Design short by 1 day"]

    tab.click("More for Refunds")
    tab.click("Move to the bottom")
    expect cutoff_in(tab) == ["Design and Backend ran out"]
    kill()
    start([])
    crew.propose("Coupons", [])
    expect crew.titles() == ["Gift cards", "Receipts", "Wallet", "Dark mode", "Refunds", "Coupons"]
  })
}

test "an item can be dragged to a new rank" with scenarios, test_tabs {
  play(() => {
    crew = planning_crew()
    tab = crew.ann.open_tab("/teams/{crew.id}")
    tab.drag(css(".line h3", text: "Wallet"), css(".line h3", text: "Refunds"))
    expect becomes_true(5s, () => crew.titles()[..2] == ["Wallet", "Refunds"])
    expect ranking_in(tab)[..3] == ["Wallet", "Refunds", cut]
  })
}

test "dragging the cutoff doesn't move the item that it's next to" with scenarios, test_tabs {
  play(() => {
    crew = planning_crew()
    (before, tab) = (crew.titles(), crew.ann.open_tab("/teams/{crew.id}"))
    tab.drag(css(".cutoff strong"), css(".line h3", text: "Refunds"))
    wait(2s)
    expect crew.titles() == before
  })
}

test "a move shows at once, and goes back if it can't be saved" with scenarios, test_tabs {
  play(() => {
    crew = planning_crew()
    tab = crew.ann.open_tab("/teams/{crew.id}")
    tab.set_network(:offline)
    tab.click("More for Gift cards")
    tab.click("Move to the top")
    expect ranking_in(tab)[..2] == ["Gift cards", cut]
    wait(1m)
    expect ranking_in(tab)[..2] == ["Refunds", "Gift cards"]
  })
}

test "a member can't reorder the list" with scenarios, test_tabs {
  play(() => {
    crew = planning_crew()
    tab = crew.bo.open_tab("/teams/{crew.id}")
    tab.click("More for Wallet")
    expect not tab.is_visible("Move to the top")
    expect crew.bo.send(crew.moving_to_end("Wallet")) fails e
      and e.message == "Only the product owner can reorder the plan."
  })
}

test "an item can't be moved next to one that has been withdrawn" with scenarios {
  play(() => {
    crew = planning_crew()
    late = crew.moving_above("Wallet", "Refunds")
    crew.bo.send(crew.withdrawing("Refunds"))
    expect crew.ann.send(late) fails e and e.message.starts_with("The list changed")
  })
}
