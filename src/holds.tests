import test_tabs { css }
import server/scenarios { kill, start, wait }
import ./crew { cutoff_in, new_crew, planning_crew, verdicts_in }
import ./main { play }
import ./roster

const not_owner = "Only the product owner can put an item on hold or release it."

test "a hold's reason has up to 120 characters, and isn't blank" {
  expect HoldReason.of("é".repeat(120)) is not none
  expect HoldReason.of(each("", " \n", "é".repeat(121))) is none
}

test "a hold keeps an item's rank and estimate, and lasts through a commit and a handover"
    with scenarios {
  play(() => {
    crew = planning_crew()
    refunds = crew.item("Refunds")
    crew.ann.send(crew.holding("Refunds", "No budget"))
    crew.ann.send(crew.committing())
    crew.ann.send(Server.roster.hand_over(crew.id, crew.id_of("Cy")))
    kill()
    start([])
    expect crew.titles() == ["Refunds", "Receipts", "Wallet", "Dark mode"]
    expect crew.item("Refunds").hold == "No budget"

    expect crew.ann.send(crew.releasing("Refunds")) fails e and e.message == not_owner
    expect crew.bo.send(crew.holding("Wallet", "Mine")) fails e and e.message == not_owner
    crew.cy.send(crew.releasing("Refunds"))
    expect crew.plan().items[0] == refunds
  })
}

test "a hold stops no other change, even from a screen that doesn't show it" with scenarios {
  play(() => {
    crew = planning_crew()
    (estimating, rewording) =
      (crew.estimating("Wallet", [("QA", 1)]), crew.rewording("Wallet", "Purse"))
    withdrawing = crew.withdrawing("Refunds")
    for title in ["Wallet", "Refunds"] { crew.ann.send(crew.holding(title, "No budget")) }
    _ = crew.cy.send(estimating)
    _ = crew.bo.send(rewording)
    crew.bo.send(withdrawing)
    expect crew.titles() == ["Gift cards", "Receipts", "Purse", "Dark mode"]
    expect crew.item("Purse").hold == "No budget" and crew.item("Purse").estimate.values() == [1]
  })
}

test "a late release doesn't undo a hold that has another reason" with scenarios {
  play(() => {
    crew = planning_crew()
    crew.ann.send(crew.holding("Wallet", "No budget"))
    late = crew.releasing("Wallet")
    crew.ann.send(late)
    crew.ann.send(crew.holding("Wallet", "With the lawyers"))
    expect crew.ann.send(late) fails e and e.code == "changed_elsewhere"
    expect crew.item("Wallet").hold == "With the lawyers"
  })
}

test "holding an item again replaces its reason, and only a new reason stops a commit"
    with scenarios {
  play(() => {
    crew = new_crew()
    crew.give(crew.bo, "QA", 2)
    for title in ["Fix", "Audit"] { crew.propose(title, [("QA", 1)]) }
    crew.ann.send(crew.holding("Audit", "No budget"))
    late = crew.committing()
    crew.ann.send(crew.holding("Audit", "With the lawyers"))
    expect crew.item("Audit").hold == "With the lawyers"
    expect crew.ann.send(late) fails e
      and e.message == "Something has changed since this plan was shown, so it can't be committed."

    committing = crew.committing()
    crew.ann.send(crew.holding("Audit", "With the lawyers"))
    crew.ann.send(committing)
    expect crew.titles() == ["Audit"]
  })
}

// ## Through the page

test "a row shows its hold, and the cutoff says so even if nothing is estimated"
    with scenarios, test_tabs {
  play(() => {
    crew = new_crew()
    crew.propose("Refunds", [])
    crew.ann.send(crew.holding("Refunds", "No budget"))
    tab = crew.cy.open_tab("/teams/{crew.id}")
    expect verdicts_in(tab) == ["On hold"] and tab.texts(css(".hold")) == ["On hold: No budget"]
    expect cutoff_in(tab) == ["Some work is waiting or on hold"]
  })
}

test "the product owner puts an item on hold and releases it, and its author can't"
    with scenarios, test_tabs {
  play(() => {
    crew = planning_crew()
    (ann, bo) = (crew.ann.open_tab("/teams/{crew.id}"), crew.bo.open_tab("/teams/{crew.id}"))
    ann.click("More for Refunds")
    ann.click("Put on hold")
    ann.type("Reason", each(" ", "x".repeat(121)))
    ann.click("Hold it")
    expect ann.is_visible("Enter a reason of up to 120 characters.")
    ann.type("Reason", "No budget")
    ann.click("Hold it")
    wait(2s)
    expect verdicts_in(bo)[..2] == ["On hold", "Taken"]
    for title in ["Refunds", "Wallet"] {
      bo.click("More for {title}")
      expect not bo.is_visible("Release the hold") and not bo.is_visible("Put on hold")
      bo.press("escape")
    }

    ann.click("More for Refunds")
    ann.click("Release the hold")
    expect verdicts_in(ann)[0] == "Taken" and ann.count(css(".hold")) == 0
  })
}

test "a hold that arrives while its author is withdrawing an item doesn't stop them"
    with scenarios, test_tabs {
  play(() => {
    crew = planning_crew()
    tab = crew.bo.open_tab("/teams/{crew.id}")
    tab.click("More for Wallet")
    tab.click("Withdraw")
    crew.ann.send(crew.holding("Wallet", "No budget"))
    wait(2s)
    tab.click("Withdraw it")
    expect not crew.titles().has("Wallet")
  })
}

test "a hold that was made in another tab is released at the first press"
    with scenarios, test_tabs {
  play(() => {
    crew = planning_crew()
    tab = crew.ann.open_tab("/teams/{crew.id}")
    crew.ann.send(crew.holding("Wallet", "No budget"))
    wait(2s)
    tab.click("More for Wallet")
    tab.click("Release the hold")
    expect crew.item("Wallet").hold is none
  })
}
