import test_tabs { css }
import server/scenarios { kill, start }
import ./crew { new_crew, planning_crew, verdicts_in }
import ./main { play }
import ./roster

const not_owner = "Only the product owner can put an item on hold or release it."

test "a reason has up to 120 characters, and isn't blank" {
  expect HoldReason.of("é".repeat(120)) is not none
  expect HoldReason.of(each("", " \n", "é".repeat(121))) is none
}

test "a hold keeps an item's rank and estimate, and lasts through a commit and a handover"
    with scenarios {
  play(() => {
    crew = planning_crew()
    refunds = crew.item("Refunds")
    crew.ann.send(crew.holding("Refunds", "No budget"))
    crew.ann.send(crew.committing())
    crew.ann.send(Server.roster.hand_over(crew.id, crew.id_of("Cy")))
    kill()
    start([])
    expect crew.titles() == ["Refunds", "Receipts", "Wallet", "Dark mode"]
    expect crew.item("Refunds").hold == "No budget"

    expect crew.ann.send(crew.releasing("Refunds")) fails e and e.message == not_owner
    expect crew.bo.send(crew.holding("Wallet", "Mine")) fails e and e.message == not_owner
    crew.cy.send(crew.releasing("Refunds"))
    expect crew.plan().items[0] == refunds
  })
}

test "a hold stops no other change, even from a screen that doesn't show it" with scenarios {
  play(() => {
    crew = planning_crew()
    (estimating, rewording) =
      (crew.estimating("Wallet", [("QA", 1)]), crew.rewording("Wallet", "Purse"))
    withdrawing = crew.withdrawing("Refunds")
    for title in ["Wallet", "Refunds"] { crew.ann.send(crew.holding(title, "No budget")) }
    _ = crew.cy.send(estimating)
    _ = crew.bo.send(rewording)
    crew.bo.send(withdrawing)
    expect crew.titles() == ["Gift cards", "Receipts", "Purse", "Dark mode"]
    expect crew.item("Purse").hold == "No budget" and crew.item("Purse").estimate.values() == [1]
  })
}

test "a late release doesn't undo a hold that has another reason" with scenarios {
  play(() => {
    crew = planning_crew()
    crew.ann.send(crew.holding("Wallet", "No budget"))
    late = crew.releasing("Wallet")
    crew.ann.send(late)
    crew.ann.send(crew.holding("Wallet", "With the lawyers"))
    expect crew.ann.send(late) fails e and e.code == "changed_elsewhere"
    expect crew.item("Wallet").hold == "With the lawyers"
  })
}

// ## Through the page

test "a row shows its hold, and the cutoff says so even if nothing is estimated"
    with scenarios, test_tabs {
  play(() => {
    crew = new_crew()
    crew.propose("Refunds", [])
    crew.ann.send(crew.holding("Refunds", "No budget"))
    tab = crew.cy.open_tab("/teams/{crew.id}")
    expect verdicts_in(tab) == ["On hold"] and tab.texts(css(".hold")) == ["On hold: No budget"]
    expect tab.texts(css(".cutoff span")) == ["Some work is waiting or on hold"]
  })
}
