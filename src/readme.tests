// README.md's example, step by step.
import test_tabs { BrowserTab, css, open_tab }
import server/scenarios
import ./account { join_by_form }
import ./crew { cut, cutoff_in, ranking_in, verdicts_in }
import ./main { play }

fn give(tab: BrowserTab, specialty: Str, days: Str) {
  tab.type("Specialty", specialty)
  tab.type("Days", days)
  tab.click("Save my days")
}

fn propose(tab: BrowserTab, title: Str, specialty: Str, days: Str) {
  tab.click("Propose an item")
  tab.type("Title", title)
  tab.type(specialty, days)
  tab.click("Propose")
}

test "the README's example goes from a new server to a committed sprint" with scenarios, test_tabs {
  play(() => {
    ann = open_tab("/")
    join_by_form(ann, "Ann")
    ann.type("Team name", "Checkout")
    ann.click("Start team")
    expect ann.is_visible("Your days")
    give(ann, "Backend", "8")

    ann.click("Team")
    ann.click("Make a link")
    ann.click("Copy link")
    link = ann.copied() else panic("nothing was copied")
    bo = open_tab("/join/{link.cut_text("/join/").1 else ""}", browser: "private")
    join_by_form(bo, "Bo")
    bo.click("Join the team")
    give(bo, "Frontend", "5")

    ann.click("Plan")
    propose(ann, "Refunds", "Backend", "5")
    propose(ann, "Ledger", "Backend", "4")
    propose(ann, "Dark mode", "Frontend", "3")
    propose(ann, "Gift cards", "Frontend", "4")
    verdicts: List<Text> = ["Taken", "Backend short by 1 day", "Taken", "Frontend short by 2 days"]
    expect ranking_in(ann) == ["Refunds", "Ledger", "Dark mode", cut, "Gift cards"]
    expect verdicts_in(ann) == verdicts and cutoff_in(ann) == ["Backend and Frontend ran out"]

    ann.click("Commit plan")
    expect ann.texts(css(".chosen li")) == ["Refunds", "Dark mode"]
    expect ann.is_visible("That uses 8 of 13 days. Backend and Frontend ran out.")
    ann.click("Commit")
    ann.click("Committed")
    ann.click("Sprint 1")
    expect verdicts_in(ann) == verdicts

    ann.click("Plan")
    expect ann.is_visible("Sprint 2") and ranking_in(ann) == [cut, "Ledger", "Gift cards"]
    expect ann.is_visible("Waiting for days from Ann and Bo.")
  })
}
