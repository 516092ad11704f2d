// What closes a dialog, and what becomes of the typing in it.
import test_tabs { BrowserTab, css }
import server/scenarios { wait }
import ./crew { new_crew, planning_crew }
import ./main { play }

fn click_outside(tab: BrowserTab) {
  tab.point_at(css("dialog"), -20.0, -20.0)
  tab.pointer_down()
  tab.pointer_up()
  wait(1s)
}

test "a click beside \"Propose work\" keeps its title, notes and days" with scenarios, test_tabs {
  play(() => {
    crew = new_crew()
    tab = crew.bo.open_tab("/teams/{crew.id}")
    tab.click("Propose an item")
    tab.type("Title", "Logo")
    tab.type("Notes", "In blue")
    tab.type("Design", "2")
    click_outside(tab)
    expect tab.count(css("dialog")) == 1
    expect ["Title", "Notes", "Design"].map(it => tab.value(it)) == ["Logo", "In blue", "2"]
    tab.click("Propose")
    expect tab.texts(css(".line h3, .line .notes, .needs")) == ["Logo", "In blue", "Design 2"]
  })
}

// Every dialog that has a form. `menu` is the one that its `opener` is in.
table Form | screen: Str | menu: Str?        | opener: Str       | field: Str {
  propose  | ""          | none              | "Propose an item" | "Title"
  estimate | ""          | none              | "Estimate Wallet" | "Design"
  reword   | ""          | "More for Wallet" | "Reword"          | "Notes"
  hold     | ""          | "More for Wallet" | "Put on hold"     | "Reason"
  sprint   | ""          | none              | "Edit sprint"     | "Goal"
  rename   | "/team"     | none              | "Rename QA"       | "Name"
  delete   | "/team"     | none              | "Delete team"     | "Type its name to confirm"
}

test "a form stays as it was after a click outside, and Cancel or Escape closes it unsaved"
    with scenarios, test_tabs {
  play(() => {
    (crew, kind) = (planning_crew(), each(Form.all))
    (before, tab) = (crew.plan(), crew.ann.open_tab("/teams/{crew.id}{kind.screen}"))
    for is_by_key in [false, true] {
      if kind.menu is some(menu) { tab.click(menu) }
      tab.click(kind.opener)
      tab.type(kind.field, "7")
      click_outside(tab)
      expect tab.count(css("dialog")) == 1
      tab.finger_down(css("dialog"), -20.0, -20.0)
      tab.finger_up()
      wait(1s)
      expect tab.count(css("dialog")) == 1 and tab.value(kind.field) == "7"

      if is_by_key { tab.press("escape") } else { tab.click("Cancel") }
      wait(1s)
      expect tab.count(css("dialog")) == 0 and crew.plan() == before
    }
  })
}

test "a click outside closes a dialog that has no form" with scenarios, test_tabs {
  play(() => {
    crew = planning_crew()
    tab = crew.ann.open_tab("/teams/{crew.id}")
    openers: List<List<Text>> = [
      ["What if?"],
      ["Commit plan"],
      ["More for Wallet", "Prerequisites"],
    ]
    for steps in openers {
      for step in steps { tab.click(step) }
      click_outside(tab)
      expect tab.count(css("dialog")) == 0
    }
  })
}
