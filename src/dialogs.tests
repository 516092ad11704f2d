import test_tabs { BrowserTab, css }
import server/scenarios { wait }
import ./crew { new_crew }
import ./main { play }

fn click_outside(tab: BrowserTab) {
  tab.point_at(css("dialog"), -20.0, -20.0)
  tab.pointer_down()
  tab.pointer_up()
  wait(1s)
}

test "a click beside \"Propose work\" keeps its title, notes and days" with scenarios, test_tabs {
  play(() => {
    crew = new_crew()
    tab = crew.bo.open_tab("/teams/{crew.id}")
    tab.click("Propose an item")
    tab.type("Title", "Logo")
    tab.type("Notes", "In blue")
    tab.type("Design", "2")
    click_outside(tab)
    expect tab.count(css("dialog")) == 1
    expect ["Title", "Notes", "Design"].map(it => tab.value(it)) == ["Logo", "In blue", "2"]
    tab.click("Propose")
    expect tab.texts(css(".line h3, .line .notes, .needs")) == ["Logo", "In blue", "Design 2"]
  })
}
