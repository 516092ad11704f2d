import test_tabs { BrowserTab, css }
import server/scenarios { kill, start, wait }
import ./crew { new_crew, verdicts_in }
import ./main { play }

test "any member can estimate, but not over an estimate that they haven't seen" with scenarios {
  play(() => {
    crew = new_crew()
    crew.propose("Refunds", [])
    late = crew.estimating("Refunds", [("Backend", 9)])
    _ = crew.cy.send(crew.estimating("Refunds", [("Design", 0), ("Backend", 2.5)]))
    expect crew.ann.send(late) fails e and e.code == "changed_elsewhere"
    saved = crew.item("Refunds").estimate
    expect saved.size == 1 and saved.get(crew.specialty("Backend").id) == 2.5
  })
}

test "only its author or the product owner rewords or withdraws an item" with scenarios {
  play(() => {
    crew = new_crew()
    crew.propose("Refunds", [])
    seen = crew.item("Refunds")
    rewording =
      Server.items.reword(crew.id, seen.id, Edit.of(seen.wording, Wording { title: "Returns" }))
    withdrawing = Server.items.withdraw(crew.id, Seen.of(seen))
    expect crew.cy.send(Server.items.changeable_ids(crew.id)).is_empty()
    expect crew.cy.send(rewording) fails e and e.kind is :forbidden
    expect crew.cy.send(withdrawing) fails e and e.kind is :forbidden

    allowed = if each(false, true) { crew.ann } else { crew.bo }
    expect allowed.send(Server.items.changeable_ids(crew.id)) == [seen.id]
    _ = allowed.send(rewording)
    expect allowed.send(withdrawing) fails e and e.code == "changed_elsewhere"
    allowed.send(crew.withdrawing("Returns"))
    expect crew.titles().is_empty()
  })
}

test "an estimate only ever has specialties that the team has" with scenarios {
  play(() => {
    crew = new_crew()
    crew.propose("Refunds", [("QA", 1)])
    expect crew.ann.send(crew.removing_specialty("QA")) fails e
      and e.message == "“Refunds” needs that specialty, so it has to stay."

    late = Server.items.propose(crew.id, Wording { title: "Logo" }, crew.needs([("Design", 1)]))
    crew.ann.send(crew.removing_specialty("Design"))
    expect crew.bo.send(late) fails e and e.message == "That specialty has been removed."
  })
}

test "an item is proposed once, even if it's sent again after a crash" with scenarios {
  play(() => {
    crew = new_crew()
    same_call = crew.bo.with_header("idempotency-key", "first")
    same_call.send(Server.items.propose(crew.id, Wording { title: "Refunds" }, []))
    kill()
    start([])
    same_call.send(Server.items.propose(crew.id, Wording { title: "Refunds" }, []))
    expect crew.titles() == ["Refunds"]
  })
}

// ## Through the page

test "a member proposes, estimates, rewords and withdraws an item" with scenarios, test_tabs {
  play(() => {
    crew = new_crew()
    crew.give(crew.bo, "Backend", 5)
    tab = crew.bo.open_tab("/teams/{crew.id}")
    tab.click("Propose an item")
    tab.type("Title", "Refunds")
    tab.type("Backend", "-1")
    tab.click("Propose")
    expect tab.is_visible("Enter 0 to 999 days, such as 3 or 2.5.")
    tab.type("Backend", "6.5")
    tab.click("Propose")
    expect verdicts_in(tab) == ["Backend short by 1.5 days"]
    not_author = crew.cy.open_tab("/teams/{crew.id}")
    not_author.click("More for Refunds")
    expect not_author.texts(css("[role=menuitem]")) == ["Prerequisites"]

    tab.click("Estimate Refunds")
    tab.type("Backend", "5")
    tab.click("Save estimate")
    expect verdicts_in(tab) == ["Taken"]

    tab.click("More for Refunds")
    tab.click("Reword")
    tab.type("Title", "Returns")
    tab.type("Notes", "Cards only")
    tab.click("Save")
    expect tab.texts(css(".line h3, .line .notes")) == ["Returns", "Cards only"]

    tab.click("More for Returns")
    tab.click("Withdraw")
    tab.click("Withdraw it")
    expect tab.is_visible("No work has been proposed")
  })
}

test "two people estimate their own specialties at once, and both are kept"
    with scenarios, test_tabs {
  play(() => {
    crew = new_crew()
    crew.propose("Refunds", [])
    (bo, cy) = (crew.bo.open_tab("/teams/{crew.id}"), crew.cy.open_tab("/teams/{crew.id}"))
    bo.click("Estimate Refunds")
    cy.click("Estimate Refunds")
    bo.type("Backend", "4")
    cy.type("Design", "2")
    bo.click("Save estimate")
    cy.click("Save estimate")
    expect cy.has_text(css("dialog"), "changed")
    wait(1s)
    cy.click("Save estimate")
    expect cy.texts(css(".needs b")) == ["2", "4"]
  })
}

test "an item is proposed once, whatever the network does" with scenarios, test_tabs {
  play(() => {
    crew = new_crew()
    tab = crew.bo.open_tab("/teams/{crew.id}")
    tab.click("Propose an item")
    tab.type("Title", "Refunds")
    tab.set_network(each(:lost_request(1), :lost_reply(1), :repeat(5s)))
    tab.click("Propose")
    wait(45s)
    expect crew.titles() == ["Refunds"] and verdicts_in(tab) == ["Not estimated"]
  })
}

test "a field whose specialty is removed keeps a label, and all that was typed"
    with scenarios, test_tabs {
  play(() => {
    crew = new_crew()
    crew.propose("Logo", [])
    tab = crew.bo.open_tab("/teams/{crew.id}")
    tab.click("Estimate Logo")
    tab.type("Design", "2")
    tab.type("QA", "1")
    crew.ann.send(crew.removing_specialty("Design"))
    wait(2s)
    expect tab.texts(css("dialog label")) == ["Removed specialty", "Frontend", "Backend", "QA"]
    expect tab.value("Removed specialty") == "2" and tab.value("QA") == "1"

    tab.type("Removed specialty", "")
    tab.click("Save estimate")
    saved = crew.item("Logo").estimate
    expect saved.size == 1 and saved.get(crew.specialty("QA").id) == 1
  })
}

test "a form with a removed specialty saves no days of it, and loses nobody's estimate"
    with scenarios, test_tabs {
  play(() => {
    crew = new_crew()
    crew.propose("Logo", [])
    tab = crew.bo.open_tab("/teams/{crew.id}")
    tab.click("Estimate Logo")
    tab.type("Design", "2")
    tab.type("QA", "1")
    crew.ann.send(crew.removing_specialty("Design"))
    wait(2s)
    tab.click("Save estimate")
    expect tab.is_visible("That specialty has been removed.")
    expect crew.item("Logo").estimate.is_empty() and tab.value("Removed specialty") == "2"

    // Cy's estimate overtakes his on the way to the server.
    tab.type("Removed specialty", "")
    tab.set_network(:late_request(1s))
    tab.click("Save estimate")
    _ = crew.cy.send(crew.estimating("Logo", [("Backend", 7)]))
    tab.set_network(:ok)
    wait(5s)
    expect tab.has_text(css("dialog"), "changed") and tab.value("QA") == "1"
    expect crew.item("Logo").estimate.values() == [7]
  })
}

test "a new item's days of a removed specialty stay in the form, until they're taken out"
    with scenarios, test_tabs {
  play(() => {
    crew = new_crew()
    crew.give(crew.cy, "Frontend", 6)
    (tab, has_design) = (crew.bo.open_tab("/teams/{crew.id}"), each(true, false))
    tab.click("Propose an item")
    tab.type("Title", "Logo")
    if has_design { tab.type("Design", "2") }
    tab.type("Frontend", "1")
    crew.ann.send(crew.removing_specialty("Design"))
    wait(2s)
    expect tab.is_visible("Removed specialty") == has_design and tab.value("Frontend") == "1"
    if has_design {
      tab.click("Propose")
      expect tab.is_visible("That specialty has been removed.") and crew.titles().is_empty()
      expect tab.value("Removed specialty") == "2"
      tab.type("Removed specialty", "")
    }

    tab.click("Propose")
    wait(2s)
    expect crew.titles() == ["Logo"] and tab.texts(css(".needs")) == ["Frontend 1"]
    expect not tab.screen().contains("You had typed")
  })
}

test "a new item's form gains a field for a new specialty, and saves it at the first press"
    with scenarios, test_tabs {
  play(() => {
    crew = new_crew()
    tab = crew.bo.open_tab("/teams/{crew.id}")
    tab.click("Propose an item")
    tab.type("Title", "Report")
    tab.type("QA", "1")
    crew.cy.send(Server.specialties.add(crew.id, "Data"))
    wait(2s)
    expect tab.texts(css("dialog fieldset label"))
      == ["Design", "Frontend", "Backend", "QA", "Data"]
    expect tab.value("QA") == "1"
    tab.type("Data", "2")
    tab.click("Propose")
    expect crew.titles() == ["Report"] and tab.texts(css(".needs")) == ["QA 1 Data 2"]
  })
}

type Fate = kept | renamed | removed
data FieldStory { is_typed_in: Bool, fate: Fate }

// Each form that saves an item's days.
table DaysForm | opener: Str       | accept: Str {
  propose      | "Propose an item" | "Propose"
  estimate     | "Estimate Logo"   | "Save estimate"
}

test "no form drops days that were typed in it, whatever happens to the specialties" (
  kind: DaysForm,
  stories: [FieldStory; 3],
) with scenarios, test_tabs {
  set_time_limit(5m)
  play(() => {
    crew = new_crew()
    if kind is :estimate { crew.propose("Logo", []) }
    (tab, first) = (crew.bo.open_tab("/teams/{crew.id}"), crew.plan().specialties)
    tab.click(kind.opener)
    if kind is :propose { tab.type("Title", "Logo") }
    var expected = List<(Text, Text)>()
    for i, story in stories[..] + [FieldStory { is_typed_in: true, fate: :kept }] {
      (one, typed) = (first[i], if story.is_typed_in { "{i + 1}" } else { "" })
      if story.is_typed_in { tab.type(one.name, typed) }
      match story.fate {
        :kept => expected.push((one.name, typed))
        :renamed => {
          renaming = Server.specialties.rename(crew.id, one.id, Edit.of(one.name, "Craft {i}"))
          expected.push((crew.ann.send(renaming), typed))
        }
        :removed => {
          crew.ann.send(crew.removing_specialty(one.name))
          if story.is_typed_in { expected.push(("Removed specialty", typed)) }
        }
      }

      wait(2s)
    }

    labels = tab.texts(css("dialog fieldset label"))
    expect tab.count(css("dialog fieldset input:not([type=hidden])")) == labels.size
    expect List.filled_by(labels.size, i => (labels[i], tab.value(days_field(i)))) == expected

    // It's refused for as long as any days can't be saved, and then saves all of the rest.
    before = crew.plan()
    for i, (label, _) in expected {
      if label != "Removed specialty" { continue }
      save(tab, kind)
      expect tab.is_visible("That specialty has been removed.") and crew.plan() == before
      tab.type(days_field(i), "")
    }

    save(tab, kind)
    kept = expected.filter(((label, typed)) => label != "Removed specialty" and typed != "")
    expect tab.texts(css(".needs")) == [kept.map(((label, typed)) => "{label} {typed}").join(" ")]
  })
}

fn days_field(at: Int) -> Text {
  css("dialog .field-grid > :nth-child({at + 1}) input:not([type=hidden])")
}

// An estimate's first save is stopped if its fields have changed.
fn save(tab: BrowserTab, kind: DaysForm) {
  tab.click(kind.accept)
  wait(1s)
  if tab.count(css("dialog"), showing: "changed") > 0 { tab.click(kind.accept) }
}
