import test_tabs { css }
import server/scenarios
import ./crew { new_crew }
import ./main { play }

test "a member adds a specialty, and the product owner renames and removes others"
    with scenarios, test_tabs {
  play(() => {
    crew = new_crew()
    bo = crew.bo.open_tab("/teams/{crew.id}/team")
    bo.type("New specialty", "Data")
    bo.click("Add")
    expect not bo.is_visible("Rename QA") and not bo.is_visible("Remove QA")

    ann = crew.ann.open_tab("/teams/{crew.id}/team")
    ann.click("Rename QA")
    ann.type("Name", "Testing")
    ann.click("Save")
    ann.click("Remove Frontend")
    expect ann.texts(css(".list .specialty")) == ["Design", "Backend", "Testing", "Data"]
  })
}

test "a specialty can't be there twice under different spellings" with scenarios {
  play(() => {
    crew = new_crew()
    expect crew.bo.send(Server.specialties.add(crew.id, " design ")) fails e
      and e.message == "The team already has Design."
    qa = crew.specialty("QA").id
    expect crew.ann.send(Server.specialties.rename(crew.id, qa, Edit.of("QA", "DESIGN"))) fails e
      and e.message == "The team already has Design."
    expect crew.ann.send(Server.specialties.rename(crew.id, qa, Edit.of("QA", "qa"))) == "qa"
  })
}

test "only the product owner renames or removes a specialty" with scenarios {
  play(() => {
    crew = new_crew()
    qa = crew.specialty("QA")
    expect crew.bo.send(Server.specialties.rename(crew.id, qa.id, Edit.of("QA", "Art"))) fails e
      and e.kind is :forbidden
    expect crew.bo.send(crew.removing_specialty("QA")) fails e and e.kind is :forbidden
  })
}

test "a team has from one to twelve specialties" with scenarios {
  play(() => {
    crew = new_crew()
    for name in ["Design", "Frontend", "Backend"] { crew.ann.send(crew.removing_specialty(name)) }

    expect crew.ann.send(crew.removing_specialty("QA")) fails e
      and e.message == "A team needs at least one specialty."
    for number in 2..=12 {
      crew.bo.send(Server.specialties.add(crew.id, "Craft {number}"))
    }

    expect crew.bo.send(Server.specialties.add(crew.id, "Data")) fails e
      and e.message.contains("up to 12")
  })
}
