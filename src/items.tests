import server/scenarios { kill, start }
import ./crew { new_crew }
import ./main { play }

test "any member can estimate, but not over an estimate that they haven't seen" with scenarios {
  play(() => {
    crew = new_crew()
    crew.propose("Refunds", [])
    late = crew.estimating("Refunds", [("Backend", 9)])
    _ = crew.cy.send(crew.estimating("Refunds", [("Design", 0), ("Backend", 2.5)]))
    expect crew.ann.send(late) fails e and e.code == "changed_elsewhere"
    saved = crew.item("Refunds").estimate
    expect saved.size == 1 and saved.get(crew.specialty("Backend").id) == 2.5
  })
}

test "only its author or the product owner rewords or withdraws an item" with scenarios {
  play(() => {
    crew = new_crew()
    crew.propose("Refunds", [])
    seen = crew.item("Refunds")
    rewording =
      Server.items.reword(crew.id, seen.id, Edit.of(seen.wording, Wording { title: "Returns" }))
    withdrawing = Server.items.withdraw(crew.id, Seen.of(seen))
    expect crew.cy.send(Server.items.changeable_ids(crew.id)).is_empty()
    expect crew.cy.send(rewording) fails e and e.kind is :forbidden
    expect crew.cy.send(withdrawing) fails e and e.kind is :forbidden

    allowed = if each(false, true) { crew.ann } else { crew.bo }
    expect allowed.send(Server.items.changeable_ids(crew.id)) == [seen.id]
    _ = allowed.send(rewording)
    expect allowed.send(withdrawing) fails e and e.code == "changed_elsewhere"
    allowed.send(Server.items.withdraw(crew.id, Seen.of(crew.item("Returns"))))
    expect crew.titles().is_empty()
  })
}

test "an estimate only ever has specialties that the team has" with scenarios {
  play(() => {
    crew = new_crew()
    crew.propose("Refunds", [("QA", 1)])
    expect crew.ann.send(Server.specialties.remove(crew.id, Seen.of(crew.specialty("QA")))) fails e
      and e.message == "“Refunds” needs that specialty, so it has to stay."

    late = Server.items.propose(crew.id, Wording { title: "Logo" }, crew.needs([("Design", 1)]))
    crew.ann.send(Server.specialties.remove(crew.id, Seen.of(crew.specialty("Design"))))
    expect crew.bo.send(late) fails e and e.message == "That specialty has been removed."
  })
}

test "an item is proposed once, even if it's sent again after a crash" with scenarios {
  play(() => {
    crew = new_crew()
    same_call = crew.bo.with_header("idempotency-key", "first")
    same_call.send(Server.items.propose(crew.id, Wording { title: "Refunds" }, []))
    kill()
    start([])
    same_call.send(Server.items.propose(crew.id, Wording { title: "Refunds" }, []))
    expect crew.titles() == ["Refunds"]
  })
}
