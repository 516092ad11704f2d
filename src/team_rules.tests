import server/private_rows { Private }
import ./state { Team, add_member, who_may }

test "only its product owner can change a team" {
  expect who_may(db => db.teams.put("t", Team { name: "Search", owner_id: "ann" })) == ["ann"]
  expect who_may(db => db.teams.put("t", Team { name: "Checkout", owner_id: "bo" })) == ["ann"]
  expect who_may(db => db.teams.remove("t")) == ["ann"]
  expect who_may(db => _ = db.next_sprints.update("t", next => { next.goal = "Ship" })) == ["ann"]
  expect who_may(db => db.invitation_codes.put("t", Private("t", Text("mine")))) == ["ann"]
}

test "nobody starts a team in someone else's name" {
  starters = who_may(db => {
    db.teams.put("u", Team { name: "Search", owner_id: "bo" })
    add_member(edit db, "u", "bo")
  })

  expect starters == ["bo"]
}

test "people join by invitation, and only the product owner can remove someone else" {
  expect who_may(db => add_member(edit db, "t", "mal")) == ["mal"]
  expect who_may(db => add_member(edit db, "closed", "mal")).is_empty()
  expect who_may(db => db.memberships.remove(("t", "bo"))) == ["ann", "bo"]
}

test "a team's product owner is a member" {
  expect who_may(db => db.memberships.remove(("t", "ann"))).is_empty()
  expect who_may(db => db.teams.put("t", Team { name: "Checkout", owner_id: "mal" })).is_empty()
}

test "members add specialties, and only the product owner can rename or remove one" {
  expect who_may(db => db.specialties.put(("t", "data"), "Data")) == ["ann", "bo", "cy"]
  expect who_may(db => db.specialties.put(("t", "design"), "Art")) == ["ann"]
  expect who_may(db => db.specialties.remove(("t", "design"))) == ["ann"]
}
