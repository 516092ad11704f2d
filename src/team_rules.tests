import server/private_rows { Private }
import server/saved_state
import ./state {
  add_di, add_member, first_broken_rule, refusal_for, sample_state, shut_out, who_may,
}

test "only its product owner can change a team" {
  expect who_may(db => db.teams.put("t", Team { name: "Search", owner_id: "ann" })) == ["ann"]
  expect who_may(db => db.teams.put("t", Team { name: "Checkout", owner_id: "bo" })) == ["ann"]
  expect who_may(db => db.teams.remove("t")) == ["ann"]
  expect who_may(db => _ = db.next_sprints.update("t", next => { next.goal = "Ship" })) == ["ann"]
  expect who_may(db => db.invitation_codes.put("t", Private("t", Text("mine")))) == ["ann"]
  expect who_may(db => db.invitation_codes.remove("t")) == ["ann"]
}

test "someone who leaves can't put in a link of their own" {
  refusal = refusal_for("cy", db => {
    shut_out(edit db, "cy")
    db.invitation_codes.put("t", Private("t", Text("mine")))
  })

  expect refusal == "only its product owner can change a team"
}

// Returns who may make this edit once the team's product owner is Di.
fn who_may_without_owner(is_disabled: Bool = true, make_edit: fn(edit State)) -> List<Text> {
  others: List<Text> = ["bo", "cy", "mal"]
  others.filter(id => {
    var before = sample_state(), tx = saved_state.fake_tx(id, Moment.epoch())
    di = add_di(edit before, edit tx, is_disabled)
    set_team(edit before, "Checkout", di)
    first_broken_rule(before, edit tx, db => make_edit(edit db)) is none
  })
}

fn set_team(edit db: State, name: state.TeamName, owner_id: Str) {
  db.teams.put("t", Team { name, owner_id })
}

test "a member can take over from a disabled product owner, and change nothing else" {
  expect who_may_without_owner(db => set_team(edit db, "Checkout", "bo")) == ["bo"]
  expect who_may_without_owner(is_disabled: false, db => set_team(edit db, "Checkout", "bo"))
    .is_empty()
  expect who_may_without_owner(db => set_team(edit db, "Mine", "bo")).is_empty()
  expect who_may_without_owner(db => _ = db.teams.update("t", team => { team.name = "Mine" }))
    .is_empty()
  expect who_may_without_owner(db => db.teams.remove("t")).is_empty()

  // Nor can a stranger join and take over in one change.
  joiners = who_may_without_owner(db => {
    add_member(edit db, "t", "mal")
    set_team(edit db, "Checkout", "mal")
  })

  expect joiners.is_empty()
}

test "nobody starts a team in someone else's name" {
  starters = who_may(db => {
    db.teams.put("u", Team { name: "Search", owner_id: "bo" })
    add_member(edit db, "u", "bo")
  })

  expect starters == ["bo"]
}

test "people join by invitation, and only the product owner can remove someone else" {
  expect who_may(db => add_member(edit db, "t", "mal")) == ["mal"]
  expect who_may(db => add_member(edit db, "closed", "mal")).is_empty()
  expect who_may(db => shut_out(edit db, "cy")) == ["ann", "cy"]

  // Other rules refuse that too, so this names the one that's meant to.
  expect refusal_for("bo", db => db.remove_membership("t", "cy"))
    == "people join by invitation, and only the product owner can remove someone else"
}

test "the invitation link ends when anyone leaves or is removed" {
  expect refusal_for(each("ann", "cy"), db => db.remove_membership("t", "cy"))
    == "the invitation link ends when anyone leaves or is removed"
}

// Returns the rule that stops this edit once Di is a member. The edit is given her id.
fn refusal_beside_di(user_id: Str, is_disabled: Bool, make_edit: fn(edit State, Str)) -> Text? {
  var before = sample_state(), tx = saved_state.fake_tx(user_id, Moment.epoch())
  di = add_di(edit before, edit tx, is_disabled)
  first_broken_rule(before, edit tx, db => make_edit(edit db, di))
}

test "nobody joins a team that has a disabled member" {
  expect refusal_beside_di("mal", false, (db, _) => add_member(edit db, "t", "mal")) is none
  expect refusal_beside_di("mal", true, (db, _) => add_member(edit db, "t", "mal"))
    == "nobody joins a team that has a disabled member"
  expect refusal_beside_di("cy", true, (db, _) => shut_out(edit db, "cy")) is none
}

test "nobody passes a team to someone who is disabled" {
  expect refusal_beside_di("ann", false, (db, di) => set_team(edit db, "Checkout", di)) is none
  expect refusal_beside_di("ann", true, (db, di) => set_team(edit db, "Checkout", di))
    == "nobody passes a team to someone who is disabled"
}

test "a team's product owner is a member" {
  expect who_may(db => shut_out(edit db, "ann")).is_empty()
  expect who_may(db => db.teams.put("t", Team { name: "Checkout", owner_id: "mal" })).is_empty()
}

test "members add specialties, and only the product owner can rename or remove one" {
  expect who_may(db => db.specialties.put(("t", "data"), "Data")) == ["ann", "bo", "cy"]
  expect who_may(db => db.specialties.put(("t", "design"), "Art")) == ["ann"]
  expect who_may(db => db.specialties.remove(("t", "backend"))) == ["ann"]
}
