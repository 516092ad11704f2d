import ./state {
  Offer, put_item, refusal_for, refusal_in, sample_item, sample_state, set_days, shut_out,
}

const unlisted_need = "an estimate only names specialties that the team has"
const unlisted_offer = "everyone's days are of a specialty that the team has"

fn need_data(edit db: State, item_id: Str) {
  var saved = sample_item("bo")
  saved.estimate["data"] = 1
  put_item(edit db, item_id, saved)
}

fn offer_data(edit db: State, member_id: Str) {
  db.offers.put(("t", member_id), Offer { specialty_id: "data", days: 2 })
}

test "a new or changed estimate only names specialties that the team has" {
  item_id = each("icon", "logo")
  expect refusal_for("bo", db => need_data(edit db, item_id)) == unlisted_need
  expect refusal_for("bo", db => {
    db.specialties.put(("t", "data"), "Data")
    need_data(edit db, item_id)
  }) is none
}

test "new or changed days are of a specialty that the team has" {
  member_id = each("cy", "bo")
  expect refusal_for(member_id, db => offer_data(edit db, member_id)) == unlisted_offer
  expect refusal_for(member_id, db => {
    db.specialties.put(("t", "data"), "Data")
    offer_data(edit db, member_id)
  }) is none
}

fn removing_design(is_needed: Bool, is_offered: Bool) -> Text? {
  var before = sample_state()
  set_days(edit before, "bo", 0)
  refusal_in(before, "ann", db => {
    if not is_needed { db.items.remove(("t", "logo")) }
    if not is_offered { db.offers.remove(("t", "bo")) }
    db.specialties.remove(("t", "design"))
  })
}

test "a specialty stays while an estimate or someone's days name it" {
  expect removing_design(is_needed: true, is_offered: false) == unlisted_need
  expect removing_design(is_needed: false, is_offered: true) == unlisted_offer
  expect removing_design(is_needed: false, is_offered: false) is none
}

test "someone who leaves takes their days" {
  from_nobody = "only a team's members give it days"
  expect refusal_for("bo", db => shut_out(edit db, "bo")) == from_nobody
  expect refusal_for("cy", db => {
    db.offers.put(("t", "cy"), Offer { specialty_id: "design", days: 2 })
    shut_out(edit db, "cy")
  }) == from_nobody

  expect refusal_for("bo", db => {
    shut_out(edit db, "bo")
    db.offers.remove(("t", "bo"))
  }) is none
}
