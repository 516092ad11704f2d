import server/saved_state
import ../share/days { EnteredDays }
import ../share/sprint { dates }
import ./state {
  Ranking, add_di, first_broken_rule, refusal_for, refusal_in, sample_state, set_days, shut_out,
  who_may,
}

fn who_may_offer(member_id: Str, specialty_id: Str, given: EnteredDays?) -> List<Text> {
  who_may(db => db.offers.put(("t", member_id), Offer { specialty_id, days: given }))
}

test "nobody enters someone else's days" {
  expect who_may_offer("bo", "design", 9) == ["bo"]
  expect who_may_offer("cy", "design", 9) == ["cy"]
  expect who_may_offer("mal", "design", 9).is_empty()
  expect who_may_offer("bo", "design", none) == ["bo"]
  expect who_may_offer("bo", "backend", none) == ["bo"]
}

// Returns whether Mal, who isn't in the team, may replace the 3 days of Di.
fn may_replace_days_of_di(role: Role, is_disabled: Bool, offer: Offer?) -> Bool {
  var before = sample_state(), tx = saved_state.fake_tx("mal", Moment.epoch(), role.rank())
  di = add_di(edit before, edit tx, is_disabled)
  set_days(edit before, di, 3)
  first_broken_rule(before, edit tx, db => match offer {
    some(row) => db.offers.put(("t", di), row)
    none => db.offers.remove(("t", di))
  }) is none
}

test "staff can clear the days of someone who is disabled, and do no more" {
  cleared = Offer { specialty_id: "design", days: none }
  expect may_replace_days_of_di(:staff, true, cleared)
  expect not may_replace_days_of_di(:admin, false, cleared)
  expect not may_replace_days_of_di(:member, true, cleared)
  expect not may_replace_days_of_di(:staff, true, Offer { ..cleared, days: 2 })
  expect not may_replace_days_of_di(:staff, true, Offer { ..cleared, specialty_id: "backend" })
  expect not may_replace_days_of_di(:staff, true, none)
}

test "nobody gives more days than the sprint has" {
  expect who_may_offer("bo", "design", 12) == ["bo"]
  expect who_may_offer("bo", "design", 12.1).is_empty()
  one_week = NextSprint { number: 2, dates: dates("2027-03-08", "2027-03-12") }
  expect who_may(db => db.next_sprints.put("t", one_week)).is_empty()
  expect refusal_for("ann", db => db.next_sprints.put("t", one_week))
    == "nobody gives more days than the sprint has"
}

fn set_dates(edit db: State, starts: Str, ends: Str) {
  db.next_sprints.put("t", NextSprint { number: 2, dates: dates(starts, ends) })
}

test "days only count while the sprint has every date that they were given for" {
  expect refusal_for("ann", db => set_dates(edit db, "2027-03-07", "2027-03-20")) is none

  (starts, ends) =
    each(("2027-03-09", "2027-03-19"), ("2027-03-08", "2027-03-18"), ("2027-08-02", "2027-08-13"))
  expect refusal_for("ann", db => set_dates(edit db, starts, ends))
    == "days only count while the sprint has every date that they were given for"

  after_clearing = refusal_for("ann", db => {
    set_dates(edit db, starts, ends)
    set_days(edit db, "bo", none)
  })

  expect after_clearing is none
}

const no_cause = "someone else's days only go with a cause"

test "the product owner can't wipe someone's days, alone or beside another change" {
  (is_row_removed, beside) = (each(false, true), each(0..5))
  refusal = refusal_for("ann", db => {
    if is_row_removed { db.offers.remove(("t", "bo")) } else { set_days(edit db, "bo", none) }
    match beside {
      0 => {}
      1 => set_dates(edit db, "2027-03-07", "2027-03-20")
      2 => shut_out(edit db, "cy")
      3 => db.specialties.remove(("t", "backend"))
      else => db.rankings.put("t", Ranking { item_ids: ["logo"] })
    }
  })

  expect refusal == no_cause
}

test "someone's days go when they're removed" {
  refusal = refusal_for("ann", db => {
    shut_out(edit db, "bo")
    db.offers.remove(("t", "bo"))
  })

  expect refusal is none
}

// Returns the rule that stops Ann from dropping Cy's entry for Backend.
fn dropping_entry(given: EnteredDays?, is_specialty_removed: Bool) -> Text? {
  var before = sample_state()
  before.offers.put(("t", "cy"), Offer { specialty_id: "backend", days: given })
  refusal_in(before, "ann", db => {
    db.offers.remove(("t", "cy"))
    if is_specialty_removed { db.specialties.remove(("t", "backend")) }
  })
}

test "removing a specialty only drops an entry that has no days" {
  expect dropping_entry(0, true) is none and dropping_entry(none, true) is none
  expect dropping_entry(0.1, true) == no_cause
  expect dropping_entry(0, false) == no_cause
}
