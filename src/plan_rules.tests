import ../share/days { EnteredDays }
import ../share/sprint { dates }
import ./state { NextSprint, who_may }

fn who_may_offer(member_id: Str, specialty_id: Str, given: EnteredDays?) -> List<Text> {
  who_may(db => db.offers.put(("t", member_id), Offer { specialty_id, days: given }))
}

test "nobody enters someone else's days" {
  expect who_may_offer("bo", "design", 9) == ["bo"]
  expect who_may_offer("cy", "design", 9) == ["cy"]
  expect who_may_offer("mal", "design", 9).is_empty()
  expect who_may_offer("bo", "design", none) == ["ann", "bo"]
  expect who_may_offer("bo", "backend", none) == ["bo"]
}

test "nobody gives more days than the sprint has" {
  expect who_may_offer("bo", "design", 12) == ["bo"]
  expect who_may_offer("bo", "design", 12.1).is_empty()
  one_week = NextSprint { number: 2, dates: dates("2027-03-08", "2027-03-12") }
  expect who_may(db => db.next_sprints.put("t", one_week)).is_empty()
}
