// All that goes into planning one sprint.
import ./cutoff { days_of }
import ./days { Days, EnteredDays }
import ./item { Item }
import ./specialty { Specialty }
import ./sprint { Sprint }

// The days that one person gives.
pub data Contribution { key person_id: Text, name: Text, specialty_id: Text, days: EnteredDays }

// The items are in the order of their ranking.
pub data Plan {
  sprint: Sprint,
  specialties: List<Specialty>,
  contributions: List<Contribution>,
  items: List<Item>,
}

// A specialty's available days are the sum of what its people give.
pub fn available(contributions: [Contribution]) -> Map<Text, Days> {
  claim every id: Text { days_of(result, id).units == given(contributions, id) }
  claim every _, total in result { total >= 0 }

  var totals = Map<Text, Days>()
  for at, one in contributions {
    invariant every id: Text { days_of(totals, id).units == given(contributions[..at], id) }
    invariant every _, total in totals { total >= 0 }

    totals[one.specialty_id] = days_of(totals, one.specialty_id) + one.days
  }

  totals
}

pub spec fn given(contributions: [Contribution], specialty_id: Str) -> Int {
  contributions.sum(one => if one.specialty_id == specialty_id { one.days.units } else { 0 })
}
