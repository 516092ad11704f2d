// All that goes into planning one sprint.
import ./cutoff { days_of }
import ./days { Days, EnteredDays }
import ./item { Estimate, Item }
import ./specialty { Specialty }
import ./sprint { Sprint }

// The days that one person gives.
pub data Contribution { key person_id: Text, name: Text, specialty_id: Text, days: EnteredDays }

// The items are in the order of their ranking.
pub data Plan {
  sprint: Sprint,
  specialties: List<Specialty>,
  contributions: List<Contribution>,
  items: List<Item>,

  // This goes up whenever an item or anyone's days change, so it shows a change that was undone.
  revision: Int,
}

// Tells the product owner why a plan that they were shown can no longer be committed.
pub fn describe_change(shown: Plan, current: Plan) -> Text {
  if current.sprint.number != shown.sprint.number {
    return "Sprint {shown.sprint.number} has already been committed."
  }

  what = if current.contributions != shown.contributions {
    "Someone's availability has"
  } else if current.estimates() != shown.estimates() {
    "The estimates have"
  } else {
    "Something has"
  }

  "{what} changed since this plan was shown, so it can't be committed."
}

fn Plan.estimates(self) -> Map<Text, Estimate> { Map.of(@items, it => (it.id, it.estimate)) }

// A specialty's available days are the sum of what its people give.
pub fn available(contributions: [Contribution]) -> Map<Text, Days> {
  claim every id: Text { days_of(result, id).units == given(contributions, id) }
  claim every _, total in result { total >= 0 }

  var totals = Map<Text, Days>()
  for at, one in contributions {
    invariant every id: Text { days_of(totals, id).units == given(contributions[..at], id) }
    invariant every _, total in totals { total >= 0 }

    totals[one.specialty_id] = days_of(totals, one.specialty_id) + one.days
  }

  totals
}

pub spec fn given(contributions: [Contribution], specialty_id: Str) -> Int {
  contributions.sum(one => if one.specialty_id == specialty_id { one.days.units } else { 0 })
}
