// A piece of work that someone has proposed.
import ./days { EnteredDays }
import ./specialty { Specialty }

pub type Title = Text
  where not it.is_blank() and it.char_count() <= 120, "Enter a title of up to 120 characters."

pub type Notes = Text where it.char_count() <= 1_000, "Keep the notes to 1,000 characters."

pub data Wording { title: Title, notes: Notes = "" }

// The days that an item needs, by specialty id.
pub type Estimate = Map<Text, EnteredDays>

pub const max_prerequisites = 10

// The ids of the items that one comes after.
pub type Prerequisites = List<Text> where it.size <= max_prerequisites

// Why the product owner is keeping an item out of the sprint.
pub type HoldReason = Text
  where not it.is_blank() and it.char_count() <= 120, "Enter a reason of up to 120 characters."

pub data Item {
  key id: Text,
  wording: Wording,
  author: Text,
  estimate: Estimate,
  prerequisites: Prerequisites = [],
  hold: HoldReason? = none,
}

// One field of an estimate's form. It's blank if the item needs none of that specialty.
pub data Need { key specialty_id: Text, days: EnteredDays? }

pub fn needs_of(estimate: Estimate, specialties: [Specialty]) -> List<Need> {
  specialties.map(one => Need { specialty_id: one.id, days: estimate.get(one.id) })
}
