// Amounts of work, and how to word them.

// Days are exact to a tenth, so a sum never rounds an item into the sprint or out of it.
pub type Days = Decimal(1)

// An amount that someone enters.
pub type EnteredDays = Days where 0 <= it <= 999, "Enter 0 to 999 days, such as 3 or 2.5."

// Gives "3" or "2.5".
pub fn figure(days: Days) -> Text {
  if days.units % 10 == 0 { "{days.units / 10}" } else { "{days}" }
}

// Gives "1 day" or "2.5 days".
pub fn in_words(days: Days) -> Text {
  if days == 1 { "1 day" } else { "{figure(days)} days" }
}

expect in_words(0) == "0 days" and in_words(0.5) == "0.5 days"
expect in_words(1) == "1 day" and in_words(10) == "10 days"
