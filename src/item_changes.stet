// What a commit, or an item that's proposed again, may do to the other items' rows. Either one only
// changes their prerequisites. These are for claims, and none of them runs.
import server/private_rows { Private }
import ../share/cutoff { Line, is_taken_in }
import ./prerequisite_rules { comes_after, prerequisites_in }
import ./state { ItemRows, SavedItem, inside }

type Row = Private<SavedItem>?

spec fn differs_only_in_prerequisites(row: Row, old_row: Row, team_id: Str) -> Bool {
  (some(now), some(was)) = (inside(row), inside(old_row)) else return false
  row?.owner == team_id and identical(now, SavedItem { ..was, prerequisites: now.prerequisites })
}

// ## A commit

pub spec fn is_without_taken(
  rows: ItemRows,
  old_rows: ItemRows,
  team_id: Str,
  lines: [Line],
) -> Bool {
  opaque
  every key: (Text, Text) {
    if key.0 == team_id {
      row_is_without_taken(rows.row(key), old_rows.row(key), key, lines)
    } else {
      identical(rows.row(key), old_rows.row(key))
    }
  }
}

// A taken item has gone. Any other has lost just the prerequisites that were taken.
pub spec fn row_is_without_taken(row: Row, old_row: Row, key: (Text, Text), lines: [Line]) -> Bool {
  if is_taken_in(lines, key.1) or old_row is none { return row is none }
  (identical(row, old_row) or differs_only_in_prerequisites(row, old_row, key.0))
    and every id: Text {
      prerequisites_in(row).has(id)
        == (prerequisites_in(old_row).has(id) and not is_taken_in(lines, id))
    }
}

// The rule that prerequisites stay listed is proved from these two, which follow from the above.
pub spec fn adds_no_prerequisite(rows: ItemRows, old_rows: ItemRows) -> Bool {
  every key: (Text, Text) {
    every id in prerequisites_in(rows.row(key)) { prerequisites_in(old_rows.row(key)).has(id) }
  }
}

// No item still comes after one that has gone.
pub spec fn orphans_nothing(rows: ItemRows, old_rows: ItemRows) -> Bool {
  every key: (Text, Text) {
    every id in prerequisites_in(rows.row(key)) {
      rows.row((key.0, id)) is not none or old_rows.row((key.0, id)) is none
    }
  }
}

// ## Proposing an item again

// A follower has gained just that prerequisite. Any other row is untouched.
pub spec fn gains_if(
  is_follower: Bool,
  row: Row,
  old_row: Row,
  key: (Text, Text),
  new_id: Text,
) -> Bool {
  if not is_follower or old_row is none { return identical(row, old_row) }
  differs_only_in_prerequisites(row, old_row, key.0) and every id: Text {
    prerequisites_in(row).has(id) == (prerequisites_in(old_row).has(id) or id == new_id)
  }
}

// No item has gone, and each new prerequisite is in the list.
pub spec fn links_only_listed(rows: ItemRows, old_rows: ItemRows) -> Bool {
  every key: (Text, Text) {
    (old_rows.row(key) is none or rows.row(key) is not none) and every id: Text {
      if comes_after(rows, key.0, key.1, id) {
        comes_after(old_rows, key.0, key.1, id) or rows.row((key.0, id)) is not none
      }
    }
  }
}
