// What it means for an item to be back from a sprint, as unfinished.stet claims. None of this runs.
// `was` is the item as that sprint shows it, and `lines` is the sprint's whole list.
import server/private_rows { Private }
import ../share/cutoff { Line }
import ../share/item { Item }
import ./item_changes { gains_if }
import ./prerequisite_rules { comes_after }
import ./state { ItemRows, Origin, SavedItem, State, inside }

pub spec fn is_back(
  db: State,
  before: State,
  team_id: Str,
  user_id: Str,
  number: Int,
  lines: [Line],
  was: Item,
  new_id: Text,
) -> Bool {
  at = (team_id, new_id)
  before.items.row(at) is none
    and has_no_title(before.items, team_id, was.wording.title)
    and is_as_it_was(db.items.row(at), number, was, before, team_id, user_id)
    and has_prerequisites(db.items, before.items, team_id, number, lines, was, new_id)
    and has_followers(db.items, before.items, team_id, number, lines, was, new_id)
}

spec fn is_as_it_was(
  row: Private<SavedItem>?,
  number: Int,
  was: Item,
  db: State,
  team_id: Str,
  user_id: Str,
) -> Bool {
  now = inside(row) else return false
  now.wording == was.wording
    and now.author_id == user_id
    and now.origin == Origin { number, item_id: was.id }
    and now.hold is none
    and every id: Text {
      if db.specialties.row((team_id, id)) is none {
        not now.estimate.has(id)
      } else {
        now.estimate.get(id) == was.estimate.get(id)
      }
    }
}

pub spec fn has_no_title(rows: ItemRows, team_id: Str, title: Str) -> Bool {
  every key: (Text, Text) {
    key.0 != team_id or inside(rows.row(key))?.wording.title != title
  }
}

// This listed item was `was` in that sprint and has stayed, or is a copy that has come back from
// it.
pub spec fn stands_for(rows: ItemRows, key: (Text, Text), number: Int, was: Item) -> Bool {
  now = inside(rows.row(key)) else return false
  key.1 == was.id or now.origin == Origin { number, item_id: was.id }
}

// It comes after just the items that stand for its own prerequisites in that sprint.
spec fn has_prerequisites(
  rows: ItemRows,
  old_rows: ItemRows,
  team_id: Str,
  number: Int,
  lines: [Line],
  was: Item,
  new_id: Text,
) -> Bool {
  every id: Text {
    comes_after(rows, team_id, new_id, id) == any line in lines {
      was.prerequisites.has(line.item.id) and stands_for(old_rows, (team_id, id), number, line.item)
    }
  }
}

// An item that stands for one that came after it does so again, and any other is untouched.
spec fn has_followers(
  rows: ItemRows,
  old_rows: ItemRows,
  team_id: Str,
  number: Int,
  lines: [Line],
  was: Item,
  new_id: Text,
) -> Bool {
  every key: (Text, Text) {
    came_after = any line in lines {
      line.item.prerequisites.has(was.id) and stands_for(old_rows, key, number, line.item)
    }

    key == (team_id, new_id)
      or gains_if(key.0 == team_id and came_after, rows.row(key), old_rows.row(key), key, new_id)
  }
}
