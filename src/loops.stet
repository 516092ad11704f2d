// What a loop of prerequisites is, and why neither way of adding prerequisites makes one. None of
// this runs. The check on every change is `add_no_loop`, in prerequisite_rules.stet.
import ./prerequisite_rules { comes_after }
import ./state { ItemRows }

// Each of these items comes after one of them, as those in a loop of any length would.
pub spec fn is_loop(rows: ItemRows, team_id: Str, ids: List<Text>) -> Bool {
  not ids.is_empty() and every id in ids {
    any earlier_id in ids { comes_after(rows, team_id, id, earlier_id) }
  }
}

pub spec fn form_no_loop(rows: ItemRows) -> Bool {
  every team_id: Text {
    every ids: List<Text> { not is_loop(rows, team_id, ids) }
  }
}

// ## Adding one prerequisite

// These items are listed, and whatever one of them comes after is among them.
pub spec fn is_closed(rows: ItemRows, team_id: Str, ids: List<Text>) -> Bool {
  every id in ids {
    rows.row((team_id, id)) is not none and every earlier_id: Text {
      if comes_after(rows, team_id, id, earlier_id) { ids.has(earlier_id) }
    }
  }
}

// `id` may come after `earlier_id` if it isn't among all that's before that.
pub proof fn new_prerequisite_makes_none(
  before: ItemRows,
  after: ItemRows,
  team_id: Text,
  id: Text,
  earlier_id: Text,
  upstream: List<Text>,
) {
  require is_closed(before, team_id, upstream) and upstream.has(earlier_id) and not upstream.has(id)
  require every key: (Text, Text) {
    every it: Text {
      if comes_after(after, key.0, key.1, it) {
        comes_after(before, key.0, key.1, it) or (key == (team_id, id) and it == earlier_id)
      }
    }
  }

  claim if form_no_loop(before) { form_no_loop(after) }

  // A loop that enters `upstream` never leaves, so that part of it doesn't use the new
  // prerequisite. Nor does a loop that stays outside.
  prove every team: Text {
    every ids: List<Text> {
      if is_loop(after, team, ids) {
        is_loop(before, team, ids) or is_loop(before, team, ids.filter(it => upstream.has(it)))
      }
    }
  }
}

// ## Proposing an item again

// No earlier item comes after a later one, however indirectly.
pub spec fn are_apart(
  rows: ItemRows,
  team_id: Str,
  earlier_ids: [Text],
  later_ids: [Text],
) -> Bool {
  every id in earlier_ids {
    any upstream: List<Text> {
      upstream.has(id) and leaves_out(rows, team_id, upstream, later_ids)
    }
  }
}

spec fn leaves_out(rows: ItemRows, team_id: Str, upstream: List<Text>, ids: [Text]) -> Bool {
  is_closed(rows, team_id, upstream) and every id in ids { not upstream.has(id) }
}

// A new item may go after some items and before others, if those are apart.
pub proof fn new_item_makes_none(
  before: ItemRows,
  after: ItemRows,
  team_id: Text,
  new_id: Text,
  earlier_ids: [Text],
  later_ids: [Text],
) {
  require before.row((team_id, new_id)) is none
  require are_apart(before, team_id, earlier_ids, later_ids)
  require every key: (Text, Text) {
    every it: Text {
      if comes_after(after, key.0, key.1, it) {
        if key == (team_id, new_id) {
          earlier_ids.has(it)
        } else {
          comes_after(before, key.0, key.1, it)
            or (key.0 == team_id and later_ids.has(key.1) and it == new_id)
        }
      }
    }
  }

  claim if form_no_loop(before) { form_no_loop(after) }

  // A loop without the new item was there before.
  prove every team: Text {
    every ids: List<Text> {
      if is_loop(after, team, ids) and not (team == team_id and ids.has(new_id)) {
        is_loop(before, team, ids)
      }
    }
  }

  // One with it goes on to an earlier item, and never leaves what's before that.
  prove every ids: List<Text> {
    every upstream: List<Text> {
      if is_loop(after, team_id, ids)
          and leaves_out(before, team_id, upstream, later_ids)
          and any id in ids { upstream.has(id) } {
        is_loop(before, team_id, ids.filter(it => upstream.has(it)))
      }
    }
  }
}
