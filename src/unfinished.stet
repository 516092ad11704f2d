// Proposing again an item that a sprint took, and didn't finish.
import calls
import server/backend { Tx, User }
import server/private_rows { Private }
import ../share/cutoff { Line, taken_item }
import ../share/item { Estimate, Item, Prerequisites, max_prerequisites }
import ../share/specialty { SpecialtyName }
import ./access
import ./access { Viewer }
import ./item_changes { gains_if, links_only_listed }
import ./items
import ./loops { are_apart, form_no_loop }
import ./prerequisites { loop_refusal, with_all_before }
import ./state { ItemRows, Origin, SavedItem, State, inside }
import ./unfinished_spec { has_no_title, is_back, stands_for }

// `id` is the item's id in that sprint. It comes back with a new one, since the saved ranking may
// still have the old. Returns the specialties whose days it has lost, since they've been removed.
export mutation propose_again(
  user: User,
  edit db: State,
  edit tx: Tx,
  team_id: Text,
  number: Int,
  id: Text,
) -> List<SpecialtyName> {
  claim if succeeds {
    inside((old db).commitments.row((team_id, number))) is some(kept)
      and taken_item(kept.outcome.lines, id) is some(was)
      and any new_id: Text {
        is_back(db, old db, team_id, user.id, number, kept.outcome.lines, was, new_id)
      }
  }

  claim identical(db.commitments, (old db).commitments)
  claim identical(db.rankings, (old db).rankings)
  claim if succeeds { links_only_listed(db.items, (old db).items) }
  claim if succeeds and form_no_loop((old db).items) { form_no_loop(db.items) }

  viewer = access.permit(db, user, team_id, :take_part)
  agreed = access.commitment(db, viewer, number).outcome
  taken = taken_item(agreed.lines, id)
    else fail calls.invalid("Sprint {number} didn't take that item, so it can't be proposed again.")

  // This comes first, since making room wouldn't mend it.
  check_title_is_free(db, viewer, taken.wording.title)
  items.check_has_room(db, team_id)
  earlier_ids = listed_for(db, viewer, number, agreed.lines, it => taken.prerequisites.has(it.id))
  later_ids = listed_for(db, viewer, number, agreed.lines, it => it.prerequisites.has(id))
  check_makes_no_loop(db, viewer, earlier_ids, later_ids)
  prerequisites = Prerequisites.of(earlier_ids) else fail calls.invalid(
    "“{taken.wording.title}” would come after more than {max_prerequisites} others. Withdraw one that has come back twice first."
  )

  estimate = without_removed_specialties(db, team_id, taken.estimate)
  saved = SavedItem {
    wording: copy taken.wording,
    author_id: user.id,
    estimate,
    prerequisites,
    origin: Origin { number, item_id: id },
  }

  new_id = tx.new_id()
  bring_back(edit db.items, viewer, new_id, saved, later_ids)
  proof loops.new_item_makes_none(
    (old db).items,
    db.items,
    team_id,
    new_id,
    saved.prerequisites,
    later_ids,
  )
  prove is_back(db, old db, team_id, user.id, number, agreed.lines, taken, new_id)
  agreed.specialties
    .filter(it => taken.estimate.has(it.id) and not estimate.has(it.id))
    .map(it => it.name)
}

fn check_title_is_free(db: State, viewer: Viewer, title: Str) {
  claim if succeeds { has_no_title(db.items, viewer.team_id, title) }

  listed = items.ids(db, viewer.team_id)
  for done, id in listed {
    invariant every i in 0..done {
      inside(db.items.row((viewer.team_id, listed[i])))?.wording.title != title
    }

    if access.item(db, viewer, id).wording.title == title {
      fail calls.invalid("“{title}” is already in the list.")
    }
  }
}

fn without_removed_specialties(db: State, team_id: Str, estimate: Estimate) -> Estimate {
  estimate.filter((id, _) => db.specialties.has((team_id, id)))
}

// The listed items that stand for those of a sprint's that are wanted, in that sprint's order.
fn listed_for(
  db: State,
  viewer: Viewer,
  number: Int,
  lines: [Line],
  is_wanted: fn(Item) -> Bool,
) -> List<Text> {
  claim if succeeds {
    every id: Text {
      result.has(id) == any line in lines {
        is_wanted(line.item) and stands_for(db.items, (viewer.team_id, id), number, line.item)
      }
    }
  }

  listed = origins_of(db, viewer)
  var found = List<Text>()
  for done, line in lines {
    invariant every id: Text {
      found.has(id) == any one in lines[..done] {
        is_wanted(one.item) and stands_for(db.items, (viewer.team_id, id), number, one.item)
      }
    }

    if not is_wanted(line.item) { continue }
    wanted = Origin { number, item_id: line.item.id }
    found += listed.filter((id, origin) => id == wanted.item_id or origin == wanted).keys()
  }

  found
}

// By id, oldest first.
fn origins_of(db: State, viewer: Viewer) -> Map<Text, Origin?> {
  claim if succeeds {
    every id: Text {
      result.get(id) == inside(db.items.row((viewer.team_id, id))).map(it => it.origin)
    }
  }

  listed = items.ids(db, viewer.team_id)
  var origins = Map<Text, Origin?>()
  for done, id in listed {
    invariant every it: Text { origins.has(it) == listed[..done].has(it) }
    invariant every it, origin in origins {
      origin == inside(db.items.row((viewer.team_id, it)))?.origin
    }

    origins[id] = access.item(db, viewer, id).origin
  }

  origins
}

// The item goes between these, so none that's before it may already come after one that follows it.
fn check_makes_no_loop(db: State, viewer: Viewer, earlier_ids: [Text], later_ids: [Text]) {
  claim if succeeds { are_apart(db.items, viewer.team_id, earlier_ids, later_ids) }

  for done, earlier_id in earlier_ids {
    invariant are_apart(db.items, viewer.team_id, earlier_ids[..done], later_ids)

    upstream = with_all_before(db, viewer, earlier_id)
    if later_ids.first_where(it => upstream.has(it)) is some(later_id) {
      fail loop_refusal(access.item(db, viewer, earlier_id), access.item(db, viewer, later_id))
    }
  }
}

fn bring_back(
  edit rows: ItemRows,
  viewer: Viewer,
  new_id: Text,
  saved: SavedItem,
  later_ids: [Text],
) {
  spec at = (viewer.team_id, new_id)
  claim if succeeds {
    (old rows).row(at) is none
      and identical(inside(rows.row(at)), some(saved))
      and rows.row(at)?.owner == viewer.team_id
  }

  claim if succeeds {
    every key: (Text, Text) {
      is_follower = key.0 == viewer.team_id and later_ids.has(key.1)
      key == at or gains_if(is_follower, rows.row(key), (old rows).row(key), key, new_id)
    }
  }

  for done, id in later_ids {
    invariant every key: (Text, Text) {
      is_done = key.0 == viewer.team_id and later_ids[..done].has(key.1)
      gains_if(is_done, rows.row(key), (old rows).row(key), key, new_id)
    }

    put_after(edit rows, viewer, id, new_id)
  }

  rows.insert((copy viewer.team_id, copy new_id), Private(viewer.team_id, saved))
}

fn put_after(edit rows: ItemRows, viewer: Viewer, id: Text, new_id: Text) {
  spec at = (viewer.team_id, id)
  claim rows.differs_only_at(old rows, at)
  claim if succeeds {
    gains_if(is_follower: true, rows.row(at), (old rows).row(at), at, new_id)
  }

  key = (copy viewer.team_id, copy id)
  saved = viewer.open(rows.get(key) else panic("it was just listed"))
  prerequisites = Prerequisites.of(saved.prerequisites + [new_id]) else fail calls.invalid(
    "“{saved.wording.title}” has to come after this, but already comes after {max_prerequisites} others. Remove one of those first."
  )

  rows.put(key, Private(viewer.team_id, SavedItem { ..saved, prerequisites }))
}
