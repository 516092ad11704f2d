// The rules about who may commit, what a commit saves and what it leaves. `State.rules` runs them
// after every change. They don't call the code that gathers a plan, which is proved against them.
import server/private_rows { Private }
import server/saved_state { Tx }
import ../share/cutoff { Line, is_taken_in }
import ../share/item { Item }
import ../share/outcome { Outcome }
import ../share/plan { Contribution, Plan }
import ../share/specialty { Specialty }
import ../share/sprint { Sprint }
import ./day_rules { has_no_days }
import ./item_changes { is_without_taken }
import ./state { NextSprint, Offer, SavedItem, State, inside }

pub fn enforce(before: State, after: State, edit tx: Tx) {
  kept_commitments = tx.keeps_rule(
    "only the product owner can commit the plan, and it then never changes",
    only_owner_commits(before, after, tx.user_id),
  )
  proved require kept_commitments

  kept_revisions =
    tx.keeps_rule("a plan's revision never goes back", revisions_only_rise(before, after))
  proved require kept_revisions

  kept_copies = tx.keeps_rule(
    "a commit has the team's saved sprint, specialties, days, estimates and order",
    copies_the_rows(before, after),
  )
  proved require kept_copies

  // `commit` claims these two. The guards are for any other way of saving a commitment.
  tx.guard_rule(
    "the chosen items never need more days of a specialty than are available",
    commitments_fit(before, after),
  )

  tx.guard_rule(
    "a commit takes each item that still fits, and has the others' shortfalls",
    has_the_walks_verdicts(before, after),
  )

  kept_list = tx.keeps_rule(
    "a commit removes just the taken items, from the list and from its prerequisites",
    removes_just_what_is_taken(before, after),
  )
  proved require kept_list

  kept_clearing = tx.keeps_rule("a commit clears everyone's days", clears_the_days(before, after))
  proved require kept_clearing

  kept_numbers = tx.keeps_rule(
    "a commit opens the following sprint, and nothing else does",
    moves_on_one_sprint(before, after),
  )
  proved require kept_numbers
}

// A commitment only goes when its whole team does.
fn only_owner_commits(before: State, after: State, user_id: Str) -> Bool {
  after.commitments.all_changes(before.commitments, ((team_id, _), old_row, new_row) => {
    before.is_owner(team_id, user_id)
      and (old_row is none or (new_row is none and not after.teams.has(team_id)))
  })
}

// If one went back, a plan that was shown before a change could be committed after it.
fn revisions_only_rise(before: State, after: State) -> Bool {
  after.revisions.all_changes(before.revisions, (team_id, was, now) => {
    not after.teams.has(team_id) or (now else 0) > (was else 0)
  })
}

// ## What a commit saves

fn copies_the_rows(before: State, after: State) -> Bool {
  after.commitments.all_changes(before.commitments, ((team_id, number), _, new_row) => {
    saved = inside(new_row) else return true
    saved.outcome.sprint.number == number and is_copy_of_rows(before, team_id, saved.outcome)
  })
}

fn commitments_fit(before: State, after: State) -> Bool {
  after.commitments.all_changes(before.commitments, ((team_id, _), _, new_row) => {
    stored = new_row else return true
    stored.owner == team_id and inside(stored) is some(saved) and saved.outcome.is_within_days()
  })
}

fn has_the_walks_verdicts(before: State, after: State) -> Bool {
  after.commitments.all_changes(before.commitments, (_, _, new_row) => {
    saved = inside(new_row) else return true
    saved.outcome.follows_the_walk()
  })
}

// ## What a commit leaves behind

fn removes_just_what_is_taken(before: State, after: State) -> Bool {
  after.commitments.all_changes(before.commitments, ((team_id, _), _, new_row) => {
    saved = inside(new_row) else return true
    has_lost_just_the_taken(before, after, team_id, saved.outcome.lines)
      and after.rankings.get(team_id) == before.rankings.get(team_id)
  })
}

// `is_without_taken` says what a commit leaves, but can't run. This is the check that does, and its
// claim shows that a commit passes it.
fn has_lost_just_the_taken(before: State, after: State, team_id: Str, lines: [Line]) -> Bool {
  claim if is_without_taken(after.items, before.items, team_id, lines) { result }

  before.items.keys_in(:under(team_id)).all(key => {
    if takes(lines, key.1) {
      after.items.get(key) is none
    } else {
      has_lost_just_taken_prerequisites(after.items.get(key), before.items.get(key), lines)
    }
  }) and after.items.keys_in(:under(team_id)).all(key => before.items.has(key))
}

fn has_lost_just_taken_prerequisites(
  row: Private<SavedItem>?,
  old_row: Private<SavedItem>?,
  lines: [Line],
) -> Bool {
  (some(now), some(was)) = (inside(row), inside(old_row)) else return false
  now == SavedItem { ..was, prerequisites: now.prerequisites }
    and now.prerequisites.all(id => was.prerequisites.has(id) and not takes(lines, id))
    and was.prerequisites.all(id => now.prerequisites.has(id) or takes(lines, id))
}

// The rules keep their own version of `cutoff.taken_item`, so a slip in that can't change them too.
fn takes(lines: [Line], item_id: Str) -> Bool {
  claim result == is_taken_in(lines, item_id)

  lines.any(line => line.verdict is :taken and line.item.id == item_id)
}

// Days that were left would be promised to a sprint that nobody gave them for.
fn clears_the_days(before: State, after: State) -> Bool {
  after.commitments.all_changes(before.commitments, ((team_id, _), _, new_row) => {
    new_row is none or has_no_days(after, team_id)
  })
}

fn moves_on_one_sprint(before: State, after: State) -> Bool {
  after.commitments.all_changes(before.commitments, ((team_id, number), _, new_row) => {
    new_row is none
      or (after.next_sprints.get(team_id) is some(next) and number.checked_add(1) == next.number)
  })
    and after.next_sprints.all_changes(before.next_sprints, (team_id, old_next, new_next) => {
      (some(was), some(now)) = (old_next?.number, new_next?.number) else return true
      now == was
        or (after.commitments.has((team_id, was)) and not before.commitments.has((team_id, was)))
    })
}

// ## What it means to be a copy of the rows

pub fn is_copy_of_rows(db: State, team_id: Str, agreed: Outcome) -> Bool {
  is_saved_sprint(db, team_id, agreed.sprint)
    and are_saved_specialties(db, team_id, agreed.specialties)
    and are_saved_days(db, team_id, agreed.contributions)
    and are_saved_items(db, team_id, agreed.lines.map(line => line.item))
}

pub spec fn is_saved_plan(db: State, team_id: Str, current: Plan) -> Bool {
  is_saved_sprint(db, team_id, current.sprint)
    and are_saved_specialties(db, team_id, current.specialties)
    and are_saved_days(db, team_id, current.contributions)
    and are_saved_items(db, team_id, current.items)
    and current.revision == (db.revisions.row(team_id) else 0)
}

fn is_saved_sprint(db: State, team_id: Str, next: Sprint) -> Bool {
  db.next_sprints.get(team_id)
    == NextSprint { number: next.number, goal: next.goal, dates: next.dates }
}

pub fn are_saved_specialties(db: State, team_id: Str, listed: [Specialty]) -> Bool {
  keys = db.specialties.keys_in(:under(team_id))
  listed.size == keys.size
    and keys.all(key => listed.any(one => one.id == key.1))
    and listed.all(one => db.specialties.get((team_id, one.id)) == one.name)
}

// Everyone who has given days is there once, with just what they gave.
pub fn are_saved_days(db: State, team_id: Str, listed: [Contribution]) -> Bool {
  has_everyone = db.offers.keys_in(:under(team_id)).all(key => {
    db.offers.get(key)?.days is none or listed.any(one => one.person_id == key.1)
  })

  are_as_given = listed.all(one => {
    db.offers.get((team_id, one.person_id))
      == Offer { specialty_id: one.specialty_id, days: one.days }
  })

  has_everyone and are_as_given and every later in 0..listed.size {
    every i in 0..later { listed[i].person_id != listed[later].person_id }
  }
}

// Every item is there once, as it was saved, and in the product owner's order.
pub fn are_saved_items(db: State, team_id: Str, listed: [Item]) -> Bool {
  is_saved_order(db, team_id, listed.map(one => one.id))
    and listed.all(one => is_saved_item(db, team_id, one))
}

pub fn is_saved_item(db: State, team_id: Str, one: Item) -> Bool {
  saved = inside(db.items.get((team_id, one.id))) else return false
  one.wording == saved.wording
    and one.estimate == saved.estimate
    and one.prerequisites == saved.prerequisites
    and one.hold == saved.hold
}

pub fn is_saved_order(db: State, team_id: Str, ids: [Text]) -> Bool {
  (keys, order) = (db.items.keys_in(:under(team_id)), db.rankings.get(team_id)?.item_ids else [])
  ids.size == keys.size
    and keys.all(key => ids.has(key.1))
    and every i in 1..ids.size { is_ahead(order, ids[i - 1], ids[i]) }
}

// Items that haven't been ranked come last, oldest first, which is the order of their ids.
fn is_ahead(order: [Text], id: Text, other: Text) -> Bool {
  match (order.find(id), order.find(other)) {
    (some(rank), some(other_rank)) => rank < other_rank
    (none, none) => id < other
    (rank, _) => rank is not none
  }
}
