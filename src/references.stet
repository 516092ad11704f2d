// The rules that a row only names what exists. `State.invariants` runs them after every change, and
// on all the rows when a new release starts. Each has two halves, since a reference can be broken
// by saving a row, or by removing what it names.
import server/private_rows { Private }
import ./state { SavedItem, State, inside }

pub spec fn are_sound(db: State) -> Bool {
  every_need_is_listed(db) and every_offer_is_listed(db) and every_offer_has_a_member(db)
}

// The page draws a shortfall for each of the team's specialties, so it would hide one of any other.
spec fn every_need_is_listed(db: State) -> Bool {
  every key: (Text, Text) {
    every id: Text {
      if needs(db.items.row(key), id) { db.specialties.row((key.0, id)) is not none }
    }
  }
}

pub fn needs_stay_listed(before: State, after: State) -> Bool {
  after.items.all_changes(before.items, ((team_id, _), old_row, new_row) => {
    new_needs_are_listed(after, team_id, old_row, new_row)
  })
    and after.specialties.all_changes(before.specialties, ((team_id, id), _, name) => {
      name is not none or none_needs(after, team_id, id)
    })
}

fn new_needs_are_listed(
  db: State,
  team_id: Str,
  old_row: Private<SavedItem>?,
  new_row: Private<SavedItem>?,
) -> Bool {
  claim result == every id: Text {
    if needs(new_row, id) {
      needs(old_row, id) or db.specialties.row((team_id, id)) is not none
    }
  }

  saved = inside(new_row) else return true
  saved.estimate.all((id, _) => db.specialties.has((team_id, id)) or needs(old_row, id))
}

fn none_needs(db: State, team_id: Str, id: Str) -> Bool {
  claim result == every key: (Text, Text) { key.0 != team_id or not needs(db.items.row(key), id) }

  db.items.keys_in(:under(team_id)).all(key => not needs(db.items.get(key), id))
}

pub fn needs(row: Private<SavedItem>?, specialty_id: Str) -> Bool {
  inside(row) is some(saved) and saved.estimate.has(specialty_id)
}

spec fn every_offer_is_listed(db: State) -> Bool {
  every key: (Text, Text) {
    if db.offers.row(key) is some(offer) {
      db.specialties.row((key.0, offer.specialty_id)) is not none
    }
  }
}

pub fn offers_stay_listed(before: State, after: State) -> Bool {
  after.offers.all_changes(before.offers, ((team_id, _), old_offer, new_offer) => {
    id = new_offer?.specialty_id else return true
    after.specialties.has((team_id, id)) or old_offer?.specialty_id == id
  })
    and after.specialties.all_changes(before.specialties, ((team_id, id), _, name) => {
      name is not none or none_offers(after, team_id, id)
    })
}

fn none_offers(db: State, team_id: Str, id: Str) -> Bool {
  claim result
    == every key: (Text, Text) { key.0 != team_id or db.offers.row(key)?.specialty_id != id }

  db.offers.keys_in(:under(team_id)).all(key => db.offers.get(key)?.specialty_id != id)
}

// The plan counts every offer, so it would rely on the days of someone who had gone.
spec fn every_offer_has_a_member(db: State) -> Bool {
  every key: (Text, Text) {
    db.offers.row(key) is none or db.memberships.row(key) is not none
  }
}

pub fn offers_keep_their_members(before: State, after: State) -> Bool {
  after.offers.all_changes(before.offers, (key, old_offer, _) => {
    old_offer is not none or after.memberships.has(key)
  })
    and after.memberships.all_changes(before.memberships, (key, _, member) => {
      member is not none or not after.offers.has(key)
    })
}
