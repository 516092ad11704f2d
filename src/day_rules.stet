// The rules about people's days. `State.rules` names them, and runs them after every change.
import server/saved_state { Tx }
import ../share/days { Days }
import ./roles { Role }
import ./state { NextSprint, Offer, State }

// The product owner can only clear someone's days, as a commit does, or remove their row. Staff can
// only clear those of someone who is disabled.
pub fn only_own_days(before: State, after: State, tx: Tx) -> Bool {
  after.offers.all_changes(before.offers, ((team_id, member_id), old_offer, new_offer) => {
    if member_id == tx.user_id { return before.is_member(team_id, member_id) }
    is_cleared = new_offer == old_offer.map(offer => Offer { ..offer, days: none })
    if is_cleared and tx.role >= Role.staff.rank() and tx.members.get(member_id)?.disabled == true {
      return true
    }

    before.is_owner(team_id, tx.user_id) and (is_cleared or new_offer is none)
  })
}

// Otherwise the product owner could wipe anyone's days at will.
pub fn days_only_go_with_cause(before: State, after: State, tx: Tx) -> Bool {
  after.offers.all_changes(before.offers, ((team_id, member_id), old_offer, new_offer) => {
    if member_id == tx.user_id { return true }
    was = old_offer else return true
    if new_offer is none {
      // Deleting a team removes all of its members.
      not after.is_member(team_id, member_id)
        or ((was.days else 0) == 0 and not after.specialties.has((team_id, was.specialty_id)))
    } else {
      tx.members.get(member_id)?.disabled == true or asks_for_days_again(before, after, team_id)
    }
  })
}

// Whether this change commits the team's next sprint, or drops one of its dates.
fn asks_for_days_again(before: State, after: State, team_id: Str) -> Bool {
  (some(was), some(now)) =
    (before.next_sprints.get(team_id), after.next_sprints.get(team_id)) else return false
  commit_key = (Text(team_id), was.number)
  (after.commitments.has(commit_key) and not before.commitments.has(commit_key))
    or not now.dates.include(was.dates)
}

// Nobody says which dates their days fall on, so any date that's dropped may have been one of them.
pub fn days_keep_their_dates(before: State, after: State) -> Bool {
  after.next_sprints.all_changes(before.next_sprints, (team_id, old_next, new_next) => {
    (some(was), some(now)) = (old_next?.dates, new_next?.dates) else return true
    now.include(was) or has_no_days(after, team_id)
  })
}

pub fn has_no_days(db: State, team_id: Str) -> Bool {
  claim result == every key: (Text, Text) { key.0 != team_id or db.offers.row(key)?.days is none }

  db.offers.keys_in(:under(team_id)).all(key => db.offers.get(key)?.days is none)
}

pub spec fn every_offer_fits(db: State) -> Bool {
  every key: (Text, Text) {
    if db.offers.row(key)?.days is some(given) {
      given <= Days(db.next_sprints.row(key.0)?.dates.day_count() else 0)
    }
  }
}

pub fn days_fit_sprint(before: State, after: State) -> Bool {
  after.offers.all_changes(
    before.offers,
    ((team_id, _), _, offer) => fits(offer, after.next_sprints.get(team_id)),
  )
    and after.next_sprints.all_changes(
      before.next_sprints,
      (team_id, _, next) => offers_fit(after, team_id, next),
    )
}

fn offers_fit(db: State, team_id: Str, next: NextSprint?) -> Bool {
  claim result == every key: (Text, Text) { key.0 != team_id or fits(db.offers.row(key), next) }

  db.offers.keys_in(:under(team_id)).all(key => fits(db.offers.get(key), next))
}

fn fits(offer: Offer?, next: NextSprint?) -> Bool {
  given = offer?.days else return true
  given <= Days(next?.dates.day_count() else 0)
}
