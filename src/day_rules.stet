// The rules about people's days. `State.rules` runs them after every change.
import server/saved_state { Tx }
import ../share/days { Days }
import ./roles { Role }
import ./state { NextSprint, Offer, State }

pub fn enforce(before: State, after: State, edit tx: Tx) {
  kept_offers = tx.keeps_rule("nobody enters someone else's days", only_own_days(before, after, tx))
  proved require kept_offers

  days_fit = days_fit_sprint(before, after)
  tx.guard_rule("nobody gives more days than the sprint has", days_fit)

  // That guard only looks at what changed, and its proof needs all the rows to have fitted before.
  if not tx.skips_proof {
    proved require if every_offer_fits(before) { days_fit and every_offer_fits(after) }
  }

  kept_dates = tx.keeps_rule(
    "days only count while the sprint has every date that they were given for",
    days_keep_their_dates(before, after),
  )
  proved require kept_dates

  kept_days = tx.keeps_rule(
    "someone else's days only go with a cause",
    days_only_go_with_cause(before, after, tx),
  )
  proved require kept_days
}

// The product owner can only clear someone's days, as a commit does, or remove their row. Staff can
// only clear those of someone who is disabled.
fn only_own_days(before: State, after: State, tx: Tx) -> Bool {
  after.offers.all_changes(before.offers, ((team_id, member_id), old_offer, new_offer) => {
    if member_id == tx.user_id { return before.is_member(team_id, member_id) }
    is_cleared = new_offer == old_offer.map(offer => Offer { ..offer, days: none })
    if is_cleared and tx.role >= Role.staff.rank() and tx.members.get(member_id)?.disabled == true {
      return true
    }

    before.is_owner(team_id, tx.user_id) and (is_cleared or new_offer is none)
  })
}

pub spec fn every_offer_fits(db: State) -> Bool {
  every key: (Text, Text) {
    if db.offers.row(key)?.days is some(given) {
      given <= Days(db.next_sprints.row(key.0)?.dates.day_count() else 0)
    }
  }
}

fn days_fit_sprint(before: State, after: State) -> Bool {
  after.offers.all_changes(
    before.offers,
    ((team_id, _), _, offer) => fits(offer, after.next_sprints.get(team_id)),
  )
    and after.next_sprints.all_changes(
      before.next_sprints,
      (team_id, _, next) => offers_fit(after, team_id, next),
    )
}

fn offers_fit(db: State, team_id: Str, next: NextSprint?) -> Bool {
  claim result == every key: (Text, Text) { key.0 != team_id or fits(db.offers.row(key), next) }

  db.offers.keys_in(:under(team_id)).all(key => fits(db.offers.get(key), next))
}

fn fits(offer: Offer?, next: NextSprint?) -> Bool {
  given = offer?.days else return true
  given <= Days(next?.dates.day_count() else 0)
}

// Nobody says which dates their days fall on, so any date that's dropped may have been one of them.
fn days_keep_their_dates(before: State, after: State) -> Bool {
  after.next_sprints.all_changes(before.next_sprints, (team_id, old_next, new_next) => {
    (some(was), some(now)) = (old_next?.dates, new_next?.dates) else return true
    now.include(was) or has_no_days(after, team_id)
  })
}

pub fn has_no_days(db: State, team_id: Str) -> Bool {
  claim result == every key: (Text, Text) { key.0 != team_id or db.offers.row(key)?.days is none }

  db.offers.keys_in(:under(team_id)).all(key => db.offers.get(key)?.days is none)
}

// Otherwise the product owner could wipe anyone's days at will.
fn days_only_go_with_cause(before: State, after: State, tx: Tx) -> Bool {
  after.offers.all_changes(before.offers, ((team_id, member_id), old_offer, new_offer) => {
    if member_id == tx.user_id { return true }
    was = old_offer else return true
    if new_offer is none {
      // Deleting a team removes all of its members.
      not after.is_member(team_id, member_id)
        or ((was.days else 0) == 0 and not after.specialties.has((team_id, was.specialty_id)))
    } else {
      tx.members.get(member_id)?.disabled == true or asks_for_days_again(before, after, team_id)
    }
  })
}

// Whether this change commits the team's next sprint, or drops one of its dates.
fn asks_for_days_again(before: State, after: State, team_id: Str) -> Bool {
  (some(was), some(now)) =
    (before.next_sprints.get(team_id), after.next_sprints.get(team_id)) else return false
  commit_key = (Text(team_id), was.number)
  (after.commitments.has(commit_key) and not before.commitments.has(commit_key))
    or not now.dates.include(was.dates)
}
