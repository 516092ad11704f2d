// The rules about planning a sprint. `State.rules` names them, and runs them after every change.
import ../share/days { Days }
import ./state { Offer, State }

// The product owner can only clear someone's days, as a commit does, or remove their row.
pub fn only_own_days(before: State, after: State, user_id: Str) -> Bool {
  after.offers.all_changes(before.offers, ((team_id, member_id), old_offer, new_offer) => {
    if member_id == user_id { return before.is_member(team_id, user_id) }
    before.is_owner(team_id, user_id)
      and (new_offer is none or new_offer == old_offer.map(offer => Offer { ..offer, days: none }))
  })
}

pub fn days_fit_sprint(before: State, after: State) -> Bool {
  after.offers.all_changes(before.offers, ((team_id, _), _, _) => offers_fit(after, team_id))
    and after.next_sprints.all_changes(
      before.next_sprints,
      (team_id, _, _) => offers_fit(after, team_id),
    )
}

fn offers_fit(db: State, team_id: Str) -> Bool {
  most = Days(db.next_sprints.get(team_id)?.dates.day_count() else 0)
  db.offers.all().under(team_id).values().all(offer => (offer.days else 0) <= most)
}
