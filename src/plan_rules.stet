// The rules about planning a sprint. `State.rules` names them, and runs them after every change.
import server/private_rows { Private }
import server/saved_state { Tx }
import server/store
import ../share/days { Days }
import ./commit_rules
import ./roles { Role }
import ./state { NextSprint, Offer, SavedItem, State }

// The product owner can only clear someone's days, as a commit does, or remove their row. Staff can
// only clear those of someone who is disabled.
pub fn only_own_days(before: State, after: State, tx: Tx) -> Bool {
  after.offers.all_changes(before.offers, ((team_id, member_id), old_offer, new_offer) => {
    if member_id == tx.user_id { return before.is_member(team_id, member_id) }
    is_cleared = new_offer == old_offer.map(offer => Offer { ..offer, days: none })
    if is_cleared and tx.role >= Role.staff.rank() and tx.members.get(member_id)?.disabled == true {
      return true
    }

    before.is_owner(team_id, tx.user_id) and (is_cleared or new_offer is none)
  })
}

// Otherwise the product owner could wipe anyone's days at will.
pub fn days_only_go_with_cause(before: State, after: State, tx: Tx) -> Bool {
  after.offers.all_changes(before.offers, ((team_id, member_id), old_offer, new_offer) => {
    if member_id == tx.user_id { return true }
    was = old_offer else return true
    if new_offer is none {
      // Deleting a team removes all of its members.
      not after.is_member(team_id, member_id)
        or ((was.days else 0) == 0 and not after.specialties.has((team_id, was.specialty_id)))
    } else {
      tx.members.get(member_id)?.disabled == true or asks_for_days_again(before, after, team_id)
    }
  })
}

// Whether this change commits the team's next sprint, or drops one of its dates.
fn asks_for_days_again(before: State, after: State, team_id: Str) -> Bool {
  (some(was), some(now)) =
    (before.next_sprints.get(team_id), after.next_sprints.get(team_id)) else return false
  commit_key = (Text(team_id), was.number)
  (after.commitments.has(commit_key) and not before.commitments.has(commit_key))
    or not now.dates.include(was.dates)
}

pub fn only_owner_ranks(before: State, after: State, user_id: Str) -> Bool {
  after.rankings.all_changes(before.rankings, (team_id, _, _) => before.is_owner(team_id, user_id))
}

// A commitment only goes when its whole team does.
pub fn only_owner_commits(before: State, after: State, user_id: Str) -> Bool {
  after.commitments.all_changes(before.commitments, ((team_id, _), old_row, new_row) => {
    before.is_owner(team_id, user_id)
      and (old_row is none or (new_row is none and not after.teams.has(team_id)))
  })
}

pub fn commitments_fit(before: State, after: State) -> Bool {
  after.commitments.all_changes(before.commitments, ((team_id, _), _, new_row) => {
    stored = new_row else return true
    stored.owner == team_id and inside(stored) is some(saved) and saved.outcome.is_within_days()
  })
}

pub spec fn every_offer_fits(db: State) -> Bool {
  every key: (Text, Text) {
    if db.offers.row(key)?.days is some(given) {
      given <= Days(db.next_sprints.row(key.0)?.dates.day_count() else 0)
    }
  }
}

pub fn days_fit_sprint(before: State, after: State) -> Bool {
  after.offers.all_changes(
    before.offers,
    ((team_id, _), _, offer) => fits(offer, after.next_sprints.get(team_id)),
  )
    and after.next_sprints.all_changes(
      before.next_sprints,
      (team_id, _, next) => offers_fit(after, team_id, next),
    )
}

fn offers_fit(db: State, team_id: Str, next: NextSprint?) -> Bool {
  claim result == every key: (Text, Text) { key.0 != team_id or fits(db.offers.row(key), next) }

  db.offers.keys_in(:under(team_id)).all(key => fits(db.offers.get(key), next))
}

fn fits(offer: Offer?, next: NextSprint?) -> Bool {
  given = offer?.days else return true
  given <= Days(next?.dates.day_count() else 0)
}

// Nobody says which dates their days fall on, so any date that's dropped may have been one of them.
pub fn days_keep_their_dates(before: State, after: State) -> Bool {
  after.next_sprints.all_changes(before.next_sprints, (team_id, old_next, new_next) => {
    (some(was), some(now)) = (old_next?.dates, new_next?.dates) else return true
    now.include(was) or commit_rules.has_no_days(after, team_id)
  })
}

pub fn only_members_change_items(before: State, after: State, user_id: Str) -> Bool {
  after.items.all_changes(before.items, ((team_id, _), old_row, new_row) => {
    before.is_member(team_id, user_id)
      and (new_row is none or new_row?.owner == team_id)
      and may_change_item(
        inside(old_row),
        inside(new_row),
        user_id,
        before.is_owner(team_id, user_id),
      )
  })
}

fn may_change_item(
  old_item: SavedItem?,
  new_item: SavedItem?,
  user_id: Str,
  is_owner: Bool,
) -> Bool {
  now = new_item else return is_owner or old_item?.author_id == user_id
  was = old_item else return now.author_id == user_id
  now.author_id == was.author_id
    and (is_owner or was.author_id == user_id or now.wording == was.wording)
}

// A hold goes with its item, so it doesn't stop the author from withdrawing that.
pub fn only_owner_holds(before: State, after: State, user_id: Str) -> Bool {
  after.items.all_changes(before.items, ((team_id, _), old_row, new_row) => {
    now = inside(new_row) else return true
    now.hold == inside(old_row)?.hold or before.is_owner(team_id, user_id)
  })
}

// An item that forgot where it came back from would miss its links with those that come back later.
pub fn items_keep_their_origins(before: State, after: State) -> Bool {
  after.items.all_changes(before.items, (_, old_row, new_row) => {
    (some(was), some(now)) = (inside(old_row), inside(new_row)) else return true
    now.origin == was.origin
  })
}

// main.stet lets only the rules call this.
pub fn inside<T: Copy + Owned>(row: Private<T>?) -> T? {
  stored = try row
  stored.read(private_rows.read_as(stored.owner))
}

// If one went back, a plan that was shown before a change could be committed after it.
pub fn revisions_only_rise(before: State, after: State) -> Bool {
  after.revisions.all_changes(before.revisions, (team_id, was, now) => {
    not after.teams.has(team_id) or (now else 0) > (was else 0)
  })
}

// The teams in which this change has touched an item or someone's days.
pub fn teams_with_new_inputs(before: State, after: State) -> Set<Text> {
  var team_ids = Set<Text>()
  add_changed_teams(edit team_ids, before.items, after.items)
  add_changed_teams(edit team_ids, before.offers, after.offers)
  team_ids
}

fn add_changed_teams<V: store.Row + Equal + Copy + Owned>(
  edit team_ids: Set<Text>,
  before: store.Table<(Text, Text), V>,
  after: store.Table<(Text, Text), V>,
) {
  _ = after.all_changes(before, ((team_id, _), _, _) => {
    team_ids.add(team_id)
    true
  })
}
