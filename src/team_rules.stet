// The rules about a team and its people. `State.rules` names them, and runs them after every
// change.
import server/saved_state { Tx }
import ./state { State, Team }

// Whether this user was the team's product owner, or has just started the team.
pub fn acts_as_owner(before: State, after: State, team_id: Str, user_id: Str) -> Bool {
  if before.teams.has(team_id) {
    before.is_owner(team_id, user_id)
  } else {
    after.is_owner(team_id, user_id)
  }
}

// If that person's account is disabled, a member can take over, and change nothing else. A member
// can only end the link, by leaving.
pub fn only_owner_changes_team(before: State, after: State, tx: Tx) -> Bool {
  user_id = tx.user_id
  after.teams.all_changes(before.teams, (id, old_team, new_team) => {
    if acts_as_owner(before, after, id, user_id) { return true }
    team = old_team else return false
    team.has_lost_owner(tx)
      and before.is_member(id, user_id)
      and new_team == Team { ..team, owner_id: user_id }
  })
    and after.next_sprints.all_changes(
      before.next_sprints,
      (id, _, _) => acts_as_owner(before, after, id, user_id),
    )
    and after.invitation_codes.all_changes(before.invitation_codes, (id, _, code) => {
      is_leaving = before.is_member(id, user_id) and not after.is_member(id, user_id)
      before.is_owner(id, user_id) or (is_leaving and code is none)
    })
}

// A rule can't see a call's arguments, so it's `State.add_membership` that needs the link's code.
pub fn only_self_joins(before: State, after: State, user_id: Str) -> Bool {
  after.memberships.all_changes(before.memberships, ((team_id, member_id), _, member) => {
    if member is none {
      return member_id == user_id or before.is_owner(team_id, user_id)
    }

    member_id == user_id
      and (before.invitation_codes.has(team_id) or acts_as_owner(before, after, team_id, user_id))
  })
}

// Whoever has gone may still have the link, and could use it from any account.
pub fn going_ends_link(before: State, after: State) -> Bool {
  after.memberships.all_changes(before.memberships, ((team_id, _), _, member) => {
    member is not none or not after.invitation_codes.has(team_id)
  })
}

// A disabled member may still have the link, and could use it from a new account.
pub fn none_join_beside_disabled(before: State, after: State, tx: Tx) -> Bool {
  after.memberships.all_changes(before.memberships, ((team_id, _), old_member, _) => {
    old_member is not none or not before.has_disabled_member(tx, team_id)
  })
}

pub fn owner_is_member(before: State, after: State) -> Bool {
  after.teams.all_changes(before.teams, (id, old_team, new_team) => {
    team = new_team else return true
    old_team?.owner_id == team.owner_id or after.is_member(id, team.owner_id)
  })
    and after.memberships.all_changes(before.memberships, ((team_id, member_id), _, member) => {
      member is not none or not after.is_owner(team_id, member_id)
    })
}

// Any member could then take the team over.
pub fn none_passed_to_disabled(before: State, after: State, tx: Tx) -> Bool {
  after.teams.all_changes(before.teams, (_, old_team, new_team) => {
    team = new_team else return true
    old_team?.owner_id == team.owner_id
      or team.owner_id == tx.user_id
      or not team.has_lost_owner(tx)
  })
}

pub fn only_members_add_specialties(before: State, after: State, user_id: Str) -> Bool {
  after.specialties.all_changes(before.specialties, ((team_id, _), old_name, _) => {
    if old_name is none {
      after.is_member(team_id, user_id)
    } else {
      before.is_owner(team_id, user_id)
    }
  })
}
