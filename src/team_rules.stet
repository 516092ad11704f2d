// The rules about a team and its people. `State.rules` runs them after every change.
import server/saved_state { Tx }
import ./state { State, Team }

pub fn enforce(before: State, after: State, edit tx: Tx) {
  kept_teams = tx.keeps_rule(
    "only its product owner can change a team",
    only_owner_changes_team(before, after, tx),
  )
  proved require kept_teams

  kept_memberships = tx.keeps_rule(
    "people join by invitation, and only the product owner can remove someone else",
    only_self_joins(before, after, tx.user_id),
  )
  proved require kept_memberships

  kept_out = tx.keeps_rule(
    "the invitation link ends when anyone leaves or is removed",
    going_ends_link(before, after),
  )
  proved require kept_out

  kept_closed = tx.keeps_rule(
    "nobody joins a team that has a disabled member",
    none_join_beside_disabled(before, after, tx),
  )
  proved require kept_closed

  kept_owner = tx.keeps_rule("a team's product owner is a member", owner_is_member(before, after))
  proved require kept_owner

  kept_successor = tx.keeps_rule(
    "nobody passes a team to someone who is disabled",
    none_passed_to_disabled(before, after, tx),
  )
  proved require kept_successor

  kept_specialties = tx.keeps_rule(
    "members add specialties, and only the product owner can rename or remove one",
    only_members_add_specialties(before, after, tx.user_id),
  )
  proved require kept_specialties
}

// Whether this user was the team's product owner, or has just started the team.
fn acts_as_owner(before: State, after: State, team_id: Str, user_id: Str) -> Bool {
  if before.teams.has(team_id) {
    before.is_owner(team_id, user_id)
  } else {
    after.is_owner(team_id, user_id)
  }
}

// If that person's account is disabled, a member can take over, and change nothing else. A member
// can only end the link, by leaving.
fn only_owner_changes_team(before: State, after: State, tx: Tx) -> Bool {
  user_id = tx.user_id
  after.teams.all_changes(before.teams, (id, old_team, new_team) => {
    if acts_as_owner(before, after, id, user_id) { return true }
    team = old_team else return false
    team.has_lost_owner(tx)
      and before.is_member(id, user_id)
      and new_team == Team { ..team, owner_id: user_id }
  })
    and after.next_sprints.all_changes(
      before.next_sprints,
      (id, _, _) => acts_as_owner(before, after, id, user_id),
    )
    and after.invitation_codes.all_changes(before.invitation_codes, (id, _, code) => {
      is_leaving = before.is_member(id, user_id) and not after.is_member(id, user_id)
      before.is_owner(id, user_id) or (is_leaving and code is none)
    })
}

// A rule can't see a call's arguments, so it's `State.add_membership` that needs the link's code.
fn only_self_joins(before: State, after: State, user_id: Str) -> Bool {
  after.memberships.all_changes(before.memberships, ((team_id, member_id), _, member) => {
    if member is none {
      return member_id == user_id or before.is_owner(team_id, user_id)
    }

    member_id == user_id
      and (before.invitation_codes.has(team_id) or acts_as_owner(before, after, team_id, user_id))
  })
}

// Whoever has gone may still have the link, and could use it from any account.
fn going_ends_link(before: State, after: State) -> Bool {
  after.memberships.all_changes(before.memberships, ((team_id, _), _, member) => {
    member is not none or not after.invitation_codes.has(team_id)
  })
}

// A disabled member may still have the link, and could use it from a new account.
fn none_join_beside_disabled(before: State, after: State, tx: Tx) -> Bool {
  after.memberships.all_changes(before.memberships, ((team_id, _), old_member, _) => {
    old_member is not none or not before.has_disabled_member(tx, team_id)
  })
}

fn owner_is_member(before: State, after: State) -> Bool {
  after.teams.all_changes(before.teams, (id, old_team, new_team) => {
    team = new_team else return true
    old_team?.owner_id == team.owner_id or after.is_member(id, team.owner_id)
  })
    and after.memberships.all_changes(before.memberships, ((team_id, member_id), _, member) => {
      member is not none or not after.is_owner(team_id, member_id)
    })
}

// Any member could then take the team over.
fn none_passed_to_disabled(before: State, after: State, tx: Tx) -> Bool {
  after.teams.all_changes(before.teams, (_, old_team, new_team) => {
    team = new_team else return true
    old_team?.owner_id == team.owner_id
      or team.owner_id == tx.user_id
      or not team.has_lost_owner(tx)
  })
}

fn only_members_add_specialties(before: State, after: State, user_id: Str) -> Bool {
  after.specialties.all_changes(before.specialties, ((team_id, _), old_name, _) => {
    if old_name is none {
      after.is_member(team_id, user_id)
    } else {
      before.is_owner(team_id, user_id)
    }
  })
}
