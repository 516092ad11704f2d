// Starting, renaming and deleting a team, and the teams that someone is in.
import calls { Edit }
import time
import server/backend { Tx, User }
import ../share/specialty { SpecialtyName }
import ../share/sprint
import ./access
import ./access { Invited }
import ./account
import ./state { NextSprint, State, Team }

pub type TeamName = state.TeamName

pub data TeamSummary {
  key id: Text,
  name: TeamName,
  owner: Text,
  is_owner: Bool,
  member_count: Int,
}

const max_teams_each = 50
const max_members = 50
const first_specialties: List<SpecialtyName> = ["Design", "Frontend", "Backend", "QA"]

export query mine(user: User, db: State) -> List<TeamSummary> {
  access.team_ids(db, user).map(team_id => summary(user, db, team_id))
}

export query summary(user: User, db: State, team_id: Text) -> TeamSummary {
  viewer = access.permit(db, user, team_id, :take_part)
  TeamSummary {
    id: team_id,
    name: viewer.team.name,
    owner: account.name_of(db, viewer.team.owner_id),
    is_owner: viewer.is_owner,
    member_count: db.memberships.count_under(team_id),
  }
}

// Whoever starts a team is its product owner.
export mutation start(user: User, edit db: State, edit tx: Tx, name: TeamName) -> Text {
  team_id = tx.new_id()
  check_may_add(db, user, tx, team_id)
  db.add_team(team_id, Team { name, owner_id: user.id }, tx.now)
  db.next_sprints.insert(team_id, NextSprint {
    number: 1,
    dates: sprint.first_dates(time.date(tx.now)),
  })

  for specialty_name in first_specialties {
    db.specialties.insert((team_id, tx.new_id()), specialty_name)
  }

  team_id
}

pub fn add_member(edit db: State, user: User, tx: Tx, invited: Invited) {
  check_may_add(db, user, tx, invited.team_id)
  db.add_membership(invited, user.id, tx.now)
}

fn check_may_add(db: State, user: User, tx: Tx, team_id: Str) {
  access.check_may_join(db, tx, team_id)
  if access.team_ids(db, user).size >= max_teams_each {
    fail calls.invalid("You're in {max_teams_each} teams already. Leave or delete one first.")
  }

  if db.memberships.count_under(team_id) >= max_members {
    fail calls.invalid("That team is full, with {max_members} members.")
  }
}

export mutation rename(
  user: User,
  edit db: State,
  team_id: Text,
  change: Edit<TeamName>,
) -> TeamName {
  viewer = access.permit(db, user, team_id, :manage)
  name = change.over(viewer.team.name)
  db.teams.put(team_id, Team { ..viewer.team, name })
  name
}

export mutation delete(user: User, edit db: State, team_id: Text, typed_name: Text) {
  viewer = access.permit(db, user, team_id, :manage)
  if typed_name.trim() != viewer.team.name.trim() {
    fail calls.invalid("That isn't the team's name.", field: "typed_name")
  }

  db.remove_team(team_id)
}
