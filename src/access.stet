// Who may see and do what. Each query and mutation about a team begins by calling `permit`, and
// doesn't test the user itself.
import calls
import sha256
import server/backend { Tx, User }
import server/private_rows { Private, Reader }
import ./state { Commitment, SavedItem, State, Team, inside }

pub type Action = take_part | rank | hold | commit | manage

table refusal(action: Action, is_owner: Bool) -> Str? {
  _          | true  => none
  :take_part | false => none
  :rank      | false => "Only the product owner can reorder the plan."
  :hold      | false => "Only the product owner can put an item on hold or release it."
  :commit    | false => "Only the product owner can commit the plan."
  :manage    | false => "Only the product owner can do that."
}

// A member of a team. Only `permit` can make one.
pub check Viewer {
  pub readonly id: Text,
  pub readonly team_id: Text,
  pub readonly team: Team,
  pub readonly is_owner: Bool,
  reader: Reader,
}

pub fn Viewer.open<T: Copy + Owned>(self, stored: Private<T>) -> T {
  stored.read(@reader) else panic("a row that's under a team's id belongs to that team")
}

// An outsider gets the same answer whether or not the team exists.
pub fn permit(db: State, user: User, team_id: Str, action: Action) -> Viewer {
  claim succeeds
    == (db.teams.has(team_id)
      and db.is_member(team_id, user.id)
      and (action is :take_part or db.is_owner(team_id, user.id)))
  claim if succeeds {
    result.id == user.id and result.team_id == team_id and result.reader.owner == team_id
  }

  claim if succeeds { result.is_owner == db.is_owner(team_id, user.id) }

  if db.teams.get(team_id) is some(team) and db.is_member(team_id, user.id) {
    is_owner = team.owner_id == user.id
    if refusal(action, is_owner) is some(reason) { fail calls.forbidden(reason) }
    return Viewer { id: user.id, team_id, team, is_owner, reader: private_rows.read_as(team_id) }
  }

  fail calls.not_found("You aren't in that team, or it no longer exists.")
}

pub fn team_to_take_over(db: State, user: User, tx: Tx, team_id: Str) -> Team {
  viewer = permit(db, user, team_id, :take_part)
  if not viewer.team.has_lost_owner(tx) {
    fail calls.forbidden("The team has a product owner, and only they can hand that over.")
  }

  viewer.team
}

pub fn team_ids(db: State, user: User) -> List<Text> {
  db.memberships.all_with_key(it => it.user, user.id).keys().map(key => key.0)
}

// Someone has shown the code in this team's current link. Only `invited_to` can make one.
pub check Invited { pub readonly team_id: Text, pub readonly team: Team }

pub fn invited_to(db: State, team_id: Str, code: Str) -> Invited {
  claim if succeeds {
    result.team_id == team_id and inside(db.invitation_codes.row(team_id)) == code
  }

  if db.teams.get(team_id) is some(team)
      and db.invitation_codes.get(team_id) is some(stored)
      and stored.read(private_rows.read_as(team_id)) is some(current)
      and sha256.constant_time_eq(current, code) {
    return Invited { team_id, team }
  }

  fail calls.not_found("That invitation no longer works. Ask the product owner for a new link.")
}

// A disabled member may still have the link. Removing them ends it, and opens the team again.
pub fn check_may_join(db: State, tx: Tx, team_id: Str) {
  claim fails == db.has_disabled_member(tx, team_id)

  if db.has_disabled_member(tx, team_id) {
    fail calls.forbidden("That team isn't taking new members at the moment. Ask its product owner.")
  }
}

// Any member may read or estimate any of their team's items.
pub fn item(db: State, viewer: Viewer, id: Str) -> SavedItem {
  stored = db.items.get((viewer.team_id, id))
    else fail calls.not_found("That item has been withdrawn, or committed to a sprint.")
  viewer.open(stored)
}

pub fn Viewer.may_change(self, saved: SavedItem) -> Bool { @is_owner or saved.author_id == @id }

pub fn item_to_change(db: State, viewer: Viewer, id: Str) -> SavedItem {
  saved = item(db, viewer, id)
  if not viewer.may_change(saved) {
    fail calls.forbidden("Only its author or the product owner can reword or withdraw an item.")
  }

  saved
}

pub fn commitment(db: State, viewer: Viewer, number: Int) -> Commitment {
  stored = db.commitments.get((viewer.team_id, number))
    else fail calls.not_found("That sprint hasn't been committed.")
  viewer.open(stored)
}
