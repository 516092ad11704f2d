// A team has one invitation link at most. Anyone who has it and an account can join.
import codec
import server/backend { After, Tx, User }
import server/private_rows { Private }
import ./access
import ./account
import ./state { database, State }
import ./teams

export query current_code(user: User, db: State, team_id: Text) -> Text? {
  viewer = access.permit(db, user, team_id, :manage)
  viewer.open(try db.invitation_codes.get(team_id))
}

// A transaction can't make random bytes, so NewLink's `save` is the transaction.
export mutation make_link(_user: User, team_id: Text) -> After<NewLink, ()> {
  After(NewLink { team_id, code: codec.hex(Random.bytes(16)) })
}

data NewLink { team_id: Text, code: Text }

NewLink is backend.Change {
  fn save(self, user: User, edit db: State, edit _tx: Tx) {
    _ = access.permit(db, user, @team_id, :manage)

    // A second press, as from another tab, mustn't end a link that has been sent out.
    if db.invitation_codes.has(@team_id) { return }
    db.invitation_codes.insert(@team_id, Private(@team_id, @code))
  }
}

export mutation end_link(user: User, edit db: State, team_id: Text) {
  _ = access.permit(db, user, team_id, :manage)
  db.invitation_codes.remove(team_id)
}

// Nobody can join until these members have been removed. Accounts aren't in the State, so this
// doesn't take `db`.
export query disabled_names(user: User, team_id: Text) -> List<Text> {
  _ = access.permit(database.state(), user, team_id, :manage)
  database.state().memberships
    .keys_in(:under(team_id))
    .filter(key => database.members().get(key.1)?.disabled == true)
    .map(key => account.name_of(database.state(), key.1))
}

export query team_name(_user: User, db: State, team_id: Text, code: Text) -> Text {
  access.invited_to(db, team_id, code).team.name
}

export mutation accept(user: User, edit db: State, edit tx: Tx, team_id: Text, code: Text) {
  invited = access.invited_to(db, team_id, code)
  if not db.is_member(team_id, user.id) { teams.add_member(edit db, user, tx, invited) }
}
