// What the server saves, and the rules that it follows. Rows are held in memory, and each change is
// synced to a log on disk before the reply is sent.
import server/members
import server/private_rows { Private }
import server/saved_state
import server/store
import ../share/days { EnteredDays }
import ../share/item { Estimate, HoldReason, Prerequisites, Wording }
import ../share/outcome { Outcome }
import ../share/specialty { SpecialtyName }
import ../share/sprint { Dates, Goal }
import ./access { Invited }
import ./commit_rules
import ./day_rules
import ./item_rules
import ./limit_rules
import ./loops
import ./prerequisite_rules
import ./references
import ./revisions
import ./roles { Role }
import ./team_rules

// A form shows the message that follows each `where`.
pub type UserName = Text
  where not it.is_blank() and it.char_count() <= 100, "Enter a name of up to 100 characters."

pub type TeamName = Text
  where not it.is_blank() and it.char_count() <= 60, "Enter a name of up to 60 characters."

pub data Team { name: TeamName, owner_id: Text }

// Whether staff have disabled the product owner's account. A rule and a mutation both rely on this.
pub fn Team.has_lost_owner(self, tx: saved_state.Tx) -> Bool {
  claim result == (tx.members.get(@owner_id) is some(owner) and owner.disabled)

  tx.members.get(@owner_id)?.disabled == true
}

pub data NextSprint { number: Int, goal: Goal = "", dates: Dates }

// The order that the product owner last set. Proposing or withdrawing an item doesn't touch it.
pub data Ranking { item_ids: List<Text> }

pub data Member { joined_at: Moment }
pub data MemberIndexes { user: store.Index<Text> }

pub MemberIndexes is store.Indexes<(Text, Text), Member> {
  fn add_keys(edit self, key: (Text, Text), _member: Member) { @user.add(key.1) }
}

// What a member gives to the next sprint. Their specialty stays when their days are cleared.
pub data Offer { specialty_id: Text, days: EnteredDays? }

// A committed sprint, and the id that an item had in it.
pub data Origin { number: Int, item_id: Text }

pub data SavedItem {
  wording: Wording,
  author_id: Text,
  estimate: Estimate,
  prerequisites: Prerequisites = [],
  hold: HoldReason? = none,
  origin: Origin? = none,  // Where it was proposed again from. Earlier releases didn't record that.
}

pub type ItemRows = store.Table<(Text, Text), Private<SavedItem>>

// How the rules and the claims look inside a private row. A claim never runs, and main.stet stops
// any other code from calling this, so an export has to use `Viewer.open`.
pub fn inside<T: Copy + Owned>(row: Private<T>?) -> T? {
  stored = try row
  stored.read(private_rows.read_as(stored.owner))
}

// A committed plan keeps its own copy of every name and figure, so later edits can't change it.
pub data Commitment { outcome: Outcome, committed_by: Text, committed_at: Moment }

// When an account made its latest commit, and any others in the 24 hours before that.
pub data RecentCommits { times: List<Moment> }

pub type State {
  // By user id. Show these to others, and not email addresses.
  pub names: store.Table<Text, UserName> = store.Table(),

  // By user id. These belong to the account, so they stay when a team goes.
  pub recent_commits: store.Table<Text, RecentCommits> = store.Table(),

  // By team id.
  pub teams: store.Table<Text, Team> = store.Table(),
  pub invitation_codes: store.Table<Text, Private<Text>> = store.Table(),
  pub next_sprints: store.Table<Text, NextSprint> = store.Table(),
  pub rankings: store.Table<Text, Ranking> = store.Table(),
  pub revisions: store.Table<Text, Int> = store.Table(),

  // By team id and user id. Only this module can edit `memberships`, so the only ways into a team
  // are `add_team` and `add_membership`.
  pub readonly memberships: store.Table<(Text, Text), Member, store.InMemory, MemberIndexes> =
    store.Table(),
  pub offers: store.Table<(Text, Text), Offer> = store.Table(),

  // By team id and the row's own id.
  pub specialties: store.Table<(Text, Text), SpecialtyName> = store.Table(),
  pub items: store.Table<(Text, Text), Private<SavedItem>> = store.Table(),

  // By team id and sprint number.
  pub commitments: store.Table<(Text, Int), Private<Commitment>> = store.Table(),
}

pub State is store.Tables

pub const database = saved_state.Database<State>.new()

// Users sign in with an email address that they've shown is theirs. Their session is in a cookie.
pub const store_options: saved_state.Options = saved_state.Options {
  members: members.Options {
    token_transport: :cookie,
    names: :confirmed_emails,
    // So that an admin who leaves can be removed by another. Any admin can then demote or disable
    // the rest.
    top_role: Role.admin.rank(),
  },
}

pub State is saved_state.Stored {
  keeps_members = true
  keeps_jobs = true
  staff_role = Role.staff.rank()  // The lowest rank for an export that takes `Staff`.

  // Raising a team's revision here means that no mutation can forget to.
  fn add_to_change(before: State, edit after: State, edit _tx: saved_state.Tx) {
    for team_id in revisions.teams_with_new_inputs(before, after) {
      if not after.teams.has(team_id) { continue }
      after.revisions.put(team_id, (before.revisions.get(team_id) else 0) + 1)
    }
  }

  // This runs after every change, whichever mutation, job or sign-up made it. If a rule is broken,
  // nothing is saved. `stet prove` shows that no mutation breaks one that has a `proved require`.
  fn rules(before: State, after: State, edit tx: saved_state.Tx) {
    // A new table won't compile until it's listed here. Each has a rule.
    State {
      names,
      recent_commits: _,
      teams: _,
      invitation_codes: _,
      next_sprints: _,
      rankings: _,
      memberships: _,
      offers: _,
      specialties: _,
      items: _,
      revisions: _,
      commitments: _,
    } = after

    only_own_name = names.all_changes(before.names, (member_id, _, _) => member_id == tx.user_id)
    tx.guard_rule(
      "only staff can set someone else's name",
      only_own_name or tx.role >= Role.staff.rank(),
    )

    team_rules.enforce(before, after, edit tx)
    item_rules.enforce(before, after, edit tx)
    commit_rules.enforce(before, after, edit tx)
    limit_rules.enforce(before, after, edit tx)
    day_rules.enforce(before, after, edit tx)

    // The guards in `invariants` only look at what changed. These are about all the rows.
    if not tx.skips_proof {
      proved require if references.are_sound(before) { references.are_sound(after) }
      proved require if prerequisite_rules.are_listed(before.items) {
        prerequisite_rules.are_listed(after.items)
      }

      proved require if loops.form_no_loop(before.items) { loops.form_no_loop(after.items) }
    }
  }

  // These are true of all the rows, whichever release saved them, or the server doesn't start.
  fn invariants(before: State, after: State, edit checks: saved_state.Checks) {
    kept_needs = checks.keeps_rule(
      "an estimate only names specialties that the team has",
      references.needs_stay_listed(before, after),
    )
    proved require kept_needs

    kept_offers = checks.keeps_rule(
      "everyone's days are of a specialty that the team has",
      references.offers_stay_listed(before, after),
    )
    proved require kept_offers

    kept_givers = checks.keeps_rule(
      "only a team's members give it days",
      references.offers_keep_their_members(before, after),
    )
    proved require kept_givers

    kept_prerequisites = checks.keeps_rule(
      "prerequisites are items in the same team's list",
      prerequisite_rules.stay_listed(before, after),
    )
    proved require kept_prerequisites

    checks.guard_rule(
      "prerequisites never form a loop",
      prerequisite_rules.add_no_loop(before, after),
    )
  }
}

pub proof fn a_new_server_is_valid() {
  claim day_rules.every_offer_fits(State {}) and references.are_sound(State {})
  claim prerequisite_rules.are_listed(State {}.items) and loops.form_no_loop(State {}.items)
}

// The rules and the mutations both rely on these, so only their claims would notice a mistake.
pub fn State.is_member(self, team_id: Str, user_id: Str) -> Bool {
  claim result == (@memberships.row((team_id, user_id)) is not none)

  @memberships.has((team_id, user_id))
}

pub fn State.is_owner(self, team_id: Str, user_id: Str) -> Bool {
  claim result == (@teams.row(team_id) is some(team) and team.owner_id == user_id)

  @teams.get(team_id)?.owner_id == user_id
}

pub fn State.has_disabled_member(self, tx: saved_state.Tx, team_id: Str) -> Bool {
  claim result == any key: (Text, Text) {
    key.0 == team_id
      and @memberships.row(key) is not none
      and tx.members.get(key.1)?.disabled == true
  }

  @memberships.keys_in(:under(team_id)).any(key => tx.members.get(key.1)?.disabled == true)
}

pub spec fn State.differs_only_in_offers(self, other: State) -> Bool {
  identical(self, State { ..other, offers: @offers })
}

// Its product owner is its first member. This panics if the team exists, so it's no way into one.
pub fn State.add_team(edit self, team_id: Str, team: Team, now: Moment) {
  claim not (old @teams).has(team_id)

  @teams.insert(team_id, team)
  @memberships.insert((team_id, team.owner_id), Member { joined_at: now })
}

pub fn State.add_membership(edit self, invited: Invited, user_id: Str, now: Moment) {
  @memberships.insert((invited.team_id, user_id), Member { joined_at: now })
}

pub fn State.remove_membership(edit self, team_id: Str, user_id: Str) {
  @memberships.remove((team_id, user_id))
}

pub fn State.remove_team(edit self, team_id: Str) {
  @teams.remove(team_id)
  @invitation_codes.remove(team_id)
  @next_sprints.remove(team_id)
  @rankings.remove(team_id)
  @revisions.remove(team_id)
  _ = @memberships.remove_range(:under(team_id))
  _ = @offers.remove_range(:under(team_id))
  _ = @specialties.remove_range(:under(team_id))
  _ = @items.remove_range(:under(team_id))
  _ = @commitments.remove_range(:under(team_id))
}
