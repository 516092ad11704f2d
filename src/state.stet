// What the server saves, and the rules that it follows. Rows are held in memory, and each change is
// synced to a log on disk before the reply is sent.
import server/members
import server/private_rows { Private }
import server/saved_state
import server/store
import ../share/days { EnteredDays }
import ../share/item { Estimate, HoldReason, Prerequisites, Wording }
import ../share/outcome { Outcome }
import ../share/specialty { SpecialtyName }
import ../share/sprint { Dates, Goal }
import ./access { Invited }
import ./commit_rules
import ./day_rules
import ./item_rules
import ./limit_rules
import ./prerequisite_rules
import ./references
import ./revisions
import ./roles { Role }
import ./team_rules

// A form shows the message that follows each `where`.
pub type UserName = Text
  where not it.is_blank() and it.char_count() <= 100, "Enter a name of up to 100 characters."

pub type TeamName = Text
  where not it.is_blank() and it.char_count() <= 60, "Enter a name of up to 60 characters."

pub data Team { name: TeamName, owner_id: Text }

// Whether staff have disabled the product owner's account. A rule and a mutation both rely on this.
pub fn Team.has_lost_owner(self, tx: saved_state.Tx) -> Bool {
  claim result == (tx.members.get(@owner_id) is some(owner) and owner.disabled)

  tx.members.get(@owner_id)?.disabled == true
}

pub data NextSprint { number: Int, goal: Goal = "", dates: Dates }

// The order that the product owner last set. Proposing or withdrawing an item doesn't touch it.
pub data Ranking { item_ids: List<Text> }

pub data Member { joined_at: Moment }
pub data MemberIndexes { user: store.Index<Text> }

pub MemberIndexes is store.Indexes<(Text, Text), Member> {
  fn add_keys(edit self, key: (Text, Text), _member: Member) { @user.add(key.1) }
}

// What a member gives to the next sprint. Their specialty stays when their days are cleared.
pub data Offer { specialty_id: Text, days: EnteredDays? }

// A committed sprint, and the id that an item had in it.
pub data Origin { number: Int, item_id: Text }

pub data SavedItem {
  wording: Wording,
  author_id: Text,
  estimate: Estimate,
  prerequisites: Prerequisites = [],
  hold: HoldReason? = none,
  origin: Origin? = none,  // Where it was proposed again from. Earlier releases didn't record that.
}

pub type ItemRows = store.Table<(Text, Text), Private<SavedItem>>

// How the rules and the claims look inside a private row. A claim never runs, and main.stet stops
// any other code from calling this, so an export has to use `Viewer.open`.
pub fn inside<T: Copy + Owned>(row: Private<T>?) -> T? {
  stored = try row
  stored.read(private_rows.read_as(stored.owner))
}

// A committed plan keeps its own copy of every name and figure, so later edits can't change it.
pub data Commitment { outcome: Outcome, committed_by: Text, committed_at: Moment }

// When an account made its latest commit, and any others in the 24 hours before that.
pub data RecentCommits { times: List<Moment> }

pub type State {
  // By user id. Show these to others, and not email addresses.
  pub names: store.Table<Text, UserName> = store.Table(),

  // By user id. These belong to the account, so they stay when a team goes.
  pub recent_commits: store.Table<Text, RecentCommits> = store.Table(),

  // By team id.
  pub teams: store.Table<Text, Team> = store.Table(),
  pub invitation_codes: store.Table<Text, Private<Text>> = store.Table(),
  pub next_sprints: store.Table<Text, NextSprint> = store.Table(),
  pub rankings: store.Table<Text, Ranking> = store.Table(),
  pub revisions: store.Table<Text, Int> = store.Table(),

  // By team id and user id. Only this module can edit `memberships`, so the only ways into a team
  // are `add_team` and `add_membership`.
  pub readonly memberships: store.Table<(Text, Text), Member, store.InMemory, MemberIndexes> =
    store.Table(),
  pub offers: store.Table<(Text, Text), Offer> = store.Table(),

  // By team id and the row's own id.
  pub specialties: store.Table<(Text, Text), SpecialtyName> = store.Table(),
  pub items: store.Table<(Text, Text), Private<SavedItem>> = store.Table(),

  // By team id and sprint number.
  pub commitments: store.Table<(Text, Int), Private<Commitment>> = store.Table(),
}

pub State is store.Tables

pub const database = saved_state.Database<State>.new()

// Users sign in with an email address that they've shown is theirs. Their session is in a cookie.
pub const store_options: saved_state.Options = saved_state.Options {
  members: members.Options {
    token_transport: :cookie,
    names: :confirmed_emails,
    // So that an admin who leaves can be removed by another. Any admin can then demote or disable
    // the rest, so say that in your README.
    top_role: Role.admin.rank(),
  },
}

pub State is saved_state.Stored {
  keeps_members = true
  keeps_jobs = true
  staff_role = Role.staff.rank()  // The lowest rank for an export that takes `Staff`.

  // Raising a team's revision here means that no mutation can forget to.
  fn add_to_change(before: State, edit after: State, edit _tx: saved_state.Tx) {
    revisions.raise(before, edit after)
  }

  // This runs after every change, whichever mutation, job or sign-up made it. If a rule is broken,
  // nothing is saved. `stet prove` shows that no mutation breaks one that has a `proved require`.
  fn rules(before: State, after: State, edit tx: saved_state.Tx) {
    // A new table won't compile until it's listed here. Each has a rule.
    State {
      names,
      recent_commits: _,
      teams: _,
      invitation_codes: _,
      next_sprints: _,
      rankings: _,
      memberships: _,
      offers: _,
      specialties: _,
      items: _,
      revisions: _,
      commitments: _,
    } = after

    only_own_name = names.all_changes(before.names, (member_id, _, _) => member_id == tx.user_id)
    tx.guard_rule(
      "only staff can set someone else's name",
      only_own_name or tx.role >= Role.staff.rank(),
    )

    kept_teams = tx.keeps_rule(
      "only its product owner can change a team",
      team_rules.only_owner_changes_team(before, after, tx),
    )
    proved require kept_teams

    kept_memberships = tx.keeps_rule(
      "people join by invitation, and only the product owner can remove someone else",
      team_rules.only_self_joins(before, after, tx.user_id),
    )
    proved require kept_memberships

    kept_out = tx.keeps_rule(
      "the invitation link ends when anyone leaves or is removed",
      team_rules.going_ends_link(before, after),
    )
    proved require kept_out

    kept_closed = tx.keeps_rule(
      "nobody joins a team that has a disabled member",
      team_rules.none_join_beside_disabled(before, after, tx),
    )
    proved require kept_closed

    kept_owner =
      tx.keeps_rule("a team's product owner is a member", team_rules.owner_is_member(before, after))
    proved require kept_owner

    kept_successor = tx.keeps_rule(
      "nobody passes a team to someone who is disabled",
      team_rules.none_passed_to_disabled(before, after, tx),
    )
    proved require kept_successor

    kept_specialties = tx.keeps_rule(
      "members add specialties, and only the product owner can rename or remove one",
      team_rules.only_members_add_specialties(before, after, tx.user_id),
    )
    proved require kept_specialties

    kept_offers =
      tx.keeps_rule("nobody enters someone else's days", day_rules.only_own_days(before, after, tx))
    proved require kept_offers

    kept_items = tx.keeps_rule(
      "members propose and estimate, and only an item's author or the product owner does more",
      item_rules.only_members_change_items(before, after, tx.user_id),
    )
    proved require kept_items

    kept_holds = tx.keeps_rule(
      "only the product owner puts an item on hold or releases it",
      item_rules.only_owner_holds(before, after, tx.user_id),
    )
    proved require kept_holds

    kept_origins = tx.keeps_rule(
      "nothing changes where a listed item came back from",
      item_rules.items_keep_their_origins(before, after),
    )
    proved require kept_origins

    kept_rankings = tx.keeps_rule(
      "only the product owner can reorder the plan",
      item_rules.only_owner_ranks(before, after, tx.user_id),
    )
    proved require kept_rankings

    kept_commitments = tx.keeps_rule(
      "only the product owner can commit the plan, and it then never changes",
      commit_rules.only_owner_commits(before, after, tx.user_id),
    )
    proved require kept_commitments

    kept_copies = tx.keeps_rule(
      "a commit has the team's saved sprint, specialties, days, estimates and order",
      commit_rules.copies_the_rows(before, after),
    )
    proved require kept_copies

    // `commit` claims these two. The guards are for any other way of saving a commitment.
    tx.guard_rule(
      "the chosen items never need more days of a specialty than are available",
      commit_rules.commitments_fit(before, after),
    )

    tx.guard_rule(
      "a commit takes each item that still fits, and has the others' shortfalls",
      commit_rules.has_the_walks_verdicts(before, after),
    )

    kept_list = tx.keeps_rule(
      "a commit removes just the taken items, from the list and from its prerequisites",
      commit_rules.removes_just_what_is_taken(before, after),
    )
    proved require kept_list

    kept_clearing =
      tx.keeps_rule("a commit clears everyone's days", commit_rules.clears_the_days(before, after))
    proved require kept_clearing

    kept_numbers = tx.keeps_rule(
      "a commit opens the following sprint, and nothing else does",
      commit_rules.moves_on_one_sprint(before, after),
    )
    proved require kept_numbers

    kept_limit = tx.keeps_rule(
      "no account commits more than 20 plans in 24 hours",
      limit_rules.commits_are_within_limit(before, after, tx),
    )
    proved require kept_limit

    kept_counts = tx.keeps_rule(
      "only an account's own commit changes its count",
      limit_rules.only_commits_are_counted(before, after, tx.user_id),
    )
    proved require kept_counts

    kept_revisions = tx.keeps_rule(
      "a plan's revision never goes back",
      commit_rules.revisions_only_rise(before, after),
    )
    proved require kept_revisions

    days_fit = day_rules.days_fit_sprint(before, after)
    tx.guard_rule("nobody gives more days than the sprint has", days_fit)

    // That guard and those in `invariants` only look at what changed. These are about all the rows.
    if not tx.skips_proof {
      proved require if day_rules.every_offer_fits(before) {
        days_fit and day_rules.every_offer_fits(after)
      }

      proved require if references.are_sound(before) { references.are_sound(after) }
      proved require if prerequisite_rules.are_listed(before.items) {
        prerequisite_rules.are_listed(after.items)
      }

      proved require if prerequisite_rules.form_no_loop(before.items) {
        prerequisite_rules.form_no_loop(after.items)
      }
    }

    kept_dates = tx.keeps_rule(
      "days only count while the sprint has every date that they were given for",
      day_rules.days_keep_their_dates(before, after),
    )
    proved require kept_dates

    kept_days = tx.keeps_rule(
      "someone else's days only go with a cause",
      day_rules.days_only_go_with_cause(before, after, tx),
    )
    proved require kept_days
  }

  // These are true of all the rows, whichever release saved them, or the server doesn't start.
  fn invariants(before: State, after: State, edit checks: saved_state.Checks) {
    kept_needs = checks.keeps_rule(
      "an estimate only names specialties that the team has",
      references.needs_stay_listed(before, after),
    )
    proved require kept_needs

    kept_offers = checks.keeps_rule(
      "everyone's days are of a specialty that the team has",
      references.offers_stay_listed(before, after),
    )
    proved require kept_offers

    kept_givers = checks.keeps_rule(
      "only a team's members give it days",
      references.offers_keep_their_members(before, after),
    )
    proved require kept_givers

    kept_prerequisites = checks.keeps_rule(
      "prerequisites are items in the same team's list",
      prerequisite_rules.stay_listed(before, after),
    )
    proved require kept_prerequisites

    checks.guard_rule(
      "prerequisites never form a loop",
      prerequisite_rules.add_no_loop(before, after),
    )
  }
}

pub proof fn a_new_server_is_valid() {
  claim day_rules.every_offer_fits(State {}) and references.are_sound(State {})
  claim prerequisite_rules.are_listed(State {}.items)
    and prerequisite_rules.form_no_loop(State {}.items)
}

// The rules and the mutations both rely on these, so only their claims would notice a mistake.
pub fn State.is_member(self, team_id: Str, user_id: Str) -> Bool {
  claim result == (@memberships.row((team_id, user_id)) is not none)

  @memberships.has((team_id, user_id))
}

pub fn State.is_owner(self, team_id: Str, user_id: Str) -> Bool {
  claim result == (@teams.row(team_id) is some(team) and team.owner_id == user_id)

  @teams.get(team_id)?.owner_id == user_id
}

pub fn State.has_disabled_member(self, tx: saved_state.Tx, team_id: Str) -> Bool {
  claim result == any key: (Text, Text) {
    key.0 == team_id
      and @memberships.row(key) is not none
      and tx.members.get(key.1)?.disabled == true
  }

  @memberships.keys_in(:under(team_id)).any(key => tx.members.get(key.1)?.disabled == true)
}

pub spec fn State.differs_only_in_offers(self, other: State) -> Bool {
  identical(self, State { ..other, offers: @offers })
}

// Its product owner is its first member. This panics if the team exists, so it's no way into one.
pub fn State.add_team(edit self, team_id: Str, team: Team, now: Moment) {
  claim not (old @teams).has(team_id)

  @teams.insert(team_id, team)
  @memberships.insert((team_id, team.owner_id), Member { joined_at: now })
}

pub fn State.add_membership(edit self, invited: Invited, user_id: Str, now: Moment) {
  @memberships.insert((invited.team_id, user_id), Member { joined_at: now })
}

pub fn State.remove_membership(edit self, team_id: Str, user_id: Str) {
  @memberships.remove((team_id, user_id))
}

pub fn State.remove_team(edit self, team_id: Str) {
  @teams.remove(team_id)
  @invitation_codes.remove(team_id)
  @next_sprints.remove(team_id)
  @rankings.remove(team_id)
  @revisions.remove(team_id)
  _ = @memberships.remove_range(:under(team_id))
  _ = @offers.remove_range(:under(team_id))
  _ = @specialties.remove_range(:under(team_id))
  _ = @items.remove_range(:under(team_id))
  _ = @commitments.remove_range(:under(team_id))
}
