// These helpers are for breaking each rule on purpose. The mutations never do, so nothing else
// would notice if a rule were weakened or removed.
import ../share/cutoff { Line, Verdict }
import ../share/item { Item }
import ../share/plan { Contribution }
import ../share/specialty { Specialty }
import ../share/sprint { Sprint, dates }

// Ann is the product owner of the team "t", and Bo and Cy are its other members.
pub fn sample_state() -> State {
  var sample = State {}
  sample.teams.insert("t", Team { name: "Checkout", owner_id: "ann" })
  for id in ["ann", "bo", "cy"] { add_member(edit sample, "t", id) }
  sample.invitation_codes.insert("t", Private("t", Text("a-code")))
  sample.teams.insert("closed", Team { name: "Search", owner_id: "di" })
  sample.specialties.insert(("t", "design"), "Design")
  sample.specialties.insert(("t", "backend"), "Backend")
  fortnight = dates("2027-03-08", "2027-03-19")
  sample.next_sprints.insert("t", NextSprint { number: 2, dates: fortnight })
  sample.offers.insert(("t", "bo"), Offer { specialty_id: "design", days: 8 })
  put_item(edit sample, "logo", sample_item("bo"))
  put_commitment(edit sample, 1, sample_outcome(1, 3))
  sample
}

pub fn sample_item(author_id: Str, design_days: EnteredDays = 3) -> SavedItem {
  var estimate = Map<Text, EnteredDays>()
  estimate["design"] = design_days
  SavedItem { wording: Wording { title: "Logo" }, author_id, estimate }
}

pub fn put_item(edit db: State, id: Str, saved: SavedItem) {
  db.items.put(("t", id), Private("t", saved))
}

// Makes all the edits of Ann's commit of this outcome, without any of the mutation's checks.
pub fn commit_by_hand(edit db: State, agreed: Outcome) {
  put_commitment(edit db, agreed.sprint.number, agreed)
  for line in agreed.lines {
    if line.verdict is :taken { db.items.remove(("t", line.item.id)) }
  }

  for one in agreed.contributions { set_days(edit db, one.person_id, none) }
  set_sprint_number(edit db, agreed.sprint.number + 1)
  set_commit_times(edit db, "ann", [Moment.epoch()])
}

pub fn set_commit_times(edit db: State, user_id: Str, times: List<Moment>) {
  db.recent_commits.put(user_id, RecentCommits { times })
}

pub fn set_days(edit db: State, member_id: Str, given: EnteredDays?) {
  db.offers.put(("t", member_id), Offer { specialty_id: "design", days: given })
}

pub fn set_sprint_number(edit db: State, number: Int) {
  _ = db.next_sprints.update("t", next => { next.number = number })
}

// This takes the sample's item. Design has 8 days.
pub fn sample_outcome(number: Int, design_days: EnteredDays) -> Outcome {
  Outcome {
    sprint: Sprint { number, goal: "", dates: dates("2027-03-08", "2027-03-19") },
    specialties: [
      Specialty { id: "backend", name: "Backend" },
      Specialty { id: "design", name: "Design" },
    ],
    contributions: [Contribution { person_id: "bo", name: "Bo", specialty_id: "design", days: 8 }],
    lines: [sample_line("logo", design_days, :taken)],
  }
}

pub fn sample_line(id: Str, design_days: EnteredDays, verdict: Verdict) -> Line {
  SavedItem { wording, estimate, .. } = sample_item("bo", design_days)
  Line { item: Item { id, wording, author: "Bo", estimate }, verdict }
}

pub fn put_commitment(edit db: State, number: Int, chosen: Outcome) {
  saved = Commitment { outcome: chosen, committed_by: "Ann", committed_at: Moment.epoch() }
  db.commitments.put(("t", number), Private("t", saved))
}

pub fn add_member(edit db: State, team_id: Str, user_id: Str) {
  db.memberships.put((team_id, user_id), Member { joined_at: Moment.epoch() })
}

// Gives Di an account, adds her to the team, and returns her id. The sample's people have none, so
// only she can be disabled.
pub fn add_di(edit db: State, edit tx: saved_state.Tx, is_disabled: Bool) -> Text {
  di = members.add_account(edit tx, "di", members.no_password(), database)
  if is_disabled {
    members.disable(edit tx, di.id, members.allowed_by_app(), database)
  }

  add_member(edit db, "t", di.id)
  di.id
}

pub fn shut_out(edit db: State, member_id: Str) {
  db.memberships.remove(("t", member_id))
  db.invitation_codes.remove("t")
}

// Returns whether the rules let `user_id` make this edit to the sample.
pub fn is_allowed(user_id: Str, role: Int = 0, make_edit: fn(edit State)) -> Bool {
  var tx = saved_state.fake_tx(user_id, Moment.epoch(), role)
  first_broken_rule(sample_state(), edit tx, db => make_edit(edit db)) is none
}

pub fn first_broken_rule(
  before: State,
  edit tx: saved_state.Tx,
  make_edit: fn(edit State),
) -> Text? {
  var after = copy before
  make_edit(edit after)
  saved_state.run_rules(before, after, edit tx)
  tx.broken_rule.map(rule => "{rule.text()}")
}

// Returns the name of the first rule that stops `user_id` from making this edit to the sample.
pub fn refusal_for(user_id: Str, make_edit: fn(edit State)) -> Text? {
  refusal_in(sample_state(), user_id, db => make_edit(edit db))
}

pub fn refusal_in(before: State, user_id: Str, make_edit: fn(edit State)) -> Text? {
  var tx = saved_state.fake_tx(user_id, Moment.epoch())
  first_broken_rule(before, edit tx, db => make_edit(edit db))
}

// Returns who may make this edit, of the three members and Mal, who is a stranger.
pub fn who_may(make_edit: fn(edit State)) -> List<Text> {
  everyone: List<Text> = ["ann", "bo", "cy", "mal"]
  everyone.filter(id => is_allowed(id, db => make_edit(edit db)))
}

test "only staff can set someone else's name" {
  expect who_may(db => db.names.put("bo", "Bo")) == ["bo"]
  expect is_allowed("cy", Role.staff.rank(), db => db.names.put("bo", "Bo"))
}

test "only the product owner can delete a team, and that leaves none of its rows" {
  expect who_may(db => db.remove_team("t")) == ["ann"]
  var db = sample_state()
  db.rankings.put("t", Ranking { item_ids: ["logo"] })
  db.revisions.put("t", 1)
  db.remove_team("t")
  expect db.teams.all().keys() == ["closed"]
  expect db.invitation_codes.size()
      + db.next_sprints.size()
      + db.rankings.size()
      + db.revisions.size()
    == 0
  expect db.memberships.size() + db.offers.size() + db.specialties.size() == 0
  expect db.items.size() + db.commitments.size() == 0
}
