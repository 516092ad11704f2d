import ../share/days { Days, EnteredDays }
import ../share/item { HoldReason, Prerequisites }
import ../share/sprint { dates }
import ./state {
  Ranking, commit_by_hand, put_commitment, put_item, refusal_for, refusal_in, sample_item,
  sample_line, sample_outcome, sample_state, set_days, set_sprint_number, who_may,
}

// Design has Bo's 8 days and Cy's 1. The poster and the logo are ranked, and the others are new.
fn planned_state() -> State {
  var db = sample_state()
  set_days(edit db, "cy", 1)
  set_days(edit db, "ann", none)
  put_item(edit db, "poster", sample_item("bo", 2))
  put_item(edit db, "banner", sample_item("bo", 7))
  put_item(edit db, "icon", sample_item("bo", 0))
  db.rankings.put("t", Ranking { item_ids: ["poster", "withdrawn", "logo"] })
  db
}

fn true_outcome() -> Outcome {
  var agreed = sample_outcome(2, 3), short = Map<Text, Days>()
  agreed.contributions.push(Contribution {
    person_id: "cy",
    name: "Cy",
    specialty_id: "design",
    days: 1,
  })

  short["design"] = 3
  agreed.lines = [
    sample_line("poster", 2, :taken),
    sample_line("logo", 3, :taken),
    sample_line("banner", 7, :skipped(short)),
    sample_line("icon", 0, :unestimated),
  ]
  agreed
}

// Returns the rule that stops Ann from saving the true outcome with this slip in it.
fn saving(slip: fn(edit Outcome)) -> Text? {
  var agreed = true_outcome()
  slip(edit agreed)
  leaving(db => put_commitment(edit db, 2, agreed))
}

// The same, for a slip in the rows that a true commit leaves.
fn leaving(slip: fn(edit State)) -> Text? {
  refusal_in(planned_state(), "ann", db => {
    commit_by_hand(edit db, true_outcome())
    slip(edit db)
  })
}

const not_a_copy = "a commit has the team's saved sprint, specialties, days, estimates and order"

test "a true commit is accepted" {
  expect saving(_ => {}) is none
}

test "only the product owner can commit the plan, and it then never changes" {
  expect who_may(db => commit_by_hand(edit db, sample_outcome(2, 3))) == ["ann"]
  expect who_may(db => commit_by_hand(edit db, sample_outcome(1, 4))).is_empty()
  expect who_may(db => db.commitments.remove(("t", 1))).is_empty()

  // Other rules refuse that rewrite too, so this names the one that's meant to.
  expect refusal_for("ann", db => commit_by_hand(edit db, sample_outcome(1, 4)))
    == "only the product owner can commit the plan, and it then never changes"
}

test "a plan's revision never goes back" {
  var before = sample_state()
  before.revisions.put("t", 5)
  went_back = "a plan's revision never goes back"
  expect refusal_in(before, "ann", db => db.revisions.put("t", 6)) is none
  expect refusal_in(before, "ann", db => db.revisions.put("t", 4)) == went_back
  expect refusal_in(before, "ann", db => db.revisions.remove("t")) == went_back
}

test "a commit has the team's sprint and specialties" {
  expect saving(it => { it.sprint.number = 3 }) == not_a_copy
  expect saving(it => { it.sprint.goal = "Ship" }) == not_a_copy
  expect saving(it => { it.sprint.dates = dates("2027-03-08", "2027-03-26") }) == not_a_copy
  expect saving(it => _ = it.specialties.pop()) == not_a_copy
  expect saving(it => { it.specialties[1] = copy it.specialties[0] }) == not_a_copy
  expect saving(it => { it.specialties[0].name = "Server" }) == not_a_copy
  expect refusal_in(planned_state(), "ann", db => put_commitment(edit db, 3, true_outcome()))
    == not_a_copy
}

test "a commit has everyone's days once, as they gave them" {
  expect saving(it => { it.contributions[0].days = 9 }) == not_a_copy
  expect saving(it => { it.contributions[1].specialty_id = "backend" }) == not_a_copy
  expect saving(it => _ = it.contributions.pop()) == not_a_copy
  expect saving(it => it.contributions.push(copy it.contributions[0])) == not_a_copy
  expect saving(it => it.contributions.push(Contribution {
    ..it.contributions[0],
    person_id: "ann",
  })) == not_a_copy
}

test "a commit has every item once, with its saved estimate and rank" {
  expect saving(it => { it.lines[0].item.estimate["design"] = 1 }) == not_a_copy
  expect saving(it => { it.lines[0].item.wording.notes = "In blue" }) == not_a_copy
  expect saving(it => { it.lines[3].item.hold = "No budget" }) == not_a_copy
  expect saving(it => { it.lines[3].item.prerequisites = ["logo"] }) == not_a_copy
  expect saving(it => _ = it.lines.pop()) == not_a_copy
  expect saving(it => it.lines.push(copy it.lines[3])) == not_a_copy
  expect saving(it => { it.lines[3].item.id = "unknown" }) == not_a_copy

  // That's two ranked items, a ranked one and a new one, and two new ones.
  for at in 0..3 { expect saving(it => it.lines.swap(at, at + 1)) == not_a_copy }
}

fn committing_to(design_days: EnteredDays) -> Text? {
  var before = sample_state()
  put_item(edit before, "logo", sample_item("bo", design_days))
  refusal_in(before, "ann", db => commit_by_hand(edit db, sample_outcome(2, design_days)))
}

test "the chosen items never need more days of a specialty than are available" {
  expect committing_to(8) is none
  expect committing_to(8.1)
    == "the chosen items never need more days of a specialty than are available"
}

test "a commit takes each item that still fits, and has the others' shortfalls" {
  not_the_walk = "a commit takes each item that still fits, and has the others' shortfalls"
  expect saving(it => { it.lines[1].verdict = copy it.lines[2].verdict }) == not_the_walk
  expect saving(it => { it.lines[2].verdict = :skipped(Map()) }) == not_the_walk
  expect saving(it => { it.lines[3].verdict = :taken }) == not_the_walk
}

const wrong_list = "a commit removes just the taken items, from the list and from its prerequisites"

test "a commit removes just the taken items, and leaves the others as they were" {
  expect leaving(db => put_item(edit db, "logo", sample_item("bo"))) == wrong_list
  expect leaving(db => db.items.remove(("t", "banner"))) == wrong_list
  expect leaving(db => db.items.remove(("t", "icon"))) == wrong_list
  expect leaving(db => put_item(edit db, "banner", sample_item("bo", 0))) == wrong_list
  expect leaving(db => put_item(edit db, "flyer", sample_item("ann"))) == wrong_list
  expect leaving(db => db.rankings.remove("t")) == wrong_list
}

// Before the commit, the icon is on hold, and comes after the poster and the banner.
fn leaving_icon_with(prerequisites: Prerequisites, hold: HoldReason?) -> Text? {
  var before = planned_state(), agreed = true_outcome()
  icon = SavedItem {
    ..sample_item("bo", 0),
    prerequisites: ["poster", "banner"],
    hold: "No budget",
  }

  put_item(edit before, "icon", icon)
  agreed.lines[3] = Line {
    item: Item { ..agreed.lines[3].item, prerequisites: icon.prerequisites, hold: icon.hold },
    verdict: :on_hold,
  }

  refusal_in(before, "ann", db => {
    commit_by_hand(edit db, agreed)
    put_item(edit db, "icon", SavedItem { ..icon, prerequisites, hold })
  })
}

test "an item that a commit leaves keeps its hold, and just the prerequisites that weren't taken" {
  expect leaving_icon_with(["banner"], "No budget") is none
  expect leaving_icon_with(["banner"], none) == wrong_list
  expect leaving_icon_with([], "No budget") == wrong_list
  expect leaving_icon_with(["poster", "banner"], "No budget") == wrong_list
}

test "a commit clears everyone's days" {
  expect leaving(db => set_days(edit db, "cy", 1)) == "a commit clears everyone's days"
}

test "a commit opens the following sprint, and nothing else does" {
  wrong_sprint = "a commit opens the following sprint, and nothing else does"
  for number in [2, 4] {
    expect leaving(db => set_sprint_number(edit db, number)) == wrong_sprint
  }

  for number in [1, 3] {
    expect refusal_in(planned_state(), "ann", db => set_sprint_number(edit db, number))
      == wrong_sprint
  }
}
