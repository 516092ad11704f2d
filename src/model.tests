// Plays generated actions on the real server and on a plain model of NOTES.md, which shares no code
// with it. This covers what the proofs leave out, such as that a mutation saves what was asked for.
import calls { ExportCall }
import server/scenarios { TestClient, kill, start }
import ../share/days { Days, EnteredDays }
import ../share/item { Title }
import ../share/outcome { Outcome, outcome_of }
import ./account { signed_in }
import ./crew { Crew, new_crew }
import ./history
import ./invitations
import ./main { play }
import ./people
import ./roster

// With so few of each, items often compete for the same days.
type Person = ann | bo | cy

table Craft | title: Str {
  design    | "Design"
  qa        | "QA"
}

type HalfDays = Int where 0 <= it <= 6
type Position = Int where 0 <= it <= 4
type SprintsBack = Int where 0 <= it <= 1

type Action =
  | give(Person, Craft, HalfDays)
  | propose(HalfDays, HalfDays)
  | estimate(Position, HalfDays, HalfDays)
  | reword(Position)
  | withdraw(Position)
  | move(Position, Position)
  | link(Position, Position)
  | unlink(Position, Position)
  | hold_or_release(Position)
  | propose_again(SprintsBack, Position)
  | leave_and_rejoin
  | disable_and_enable
  | review
  | commit_reviewed
  | review_and_commit
  | crash

type Actions = List<Action> where it.size <= 20

// ## The model

// An item that's proposed again has its old title, so `step` tells the two apart.
data Work {
  step: Int,
  title: Title,
  needs: [HalfDays; 2],
  after: List<Text> = [],
  is_held: Bool = false,
  back_from: (Int, Int)? = none,  // The sprint's number, and the `step` of the item that it took.
}

type Fate = on_hold | unestimated | waiting | taken | skipped
data Row { title: Text, fate: Fate, short: List<Int>, after: List<Text>, awaited: List<Text> }
data Answer { rows: List<Row> = [], cutoff: Int = 0, ran_out: List<Text> = [] }
data PastSprint { ranked: List<Work>, answer: Answer }

data Model {
  given: Map<Person, (Craft, HalfDays)> = Map(),
  ranked: List<Work> = [],
  committed: List<PastSprint> = [],
  reviewed_titles: List<Title> = [],
  is_edited_since_review: Bool = false,
}

table fate_of(is_held: Bool, is_estimated: Bool, is_ready: Bool, fits: Bool) -> Fate {
  true | _     | _     | _     => :on_hold
  _    | false | _     | _     => :unestimated
  _    | _     | false | _     => :waiting
  _    | _     | _     | true  => :taken
  _    | _     | _     | false => :skipped
}

fn Answer.takes(self, title: Str) -> Bool {
  @rows.any(row => row.fate is :taken and row.title == title)
}

fn Model.comes_after(self, title: Str, earlier: Str) -> Bool {
  @ranked.any(
    work => work.title == title and work.after.any(it => it == earlier or @comes_after(it, earlier))
  )
}

fn Model.answer(self) -> Answer {
  var left = [0, 0], found = Answer {}
  for _, (craft, amount) in @given { left[Int(craft)] += amount }
  for at, work in @ranked {
    short = List.filled_by(2, i => if work.is_held { 0 } else { max(0, work.needs[i] - left[i]) })
    after = @ranked.map(it => Text(it.title)).filter(title => work.after.has(title))
    missing = after.filter(title => not found.takes(title))
    fate = fate_of(work.is_held, work.needs != [0, 0], missing.is_empty(), short == [0, 0])
    is_taken = fate is :taken
    for i, craft in Craft.all {
      if is_taken { left[i] -= work.needs[i] }
      if short[i] > 0 and not found.ran_out.has(craft.title) { found.ran_out.push(craft.title) }
    }

    if is_taken { found.cutoff = at + 1 }
    awaited = if fate is :waiting { missing } else { [] }
    found.rows.push(Row { title: work.title, fate, short, after, awaited })
  }

  found
}

fn Model.give(edit self, person: Person, craft: Craft, amount: HalfDays) {
  if @given.get(person) != (craft, amount) { @is_edited_since_review = true }
  @given[person] = (craft, amount)
}

fn Model.clear_days_of(edit self, person: Person) {
  if @given.swap_remove(person) is not none { @is_edited_since_review = true }
}

fn Model.propose(edit self, work: Work) {
  @ranked.push(work)
  @is_edited_since_review = true
}

fn Model.estimate(edit self, at: Int, needs: [HalfDays; 2]) {
  if @ranked[at].needs != needs { @is_edited_since_review = true }
  @ranked[at].needs = needs
}

fn Model.reword(edit self, at: Int, title: Title) {
  was = replace(edit @ranked[at].title, title)
  for edit other in @ranked {
    other.after = other.after.map(it => if it == was { Text(title) } else { it })
  }

  @is_edited_since_review = true
}

// Returns the refusal, if there is one.
fn Model.withdraw(edit self, at: Int) -> Text? {
  if @ranked.first_where(it => it.after.has(@ranked[at].title)) is some(later) {
    return "“{later.title}” comes after this, so it has to stay."
  }

  @ranked.remove(at)
  @is_edited_since_review = true
  none
}

fn Model.move(edit self, from: Int, to: Int) {
  work = @ranked.remove(from)
  @ranked.insert(min(to, @ranked.size), work)
}

// Returns the refusal, if there is one.
fn Model.link(edit self, at: Int, earlier: Text) -> Text? {
  title = copy @ranked[at].title
  if title == earlier { return "An item can't come after itself." }
  if @comes_after(earlier, title) {
    return "“{earlier}” already comes after “{title}”, so that would make a loop."
  }

  if not @ranked[at].after.has(earlier) {
    @ranked[at].after.push(earlier)
    @is_edited_since_review = true
  }

  none
}

fn Model.unlink(edit self, at: Int, earlier: Str) {
  if @ranked[at].after.has(earlier) { @is_edited_since_review = true }
  @ranked[at].after.retain(title => title != earlier)
}

fn Model.hold_or_release(edit self, at: Int) {
  @ranked[at].is_held = not @ranked[at].is_held
  @is_edited_since_review = true
}

fn Model.review(edit self) {
  @reviewed_titles = @ranked.map(it => it.title)
  @is_edited_since_review = false
}

// Returns whether the commit is accepted.
fn Model.commit(edit self) -> Bool {
  agreed = @answer()
  is_stale = @is_edited_since_review or @reviewed_titles != @ranked.map(it => it.title)
  if is_stale or agreed.cutoff == 0 { return false }
  @committed.push(PastSprint { ranked: @ranked, answer: agreed })
  @ranked.retain(work => not agreed.takes(work.title))
  for edit work in @ranked { work.after.retain(title => not agreed.takes(title)) }
  @given.clear()
  @is_edited_since_review = true
  true
}

// Returns the refusal, if there is one.
fn Model.propose_again(edit self, number: Int, was: Work, step: Int) -> Text? {
  if not @committed[number - 1].answer.takes(was.title) {
    return "Sprint {number} didn't take that item, so it can't be proposed again."
  }

  if @ranked.any(it => it.title == was.title) { return "“{was.title}” is already in the list." }
  var earlier = List<Text>(), later = List<Text>()
  for other in @committed[number - 1].ranked {
    listed = @ranked.filter(it => it.step == other.step or it.back_from == (number, other.step))
    titles = listed.sorted_by(it => it.step).map(it => Text(it.title))
    if was.after.has(other.title) { earlier += titles }
    if other.after.has(was.title) { later += titles }
  }

  for title in earlier {
    if later.first_where(it => @comes_after(title, it)) is some(follower) {
      return "“{title}” already comes after “{follower}”, so that would make a loop."
    }
  }

  for edit work in @ranked {
    if later.has(work.title) { work.after.push(was.title) }
  }

  back_from = (number, was.step)
  @propose(Work { step, title: was.title, needs: was.needs, after: earlier, back_from })
  none
}

// ## Playing an action on both

fn answer_in(shown: Outcome) -> Answer {
  ids = Craft.all.map(
    craft => shown.specialties.first_where(it => it.name == craft.title)?.id
      else panic("a team starts with it")
  )
  titles = shown.lines.map(line => Text(line.item.wording.title))
  rows = List.filled_by(titles.size, at => {
    (fate, short) = match shown.lines[at].verdict {
      :on_hold => (Fate.on_hold, Map<Text, Days>())
      :unestimated => (:unestimated, Map())
      :waiting(shortfalls) => (Fate.waiting, shortfalls)
      :taken => (:taken, Map())
      :skipped(shortfalls) => (Fate.skipped, shortfalls)
    }

    Row {
      title: titles[at],
      fate,
      short: ids.map(id => (short.get(id) else 0).units / 5),
      after: shown.prerequisites_of(at).map(i => titles[i]),
      awaited: shown.awaited_by(at).map(i => titles[i]),
    }
  })

  Answer { rows, cutoff: shown.lines_above_cutoff(), ran_out: shown.ran_out() }
}

fn in_days(amount: HalfDays) -> EnteredDays { Days.units(amount * 5) }

fn amounts(design: HalfDays, qa: HalfDays) -> List<(Str, EnteredDays)> {
  [("Design", in_days(design)), ("QA", in_days(qa))]
}

// `committing` is the call that commits the plan as it was last reviewed.
data Trial { crew: Crew, committing: ExportCall<()>, model: Model = Model {} }

// An action that names a position which the list doesn't have does nothing.
fn Trial.apply(edit self, step: Int, action: Action) {
  match action {
    :give(person, craft, amount) => @give(person, craft, amount)
    :propose(design, qa) => @propose(step, design, qa)
    :estimate(at, design, qa) => @estimate(at, design, qa)
    :reword(at) => @reword(at, "Item {step}")
    :withdraw(at) => @withdraw(at)
    :move(from, to) => @move(from, to)
    :link(at, other) => @link(at, other)
    :unlink(at, other) => @unlink(at, other)
    :hold_or_release(at) => @hold_or_release(at)
    :propose_again(back, at) => @propose_again(step, @model.committed.size - back, at)
    :leave_and_rejoin => @leave_and_rejoin()
    :disable_and_enable => @disable_and_enable()
    :review => @review()
    :commit_reviewed => @commit()
    :review_and_commit => {
      @review()
      @commit()
    }
    :crash => {
      kill()
      start([])
    }
  }
}

fn Trial.title_at(self, at: Int) -> Title? { @model.ranked.get(at)?.title }

fn Trial.give(edit self, person: Person, craft: Craft, amount: HalfDays) {
  everyone = [copy @crew.ann, copy @crew.bo, copy @crew.cy]
  @crew.give(everyone[Int(person)], craft.title, in_days(amount))
  @model.give(person, craft, amount)
}

fn Trial.propose(edit self, step: Int, design: HalfDays, qa: HalfDays) {
  title: Title = "Item {step}"
  @crew.propose(title, amounts(design, qa))
  @model.propose(Work { step, title, needs: [design, qa] })
}

fn Trial.estimate(edit self, at: Int, design: HalfDays, qa: HalfDays) {
  title = @title_at(at) else return
  _ = @crew.cy.send(@crew.estimating(title, amounts(design, qa)))
  @model.estimate(at, [design, qa])
}

fn Trial.reword(edit self, at: Int, new_title: Title) {
  title = @title_at(at) else return
  _ = @crew.ann.send(@crew.rewording(title, new_title))
  @model.reword(at, new_title)
}

fn Trial.withdraw(edit self, at: Int) {
  title = @title_at(at) else return
  refusal = @model.withdraw(at)
  send_expecting(@crew.bo, @crew.withdrawing(title), refusal)
}

fn Trial.move(edit self, from: Int, to: Int) {
  title = @title_at(from) else return
  @model.move(from, to)
  @crew.ann.send(match @title_at(to + 1) {
    some(next) => @crew.moving_above(title, next)
    none => @crew.moving_to_end(title)
  })
}

fn Trial.link(edit self, at: Int, other: Int) {
  (some(title), some(earlier)) = (@title_at(at), @title_at(other)) else return
  refusal = @model.link(at, earlier)
  send_expecting(@crew.cy, @crew.linking(title, earlier), refusal)
}

fn Trial.unlink(edit self, at: Int, other: Int) {
  (some(title), some(earlier)) = (@title_at(at), @title_at(other)) else return
  @crew.cy.send(@crew.unlinking(title, earlier))
  @model.unlink(at, earlier)
}

fn Trial.hold_or_release(edit self, at: Int) {
  title = @title_at(at) else return
  is_held = @model.ranked[at].is_held
  @crew.ann.send(if is_held { @crew.releasing(title) } else { @crew.holding(title, "No budget") })
  @model.hold_or_release(at)
}

fn Trial.propose_again(edit self, step: Int, number: Int, at: Int) {
  was = @model.committed.get(number - 1)?.ranked.get(at) else return
  proposing = @crew.proposing_again(number, was.title)
  if @model.propose_again(number, was, step) is some(refusal) {
    expect @crew.bo.send(proposing) fails e and e.message == refusal
  } else {
    expect @crew.bo.send(proposing).is_empty()
  }
}

fn Trial.leave_and_rejoin(edit self) {
  @crew.cy.send(Server.roster.leave(@crew.id))
  @crew.ann.send(Server.invitations.make_link(@crew.id))
  @crew.cy.send(Server.invitations.accept(@crew.id, @crew.code()))
  @model.clear_days_of(:cy)
}

fn Trial.disable_and_enable(edit self) {
  admin = signed_in("admin")
  for is_disabled in [true, false] {
    admin.send(Server.people.set_disabled(@crew.id_of("Bo"), is_disabled))
  }

  @crew.bo = signed_in("Bo")
  @model.clear_days_of(:bo)
}

fn Trial.review(edit self) {
  @committing = @crew.committing()
  @model.review()
}

fn Trial.commit(edit self) {
  if @model.commit() {
    @crew.ann.send(@committing)
  } else {
    expect @crew.ann.send(@committing) fails e
      and (e.code == "changed_elsewhere" or e.message.starts_with("No item fits"))
  }
}

fn send_expecting(member: TestClient, call: ExportCall<()>, refusal: Text?) {
  if refusal is some(message) {
    expect member.send(call) fails e and e.message == message
  } else {
    member.send(call)
  }
}

// ## The tests

fn check_against_model(actions: [Action]) {
  play(() => {
    crew = new_crew()
    var trial = Trial { crew, committing: crew.committing() }
    for step, action in actions {
      trial.apply(step, action)
      expect answer_in(outcome_of(crew.plan())) == trial.model.answer()
      expect crew.plan().sprint.number == trial.model.committed.size + 1
    }

    for i, past in trial.model.committed {
      saved = trial.crew.bo.send(Server.history.one(crew.id, i + 1))
      expect answer_in(saved.outcome) == past.answer
    }
  })
}

// The first and third items fit, and the second is short of both specialties.
const opening: List<Action> = [
  :give(:bo, :design, 5),
  :give(:cy, :qa, 4),
  :propose(3, 1),
  :propose(3, 4),
  :propose(0, 3),
  :review,
]

test "the server agrees with a plain model" (actions: Actions) with scenarios {
  set_time_limit(5m)
  check_against_model(opening + actions)
}

// This adds two items. The fourth waits for the second, and the fifth for the first and the fourth.
const with_links: List<Action> = [
  :propose(1, 0), :propose(1, 1), :link(3, 1), :link(4, 3), :link(4, 0), :review,
]

test "the server agrees with the model on a list that has prerequisites" (actions: Actions)
    with scenarios {
  set_time_limit(5m)
  check_against_model(opening + with_links + actions)
}

// The commit takes the first and third items, and one that's left came after each.
const with_a_commit: List<Action> = [
  :link(1, 2), :link(2, 0), :review_and_commit, :give(:bo, :design, 6), :give(:cy, :qa, 6), :review,
]

test "the server agrees with the model once there's work to propose again" (actions: Actions)
    with scenarios {
  set_time_limit(5m)
  check_against_model(opening + with_links + with_a_commit + actions)
}

test "items come back in any order, from either of two sprints" with scenarios {
  first: List<Action> = [:propose_again(0, each(0, 2)), :propose_again(0, each(0, 1, 2))]
  second: List<Action> = [:propose_again(each(0, 1), each(0, 3)), :propose_again(1, 2)]
  check_against_model(opening + with_links + with_a_commit + first + [:review_and_commit] + second)
}

// The commit takes the first four items. The second and the third came after the first, and the
// fourth after both of those. The fifth is left, and came after the second.
const with_a_linked_commit: List<Action> = [
  :give(:bo, :design, 4),
  :propose(1, 0), :propose(1, 0), :propose(1, 0), :propose(1, 0), :propose(1, 0),
  :link(1, 0), :link(2, 0), :link(3, 1), :link(3, 2), :link(4, 1),
  :review_and_commit,
  :give(:bo, :design, 2),
]

type Returns = List<(Position, Action)> where it.size <= 10

test "the server agrees with the model as linked items come back, whatever happens in between" (
  returns: Returns,
) with scenarios {
  set_time_limit(5m)
  actions = returns.flat_map(((at, action)) => [Action.propose_again(0, at), action])
  check_against_model(with_a_linked_commit + actions)
}

test "linked items come back in any order, and again once they've been reworded" with scenarios {
  var left: List<Position> = [0, 1, 2, 3], actions = List<Action>()
  while not left.is_empty() {
    actions.push(:propose_again(0, left.remove(each(0..left.size))))
  }

  again: List<Action> = [:reword(1), :reword(2), :reword(3), :reword(4)]
  check_against_model(with_a_linked_commit + actions + again + actions)
}

test "a link between two items that are back may stop a third from coming back" with scenarios {
  actions: List<Action> = [
    :propose_again(0, 0), :propose_again(0, 3), :link(1, each(0, 2)), :propose_again(0, each(1, 2)),
  ]
  check_against_model(with_a_linked_commit + actions)
}

test "a change that's undone stops a commit, unless it was only a move" with scenarios {
  undone: List<Action> = each(
    [:propose(1, 1), :withdraw(3)],
    [:leave_and_rejoin, :give(:cy, :qa, 4)],
    [:disable_and_enable, :give(:bo, :design, 5)],
    [:give(:bo, :qa, 5), :crash, :give(:bo, :design, 5)],
    [:link(2, 0), :unlink(2, 0)],
    [:hold_or_release(1), :crash, :hold_or_release(1)],
    [:move(0, 2), :move(2, 0)],
  )
  check_against_model(opening + undone + [:commit_reviewed, :review_and_commit])
}

test "each move starts from the order that the last one left" with scenarios {
  check_against_model(
    opening + [:move(0, 2), :propose(1, 0), :move(3, 1), :review_and_commit, :move(1, 0)]
  )
}
