// Plays generated actions on the real server and on a plain model of NOTES.md, which shares no code
// with it. This covers what the proofs leave out, such as that a mutation saves what was asked for.
import calls { Seen }
import server/scenarios { kill, start }
import ../share/days { Days, EnteredDays }
import ../share/item { Title }
import ../share/outcome { Outcome, outcome_of }
import ./account { signed_in }
import ./crew { Crew, new_crew }
import ./history
import ./invitations
import ./items
import ./main { play }
import ./people
import ./planning
import ./roster

// With so few of each, items often compete for the same days.
type Person = ann | bo | cy

table Craft | title: Str {
  design    | "Design"
  qa        | "QA"
}

type HalfDays = Int where 0 <= it <= 6
type Position = Int where 0 <= it <= 4

type Action =
  | give(Person, Craft, HalfDays)
  | propose(HalfDays, HalfDays)
  | estimate(Position, HalfDays, HalfDays)
  | withdraw(Position)
  | move(Position, Position)
  | leave_and_rejoin
  | disable_and_enable
  | review
  | commit_reviewed
  | review_and_commit
  | crash

type Actions = List<Action> where it.size <= 20

data Work { title: Title, needs: [HalfDays; 2] }
data Row { title: Text, is_taken: Bool, short: List<Int> }
data Answer { rows: List<Row> = [], cutoff: Int = 0, ran_out: List<Text> = [] }

data Model {
  given: Map<Person, (Craft, HalfDays)> = Map(),
  ranked: List<Work> = [],
  committed: List<Answer> = [],
  reviewed_titles: List<Title> = [],
  is_edited_since_review: Bool = false,
}

fn Model.answer(self) -> Answer {
  var left = [0, 0], found = Answer {}
  for _, (craft, amount) in @given { left[Int(craft)] += amount }
  for at, work in @ranked {
    short = List.filled_by(2, i => max(0, work.needs[i] - left[i]))
    is_taken = work.needs != [0, 0] and short == [0, 0]
    for i, craft in Craft.all {
      if is_taken { left[i] -= work.needs[i] }
      if short[i] > 0 and not found.ran_out.has(craft.title) { found.ran_out.push(craft.title) }
    }

    if is_taken { found.cutoff = at + 1 }
    found.rows.push(Row { title: work.title, is_taken, short })
  }

  found
}

// Returns whether the commit is accepted.
fn Model.commit(edit self) -> Bool {
  agreed = @answer()
  is_stale = @is_edited_since_review or @reviewed_titles != @ranked.map(it => it.title)
  if is_stale or agreed.cutoff == 0 { return false }
  @ranked.retain(work => not agreed.rows.any(row => row.is_taken and row.title == work.title))
  @given.clear()
  @committed.push(agreed)
  @is_edited_since_review = true
  true
}

fn answer_in(shown: Outcome) -> Answer {
  ids = Craft.all.map(
    craft => shown.specialties.first_where(it => it.name == craft.title)?.id
      else panic("a team starts with it")
  )
  rows = shown.lines.map(line => Row {
    title: line.item.wording.title,
    is_taken: line.verdict is :taken,
    short: ids.map(id => if line.verdict is :skipped(short) {
      (short.get(id) else 0).units / 5
    } else {
      0
    }),
  })

  Answer { rows, cutoff: shown.lines_above_cutoff(), ran_out: shown.ran_out() }
}

fn in_days(amount: HalfDays) -> EnteredDays { Days.units(amount * 5) }

fn check_against_model(actions: [Action]) {
  play(() => {
    var crew = new_crew()
    var model = Model {}, committing = crew.committing()
    for step, action in actions {
      match action {
        :give(person, craft, amount) => {
          everyone = [copy crew.ann, copy crew.bo, copy crew.cy]
          crew.give(everyone[Int(person)], craft.title, in_days(amount))
          if model.given.get(person) != (craft, amount) { model.is_edited_since_review = true }
          model.given[person] = (craft, amount)
        }
        :propose(design, qa) => {
          title: Title = "Item {step}"
          crew.propose(title, [("Design", in_days(design)), ("QA", in_days(qa))])
          model.ranked.push(Work { title, needs: [design, qa] })
          model.is_edited_since_review = true
        }
        :estimate(at, design, qa) => if model.ranked.get(at) is some(work) {
          _ = crew.cy.send(crew.estimating(work.title, [
            ("Design", in_days(design)),
            ("QA", in_days(qa)),
          ]))
          if work.needs != [design, qa] { model.is_edited_since_review = true }
          model.ranked[at].needs = [design, qa]
        }
        :withdraw(at) => if at < model.ranked.size {
          crew.bo.send(
            Server.items.withdraw(crew.id, Seen.of(crew.item(model.ranked.remove(at).title)))
          )
          model.is_edited_since_review = true
        }
        :move(from, to) => if from < model.ranked.size {
          work = model.ranked.remove(from)
          before = model.ranked.get(to).map(next => crew.item(next.title).id)
          crew.ann.send(Server.planning.move(crew.id, crew.item(work.title).id, before))
          model.ranked.insert(min(to, model.ranked.size), work)
        }
        :leave_and_rejoin => {
          crew.cy.send(Server.roster.leave(crew.id))
          crew.ann.send(Server.invitations.make_link(crew.id))
          crew.cy.send(Server.invitations.accept(crew.id, crew.code()))
          if model.given.swap_remove(:cy) is not none { model.is_edited_since_review = true }
        }
        :disable_and_enable => {
          admin = signed_in("admin")
          for is_disabled in [true, false] {
            admin.send(Server.people.set_disabled(crew.id_of("Bo"), is_disabled))
          }

          crew.bo = signed_in("Bo")
          if model.given.swap_remove(:bo) is not none { model.is_edited_since_review = true }
        }
        :review | :commit_reviewed | :review_and_commit => {
          if action is not :commit_reviewed {
            committing = crew.committing()
            model.reviewed_titles = model.ranked.map(it => it.title)
            model.is_edited_since_review = false
          }

          if action is not :review {
            if model.commit() {
              crew.ann.send(committing)
            } else {
              expect crew.ann.send(committing) fails e
                and (e.code == "changed_elsewhere" or e.message.starts_with("No item fits"))
            }
          }
        }
        :crash => {
          kill()
          start([])
        }
      }

      expect answer_in(outcome_of(crew.plan())) == model.answer()
      expect crew.plan().sprint.number == model.committed.size + 1
    }

    saved =
      List.filled_by(model.committed.size, i => crew.bo.send(Server.history.one(crew.id, i + 1)))
    expect saved.map(it => answer_in(it.outcome)) == model.committed
  })
}

// The first and third items fit, and the second is short of both specialties.
const opening: List<Action> = [
  :give(:bo, :design, 5),
  :give(:cy, :qa, 4),
  :propose(3, 1),
  :propose(3, 4),
  :propose(0, 3),
  :review,
]

test "the server agrees with a plain model" (actions: Actions) with scenarios {
  set_time_limit(5m)
  check_against_model(opening + actions)
}

test "a change that's undone stops a commit, unless it was only a move" with scenarios {
  undone: List<Action> = each(
    [:propose(1, 1), :withdraw(3)],
    [:leave_and_rejoin, :give(:cy, :qa, 4)],
    [:disable_and_enable, :give(:bo, :design, 5)],
    [:give(:bo, :qa, 5), :crash, :give(:bo, :design, 5)],
    [:move(0, 2), :move(2, 0)],
  )
  check_against_model(opening + undone + [:commit_reviewed, :review_and_commit])
}

test "each move starts from the order that the last one left" with scenarios {
  check_against_model(
    opening + [:move(0, 2), :propose(1, 0), :move(3, 1), :review_and_commit, :move(1, 0)]
  )
}
