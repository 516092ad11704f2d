// A team for scenes to start from, the calls that it makes, and ways to read its plan's screen.
import calls { Edit, ExportCall, Seen }
import test_tabs { BrowserTab, css }
import server/scenarios { TestClient }
import ../share/days { EnteredDays }
import ../share/item { HoldReason, Item, Need, Title, Wording, needs_of }
import ../share/outcome { Outcome }
import ../share/plan { Plan }
import ../share/specialty { Specialty, SpecialtyName }
import ../share/sprint { Sprint, dates }
import ./account { joined }
import ./availability { Entry }
import ./commitments
import ./history
import ./holds
import ./invitations
import ./items
import ./planning
import ./prerequisites
import ./roster
import ./specialties
import ./sprints
import ./teams
import ./unfinished

// Ann is the product owner.
pub data Crew { id: Text, ann: TestClient, bo: TestClient, cy: TestClient }

pub fn new_crew() -> Crew {
  ann = joined("Ann")
  id = ann.send(Server.teams.start("Checkout"))
  crew = Crew { id, ann, bo: joined("Bo"), cy: joined("Cy") }
  crew.invite_both()
  crew
}

// The same three people, in another team of Ann's.
pub fn Crew.with_new_team(self, name: teams.TeamName) -> Crew {
  other = Crew { ..self, id: @ann.send(Server.teams.start(name)) }
  other.invite_both()
  other
}

fn Crew.invite_both(self) {
  @ann.send(Server.invitations.make_link(@id))
  @bo.send(Server.invitations.accept(@id, @code()))
  @cy.send(Server.invitations.accept(@id, @code()))
}

pub fn Crew.code(self) -> Text {
  @ann.send(Server.invitations.current_code(@id)) else panic("the team has no link")
}

pub fn Crew.names(self) -> List<Text> { @ann.send(Server.roster.list(@id)).map(it => it.name) }

pub fn Crew.id_of(self, name: Str) -> Text {
  everyone = @ann.send(Server.roster.list(@id))
  everyone.first_where(it => it.name == name)?.id else panic("they aren't in the team")
}

pub fn Crew.specialty(self, name: Str) -> Specialty {
  all = @ann.send(Server.specialties.list(@id))
  all.first_where(it => it.name == name) else panic("the team has no such specialty")
}

pub fn Crew.removing_specialty(self, name: Str) -> ExportCall<()> {
  Server.specialties.remove(@id, Seen.of(@specialty(name)))
}

pub fn Crew.plan(self) -> Plan { @ann.send(Server.planning.current(@id)) }

pub fn Crew.rescheduling(self, starts: Str, ends: Str) -> ExportCall<Sprint> {
  was = @plan().sprint
  Server.sprints.reschedule(@id, Edit.of(was, Sprint { ..was, dates: dates(starts, ends) }))
}

pub fn Crew.give(self, member: TestClient, specialty_name: Str, given: EnteredDays) {
  was = member.send(Server.availability.mine(@id))
  change = Edit.of(was, Entry { specialty_id: @specialty(specialty_name).id, days: given })
  _ = member.send(Server.availability.enter(@id, Seen.of(@plan().sprint.dates), change))
}

// Takes an estimate such as [("Backend", 3), ("QA", 1)].
pub fn Crew.needs(self, amounts: [(Str, EnteredDays)]) -> List<Need> {
  amounts.map(((name, amount)) => Need { specialty_id: @specialty(name).id, days: amount })
}

// Bo is the author.
pub fn Crew.propose(self, title: Title, amounts: [(Str, EnteredDays)]) {
  @bo.send(Server.items.propose(@id, Wording { title }, @needs(amounts)))
}

pub fn Crew.item(self, title: Str) -> Item {
  @plan().items.first_where(it => it.wording.title == title) else panic("there's no such item")
}

pub fn Crew.titles(self) -> List<Text> { @plan().items.map(it => Text(it.wording.title)) }

pub fn Crew.estimating(self, title: Str, amounts: [(Str, EnteredDays)]) -> ExportCall<List<Need>> {
  found = @item(title)
  was = needs_of(found.estimate, @plan().specialties)
  Server.items.set_estimate(@id, found.id, Edit.of(was, @needs(amounts)))
}

pub fn Crew.moving_above(self, title: Str, other: Str) -> ExportCall<()> {
  Server.planning.move(@id, @item(title).id, @item(other).id)
}

pub fn Crew.moving_to_end(self, title: Str) -> ExportCall<()> {
  Server.planning.move(@id, @item(title).id, none)
}

// The call that makes the first item come after the second.
pub fn Crew.linking(self, title: Str, earlier: Str) -> ExportCall<()> {
  Server.prerequisites.add(@id, @item(title).id, @item(earlier).id)
}

pub fn Crew.unlinking(self, title: Str, earlier: Str) -> ExportCall<()> {
  Server.prerequisites.remove(@id, @item(title).id, @item(earlier).id)
}

// The titles of an item's prerequisites, in rank order.
pub fn Crew.prerequisites_of(self, title: Str) -> List<Text> {
  ids = @item(title).prerequisites
  found = @plan().items.filter(it => ids.has(it.id)).map(it => Text(it.wording.title))
  expect found.size == ids.size
  found
}

pub fn Crew.holding(self, title: Str, reason: HoldReason) -> ExportCall<()> {
  Server.holds.hold(@id, @item(title).id, reason)
}

pub fn Crew.releasing(self, title: Str) -> ExportCall<()> {
  found = @item(title)
  Server.holds.release(@id, found.id, Seen.of(found.hold))
}

pub fn Crew.rewording(self, title: Str, new_title: Title) -> ExportCall<Wording> {
  found = @item(title)
  Server.items.reword(@id, found.id, Edit.of(found.wording, Wording { title: new_title }))
}

pub fn Crew.withdrawing(self, title: Str) -> ExportCall<()> {
  Server.items.withdraw(@id, Seen.of(@item(title)))
}

// The call that commits the plan as it is now.
pub fn Crew.committing(self) -> ExportCall<()> { Server.commitments.commit(@id, Seen.of(@plan())) }

pub fn Crew.committed(self, number: Int) -> Outcome {
  @ann.send(Server.history.one(@id, number)).outcome
}

// The title is the one that the item had in that sprint.
pub fn Crew.proposing_again(self, number: Int, title: Str) -> ExportCall<List<SpecialtyName>> {
  id = @committed(number).lines.first_where(it => it.item.wording.title == title)?.item.id
    else panic("the sprint had no such item")
  Server.unfinished.propose_again(@id, number, id)
}

// Makes the smallest plan that can be committed, and returns the call that commits it.
pub fn Crew.committing_a_fix(self) -> ExportCall<()> {
  @give(@bo, "QA", 1)
  @propose("Fix", [("QA", 1)])
  @committing()
}

// A plan that has one of each kind of line. Design has 4 days, and Backend has 10 from two people.
//
//     Refunds     taken, which leaves Design 3 and Backend 4
//     Gift cards  skipped, since Backend is 1.5 short
//     Receipts    taken, which leaves Design 1 and Backend 0
//     Wallet      skipped, since Design is 1 short and Backend 2
//     Dark mode   not estimated
pub fn planning_crew() -> Crew {
  crew = new_crew()
  crew.give(crew.ann, "Design", 4)
  crew.give(crew.bo, "Backend", 7.5)
  crew.give(crew.cy, "Backend", 2.5)
  crew.propose("Refunds", [("Design", 1), ("Backend", 6)])
  crew.propose("Gift cards", [("Design", 3), ("Backend", 5.5)])
  crew.propose("Receipts", [("Design", 2), ("Backend", 4)])
  crew.propose("Wallet", [("Design", 2), ("Backend", 2)])
  crew.propose("Dark mode", [])
  crew
}

// A plan in which work has to wait. Backend has 8 days, and Frontend 6.
//
//     Refund API   taken, which leaves Backend 3
//     Ledger       skipped, since Backend is 1 short
//     Gift screen  waiting for Ledger
//     Dark mode    taken, which leaves Frontend 3
//     Gift email   waiting for Gift screen
pub fn gift_crew() -> Crew {
  crew = new_crew()
  crew.give(crew.bo, "Backend", 8)
  crew.give(crew.cy, "Frontend", 6)
  crew.propose("Refund API", [("Backend", 5)])
  crew.propose("Ledger", [("Backend", 4)])
  crew.propose("Gift screen", [("Frontend", 4)])
  crew.propose("Dark mode", [("Frontend", 3)])
  crew.propose("Gift email", [("Frontend", 1)])
  crew.bo.send(crew.linking("Gift screen", "Ledger"))
  crew.bo.send(crew.linking("Gift email", "Gift screen"))
  crew
}

// ## Reading the screen

pub const cut = "The sprint ends here"

// Each title on the screen, with `cut` where the cutoff is drawn.
pub fn ranking_in(tab: BrowserTab) -> List<Text> { tab.texts(css(".line h3, .cutoff strong")) }

pub fn verdicts_in(tab: BrowserTab) -> List<Text> { tab.texts(css(".verdict > *")) }

pub fn cutoff_in(tab: BrowserTab) -> List<Text> { tab.texts(css(".cutoff span")) }

const drawn_parts =
  ".rank, .line h3, .needs > *, .prerequisite, .hold, .verdict > *, .line button, .cutoff > *"

// No part of the ranked list sticks out of it, or overlaps another.
pub fn expect_parts_have_room(tab: BrowserTab) {
  (list, parts) = (tab.bounding_box(css(".plan-list")), tab.bounding_boxes(css(drawn_parts)))
  for i, part in parts {
    expect list.x <= part.x and part.x + part.width <= list.x + list.width
    expect not parts[..i].any(it => it.overlaps(part))
  }
}
