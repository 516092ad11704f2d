// Proves that someone who isn't in a team gets one fixed refusal, whatever they ask and whatever is
// saved, and whichever role they have on the site. Nothing calls this code. Add each new export
// that's about a team. `make_link`, `disabled_names` and `may_take_over` use ports, so they're in
// access.tests.
import calls { CallError, Edit, Seen }
import error
import server/backend { Tx, User }
import ../share/item { HoldReason, Item, Need, Wording }
import ../share/plan { Plan }
import ../share/specialty { Specialty, SpecialtyName }
import ../share/sprint { Dates, Sprint }
import ./availability
import ./commitments
import ./history
import ./holds
import ./invitations
import ./items
import ./planning
import ./prerequisites
import ./roster
import ./specialties
import ./sprints
import ./state { State, TeamName, inside }
import ./teams
import ./unfinished

const not_in_team = "You aren't in that team, or it no longer exists."
const no_such_link = "That invitation no longer works. Ask the product owner for a new link."

// The arguments that a caller chooses, apart from the team's id.
pub data Asked {
  text: Text,
  other_id: Text,
  number: Int,
  before: Text?,
  wording: Wording,
  needs: List<Need>,
  reason: HoldReason,
  specialty_name: SpecialtyName,
  seen_dates: Seen<Dates>,
  seen_hold: Seen<HoldReason?>,
  seen_item: Seen<Item>,
  seen_plan: Seen<Plan>,
  seen_specialty: Seen<Specialty>,
  new_entry: Edit<availability.Entry>,
  new_needs: Edit<List<Need>>,
  new_specialty_name: Edit<SpecialtyName>,
  new_sprint: Edit<Sprint>,
  new_team_name: Edit<TeamName>,
  new_wording: Edit<Wording>,
}

pub fn outsiders_read_nothing(user: User, db: State, team_id: Text, asked: Asked) -> Bool
    fails nothing {
  claim result

  if db.memberships.has((team_id, user.id)) { return true }
  is_refused(() => _ = availability.mine(user, db, team_id))
    and is_refused(() => _ = history.list(user, db, team_id))
    and is_refused(() => _ = history.one(user, db, team_id, asked.number))
    and is_refused(() => _ = invitations.current_code(user, db, team_id))
    and is_refused(() => _ = items.changeable_ids(user, db, team_id))
    and is_refused(() => _ = planning.current(user, db, team_id))
    and is_refused(() => _ = roster.list(user, db, team_id))
    and is_refused(() => _ = specialties.list(user, db, team_id))
    and is_refused(() => _ = teams.summary(user, db, team_id))
}

pub fn outsiders_change_nothing(
  user: User,
  edit db: State,
  edit tx: Tx,
  team_id: Text,
  asked: Asked,
) -> Bool fails nothing {
  claim result

  if db.memberships.has((team_id, user.id)) { return true }
  id = asked.text
  is_refused(
    () => _ = availability.enter(user, edit db, team_id, asked.seen_dates, asked.new_entry)
  )
    and is_refused(() => commitments.commit(user, edit db, edit tx, team_id, asked.seen_plan))
    and is_refused(() => holds.hold(user, edit db, team_id, id, asked.reason))
    and is_refused(() => holds.release(user, edit db, team_id, id, asked.seen_hold))
    and is_refused(() => invitations.end_link(user, edit db, team_id))
    and is_refused(() => items.propose(user, edit db, edit tx, team_id, asked.wording, asked.needs))
    and is_refused(() => _ = items.reword(user, edit db, team_id, id, asked.new_wording))
    and is_refused(() => _ = items.set_estimate(user, edit db, team_id, id, asked.new_needs))
    and is_refused(() => items.withdraw(user, edit db, team_id, asked.seen_item))
    and is_refused(() => planning.move(user, edit db, team_id, id, asked.before))
    and is_refused(() => prerequisites.add(user, edit db, team_id, id, asked.other_id))
    and is_refused(() => prerequisites.remove(user, edit db, team_id, id, asked.other_id))
    and is_refused(() => roster.hand_over(user, edit db, edit tx, team_id, id))
    and is_refused(() => roster.leave(user, edit db, team_id))
    and is_refused(() => roster.remove(user, edit db, team_id, id))
    and is_refused(() => roster.take_over(user, edit db, edit tx, team_id))
    and is_refused(() => specialties.add(user, edit db, edit tx, team_id, asked.specialty_name))
    and is_refused(() => specialties.remove(user, edit db, team_id, asked.seen_specialty))
    and is_refused(
      () => _ = specialties.rename(user, edit db, team_id, id, asked.new_specialty_name)
    )
    and is_refused(() => _ = sprints.reschedule(user, edit db, edit tx, team_id, asked.new_sprint))
    and is_refused(() => teams.delete(user, edit db, team_id, asked.text))
    and is_refused(() => _ = teams.rename(user, edit db, team_id, asked.new_team_name))
    and is_refused(
      () => _ = unfinished.propose_again(user, edit db, edit tx, team_id, asked.number, id)
    )
}

pub fn wrong_links_are_refused(
  user: User,
  edit db: State,
  edit tx: Tx,
  team_id: Text,
  code: Text,
) -> Bool fails nothing {
  claim result or inside((old db).invitation_codes.row(team_id)) == code

  is_refused(() => _ = invitations.team_name(user, db, team_id, code), no_such_link)
    and is_refused(() => invitations.accept(user, edit db, edit tx, team_id, code), no_such_link)
}

fn is_refused(call: fn() fails CallError | error.Error, message: Str = not_in_team) -> Bool {
  call() catch failure {
    return failure is CallError(refusal) and refusal == calls.not_found(message)
  }

  false
}
