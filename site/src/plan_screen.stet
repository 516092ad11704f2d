// The plan for the next sprint, which is where a team does most of its work.
import icons { Icon }
import locale
import ../../share/outcome { outcome_of }
import ../../share/plan { Plan }
import ../../share/ranking
import ../../src/availability
import ../../src/items
import ../../src/planning
import ../../src/roster
import ../../src/teams
import ./capacity { Capacity }
import ./commit_dialog { CommitDialog }
import ./my_days { MyDays }
import ./ranked_list { RankedList }
import ./sprint_dialog { SprintDialog }
import ./sprint_heading { SprintHeading }
import ./team_layout { TeamLayout }
import ./what_if { WhatIfDialog }

type OpenDialog = sprint | what_if | commit

view PlanScreen(team_id: Text) at "/teams/{team_id}" in TeamLayout {
  live team = await Server.teams.summary(team_id)
  live plan = await Server.planning.current(team_id)
  live my_entry = await Server.availability.mine(team_id)
  live changeable_ids = await Server.items.changeable_ids(team_id)
  live people = await Server.roster.list(team_id)
  live awaited = @people.filter(it => it.is_awaited).map(it => it.name)
  live shown = outcome_of(with_pending_moves(@plan))
  var open: OpenDialog? = none

  <title>"Sprint {@plan.sprint.number} · {@team.name}"</title>
  <header>
    <SprintHeading sprint={@plan.sprint}/>
    if @team.is_owner {
      <button class="ghost" on.click={@open = :sprint}>
        <Icon name={icons.calendar}/>
        "Edit sprint"
      </button>
      <button
        class="primary"
        disabled={@shown.taken_count() == 0 or not Server.planning.move.pending.is_empty()}
        on.click={@open = :commit}
      >
        <Icon name={icons.lock}/>
        "Commit plan"
      </button>
    }
  </header>
  if @team.member_count == 1 {
    <p class="alert primary alone">
      <span>
        "You're the only one here so far. "
        <a href="/teams/{team_id}/team">"Invite your team, and check its specialties"</a> "."
      </span>
    </p>
  }
  <div class="plan">
    <RankedList
      team_id={team_id}
      shown={@shown}
      changeable_ids={@changeable_ids}
      is_owner={@team.is_owner}
    />
    <aside class="stack">
      <Capacity shown={@shown}>
        if not @awaited.is_empty() {
          <p class="alert warning">"Waiting for days from {locale.list(@awaited)}."</p>
        }
        <button on.click={@open = :what_if}>
          <Icon name={icons.sliders_horizontal}/>"What if?"
        </button>
      </Capacity>
      <MyDays
        team_id={team_id}
        saved={@my_entry}
        dates={@plan.sprint.dates}
        specialties={@plan.specialties}
        is_awaited={@people.any(it => it.is_me and it.is_awaited)}
      />
    </aside>
  </div>
  match @open {
    some(:sprint) => <SprintDialog team_id={team_id} sprint={@plan.sprint} on.close={@open = none}/>
    some(:what_if) => <WhatIfDialog current={@plan} on.close={@open = none}/>
    some(:commit) => <CommitDialog
      team_id={team_id}
      current={@plan}
      awaited={@awaited}
      on.close={@open = none}
    />
    none => {}
  }
}

// A move shows at once, with its effect on the cutoff, and goes back if it isn't saved.
fn with_pending_moves(saved: Plan) -> Plan {
  var order = saved.items.map(it => it.id)
  for call in Server.planning.move.pending {
    order = ranking.moved(order, call.args.id, call.args.before) else order
  }

  Plan { ..saved, items: saved.items.sorted_by(it => order.find(it.id) else order.size) }
}
