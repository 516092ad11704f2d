// One committed plan, as it was when it was committed.
import icons { Icon }
import locale
import widgets/toasts
import ../../share/item { Wording }
import ../../src/history
import ../../src/items
import ../../src/planning
import ./capacity { Capacity }
import ./plan_line { PlanLine, rows_of }
import ./sprint_heading { SprintHeading }
import ./team_layout { TeamLayout }

view CommittedScreen(
  team_id: Text,
  number: Int,
) at "/teams/{team_id}/sprints/{number}" in TeamLayout {
  live committed = await Server.history.one(team_id, number)
  live next_plan = await Server.planning.current(team_id)
  live agreed = @committed.outcome
  live listed_titles = @next_plan.items.map(it => it.wording.title)

  <title>"Sprint {number}, as committed"</title>
  <header>
    <SprintHeading sprint={@agreed.sprint}/>
    <span class="badge success">
      <Icon name={icons.lock}/>
      "Committed by {@committed.committed_by} on {locale.moment_date(@committed.committed_at)}"
    </span>
  </header>
  <div class="plan">
    <ol class="plan-list" aria-label="Ranked work">
      for row in rows_of(@agreed) {
        wording = row.line.item.wording
        <li>
          <PlanLine row={row} specialties={@agreed.specialties}>
            <ProposeAgain
              team_id={team_id}
              wording={wording}
              is_offered={row.line.verdict is :taken and not @listed_titles.has(wording.title)}
            />
          </PlanLine>
        </li>
      }
    </ol>
    <aside><Capacity shown={@agreed}/></aside>
  </div>
}

// The old estimate isn't copied, since some of the work has probably been done.
view ProposeAgain(team_id: Text, wording: Wording, is_offered: Bool) {
  <button
    class="ghost icon small"
    aria-label="Propose again: {wording.title}"
    data-tip="Not finished? Propose it again"
    disabled={not is_offered}
    on.click={
      await Server.items.propose(team_id, wording, [])
      toasts.show("It's back in the plan, and needs a new estimate.", kind: :success)
    }
  >
    <Icon name={icons.redo_2}/>
  </button>
}
