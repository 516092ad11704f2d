// One committed plan, as it was when it was committed.
import icons { Icon }
import locale
import widgets/toasts
import ../../share/item { Item }
import ../../src/history
import ../../src/planning
import ../../src/unfinished
import ./capacity { Capacity }
import ./plan_line { PlanLine, rows_of }
import ./sprint_heading { SprintHeading }
import ./team_layout { TeamLayout }

view CommittedScreen(
  team_id: Text,
  number: Int,
) at "/teams/{team_id}/sprints/{number}" in TeamLayout {
  live committed = await Server.history.one(team_id, number)
  live next_plan = await Server.planning.current(team_id)
  live agreed = @committed.outcome
  live listed_titles = @next_plan.items.map(it => it.wording.title)

  <title>"Sprint {number}, as committed"</title>
  <header>
    <SprintHeading sprint={@agreed.sprint}/>
    <span class="badge success">
      <Icon name={icons.lock}/>
      "Committed by {@committed.committed_by} on {locale.moment_date(@committed.committed_at)}"
    </span>
  </header>
  <div class="plan">
    <ol class="plan-list" aria-label="Ranked work">
      for row in rows_of(@agreed) {
        wording = row.line.item.wording
        <li>
          <PlanLine row={row} specialties={@agreed.specialties}>
            <ProposeAgain
              team_id={team_id}
              number={number}
              item={row.line.item}
              is_offered={row.line.verdict is :taken and not @listed_titles.has(wording.title)}
            />
          </PlanLine>
        </li>
      }
    </ol>
    <aside><Capacity shown={@agreed}/></aside>
  </div>
}

view ProposeAgain(team_id: Text, number: Int, item: Item, is_offered: Bool) {
  <button
    class="ghost icon small"
    aria-label="Propose again: {item.wording.title}"
    data-tip="Not finished? Propose it again"
    disabled={not is_offered}
    on.click={
      removed = await Server.unfinished.propose_again(team_id, number, item.id)
      say_it_is_back(removed)
    }
  >
    <Icon name={icons.redo_2}/>
  </button>
}

// An estimate that has lost days makes the item look cheap, so that warning stays until it's
// closed.
fn say_it_is_back(removed_specialties: List<Text>) {
  if removed_specialties.is_empty() {
    toasts.show(
      "It's back in the plan with its old estimate. Lower that if some of the work is done.",
      kind: :success,
    )
  } else {
    toasts.show(
      "It's back in the plan without its days of {locale.list(removed_specialties)}, which the team has since removed. Check its estimate.",
      kind: :warning,
      duration: 0s,
    )
  }
}
