// The product owner's last look at a plan. It holds still while they read it, and it's what they
// send, so that nobody's edit can slip into the commit unseen.
import calls { Seen }
import locale
import router
import widgets/dialog
import widgets/toasts
import ../../share/days { figure, in_words }
import ../../share/outcome { Outcome, outcome_of }
import ../../share/plan { Plan, describe_change }
import ../../src/commitments
import ./plan_line { cutoff_reason }
import ./sprint_heading { date_range }

pub view CommitDialog(team_id: Text, current: Plan, awaited: List<Text>, on.close) {
  var reviewed = current
  live number = @reviewed.sprint.number
  live is_out_of_date = @reviewed != current

  action commit() {
    skip if running

    // allow(unchecked-edit): `reviewed` only changes when they press "Show the current plan".
    await Server.commitments.commit(team_id, Seen.of(@reviewed)) catch error {
      if error.code == "changed_elsewhere" and @is_out_of_date { return }  // The alert says so.
      fail error
    }

    toasts.show("Sprint {@number} is committed.", kind: :success)
    router.push("/teams/{team_id}/sprints/{@number}")
    await on.close()
  }

  <dialog.Dialog aria-label="Commit the plan" on.close={on.close()}>
    <hgroup>
      <h2>"Commit sprint {@number}?"</h2>
      <p>{date_range(@reviewed.sprint.dates)}</p>
    </hgroup>
    <Summary shown={outcome_of(@reviewed)}/>
    if @is_out_of_date and not commit.running {
      <div class="alert danger out-of-date" role="alert">
        <p>{describe_change(@reviewed, current)}</p>
        <button on.click={@reviewed = current}>"Show the current plan"</button>
      </div>
    } else if not awaited.is_empty() {
      <p class="alert warning">"This has no days from {locale.list(awaited)} yet."</p>
    }
    <p class="muted">
      "This can't be undone. The other items stay in the list for sprint {@number + 1}."
    </p>
    <footer>
      <button on.click={on.close()} autofocus>"Cancel"</button>
      <button class="primary" disabled={@is_out_of_date or commit.running} on.click={commit()}>
        "Commit"
      </button>
    </footer>
  </dialog.Dialog>
}

view Summary(shown: Outcome) {
  <ol class="chosen">
    for line in shown.lines key line.item.id {
      if line.verdict is :taken { <li>{line.item.wording.title}</li> }
    }
  </ol>
  <p>
    "That uses {figure(shown.total_planned())} of {in_words(shown.total_available())}. {cutoff_reason(shown)}."
  </p>
}
