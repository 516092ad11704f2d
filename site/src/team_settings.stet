// Where the product owner renames or deletes a team.
import editing { Draft }
import router
import widgets/dialog
import ../../src/teams { TeamSummary }
import ./layout { Field }

pub view TeamSettings(team: TeamSummary) {
  var draft = Draft.of(team.name)
  var is_deleting = false

  <section>
    <h2>"Settings"</h2>
    <form
      class="row"
      edits={edit @draft}
      key={team.id}
      on.submit={await Server.teams.rename(team.id, form)}
    >
      <div><input aria-label="Team name" value={edit @draft} required/></div>
      <button>"Rename"</button>
    </form>
    <div><button class="ghost danger" on.click={@is_deleting = true}>"Delete team"</button></div>
    if @is_deleting {
      <DeleteDialog team={team} on.close={@is_deleting = false}/>
    }
  </section>
}

view DeleteDialog(team: TeamSummary, on.close) {
  <dialog.AlertDialog aria-label="Delete this team" on.close={on.close()}>
    <h2>"Delete {team.name}?"</h2>
    <p>"Its plan and all of its committed sprints will be deleted, for everyone."</p>
    <form on.submit={delete_team(team.id, form)}>
      <Field label="Type its name to confirm" name="typed_name" required autocomplete="off"/>
      <footer>
        <button type="button" on.click={on.close()}>"Cancel"</button>
        <button class="danger">"Delete for good"</button>
      </footer>
    </form>
  </dialog.AlertDialog>
}

// This isn't in the view, which goes as soon as the team has.
action delete_team(team_id: Text, typed_name: Text) {
  skip if running

  await Server.teams.delete(team_id, typed_name)
  router.replace("/")
}
