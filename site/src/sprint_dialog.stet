// Where the product owner sets the next sprint's goal and dates.
import editing { Draft }
import ../../share/sprint { Sprint }
import ../../src/sprints
import ./layout { DialogButtons, Field, FormDialog }

pub view SprintDialog(team_id: Text, sprint: Sprint, on.close) {
  var draft = Draft.of(sprint)

  <FormDialog aria-label="Edit sprint {sprint.number}" on.close={on.close()}>
    <h2>"Edit sprint {sprint.number}"</h2>
    <form
      edits={edit @draft}
      key={sprint.number}
      on.submit={
        await Server.sprints.reschedule(team_id, form)
        on.close()
      }
    >
      <Field
        label="Goal"
        value={edit @draft.goal}
        placeholder="What is this sprint for?"
        autofocus
      />
      <div class="field-grid">
        <Field label="First day" type="date" value={edit @draft.dates.starts} required/>
        <Field label="Last day" type="date" value={edit @draft.dates.ends} required/>
      </div>
      <small class="muted">
        "If the sprint starts later or ends sooner, everyone is asked for their days again."
      </small>
      <DialogButtons accept="Save sprint" on.cancel={on.close()}/>
    </form>
  </FormDialog>
}
