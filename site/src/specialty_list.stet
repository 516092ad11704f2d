// A team's specialties, which any member can add to.
import calls
import editing { Draft }
import icons { Icon }
import ../../share/specialty { Specialty }
import ../../src/specialties
import ./layout { DialogButtons, Field, FormDialog }
import ./specialty_label { SpecialtyLabel }

pub view SpecialtyList(team_id: Text, all: List<Specialty>, is_owner: Bool) {
  <section>
    <hgroup>
      <h2>"Specialties"</h2>
      <p>"People give their days in these, and estimates count them."</p>
    </hgroup>
    <ul class="list">
      for one in all {
        <li>
          <div><SpecialtyLabel specialties={all} id={one.id}/></div>
          if is_owner { <OwnerButtons team_id={team_id} shown={one}/> }
        </li>
      }
    </ul>
    <form
      class="row"
      on.submit={
        await Server.specialties.add(team_id, form)
        form.reset()
      }
    >
      <div>
        <input
          name="name"
          aria-label="New specialty"
          placeholder="New specialty"
          required
          autocomplete="off"
        />
      </div>
      <button>"Add"</button>
    </form>
  </section>
}

view OwnerButtons(team_id: Text, shown: Specialty) {
  live decision = calls.deciding_on(shown)
  var is_renaming = false

  <button
    class="ghost icon small"
    aria-label="Rename {shown.name}"
    data-tip="Rename"
    on.click={@is_renaming = true}
  >
    <Icon name={icons.pencil}/>
  </button>
  <button
    class="ghost icon small"
    aria-label="Remove {shown.name}"
    data-tip="Remove"
    on.click={await Server.specialties.remove(team_id, @decision.seen)}
  >
    <Icon name={icons.trash_2}/>
  </button>
  if @is_renaming {
    <RenameDialog team_id={team_id} shown={shown} on.close={@is_renaming = false}/>
  }
}

view RenameDialog(team_id: Text, shown: Specialty, on.close) {
  var draft = Draft.of(shown.name)

  <FormDialog aria-label="Rename a specialty" on.close={on.close()}>
    <h2>"Rename a specialty"</h2>
    <form
      edits={edit @draft}
      key={shown.id}
      on.submit={
        await Server.specialties.rename(team_id, shown.id, form)
        on.close()
      }
    >
      <Field label="Name" value={edit @draft} required autofocus/>
      <DialogButtons accept="Save" on.cancel={on.close()}/>
    </form>
  </FormDialog>
}
