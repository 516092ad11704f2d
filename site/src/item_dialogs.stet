// The forms that propose, estimate, reword and hold an item.
import calls { Edit }
import editing { Draft }
import form_state
import widgets/toasts
import ../../share/item { Item, Need, needs_of }
import ../../share/specialty { Specialty }
import ../../src/holds
import ../../src/items
import ./days_needed { DaysField, DaysNeeded, days_fields }
import ./layout { DialogButtons, Field, FormDialog }

pub view ProposeDialog(team_id: Text, specialties: List<Specialty>, on.close) {
  live fields = days_fields(Map(), specialties)

  <FormDialog aria-label="Propose work" on.close={on.close()}>
    <h2>"Propose work"</h2>
    // allow(unchecked-edit): The hidden fields only say which specialty each amount is for.
    <form
      on.submit={
        await Server.items.propose(team_id, form)
        toasts.show("It's been added at the end of the list.", kind: :success)
        on.close()
      }
    >
      <Field label="Title" name="title" required autocomplete="off" autofocus/>
      <label>"Notes" <textarea name="notes"></textarea></label>
      <DaysNeeded hint="Leave these blank to let the team estimate it later.">
        for i, need in @fields.needs {
          <DaysField
            fields={@fields}
            specialties={specialties}
            id={need.specialty_id}
            name="needs[{i}].days"
          >
            <input type="hidden" name="needs[{i}].specialty_id" value={need.specialty_id}/>
          </DaysField>
        }
      </DaysNeeded>
      <DialogButtons accept="Propose" on.cancel={on.close()}/>
    </form>
  </FormDialog>
}

// Each need has a key, so two people who estimate different specialties at once both keep theirs.
pub view EstimateDialog(team_id: Text, shown: Item, specialties: List<Specialty>, on.close) {
  live fields = days_fields(shown.estimate, specialties)
  var draft = Draft.of(@fields.needs)

  fn save(change: Edit<List<Need>>) {
    typed = form_state.typed(change)
    has_removed_specialty = typed.any(need => not specialties.any(it => it.id == need.specialty_id))

    // The server no longer has that field, so the edit has to start from those that it does have.
    saved = needs_of(shown.estimate, specialties)
    sent = if has_removed_specialty { Edit.of(saved, typed) } else { change }
    await Server.items.set_estimate(team_id, shown.id, sent)
  }

  <FormDialog aria-label="Estimate an item" on.close={on.close()}>
    <hgroup>
      <h2>{shown.wording.title}</h2>
      <p>"Proposed by {shown.author}"</p>
    </hgroup>
    if not shown.wording.notes.is_blank() { <p class="notes">{shown.wording.notes}</p> }
    <form
      edits={edit @draft}
      key={shown.id}
      on.submit={
        await save(form)
        on.close()
      }
    >
      <DaysNeeded hint="Leave a specialty blank if this needs none of it.">
        for i, need in @draft {
          <DaysField
            fields={@fields}
            specialties={specialties}
            id={need.specialty_id.text()}
            value={edit @draft[i].days}
          />
        }
      </DaysNeeded>
      <DialogButtons accept="Save estimate" on.cancel={on.close()}/>
    </form>
  </FormDialog>
}

pub view RewordDialog(team_id: Text, shown: Item, on.close) {
  var draft = Draft.of(shown.wording)

  <FormDialog aria-label="Reword an item" on.close={on.close()}>
    <h2>"Reword an item"</h2>
    <form
      edits={edit @draft}
      key={shown.id}
      on.submit={
        await Server.items.reword(team_id, shown.id, form)
        on.close()
      }
    >
      <Field label="Title" value={edit @draft.title} required autofocus/>
      <label>"Notes" <textarea value={edit @draft.notes}></textarea></label>
      <DialogButtons accept="Save" on.cancel={on.close()}/>
    </form>
  </FormDialog>
}

pub view HoldDialog(team_id: Text, shown: Item, on.close) {
  <FormDialog aria-label="Put an item on hold" on.close={on.close()}>
    <hgroup>
      <h2>"Put “{shown.wording.title}” on hold"</h2>
      <p>"It keeps its rank and its estimate, but isn't taken until you release it."</p>
    </hgroup>
    <form
      key={shown.id}
      on.submit={
        await Server.holds.hold(team_id, shown.id, form)
        on.close()
      }
    >
      <Field label="Reason" name="reason" required autocomplete="off" autofocus/>
      <DialogButtons accept="Hold it" on.cancel={on.close()}/>
    </form>
  </FormDialog>
}
