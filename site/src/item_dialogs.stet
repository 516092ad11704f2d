// The forms that propose, estimate, reword and hold an item.
import calls { Edit }
import editing { Draft }
import form_state
import widgets/toasts
import ../../share/item { Estimate, Item, Need, needs_of }
import ../../share/specialty { Specialty }
import ../../src/holds
import ../../src/items
import ./layout { DialogButtons, Field, FormDialog }
import ./specialty_label { SpecialtyLabel }

pub view ProposeDialog(team_id: Text, specialties: List<Specialty>, on.close) {
  // A field that's been typed in stays if its specialty is removed, so its days aren't dropped.
  var typed_ids = Set<Text>()

  <FormDialog aria-label="Propose work" on.close={on.close()}>
    <h2>"Propose work"</h2>
    // allow(unchecked-edit): The hidden fields only say which specialty each amount is for.
    <form
      on.submit={
        await Server.items.propose(team_id, form)
        toasts.show("It's been added at the end of the list.", kind: :success)
        on.close()
      }
    >
      <Field label="Title" name="title" required autocomplete="off" autofocus/>
      <label>"Notes" <textarea name="notes"></textarea></label>
      <fieldset>
        <legend>"Days needed"</legend>
        <div class="field-grid">
          for i, need in fields_for(Map(), specialties, @typed_ids) {
            <div>
              <input type="hidden" name="needs[{i}].specialty_id" value={need.specialty_id}/>
              <label>
                <SpecialtyLabel specialties={specialties} id={need.specialty_id}/>
                <input
                  name="needs[{i}].days"
                  on.input={@typed_ids.add(need.specialty_id)}
                  inputmode="decimal"
                  autocomplete="off"
                />
              </label>
            </div>
          }
        </div>
        <small class="muted">"Leave these blank to let the team estimate it later."</small>
      </fieldset>
      <DialogButtons accept="Propose" on.cancel={on.close()}/>
    </form>
  </FormDialog>
}

// Each need has a key, so two people who estimate different specialties at once both keep theirs.
pub view EstimateDialog(team_id: Text, shown: Item, specialties: List<Specialty>, on.close) {
  // A field that's been typed in stays if its specialty is removed. Otherwise the form would take
  // that for a clash, and refuse to save even once the field was empty.
  var typed_ids = Set<Text>()
  var draft = Draft.of(fields_for(shown.estimate, specialties, @typed_ids))

  // The server no longer has such a field, so the edit then has to start from the rest.
  fn save(change: Edit<List<Need>>) {
    (saved, typed) = (needs_of(shown.estimate, specialties), form_state.typed(change))
    sent = if typed.size > saved.size { Edit.of(saved, typed) } else { change }
    await Server.items.set_estimate(team_id, shown.id, sent)
  }

  <FormDialog aria-label="Estimate an item" on.close={on.close()}>
    <hgroup>
      <h2>{shown.wording.title}</h2>
      <p>"Proposed by {shown.author}"</p>
    </hgroup>
    if not shown.wording.notes.is_blank() { <p class="notes">{shown.wording.notes}</p> }
    <form
      edits={edit @draft}
      key={shown.id}
      on.submit={
        await save(form)
        on.close()
      }
    >
      <fieldset>
        <legend>"Days needed"</legend>
        <div class="field-grid">
          for i, need in @draft {
            <div>
              <label>
                <SpecialtyLabel specialties={specialties} id={need.specialty_id.text()}/>
                <input
                  value={edit @draft[i].days}
                  on.input={@typed_ids.add(need.specialty_id.text())}
                  inputmode="decimal"
                  autocomplete="off"
                />
              </label>
            </div>
          }
        </div>
        <small class="muted">"Leave a specialty blank if this needs none of it."</small>
      </fieldset>
      <DialogButtons accept="Save estimate" on.cancel={on.close()}/>
    </form>
  </FormDialog>
}

// Specialties are in the order of their ids, so one that's removed keeps its place.
fn fields_for(estimate: Estimate, specialties: [Specialty], typed_ids: Set<Text>) -> List<Need> {
  var fields = needs_of(estimate, specialties)
  for id in typed_ids {
    if not specialties.any(it => it.id == id) { fields.push(Need { specialty_id: id, days: none }) }
  }

  fields.sorted_by(it => it.specialty_id)
}

pub view RewordDialog(team_id: Text, shown: Item, on.close) {
  var draft = Draft.of(shown.wording)

  <FormDialog aria-label="Reword an item" on.close={on.close()}>
    <h2>"Reword an item"</h2>
    <form
      edits={edit @draft}
      key={shown.id}
      on.submit={
        await Server.items.reword(team_id, shown.id, form)
        on.close()
      }
    >
      <Field label="Title" value={edit @draft.title} required autofocus/>
      <label>"Notes" <textarea value={edit @draft.notes}></textarea></label>
      <DialogButtons accept="Save" on.cancel={on.close()}/>
    </form>
  </FormDialog>
}

pub view HoldDialog(team_id: Text, shown: Item, on.close) {
  <FormDialog aria-label="Put an item on hold" on.close={on.close()}>
    <hgroup>
      <h2>"Put “{shown.wording.title}” on hold"</h2>
      <p>"It keeps its rank and its estimate, but isn't taken until you release it."</p>
    </hgroup>
    <form
      key={shown.id}
      on.submit={
        await Server.holds.hold(team_id, shown.id, form)
        on.close()
      }
    >
      <Field label="Reason" name="reason" required autocomplete="off" autofocus/>
      <DialogButtons accept="Hold it" on.cancel={on.close()}/>
    </form>
  </FormDialog>
}
