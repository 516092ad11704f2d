// The "Days needed" part of a form that saves an item's estimate.
import ../../share/item { Estimate, Need, needs_of }
import ../../share/specialty { Specialty }
import ./specialty_label { SpecialtyLabel }

// The form's fields. One that's been typed in stays if its specialty is removed, so its days aren't
// dropped. A form that edits would also take its going for a clash, and never save.
pub helper days_fields(estimate: Estimate, specialties: List<Specialty>) {
  var typed_ids = Set<Text>()
  pub live needs = fields_for(estimate, specialties, @typed_ids)

  pub fn keep(specialty_id: Text) { @typed_ids.add(specialty_id) }
}

// Specialties are in the order of their ids, so one that's removed keeps its place.
fn fields_for(estimate: Estimate, specialties: [Specialty], typed_ids: Set<Text>) -> List<Need> {
  var fields = needs_of(estimate, specialties)
  for id in typed_ids {
    if not specialties.any(it => it.id == id) { fields.push(Need { specialty_id: id, days: none }) }
  }

  fields.sorted_by(it => it.specialty_id)
}

// `children` has a DaysField for each of the form's needs.
pub view DaysNeeded(hint: Str, children: view()) {
  <fieldset>
    <legend>"Days needed"</legend>
    <div class="field-grid">children()</div>
    <small class="muted">{hint}</small>
  </fieldset>
}

pub view DaysField(
  fields: days_fields,
  specialties: List<Specialty>,
  id: Text,
  children: view(),
  ...input,
) {
  <div>
    children()
    <label>
      <SpecialtyLabel specialties={specialties} id={id}/>
      <input on.input={fields.keep(id)} inputmode="decimal" autocomplete="off" .../>
    </label>
  </div>
}
