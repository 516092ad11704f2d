// Where a member says what they can give to the next sprint.
import calls
import editing { Draft }
import widgets/toasts
import ../../share/specialty { Specialty }
import ../../share/sprint { Dates }
import ../../src/availability { Entry }
import ./layout { Field }

pub view MyDays(
  team_id: Text,
  saved: Entry,
  dates: Dates,
  specialties: List<Specialty>,
  is_awaited: Bool,
) {
  live decision = calls.deciding_on(dates)
  var draft = Draft.of(saved)

  <form
    class="card"
    class.awaited={is_awaited}
    edits={edit @draft}
    key={team_id}
    on.submit={
      await Server.availability.enter(team_id, @decision.seen, form)
      toasts.show("Your days have been saved.", kind: :success)
    }
  >
    <hgroup>
      <h2>
        if is_awaited { "What can you give?" } else { "Your days" }
      </h2>
      <p>"The sprint has {dates.weekday_count().with_noun("weekday", "weekdays")}."</p>
    </hgroup>
    <div class="field-grid">
      <div>
        <label>
          "Specialty"
          <select value={edit @draft.specialty_id} required>
            <option value="">"Choose…"</option>
            for one in specialties { <option value={one.id}>{one.name}</option> }
          </select>
        </label>
      </div>
      <Field label="Days" inputmode="decimal" value={edit @draft.days} autocomplete="off"/>
    </div>
    <button>"Save my days"</button>
  </form>
}
