// The proposed work, in the product owner's order.
import icons { Icon }
import ../../share/outcome { Outcome }
import ./item_buttons { ItemButtons }
import ./item_dialogs { ProposeDialog }
import ./plan_line { PlanLine, rows_of }

pub view RankedList(team_id: Text, shown: Outcome, changeable_ids: List<Text>) {
  live rows = rows_of(shown)
  var is_proposing = false

  <div class="stack">
    <div class="row">
      <hgroup>
        <h2>"Ranked work"</h2>
        <p>"Going down the list, each item is taken if all of it still fits."</p>
      </hgroup>
      <button class="end" on.click={@is_proposing = true}>
        <Icon name={icons.plus}/>"Propose an item"
      </button>
    </div>
    if @is_proposing {
      <ProposeDialog
        team_id={team_id}
        specialties={shown.specialties}
        on.close={@is_proposing = false}
      />
    }
    if @rows.is_empty() {
      <div class="empty">
        <Icon name={icons.list_ordered}/>
        <h3>"No work has been proposed"</h3>
        <p>"Propose an item and estimate it, and you'll see whether it fits."</p>
      </div>
    } else {
      <ol class="plan-list" aria-label="Ranked work">
        for row in @rows {
          <li>
            <PlanLine row={row} specialties={shown.specialties}>
              <ItemButtons
                team_id={team_id}
                shown={row.line.item}
                specialties={shown.specialties}
                may_change={changeable_ids.has(row.id)}
              />
            </PlanLine>
          </li>
        }
      </ol>
    }
  </div>
}
