// The proposed work, in the product owner's order.
import icons { Icon }
import ../../share/outcome { Outcome }
import ./plan_line { PlanLine, rows_of }

pub view RankedList(shown: Outcome) {
  live rows = rows_of(shown)

  <div class="stack">
    <h2>"Ranked work"</h2>
    if @rows.is_empty() {
      <div class="empty">
        <Icon name={icons.list_ordered}/>
        <h3>"No work has been proposed"</h3>
        <p>"Propose an item and estimate it, and you'll see whether it fits."</p>
      </div>
    } else {
      <ol class="plan-list" aria-label="Ranked work">
        for row in @rows {
          <li><PlanLine row={row} specialties={shown.specialties}/></li>
        }
      </ol>
    }
  </div>
}
