// The proposed work, in the product owner's order.
import icons { Icon }
import extra/sortable
import widgets/menus
import ../../share/outcome { Outcome }
import ../../share/specialty { Specialty }
import ../../src/planning
import ./item_buttons { ItemButtons }
import ./item_dialogs { ProposeDialog }
import ./plan_line { PlanLine, PlanRow, rows_of }
import ./prerequisites_dialog { PrerequisitesDialog }

pub view RankedList(team_id: Text, shown: Outcome, changeable_ids: List<Text>, is_owner: Bool) {
  live rows = rows_of(shown)
  live board = sortable.board(
    [@rows],
    row => row.id,
    row => Text(row.line.item.wording.title),
    on.move: Server.planning.move(team_id, value.id, value.before),
  )
  var is_proposing = false

  // The item whose "Prerequisites" dialog is open. A row draws its item's other dialogs, but this
  // one needs the whole list, and it stays open when a handover replaces the rows.
  var choosing_for_id: Text? = none

  <div class="stack">
    <div class="row">
      <hgroup>
        <h2>"Ranked work"</h2>
        <p>
          "Each item in turn is taken if all of it still fits, unless it's waiting or on hold."
          if is_owner { " Drag to reorder." }
        </p>
      </hgroup>
      <button class="end" on.click={@is_proposing = true}>
        <Icon name={icons.plus}/>"Propose an item"
      </button>
    </div>
    if @is_proposing {
      <ProposeDialog
        team_id={team_id}
        specialties={shown.specialties}
        on.close={@is_proposing = false}
      />
    }
    if @choosing_for_id is some(id) and @rows.first_where(it => it.id == id) is some(row) {
      <PrerequisitesDialog
        team_id={team_id}
        shown={row.line.item}
        ranked={shown.lines.map(line => line.item)}
        on.close={@choosing_for_id = none}
      />
    }
    if @rows.is_empty() {
      <div class="empty">
        <Icon name={icons.list_ordered}/>
        <h3>"No work has been proposed"</h3>
        <p>"Propose an item and estimate it, and you'll see whether it fits."</p>
      </div>
    } else if is_owner {
      <sortable.Column
        board={@board}
        index={0}
        label="Ranked work"
        class="plan-list"
        class.moving={@board.holding is not none}
      >
        view row(row) {
          <ItemRow
            team_id={team_id}
            row={row}
            specialties={shown.specialties}
            may_change={changeable_ids.has(row.id)}
            is_owner={true}
            on.choose_prerequisites={@choosing_for_id = row.id}
          >
            <MoveChoices
              team_id={team_id}
              id={row.id}
              first_id={@rows.first()?.id}
              last_id={@rows.last()?.id}
            />
          </ItemRow>
        }
      </sortable.Column>
    } else {
      <ol class="plan-list" aria-label="Ranked work">
        for row in @rows {
          <li>
            <ItemRow
              team_id={team_id}
              row={row}
              specialties={shown.specialties}
              may_change={changeable_ids.has(row.id)}
              is_owner={false}
              on.choose_prerequisites={@choosing_for_id = row.id}
            />
          </li>
        }
      </ol>
    }
  </div>
}

// `children` has more choices for the row's menu.
view ItemRow(
  team_id: Text,
  row: PlanRow,
  specialties: List<Specialty>,
  may_change: Bool,
  is_owner: Bool,
  on.choose_prerequisites,
  children: view(),
) {
  <PlanLine
    row={row}
    specialties={specialties}
    is_owner={is_owner}
    on.move_above={Server.planning.move(team_id, value, row.id)}
  >
    <ItemButtons
      team_id={team_id}
      shown={row.line.item}
      specialties={specialties}
      may_change={may_change}
      is_owner={is_owner}
      on.choose_prerequisites={on.choose_prerequisites()}
    >
      children()
    </ItemButtons>
  </PlanLine>
}

// These save a long drag.
view MoveChoices(team_id: Text, id: Text, first_id: Text?, last_id: Text?) {
  if id != first_id {
    <menus.MenuItem on.click={Server.planning.move(team_id, id, first_id)}>
      "Move to the top"
    </menus.MenuItem>
  }
  if id != last_id {
    <menus.MenuItem on.click={Server.planning.move(team_id, id, none)}>
      "Move to the bottom"
    </menus.MenuItem>
  }
}
