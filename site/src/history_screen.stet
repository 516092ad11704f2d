// A team's committed sprints, in which a specialty that keeps running out stands out.
import fields
import icons { Icon }
import extra/data_table
import ../../share/days { figure }
import ../../src/history { PastSprint }
import ./sprint_heading { date_range }
import ./team_layout { TeamLayout }

data Row { past: PastSprint, ran_out: Text }

Row is fields.Fields

view HistoryScreen(team_id: Text) at "/teams/{team_id}/sprints" in TeamLayout {
  live sprints = await Server.history.list(team_id)
  live rows = @sprints.map(past => Row { past, ran_out: past.ran_out.join(", ") })
  live columns = [
    data_table.column("past.sprint.goal", "Sprint", sortable: false, cell_class: "wrap"),
    data_table.column("past.sprint.dates.starts", "Dates"),
    data_table.column("past.taken_count", "Items taken"),
    data_table.column("past.planned", "Days planned"),
    data_table.column("ran_out", "Ran out", cell_class: "wrap"),
  ]
  live table = data_table.table(@rows, row => "{row.past.sprint.number}", @columns)

  <title>"Committed sprints"</title>
  <header>
    <hgroup>
      <h1>"Committed sprints"</h1>
      <p>"Each plan is kept just as it was when it was committed."</p>
    </hgroup>
  </header>
  if @rows.is_empty() {
    <div class="empty">
      <Icon name={icons.calendar_check}/>
      <h2>"No sprint has been committed"</h2>
      <p>"When the product owner commits a plan, it will be here."</p>
    </div>
  } else {
    <data_table.Table table={@table} label="Committed sprints">
      view cell(row, field) { <Cell team_id={team_id} row={row} field={field}/> }
    </data_table.Table>
    if @table.page_count > 1 { <data_table.Footer table={@table}/> }
  }
}

view Cell(team_id: Text, row: Row, field: Str) {
  live sprint = row.past.sprint

  match field {
    "past.sprint.goal" => <span>
      <a class="row-link" href="/teams/{team_id}/sprints/{@sprint.number}">
        "Sprint {@sprint.number}"
      </a>
      if not @sprint.goal.is_blank() { <span class="muted">" · {@sprint.goal}"</span> }
    </span>
    "past.sprint.dates.starts" => "{date_range(@sprint.dates)}"
    "past.taken_count" => "{row.past.taken_count}"
    "past.planned" => "{figure(row.past.planned)} of {figure(row.past.available)}"
    else => if row.ran_out.is_empty() {
      <span class="muted">"Nothing"</span>
    } else {
      <span class="danger">{row.ran_out}</span>
    }
  }
}
