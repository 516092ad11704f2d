// The people in a team.
import avatar { Avatar }
import fields
import extra/data_table
import ../../src/roster { Teammate }

data Row { id: Text, name: Text, is_owner: Bool }

Row is fields.Fields

pub view RosterTable(people: List<Teammate>) {
  live rows =
    people.map(person => Row { id: person.id, name: person.name, is_owner: person.is_owner })
  live columns = [data_table.column("name", "Name")]
  live table = data_table.table(@rows, row => row.id, @columns, data_table.Query { page_size: 50 })

  <data_table.Table table={@table} label="Members">
    view cell(row, _field) { <Person row={row}/> }
  </data_table.Table>
}

view Person(row: Row) {
  <span class="row person">
    <Avatar name={row.name}/>
    <strong>{row.name}</strong>
    if row.is_owner { <span class="badge primary">"Product owner"</span> }
  </span>
}
