// The people in a team.
import avatar { Avatar }
import fields
import extra/data_table
import ../../share/days { in_words }
import ../../share/specialty { Specialty }
import ../../src/roster { Teammate }
import ./specialty_label { SpecialtyLabel }

// The specialty's name is here so that the table can sort by it.
data Row { person: Teammate, specialty_name: Text? }

Row is fields.Fields

pub view RosterTable(people: List<Teammate>, specialties: List<Specialty>) {
  live rows = people.map(person => Row {
    person,
    specialty_name: specialties.first_where(it => it.id == person.specialty_id)?.name,
  })

  live columns = [
    data_table.column("person.name", "Name"),
    data_table.column("specialty_name", "Specialty"),
    data_table.column("person.days", "Next sprint"),
  ]
  live table = data_table.table(@rows, row => row.person.id, @columns)

  <data_table.Table table={@table} label="Members">
    view cell(row, field) {
      match field {
        "person.name" => <Person person={row.person}/>
        "specialty_name" => <SpecialtyLabel
          specialties={specialties}
          id={row.person.specialty_id else ""}
        />
        else => <GivenDays person={row.person}/>
      }
    }
  </data_table.Table>
  if @table.page_count > 1 { <data_table.Footer table={@table}/> }
}

view Person(person: Teammate) {
  <span class="row person">
    <Avatar name={person.name}/>
    <strong>{person.name}</strong>
    if person.is_owner { <span class="badge primary">"Product owner"</span> }
    if person.is_me { <span class="muted">"You"</span> }
  </span>
}

view GivenDays(person: Teammate) {
  if person.days is some(given) {
    <span class="given">{in_words(given)}</span>
  } else {
    <span class="given muted">"Not entered"</span>
  }
}
