// The people in a team.
import avatar { Avatar }
import fields
import icons { Icon }
import extra/data_table
import widgets/dialog
import widgets/menus
import ../../share/days { in_words }
import ../../share/specialty { Specialty }
import ../../src/roster { Teammate }
import ./specialty_label { SpecialtyLabel }

// The specialty's name is here so that the table can sort by it.
data Row { person: Teammate, specialty_name: Text? }

Row is fields.Fields

pub view RosterTable(
  team_id: Text,
  people: List<Teammate>,
  specialties: List<Specialty>,
  is_owner: Bool,
) {
  live rows = people.map(person => Row {
    person,
    specialty_name: specialties.first_where(it => it.id == person.specialty_id)?.name,
  })

  live columns = [
    data_table.column("person.name", "Name"),
    data_table.column("specialty_name", "Specialty"),
    data_table.column("person.days", "Next sprint"),
    data_table.actions_column("Actions"),
  ]
  live table = data_table.table(@rows, row => row.person.id, @columns)

  <data_table.Table table={@table} label="Members">
    view cell(row, field) {
      match field {
        "person.name" => <Person person={row.person}/>
        "specialty_name" => if row.person.specialty_id is some(id) {
          <SpecialtyLabel specialties={specialties} id={id}/>
        }
        "person.days" => <GivenDays person={row.person}/>
        else => if is_owner and not row.person.is_me {
          <PersonMenu team_id={team_id} person={row.person}/>
        }
      }
    }
  </data_table.Table>
  if @table.page_count > 1 { <data_table.Footer table={@table}/> }
}

view Person(person: Teammate) {
  <span class="row person">
    <Avatar name={person.name}/>
    <strong>{person.name}</strong>
    if person.is_owner { <span class="badge primary">"Product owner"</span> }
    if person.is_me { <span class="muted">"You"</span> }
  </span>
}

view GivenDays(person: Teammate) {
  if person.days is some(given) {
    <span class="given">{in_words(given)}</span>
  } else {
    <span class="given muted">"Not entered"</span>
  }
}

view PersonMenu(team_id: Text, person: Teammate) {
  action hand_over() {
    skip if running

    detail = "You'll stay a member, and only they will be able to rank the work and commit it."
    if await dialog.confirm(
      "Make {person.name} the product owner?",
      detail: detail,
      accept: "Hand over",
    ) {
      await Server.roster.hand_over(team_id, person.id)
    }
  }

  action remove() {
    skip if running

    detail = "Their days will no longer count, and the invitation link will be turned off."
    if await dialog.confirm(
      "Remove {person.name}?",
      detail: detail,
      accept: "Remove",
      is_destructive: true,
    ) {
      await Server.roster.remove(team_id, person.id)
    }
  }

  <menus.Menu class="ghost icon small" aria-label="More for {person.name}">
    view label() { <Icon name={icons.ellipsis}/> }
    <menus.MenuItem on.click={hand_over()}>"Make product owner"</menus.MenuItem>
    <menus.MenuItem on.click={remove()}>"Remove from the team"</menus.MenuItem>
  </menus.Menu>
}
