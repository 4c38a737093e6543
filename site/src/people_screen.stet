// The coordinators' list of accounts. For anyone else the query is refused.
import fields
import icons { Icon }
import messages { translate }
import extra/data_table { DataTable }
import widgets/menus
import ../../src/people { Person }
import ./layout { Shell }
import ./people_forms { InviteDialog, RoleDialog }
import ./words
import ../../src/venues

table Say            | text: Literal? {
  manage(name: Text) | `Manage {name}`
}

Say is translated

data Row { id: Text, name: Text, email: Text, role: Text, venue: Text, status: Text }

Row is fields.Fields

fn Row.new(person: Person) -> Row {
  Person { id, name, email, .. } = person
  status = if person.is_disabled {
    translate("Disabled")
  } else if person.is_invited {
    translate("Invited")
  } else {
    translate("Active")
  }

  Row { id, name, email, role: words.role(person.position.role), venue: person.venue_name, status }
}

view PeopleScreen() at "/people" in Shell {
  live everyone = await Server.people.list()
  live venues = await Server.venues.choices()
  live columns = [
    data_table.column("name", translate("Name")),
    data_table.column("email", translate("Email")),
    data_table.column("role", translate("Role"), filter: true),
    data_table.column("venue", translate("Venue")),
    data_table.column("status", translate("Account")),
    data_table.actions_column(translate("Actions")),
  ]
  live table =
    data_table.table(@everyone.map(it => Row(it)), row => row.id, @columns, default_sort: "name")
  var is_inviting = false
  var changing_id: Text? = none

  <title>{translate("People")}</title>
  <header>
    <hgroup>
      <h1>{translate("People")}</h1>
      <p>{translate("The cooperative's members, and the contacts who speak for each venue.")}</p>
    </hgroup>
    <button class="primary" on.click={@is_inviting = true}>
      <Icon name={icons.user_plus}/>{translate("Invite someone")}
    </button>
  </header>
  <DataTable table={@table} label={translate("People")}>
    view cell(row, field) {
      if field != "actions" {
        {@table.cell_text(row, field)}
      } else if @everyone.first_where(it => it.id == row.id and it.may_change) is some(person) {
        <PersonMenu person={person} on.change_role={@changing_id = row.id}/>
      }
    }
  </DataTable>
  if @is_inviting {
    <InviteDialog venues={@venues} on.close={@is_inviting = false}/>
  }
  if @everyone.first_where(it => it.id == @changing_id) is some(person) {
    <RoleDialog person={person} venues={@venues} on.close={@changing_id = none}/>
  }
}

view PersonMenu(person: Person, on.change_role) {
  <menus.Menu class="ghost icon small" aria-label={say(:manage(person.name))}>
    view label() { <Icon name={icons.ellipsis}/> }
    <menus.MenuItem on.click={on.change_role()}>{translate("Change role")}</menus.MenuItem>
    <menus.MenuItem on.click={Server.people.set_disabled(person.id, not person.is_disabled)}>
      if person.is_disabled { {translate("Enable")} } else { {translate("Disable")} }
    </menus.MenuItem>
    if person.is_invited {
      <menus.MenuItem on.click={Server.people.withdraw(person.id)}>
        {translate("Withdraw the invitation")}
      </menus.MenuItem>
    }
  </menus.Menu>
}
