// The directory of venues.
import fields
import icons { Icon }
import messages { translate }
import extra/data_table { DataTable }
import ../../src/venues { ListedVenue }
import ./layout { Shell }
import ./venue_forms { NewVenueDialog }
import ./words

data Row { id: Text, name: Text, kind: Text, town: Text, works: Int, days_unseen: Int, due: Int }

Row is fields.Fields

fn Row.new(listed: ListedVenue) -> Row {
  Row {
    id: listed.id,
    name: listed.details.name,
    kind: words.venue_kind(listed.details.kind),
    town: listed.details.town,
    works: listed.tally.works,
    days_unseen: listed.tally.days_unseen,
    due: listed.tally.confirmations_due,
  }
}

view VenuesScreen() at "/venues" in Shell {
  live listed = await Server.venues.list()
  live columns = [
    data_table.column("name", translate("Venue")),
    data_table.column("kind", translate("Kind"), filter: true),
    data_table.column("town", translate("Town"), filter: true),
    data_table.column("works", translate("Paintings")),
    data_table.column("days_unseen", translate("Total days unseen")),
    data_table.column("due", translate("Confirmations due")),
  ]
  live table =
    data_table.table(@listed.map(it => Row(it)), row => row.id, @columns, default_sort: "name")
  var is_adding = false

  <title>{translate("Venues")}</title>
  <header>
    <hgroup>
      <h1>{translate("Venues")}</h1>
      <p>{translate("The hotels, restaurants and shops that show our work.")}</p>
    </hgroup>
    <button class="primary" on.click={@is_adding = true}>
      <Icon name={icons.plus}/>{translate("Add a venue")}
    </button>
  </header>
  <DataTable
    table={@table}
    label={translate("Venues")}
    empty={translate("There are no venues yet.")}
  >
    view cell(row, field) {
      match field {
        "name" => <a class="row-link" href="/venues/{row.id}">{row.name}</a>
        else => "{@table.cell_text(row, field)}"
      }
    }
  </DataTable>
  if @is_adding { <NewVenueDialog on.close={@is_adding = false}/> }
}
