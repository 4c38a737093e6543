// Every member's paintings, in one table to search.
import fields
import messages { translate }
import extra/data_table { DataTable }
import ../../src/works { ShownWork }
import ./flag_parts { MissingBadge, ReportedSaleBadge, is_missing, is_reported_sale }
import ./layout { Shell }
import ./words

data Row {
  id: Text,
  title: Text,
  painter: Text,
  place: Text,
  found: Text,
  said: Text,
  days_unseen: Int?,
  is_missing: Bool,
  is_reported_sale: Bool,
}

Row is fields.Fields

fn Row.new(work: ShownWork) -> Row {
  Row {
    id: work.id,
    title: work.details.title,
    painter: work.painter,
    place: words.whereabouts(work),
    found: if work.stay?.member_word is some(word) { words.finding(word.spot) } else { "" },
    said: if work.stay?.venue_word is some(word) { words.assurance(word.spot) } else { "" },
    days_unseen: work.stay?.days_unseen,
    is_missing: is_missing(work),
    is_reported_sale: is_reported_sale(work),
  }
}

view PaintingsScreen() at "/paintings" in Shell {
  live everything = await Server.works.all()
  live columns = [
    data_table.column("title", translate("Title"), cell_class: "wrap"),
    data_table.column("painter", translate("Painter"), filter: true),
    data_table.column("place", translate("Where"), filter: true, cell_class: "wrap"),
    data_table.column("found", translate("Member's visit")),
    data_table.column("said", translate("Venue says"), cell_class: "wrap"),
    data_table.column("days_unseen", translate("Days unseen")),
    data_table.column("is_missing", translate("Missing"), filter: true),
  ]
  live table = data_table.table(@everything.map(it => Row(it)), row => row.id, @columns)

  <title>{translate("All paintings")}</title>
  <hgroup>
    <h1>{translate("All paintings")}</h1>
    <p>{translate("Every member's works, starting with any that are missing.")}</p>
  </hgroup>
  <DataTable
    table={@table}
    label={translate("All paintings")}
    empty={translate("Nobody has added a painting yet.")}
  >
    view cell(row, field) {
      match field {
        "title" => <a class="row-link" href="/paintings/{row.id}">{row.title}</a>
        "is_missing" => {
          if row.is_missing { <MissingBadge/> }
          if row.is_reported_sale { <ReportedSaleBadge/> }
        }
        else => "{@table.cell_text(row, field)}"
      }
    }
  </DataTable>
}
