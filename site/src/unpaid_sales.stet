// A list of unpaid sales, with its totals.
import fields
import messages { translate }
import extra/data_table
import ../../src/debts { Totals, Unpaid, UnpaidSale }
import ./words

// The screen that a list is on, which decides its columns.
pub type Audience = painter | members | contact

data Row {
  id: Text,
  title: Text,
  painter: Text,
  venue: Text,
  day: Text,
  waiting: Text,
  price: Text,
  commission: Text,
  owed: Text,
}

Row is fields.Fields

fn Row.new(sale: UnpaidSale) -> Row {
  Row {
    id: sale.painting_id,
    title: sale.title,
    painter: sale.painter,
    venue: sale.venue,
    day: words.date(sale.day),
    waiting: words.days(sale.days_waiting),
    price: words.amount(sale.terms.price, sale.terms.currency),
    commission: words.commission(sale.terms, sale.commission_amount),
    owed: words.amount(sale.owed, sale.terms.currency),
  }
}

// None can be sorted, since the oldest stays first, and a column may have both currencies.
fn columns_for(audience: Audience) -> List<data_table.Column> {
  title = name_column("title", translate("Title"))
  day = data_table.column("day", translate("Day of sale"), sortable: false)
  owed = figure_column("owed", translate("Still owed"))
  if audience is :painter {
    venue = name_column("venue", translate("Venue"))
    return [title, venue, day, figure_column("waiting", translate("Waiting")), owed]
  }

  [
    title,
    name_column("painter", translate("Painter")),
    day,
    figure_column("price", translate("Sale price")),
    figure_column("commission", translate("Commission")),
    owed,
  ]
}

fn name_column(field: Str, label: Str) -> data_table.Column {
  data_table.column(field, label, sortable: false, cell_class: "wrap")
}

fn figure_column(field: Str, label: Str) -> data_table.Column {
  data_table.column(field, label, sortable: false, numeric: true)
}

// Draws nothing if nothing is owed.
pub view UnpaidSales(unpaid: Unpaid, audience: Audience) {
  live columns = columns_for(audience)
  live table = data_table.table(unpaid.sales.map(it => Row(it)), row => row.id, @columns)

  if not unpaid.sales.is_empty() {
    <section class="unpaid">
      <h2>{translate("Unpaid sales")}</h2>
      <Owed totals={unpaid.totals}/>
      <data_table.Table table={@table} label={translate("Unpaid sales")}>
        view cell(row, field) {
          if field == "title" and audience is not :contact {
            <a class="row-link" href="/paintings/{row.id}">{row.title}</a>
          } else {
            "{@table.cell_text(row, field)}"
          }
        }
      </data_table.Table>
      if @table.page_count > 1 { <data_table.Footer table={@table}/> }
    </section>
  }
}

pub view Owed(totals: Totals) {
  <p class="owed">
    <span class="muted">{translate("Total owed")}</span>
    if totals.gourdes > 0 { <strong>{words.amount(totals.gourdes, :gourdes)}</strong> }
    if totals.dollars > 0 { <strong>{words.amount(totals.dollars, :dollars)}</strong> }
  </p>
}
