// A flagged work is either missing or a reported sale. Only this file tells which.
import messages { translate }
import ../../src/flags { ShownFlag }
import ../../src/money { Money }
import ../../src/works { ShownWork }

pub type Reading = missing | reported_sale(price: Money)

pub fn reading_of(flag: ShownFlag) -> Reading { :reported_sale(flag.sale else return :missing) }

pub fn is_missing(work: ShownWork) -> Bool {
  work.stay?.flag is some(flag) and reading_of(flag) is :missing
}

pub fn is_reported_sale(work: ShownWork) -> Bool {
  work.stay?.flag is some(flag) and reading_of(flag) is :reported_sale(_)
}

pub view MissingBadge() { <span class="badge danger">{translate("Missing")}</span> }

pub view ReportedSaleBadge() {
  <span class="badge primary">{translate("Reported sold")}</span>
}

// These go among a screen's figures.
pub view FlagFigures(works: List<ShownWork>) {
  live missing = works.count(is_missing)
  live reported_sales = works.count(is_reported_sale)

  <div><dt>{translate("Missing")}</dt><dd class.danger={@missing > 0}>{@missing}</dd></div>
  if @reported_sales > 0 {
    <div><dt>{translate("Reported sales")}</dt><dd>{@reported_sales}</dd></div>
  }
}
