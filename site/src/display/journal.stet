// The current view as a CSV file. Its amounts add up to the closing revenue.
import csv
import ../rules/bridge
import ../rules/contracts { Customer }
import ../rules/filter { Filter }
import ../rules/months
import ./phrases
import ./wording

type Usd = Decimal(2)

pub fn of(picked: [Customer], filter: Filter) -> Text {
  var sheet = csv.Writer.for_people(',')
  sheet.write_row(["Month", "Customer", "Size", "Plan", "Kind", "Cause", "MRR"])
  lines = picked.flat_map(customer => lines_for(customer, filter))
  for line in lines.sorted_by(cells => cells[0]) { sheet.write_row(line) }

  // Without this mark, Excel garbles the arrows.
  "\u{feff}{sheet.take_text()}"
}

fn lines_for(customer: Customer, filter: Filter) -> List<List<Text>> {
  bridge = bridge.of_customer(customer, filter.period, filter.plans)
  var lines = List<List<Text>>()
  before = filter.period.first - 1
  if bridge.opening > 0 and customer.subscription(before) is some(held) {
    lines.push([
      months.code(before),
      customer.name,
      customer.size.label,
      held.plan.label,
      "Opening",
      "",
      "{Usd.units(bridge.opening)}",
    ])
  }

  for it in bridge.movements {
    cause = phrases.text(wording.why_it_moved(customer, it))
    lines.push([
      months.code(it.month),
      customer.name,
      customer.size.label,
      it.plan.label,
      it.kind.label,
      cause,
      "{Usd.units(it.cents)}",
    ])
  }

  lines
}
