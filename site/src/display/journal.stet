// The current view as a CSV file. Its amounts add up to the closing revenue.
import csv
import ../address { slug }
import ../rules/bridge
import ../rules/causes
import ../rules/contracts { Customer }
import ../rules/filter { Filter }
import ../rules/months
import ../rules/phrases

type Usd = Decimal(2)

// It names the company and every filter, so that a part is never taken for the whole.
pub fn file_name(company: Str, filter: Filter) -> Text {
  (first, last) = (months.code(filter.period.first), months.code(filter.period.last))
  var parts: List<Text> = [company, "movements", first, "to", last]
  if filter.kind is some(kind) { parts.push(kind.label) }
  for plan in filter.plans { parts.push(plan.label) }
  for size in filter.sizes { parts.push(size.label) }
  csv_name(parts.join(" "))
}

// A disk takes 255 bytes for a name, and a browser may add to it.
const max_name_bytes = 220

pub fn csv_name(words: Str) -> Text {
  name = slug(words)
  if name.size > max_name_bytes {
    "{name.first_bytes(max_name_bytes)}-etc.csv"
  } else {
    "{name}.csv"
  }
}

expect csv_name("É".repeat(111)) == "{"é".repeat(110)}-etc.csv"

pub fn of(picked: [Customer], filter: Filter) -> Text {
  var sheet = csv.Writer.for_people(',')
  sheet.write_row(["Month", "Customer", "Size", "Plan", "Kind", "Cause", "MRR"])
  lines = picked.flat_map(customer => lines_for(customer, filter))
  for line in lines.sorted_by(cells => cells[0]) { sheet.write_row(line) }

  // Without this mark, Excel garbles the arrows.
  "\u{feff}{sheet.take_text()}"
}

fn lines_for(customer: Customer, filter: Filter) -> List<List<Text>> {
  bridge = bridge.of_customer(customer, filter.period, filter.plans)
  var lines = List<List<Text>>()
  before = filter.period.first - 1
  if bridge.opening > 0 and customer.subscription(before) is some(held) {
    lines.push([
      months.code(before),
      customer.name,
      customer.size.label,
      held.plan.label,
      "Opening",
      "",
      "{Usd.units(bridge.opening)}",
    ])
  }

  for it in bridge.movements {
    cause = phrases.text(causes.describe(customer, it))
    lines.push([
      months.code(it.month),
      customer.name,
      customer.size.label,
      it.plan.label,
      it.kind.label,
      cause,
      "{Usd.units(it.cents)}",
    ])
  }

  lines
}
