// The current view as a CSV file. Its amounts add up to the closing revenue.
import csv
import ../rules/bridge
import ../rules/contracts { Customer, Plan }
import ../rules/filter { Filter }
import ../rules/months { Month }
import ./phrases
import ./wording

type Usd = Decimal(2)

// `kind` is a movement's label, or "Opening".
data Line {
  month: Month,
  customer: read Customer,
  plan: Plan,
  kind: Str,
  cause: Text = "",
  cents: Int,
}

pub fn of(picked: [Customer], filter: Filter) -> Text {
  var sheet = csv.Writer.for_people(',')
  sheet.write_row(["Month", "Customer", "Size", "Plan", "Kind", "Cause", "MRR"])
  lines = picked.flat_map(customer => lines_for(customer, filter))
  for line in lines.sorted_by(it => it.month) { sheet.write_row(line.cells()) }

  // Without this mark, Excel garbles the arrows.
  "\u{feff}{sheet.take_text()}"
}

fn Line.cells(self) -> List<Text> {
  [
    months.code(@month),
    @customer.name,
    @customer.size.label,
    @plan.label,
    @kind,
    @cause,
    "{Usd.units(@cents)}",
  ]
}

fn lines_for(customer: Customer, filter: Filter) -> List<Line> {
  own = bridge.of_customer(customer, filter.period, filter.plans)
  var lines = List<Line>()
  before = filter.period.first - 1
  if own.opening > 0 and customer.subscription(before) is some(held) {
    lines.push(Line {
      month: before,
      customer,
      plan: held.plan,
      kind: "Opening",
      cents: own.opening,
    })
  }

  for it in own.movements {
    cause = phrases.text(wording.why_it_moved(customer, it))
    lines.push(Line {
      month: it.month,
      customer,
      plan: it.plan,
      kind: it.kind.label,
      cause,
      cents: it.cents,
    })
  }

  lines
}
