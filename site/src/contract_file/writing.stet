// Writes contracts and fees in the form that they're loaded from.
import csv
import ../rules/months { Period }
import ./columns { Column }
import ./entries { Entry }

type Usd = Decimal(2)

pub fn write(signed: [Entry]) -> Text {
  var sheet = csv.Writer.for_people(',')
  sheet.write_row(Column.all.map(column => "{column.heading}"))
  for entry in signed {
    sheet.write_row(Column.all.map(column => cell(entry, column)))
  }

  // Without this mark, Excel garbles accents.
  "\u{feff}{sheet.take_text()}"
}

fn cell(entry: Entry, column: Column) -> Text {
  match (column, entry.sale) {
    (:customer, _) => entry.customer
    (:size, _) => entry.size.label
    (:plan, :contract(it)) => it.plan.label
    (:billing, :contract(it)) => it.billing.name
    (:price, :contract(it)) => "{Usd.units(it.price)}"
    (:first, :contract(it)) => it.first.code()
    (:last, :contract(it)) => it.last?.code() else ""
    (:seats, :contract(it)) => "{it.seats}"
    (:discount, :contract(it)) =>
      it.discount.map(off => "{off.percent}% {span(off.during)}") else ""
    (:pauses, :contract(it)) => it.pauses.map(span).join("; ")
    (:plan, :fee(it)) => it.label
    (:billing, :fee(_)) => "once"
    (:price, :fee(it)) => "{Usd.units(it.cents)}"
    (:first, :fee(it)) => it.date.code()
    (:last | :seats | :discount | :pauses, :fee(_)) => ""
  }
}

fn span(period: Period) -> Text { "{months.code(period.first)} to {months.code(period.last)}" }
