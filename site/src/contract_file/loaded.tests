import unicode
import ../companies/company { Company }
import ../rules/contracts { Billing, CompanySize, Contract, Discount, Fee, Percent, Plan }
import ../rules/dates { Date, Day }
import ../rules/months { Period }
import ./cells { Price, Seats }
import ./entries { Sale }
import ./samples { dated, headings, northwind }
import ./writing

fn load(text: Str) -> Loaded { read("Northwind.csv", months.of(2027, 3), text) }

test title {
  "Northwind.csv" => "Northwind"
  "Q1.final.CSV"  => "Q1.final"
  "notes.txt"     => "notes.txt"
  ".csv"          => ".csv"
}

test "rows are gathered by customer" {
  expect load(northwind).books.customers.map(it => "{it.name} {it.contracts.size} {it.fees.size}")
    == [
      "Ames & Co., Ltd 2 0",
      "Café Noir 1 1",
      "Old Mill 2 0",
      "Old-Mill 1 0",
      "Yew #1 1 0",
      "Zinc Works 1 0",
    ]
}

const interleaved = """
  {headings}
  Cob,Small,Third,once,10,2026-01,
  Ash,Small,First,monthly,10,2025-01,2025-06
  Bay,Small,Second,monthly,10,2026-01,

  Ash,Small,Setup,once,10,2026-01,
  Ash,Small,Third,monthly,10,2026-01,
  Ash,Small,Third,monthly,10,2026-04,
  Bay,Small,First,monthly,10,2030-05,
  """

test "plans are in order of first appearance, and stay so through a download" {
  loaded = load(interleaved)
  expect loaded.books.plans.map(it => it.label) == ["First", "Second", "Third"]
  expect load(writing.write(loaded.signed)).books == loaded.books
}

test "replaced contracts are listed by their rows, even after the closing month" {
  expect load(interleaved)
      .replacements()
      .map(it => "{it.row} {it.customer} {months.code(it.month)}")
    == ["4 Bay 2030-05", "7 Ash 2026-04"]
}

test "an invented company's download loads as the same customers" (company: Company) {
  expect load(writing.write(entries.of(company.customers()))).books.customers == company.customers()
}

// These mean something to CSV or to a spreadsheet.
const marks: List<Text> = [
  "'",
  "=",
  "@",
  "+",
  "-",
  ",",
  ";",
  "\"",
  "\n",
  "\r",
  "\t",
  " ",
  "1",
  "a",
  "É",
  "\u{feff}",
]

type Mark = Int where 0 <= it < 16
type Offset = Int where 0 <= it < 1200
data Run { a: Offset, b: Offset }

fn Run.period(self) -> Period {
  Period { first: months.of(2000, 1) + min(@a, @b), last: months.of(2000, 1) + max(@a, @b) }
}

// A file's pauses are put in order, and those within others are dropped.
fn outermost(pauses: [Period]) -> List<Period> {
  pauses
    .filter(it => pauses.count(other => other.has(it.first) and other.has(it.last)) == 1)
    .sorted_by(it => it.first)
}

fn date_in(month: Month, day: Day?) -> Date {
  Date(month, day: day.map(it => min(it, dates.days_in(month))))
}

test "any contract or fee reads back as it was written, unless a name has a line break" (
  spelling: List<Mark>,
  ending: Text,
  size: CompanySize,
  billing: Billing,
  price: Price,
  seats: Seats,
  term: Run,
  days: (Day?, Day?),
  renews: Bool,
  discount: (Percent, Run)?,
  pauses: List<Run>,
) {
  name = "{unicode.trim(spelling.map(it => marks[it]).join("") + ending)}"
  if name.is_empty() { return }

  start = date_in(term.period().first, days.0)
  drawn = date_in(term.period().last, days.1)
  end = if dates.are_in_order(start, drawn) { drawn } else { start }
  contract = Contract {
    plan: Plan { label: name },
    seats,
    billing,
    price,
    first: start,
    last: if renews { none } else { end },
    discount: discount.map(((percent, run)) => Discount { percent, during: run.period() }),
    pauses: outermost(pauses.map(run => run.period())),
  }

  signed: List<Entry> = [
    Entry { row: 2, customer: name, size, sale: :contract(contract) },
    Entry {
      row: 3,
      customer: name,
      size,
      sale: :fee(Fee { date: start, label: name, cents: price }),
    },
  ]
  if name.chars.any(c => "\n\r\u{c}\u{85}\u{2028}\u{2029}".contains("{c}")) {
    expect load(writing.write(signed)) fails Mistakes { count: 4, .. }
  } else {
    expect load(writing.write(signed)).signed == signed
  }
}

test "a damaged file is loaded or refused, and nothing panics" (edits: List<(u16, Mark?)>) {
  sample = each(northwind, dated)
  var text = copy sample.bytes.list()
  for (at, mark) in edits {
    position = Int(at) % text.size
    if mark is some(it) { text.insert(position, marks[it][0]) } else { text.remove(position) }
  }

  loaded = load(text.utf8_lossy()) catch mistakes {
    expect not mistakes.explained.is_empty()
    return
  }

  expect load(writing.write(loaded.signed)).books == loaded.books
}
