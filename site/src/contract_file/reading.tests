import csv
import ./samples { crowd, dated, headings, northwind, six_mistakes }
import ../rules/months
import ../rules/dates { Date }

fn mistakes_in(text: Str) -> Mistakes {
  _ = read(text) catch found { return found }
  Mistakes()
}

fn places(text: Str) -> Text { mistakes_in(text).explained.map(it => it.place).join("; ") }

const ash = "Ash,Small,Solo,monthly,10,2026-01,2026-03"

test "names are as first written, and a fee's label isn't a plan" {
  found = read(
    "{headings}\nÉcu,Small,PRO,once,1,2026-01,\n ÉCU ,small,Pro,ANNUAL,1,2026-01\nécu,SMALL,pro,annual,1,2026-01"
  )
  contract = Contract {
    plan: Plan { label: "Pro" },
    billing: :annual,
    price: 1_00,
    first: Date(months.of(2026, 1)),
  }

  expect found.map(it => it.customer) == ["Écu", "Écu", "Écu"]
  expect found.map(it => it.sale) == [
    :fee(Fee { date: contract.first, label: "PRO", cents: 1_00 }),
    :contract(contract),
    :contract(contract),
  ]
}

test "a byte order mark, CR LF and the order of the columns make no difference" {
  var reversed = csv.Writer.for_programs(',')
  for row in csv.rows(northwind, ',') { reversed.write_row(row.reversed()) }
  expect read("\u{feff}{reversed.take_text()}") == read(northwind)
}

test "each mistake is explained, with its row and its column" {
  expect mistakes_in(six_mistakes).explained.map(it => "{it.place}: {it.problem}") == [
    "Row 4, Size: “Ash” is Large here, but Small in row 2.",
    "Row 5, Price: “12,50” should be dollars from 0 to 10,000,000, with two decimals at most, as in 49.50 or $1,200.",
    "Row 5, Last: It ends in 2026-04, before it starts in 2026-05.",
    "Row 6, Billing: “weekly” should be monthly, annual or once.",
    "Row 6, First: “2026-13” should be a real day from 2000-01-01 to 2099-12-31, as in 2026-03-15, or a month, as in 2026-03.",
    "Row 7, Customer: It's empty, and should be a name.",
  ]
}

test "one change to a good file has it refused" {
  good = "{headings}\n{ash}"
  expect read(good).size == 1

  (text, expected) = each(
    (good.replace(",Last", "").replace(",2026-03", ""), "Row 1, Last"),
    (good.replace(",Price", "").replace(",10", ""), "Row 1, Price"),
    ("{headings},Discounts\n{ash},", "Row 1, column H"),
    ("{headings},PRICE\n{ash},10", "Row 1, Price"),
    (good.replace(",10,", ",-5,"), "Row 2, Price"),
    (good.replace(",10,", ",1.005,"), "Row 2, Price"),
    (good.replace(",10,", ",10000000.01,"), "Row 2, Price"),
    (good.replace("Solo", "\"Solo"), "Row 2, Plan"),
    (good.replace("Solo", ""), "Row 2, Plan"),
    (good.replace("monthly", "once"), "Row 2, Last"),
    (good.replace("monthly", "once").replace("2026-03", ""), "The file"),
    ("{good},5", "Row 2, column H"),
    (
      "{headings},Seats,Discount,Pauses\n{ash},0,5%,May",
      "Row 2, Seats; Row 2, Discount; Row 2, Pauses",
    ),
    ("{headings}", "The file"),
    ("", "The file"),
  )
  expect places(text) == expected
}

test "a date that isn't real, or isn't in its form, is one mistake" {
  cell =
    each("2026-02-29", "2026-01-00", "1999-12-31", "2026-1-15", "01/15/2026", "2026-01-15 09:00")
  expect places(dated.replace("2026-01-15", cell)) == "Row 2, First"
  expect places(dated.replace("2026-06-09", cell)) == "Row 4, Last"
  expect places(dated.replace("2026-05-20", cell)) == "Row 8, First"
}

test "Last can't be before First, even by a day" {
  (last, ends) = each(("2026-01-14", "on 2026-01-14"), ("2025-12", "in 2025-12"))
  expect mistakes_in(dated.replace("15,2026-04-14", "15,{last}")).explained
      .map(it => "{it.place}: {it.problem}")
    == ["Row 2, Last: It ends {ends}, before it starts on 2026-01-15."]
  expect read(dated.replace("15,2026-04-14", "15,{each("2026-01-15", "2026-01")}")).size == 9
}

test "a fee has no seats, discount or pauses" {
  fee = "Ash,Small,Setup,once,10,2026-01,,1,5% 2026-01 to 2026-01,2026-01 to 2026-01"
  expect places("{headings},Seats,Discount,Pauses\n{ash}\n{fee}")
    == "Row 3, Seats; Row 3, Discount; Row 3, Pauses"
}

test "empty rows and columns make no difference" {
  expect read("\n,,\n,{headings},,\n\n,{ash},,").map(it => it.row) == [5]
}

test "a file has at most eight plans" {
  expect read("{crowd(20, 8)}\nAsh,Small,Setup,once,10,2026-01,").size == 21
  expect places(crowd(20, 9)) == "Row 10, Plan"
}

test "a file has at most 10,000 contracts and fees together" {
  set_time_limit(120s)
  expect read(crowd(10_000, 8)).size == 10_000
  expect places(crowd(10_001, 8)) == "Row 10002, Customer"
  expect places("{crowd(10_000, 8)}\n\nAsh,Small,Setup,once,10,2026-01,") == "Row 10003, Customer"
}

test "a mistake that's about a limit names it" {
  set_time_limit(120s)
  texts: List<Text> = [crowd(9, 9), crowd(10_001, 8), "{headings},Notes\n{ash}"]
  expect texts.flat_map(text => mistakes_in(text).explained.map(it => it.problem)) == [
    "A file can have eight plans, and “Plan 8” is one more.",
    "A file can have 10,000 contracts and fees together, and this is one more. "
      + "Nothing from here on was checked.",
    "“Notes” isn't one of the ten headings.",
  ]
}

test "the first twenty mistakes are explained, and the rest are counted" {
  found = mistakes_in(crowd(25, 1).replace("Large", "Huge"))
  expect found.count == 25 and found.explained.last()?.place == "Row 21, Size"
}

test "a line break is a mistake inside a Customer or a Plan, even a fee's, but not around one" {
  gap = each("\n", "\r\n", "\r", "\u{c}", "\u{85}", "\u{2028}", "\u{2029}")
  (name, place) = each(
    ("Ash", "Row 2, Customer"),
    ("Solo", "Row 2, Plan"),
    ("Bay", "Row 3, Customer"),
    ("Setup", "Row 3, Plan"),
  )
  good = "{headings}\n{ash}\nBay,Small,Setup,once,10,2026-01,"
  expect places(good.replace(name, "\"{name}{gap}Co\"")) == place
  expect read(good.replace(name, "\"{gap}{name} {gap}\"")) == read(good)
}

test "the mistake of a line break in a name shows what the quotes took in" {
  expect mistakes_in("{headings}\n\"{ash}\nBay\",Small,Solo,monthly,10,2026-01,").explained
      .map(it => it.problem)
    == ["“{ash}\nBay” has a line break inside it. A quote may be astray."]
}

const every_column = """
  {headings},Seats,Discount,Pauses
  Ash,Small,Solo,monthly,10,2026-01,2026-03,2,5% 2026-01 to 2026-02,2026-03 to 2026-03
  Bay,Large,Setup,once,20,2026-01,,,,
  Cob,Small,Pro,annual,30,2026-01,,,,
  """

test "wherever two stray quotes are, a file is refused or has an entry for each line" {
  set_time_limit(120s)

  // These put Customer first, Customer last and Plan last.
  (turn, line_break) = each((0, "\n"), (1, "\r\n"), (3, "\r"))
  text = csv.rows(every_column, ',')
    .map(cells => (cells[turn..] + cells[..turn]).join(","))
    .join(line_break)
  expect read(text).size == 3

  is_separator = List.filled_by(text.size, at => text[at] is ',' | '\r' | '\n')
  cell_ends = List
    .filled_by(text.size + 1, at => at)
    .filter(at => at == 0 or at == text.size or is_separator[at - 1] or is_separator[at])
  for index, from in cell_ends {
    for to in cell_ends[index..] {
      found = read("{text[..from]}\"{text[from..to]}\"{text[to..]}") catch _ { continue }
      expect found.size == 3
    }
  }
}
