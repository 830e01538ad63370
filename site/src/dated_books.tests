// What the page shows for files that give days.
import csv
import test_tabs { BrowserTab, css }
import ./contract_file/samples { dated, headings }
import ./pages {
  bar_for, bridge_amounts, button_for, contracts_file, load, movements_file, open_file, rows_in,
}

with test_tabs

const dated_bridge = "$540.00 +$470.00 $0.00 +$150.00 $0.00 −$610.00 $550.00"

fn movements(tab: BrowserTab) -> List<Text> {
  rows_in(movements_file(tab))
    .filter(cells => cells[4] != "Opening")
    .map(cells => "{cells[0]} {cells[1]} {cells[4]} {cells[6]}")
}

test "every row is read, and the figures are those of each month's end" {
  set_time_limit(120s)
  tab = open_file(dated)
  expect tab.texts(css(".receipt p"))
    == ["Read 6 customers, 8 contracts and 1 fee. No contract is replaced."]
  expect bridge_amounts(tab) == dated_bridge
  expect tab.texts(css(".fees")) == ["$500.00 of one-time fees is left out."]
  expect tab.texts(css(".plans .name, .plans b")).join(" ") == "Solo $0.00 Pro $550.00 Trial $0.00"
  expect tab.texts(css(".who button")).sorted() == ["Ash", "Bay", "Cob", "Dell", "Fir"]
  expect movements(tab) == [
    "2026-01 Ash New 100.00",
    "2026-03 Cob Canceled -40.00",
    "2026-04 Ash Upgraded 150.00",
    "2026-05 Dell New 300.00",
    "2026-06 Bay Canceled -500.00",
    "2026-09 Fir New 70.00",
    "2026-10 Fir Canceled -70.00",
  ]

  tab.click("Show only May 2026")
  expect tab.texts(css(".fees")) == ["$500.00 of one-time fees is left out."]
}

test "a renewal in mid-month is a transfer, and a plan of short contracts has nothing" {
  set_time_limit(120s)
  tab = open_file(dated)
  tab.click(button_for("Pro"))
  expect bridge_amounts(tab)
    == "$500.00 +$300.00 $0.00 +$150.00 +$100.00 $0.00 $0.00 −$500.00 $550.00"

  tab.click("Clear filters")
  tab.click(button_for("Trial"))
  expect tab.texts(css(".bridge .amount")) == List.filled(9, "$0.00")
  expect movements(tab) == [] and tab.count(css(".who button")) == 0
}

test "a sheet lists each contract with its days, and says which isn't counted" {
  set_time_limit(120s)
  tab = open_file(dated)
  tab.click("Dell")
  for _ in 0..2 {
    expect tab.texts(css(".contracts span, .contracts small")) == [
      "Pro, 1 seat · 18 May 2026 – Dec 2026",
      "$300.00 billed monthly",
      "Trial, 1 seat · 4 May 2026 – 17 May 2026",
      "$20.00 billed monthly",
      "Not counted, since it sees no month's end",
    ]
    expect tab.texts(css(".events small")) == ["May 2026 · Setup", "May 2026 · Joined Pro"]
    tab.reload()
  }
}

test "a download has each First and Last as the file had it, even after a reload" {
  set_time_limit(120s)
  tab = open_file(dated)
  tab.reload()
  expect bridge_amounts(tab) == dated_bridge
  file = contracts_file(tab)
  expect rows_in(file).map(cells => cells[5..7].join(","))
    == csv.rows(dated, ',')[1..].map(cells => cells[5..7].join(","))

  tab.click("Forget these books")
  load(tab, file.body, closing: "2026-12")
  expect bridge_amounts(tab) == dated_bridge
}

test "in a leap year, February ends on the 29th" {
  set_time_limit(120s)
  (last, canceled) =
    each(("2024-02-28", "2024-02"), ("2024-02-29", "2024-03"), ("2024-02", "2024-03"))
  tab = open_file("{headings}\nAsh,Small,Solo,monthly,10,2024-01-31,{last}")
  tab.click("All")
  expect movements(tab) == ["2024-01 Ash New 10.00", "{canceled} Ash Canceled -10.00"]
}

test "a file that has only a short contract is no mistake" {
  set_time_limit(120s)
  tab = open_file("{headings}\nElm,Small,Trial,monthly,20,2026-07-01,2026-07-30")
  expect tab.texts(css("h1")) == ["Recurring revenue was zero throughout"]
  expect tab.texts(css(".plans .name")) == ["Trial"]
}

test "a bad date leaves the books as they were" {
  set_time_limit(120s)
  tab = open_file(dated)
  load(tab, dated.replace("2026-01-15", "2026-02-29"))
  expect tab.texts(css(".refusal li b")) == ["Row 2, First"]
  tab.click("Close")
  expect bridge_amounts(tab) == dated_bridge
}

const short_contracts = """
  Gum,Small,Solo,monthly,100,2026-03-01,2026-03-30
  Gum,Small,Solo,monthly,100,2026-06-10,
  Hay,Small,Solo,monthly,0,2026-03-06,2026-03-20
  Hay,Small,Solo,monthly,200,2026-06-10,
  Dell,Small,Solo,monthly,20,2026-05-04,2026-05-17
  Dell,Small,Solo,monthly,300,2026-05-18,
  Ivy,Small,Setup,once,500,2026-02-25,
  Ivy,Small,Solo,monthly,50,2026-06-10,
  """

test "someone who paid for a short contract returns in a later month, in any order of rows" {
  set_time_limit(120s)
  rows = each(short_contracts, short_contracts.lines().reversed().join("\n"))
  tab = open_file("{headings}\n{rows}")
  expect bridge_amounts(tab) == "$0.00 +$550.00 +$100.00 $0.00 $0.00 $0.00 $650.00"
  expect movements(tab).sorted() == [
    "2026-05 Dell New 300.00",
    "2026-06 Gum Returned 100.00",
    "2026-06 Hay New 200.00",
    "2026-06 Ivy New 50.00",
  ]

  tab.click(bar_for("returned"))
  expect tab.texts(css(".who button")) == ["Gum"]
}
