import csv
import test_tabs { BrowserTab, css, open_tab }
import ../contract_file/samples { dated }
import ../pages {
  bar_for, bridge_amounts, button_for, contracts_file, dated_bridge, example_bridge, load,
  open_example, open_file, rows_in,
}

with test_tabs

test "the contracts are downloaded whole, whatever the filters" {
  tab = open_example(query: "plans=team&sizes=small&kind=canceled&from=2026-07")
  file = contracts_file(tab)
  expect file.name == "seven-customer-example-contracts.csv"
  expect file.body.starts_with("\u{feff}")
  expect csv.rows(file.text(), ',').map(cells => cells.join(",")) == [
    "Customer,Size,Plan,Billing,Price,First,Last,Seats,Discount,Pauses",
    "Alder Bakery,Small,Starter,monthly,100.00,2025-03,2026-03,5,,",
    "Alder Bakery,Small,Team,monthly,250.00,2026-04,,8,,",
    "Birch Legal,Mid-size,Business,annual,10000.00,2025-01,,20,,",
    "Birch Legal,Mid-size,Onboarding,once,1500.00,2025-01,,,,",
    "Birch Legal,Mid-size,Training,once,500.00,2026-02,,,,",
    "Cedar Tours,Small,Team,monthly,200.00,2025-06,,6,,2026-02 to 2026-03",
    "Dune Studio,Small,Team,monthly,300.00,2025-02,2026-06,9,,",
    "Elm Clinic,Mid-size,Starter,monthly,80.00,2024-02,2024-08,4,,",
    "Elm Clinic,Mid-size,Team,monthly,240.00,2026-09,,7,,",
    "Fjord Freight,Large,Enterprise,annual,24000.00,2026-01,,30,25% 2026-01 to 2026-11,",
    "Fjord Freight,Large,Onboarding,once,3000.00,2026-01,,,,",
    "Grove Media,Mid-size,Business,monthly,600.00,2025-10,2026-07,12,,",
    "Grove Media,Mid-size,Team,monthly,420.00,2026-08,,12,,",
  ]
}

test "a download has each First and Last as the file had it, even after a reload" {
  set_time_limit(120s)
  tab = open_file(dated)
  tab.reload()
  expect bridge_amounts(tab) == dated_bridge
  file = contracts_file(tab)
  expect rows_in(file).map(cells => cells[5..7].join(","))
    == csv.rows(dated, ',')[1..].map(cells => cells[5..7].join(","))

  tab.click("Forget these books")
  load(tab, file.body, closing: "2026-12")
  expect bridge_amounts(tab) == dated_bridge
}

test "the example's download loads with the example's figures" {
  tab = open_example(query: "plans=team")
  load(tab, contracts_file(tab).body, closing: "2026-12")
  expect bridge_amounts(tab) == example_bridge
  expect tab.texts(css(".fees")) == ["$3,500.00 of one-time fees is left out."]
}

// The plans are sorted, since a file lists them by first appearance.
fn figures_along_a_walk(tab: BrowserTab) -> List<Text> {
  targets: List<Text> = ["All", button_for("Team"), bar_for("transferred_in"), button_for("Small")]
  targets.flat_map(target => {
    tab.click(target)
    tab.texts(css(".segment")).sorted() + tab.texts(css("h1, .bridge, .trend, .kept, .customers"))
  })
}

test "Larkspur's download loads with Larkspur's figures, under any filter" {
  set_time_limit(120s)
  tab = open_tab("/")
  before = figures_along_a_walk(tab)
  load(tab, contracts_file(tab).body, closing: "2026-12")
  expect tab.texts(css(".receipt p"))
    == ["Read 365 customers, 1,052 contracts and 187 fees. No contract is replaced."]
  expect tab.texts(css(".level .amount")) == ["$99,688.26", "$156,537.86"]
  expect figures_along_a_walk(tab) == before
}
