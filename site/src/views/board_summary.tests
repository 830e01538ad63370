import csv
import test_tabs { BrowserTab, css, open_tab }
import ../contract_file/samples { headings, odd_file, odd_names }
import ../pages {
  bar_for, button_for, contracts_file, load, movements_file, open_example, open_file, rows_in,
  scope,
}

with test_tabs

test "the summary that's copied has the view's figures" {
  tab = open_example()
  tab.click("Board summary")
  tab.click("Copy summary")
  expect tab.is_visible("Summary copied")
  expect tab.copied() == """
    Recurring revenue grew 93.9% to $3,943.33 a month
    Seven-customer example · Jan 2026 – Dec 2026

    Monthly recurring revenue
    - Opening: $2,033.33
    - New: +$1,500.00
    - Returned: +$240.00
    - Upgraded: +$850.00
    - Downgraded: −$380.00
    - Canceled: −$300.00
    - Closing: $3,943.33

    Revenue kept
    - Net: 83.8%
    - Gross: 76.4%
    - Customers: 4 of 5

    Largest net gains
    - Fjord Freight: +$2,000.00
    - Elm Clinic: +$240.00
    - Alder Bakery: +$150.00

    Largest net losses
    - Dune Studio: −$300.00
    - Grove Media: −$180.00

    Largest cancellations
    - Dune Studio in Jul 2026: −$300.00

    Background
    - Annual run rate at closing: $47,319.96
    - Discounts and pauses that ended: +$700.00
    - Discounts and pauses that began: −$200.00
    - One-time fees, left out: $3,500.00
    """
}

test "a filtered summary names its filters, and doesn't call a transfer a loss" {
  tab = open_example(query: "plans=starter&sizes=small&kind=transferred_out")
  tab.click("Board summary")
  expect tab.has_text(
    css(".summary hgroup"),
    "· Customers who transferred out · Starter plan · Small companies",
  )
  expect tab.texts(css(".summary h3"))
    == ["Monthly recurring revenue", "Revenue kept", "Background"]
  expect tab.texts(css(".summary section:nth-child(2) dd"))
    == ["250.0%", "100.0%", "1 of 1", "$250.00"]
}

test "the CSV has the view's opening revenue and each of its movements" {
  tab = open_example(query: "plans=business")
  file = movements_file(tab)
  expect file.name == "seven-customer-example-movements-2026-01-to-2026-12-business.csv"
  expect file.body.starts_with("\u{feff}")
  expect csv.rows(file.text(), ',').map(cells => cells.join(",")) == [
    "Month,Customer,Size,Plan,Kind,Cause,MRR",
    "2025-12,Birch Legal,Mid-size,Business,Opening,,833.33",
    "2025-12,Grove Media,Mid-size,Business,Opening,,600.00",
    "2026-08,Grove Media,Mid-size,Business,Transferred out,Business → Team,-420.00",
    "2026-08,Grove Media,Mid-size,Business,Downgraded,Business → Team,-180.00",
  ]
}

test "the summary and the CSV leave out the customers that a filter does" {
  tab = open_example(query: "kind=canceled")
  tab.click("Board summary")
  expect tab.texts(css(".summary section:first-child dd")).join(" ")
    == "$300.00 $0.00 $0.00 $0.00 $0.00 −$300.00 $0.00"
  tab.click("Close")
  expect csv.rows(movements_file(tab).text(), ',').map(cells => cells[6])
    == ["MRR", "300.00", "-300.00"]
}

test "the CSV gives each line the plan that it's booked to" {
  tab = open_example(query: "from=2026-05&to=2026-08&plans=team")
  expect rows_in(movements_file(tab)).map(cells => cells.join(",")) == [
    "2026-04,Alder Bakery,Small,Team,Opening,,250.00",
    "2026-04,Cedar Tours,Small,Team,Opening,,200.00",
    "2026-04,Dune Studio,Small,Team,Opening,,300.00",
    "2026-07,Dune Studio,Small,Team,Canceled,Left Team,-300.00",
    "2026-08,Grove Media,Mid-size,Team,Transferred in,Business → Team,420.00",
  ]
}

test "only the three largest gains are named" {
  tab = open_example(query: "from=2024-01")
  tab.click("Board summary")
  expect tab.texts(css(".summary section:nth-child(2) dt"))
    == ["Fjord Freight", "Birch Legal", "Grove Media"]
}

// Opens the summary, and gives the lines under a title. The copied text has to have the same.
fn listed(tab: BrowserTab, title: Str) -> List<Text> {
  tab.click("Board summary")
  tab.click("Copy summary")
  index = tab.texts(css(".summary h3")).find(title) else panic("there's no {title}")
  lines = tab.texts(css(".summary section:nth-child({index + 1}) :is(dt, dd)"))
    .chunks(2)
    .map(line => line.join(": "))
  expect (tab.copied() else "").contains("\n{title}\n- {lines.join("\n- ")}\n\n")
  tab.click("Close")
  lines
}

const leavers = """
  {headings}
  Big,Large,Pro,monthly,9000,2026-02,2026-10
  Cob,Small,Solo,monthly,10,2025-01,2026-05
  Elm,Small,Solo,monthly,60,2025-01,2026-07
  Fir,Small,Solo,monthly,60,2025-01,2026-02
  """

test "the largest cancellations are named, even of someone who joined within the period" {
  set_time_limit(120s)
  tab = open_file(leavers)
  expect listed(tab, "Monthly recurring revenue").has("Canceled: −$9,130.00")
  expect listed(tab, "Largest cancellations")
    == ["Big in Nov 2026: −$9,000.00", "Fir in Mar 2026: −$60.00", "Elm in Aug 2026: −$60.00"]
  expect listed(tab, "Largest net losses") == ["Elm: −$60.00", "Fir: −$60.00", "Cob: −$10.00"]

  tab.click(button_for("Solo"))
  expect listed(tab, "Largest cancellations")
    == ["Fir in Mar 2026: −$60.00", "Elm in Aug 2026: −$60.00", "Cob in Jun 2026: −$10.00"]

  tab.click("Clear filters")
  tab.click("Show only Dec 2026")
  tab.click("Board summary")
  expect tab.texts(css(".summary h3")) == ["Monthly recurring revenue", "Background"]
}

test "someone who leaves twice has two lines, and one who leaves while paused has one for $0" {
  set_time_limit(120s)
  tab = open_file("""
    {headings},Pauses
    Bay,Small,Solo,monthly,90,2025-01,2026-01,2026-01 to 2026-01
    Ash,Small,Solo,monthly,10,2025-01,2026-02
    Ash,Small,Solo,monthly,10,2026-05,2026-06
    """)
  expect listed(tab, "Largest cancellations")
    == ["Ash in Mar 2026: −$10.00", "Ash in Jul 2026: −$10.00", "Bay in Feb 2026: $0.00"]
}

test "Larkspur's largest cancellations aren't its largest net losses" {
  set_time_limit(120s)
  tab = open_tab("/?from=2024-01&to=2026-12")
  expect listed(tab, "Largest cancellations") == [
    "Fable Architects in Aug 2026: −$3,950.00",
    "Nimbus Energy in Feb 2024: −$1,185.00",
    "Indigo Energy in Apr 2026: −$1,176.00",
  ]
  expect listed(tab, "Largest net losses")
    == ["Nimbus Energy: −$1,185.00", "Fable Architects: −$1,124.55", "Amber Health: −$992.00"]
}

test "a paused customer is counted in the summary, but has no opening line in the CSV" {
  tab = open_example(query: "from=2026-03&to=2026-03")
  tab.click("Board summary")
  expect tab.is_visible("6 of 6")
  tab.click("Close")
  expect rows_in(movements_file(tab)).map(cells => cells[1])
    == ["Alder Bakery", "Birch Legal", "Dune Studio", "Fjord Freight", "Grove Media"]
}

test "the whole company's CSV is named for it and the period" {
  expect movements_file(open_tab("/")).name == "larkspur-software-movements-2026-01-to-2026-12.csv"
}

test "a filtered CSV names its filters, whatever order they were clicked in" {
  tab = open_example()
  tab.click(button_for("Business"))
  tab.click(button_for("Team"))
  tab.click(bar_for("transferred_in"))
  tab.click(button_for("Mid-size"))
  file = movements_file(tab)
  expect file.name
    == "seven-customer-example-movements-2026-01-to-2026-12-transferred-in-team-business-mid-size.csv"
  expect rows_in(file).map(cells => "{cells[1]} {cells[6]}")
    == ["Grove Media 600.00", "Grove Media -420.00", "Grove Media 420.00", "Grove Media -180.00"]
}

test "the CSV's longest name is whole, and in the sidebar's order even if the address isn't" {
  query = "kind=transferred_out&plans=enterprise-business-team-starter&sizes=large-medium-small"
  expect movements_file(open_example(query: "to=2025-01&{query}")).name
    == "seven-customer-example-movements-2025-01-to-2025-01-transferred-out-"
      + "starter-team-business-enterprise-small-mid-size-large.csv"
}

test "the causes, the summary and the downloads work whatever the names contain" {
  set_time_limit(120s)
  tab = open_example()
  load(tab, odd_file(), name: "ÉCU & Co.CSV")
  expect scope(tab) == "ÉCU & Co · Jan 2027 – Mar 2027"
  tab.click("Why it moved")
  expect tab.texts(css(".causes .cents")).join(" ")
    == "+$8.00 +$7.00 +$6.00 +$5.00 +$4.00 +$3.00 +$2.00 +$1.00"

  (contracts, movements) = (contracts_file(tab), movements_file(tab))
  tab.click("Board summary")
  expect tab.texts(css(".summary section:nth-child(3) dt")) == odd_names[5..].reversed()
  expect contracts.name == "écu-&-co-contracts.csv"
  for (file, column) in [(contracts, 0), (movements, 1)] {
    written = rows_in(file).map(cells => cells[column])
    expect written.map(csv.unescape_formula).sorted() == (odd_names + odd_names).sorted()
    expect not written.any(cell => cell.starts_with("="))
  }
}
