import test_tabs { BrowserTab, css, open_tab }
import ../companies/company { Accounts }
import ../companies/tiers
import ../contract_file/samples { headings }
import ../pages { OneCustomer, bar_for, bridge_amounts, button_for, open_example, open_file }
import ../rules/contracts { Contract, Discount }
import ../rules/dates { Date }
import ../rules/months

with test_tabs

fn names(tab: BrowserTab) -> Text { tab.texts(css(".who > :first-child")).join(", ") }

fn amounts_shown(tab: BrowserTab) -> Text { tab.texts(css(".customers .cents")).join(" ") }

test "the list has the largest movers first, and follows the filters" {
  tab = open_example()
  expect names(tab)
    == "Fjord Freight, Dune Studio, Elm Clinic, Grove Media, Alder Bakery, Birch Legal, Cedar Tours"
  expect tab.texts(css("tr:last-child .kinds span")) == ["Downgraded", "Upgraded"]

  tab.click(button_for("Business"))
  expect names(tab) == "Grove Media, Birch Legal"
  expect tab.texts(css(".who small")) == ["Mid-size · Business → Team", "Mid-size · Business"]
  expect tab.texts(css(".kinds span")) == ["Transferred out", "Downgraded", "Unchanged"]
  expect amounts_shown(tab) == "$600.00 −$600.00 $0.00 $833.33 $0.00 $833.33"

  tab.click(bar_for("transferred_out"))
  expect amounts_shown(tab) == "$600.00 −$420.00 −$180.00 $0.00"
  tab.click(bar_for("canceled"))
  expect tab.has_text(css(".customers"), "No customer fits these filters.")
}

test "a search narrows the list, and a sorted column can go away" {
  tab = open_example(query: "kind=upgraded")
  tab.click(css("th button", text: "Upgraded"))
  expect names(tab) == "Alder Bakery, Cedar Tours, Fjord Freight"
  tab.click("Clear filters")
  tab.type("Search customers", "starter")
  expect names(tab) == "Alder Bakery"
}

test "a new filter starts the list from its first page" {
  tab = open_tab("/")
  tab.click("Next page")
  tab.click(bar_for("new"))
  expect names(tab) == names(open_tab("/?kind=new"))
}

test "a customer who moves in the first month is listed with the plan that they left" {
  tab = open_example(query: "from=2026-04&plans=starter")
  expect tab.texts(css(".who small")) == ["Small · Starter → Team"]
}

test "someone who's paused for the whole period has a row, on their own plan" {
  tab = open_example(query: "from=2026-03&to=2026-03")
  expect names(tab)
    == "Fjord Freight, Birch Legal, Grove Media, Dune Studio, Alder Bakery, Cedar Tours"
  expect tab.texts(css(".kinds")).join(" ")
    == "Unchanged Unchanged Unchanged Unchanged Unchanged Paused"
  expect tab.texts(css("tr:last-child .cents")) == ["$0.00", "$0.00", "$0.00"]
  expect tab.texts(css(".level .amount")) == ["$3,333.33", "$3,333.33"]

  tab.click(button_for("Team"))
  expect names(tab) == "Dune Studio, Cedar Tours"
  tab.click(button_for("Team"))
  tab.click(button_for("Starter"))
  expect names(tab) == "Alder Bakery"
}

test "someone who pauses within the period shows that movement instead" {
  tab = open_example(query: "from=2026-02&to=2026-03&plans=team")
  expect tab.texts(css(".who button, .kinds"))
    == ["Cedar Tours", "Downgraded", "Dune Studio", "Unchanged"]
}

const free_year = Contract {
  plan: tiers.team,
  price: 200_00,
  first: Date(months.of(2026, 1)),
  discount: Discount { percent: 100, during: months.whole_year(2026) },
  pauses: [months.only(months.of(2026, 4))],
}

test "someone who pays nothing is only called paused if they are at the close"
    with Accounts = OneCustomer { contracts: [free_year] } {
  (query, caption) = each(
    ("from=2026-03&to=2026-03", "Unchanged"),
    ("from=2026-03&to=2026-04", "Paused"),
    ("from=2026-04&to=2026-05", "Unchanged"),
    ("from=2026-05&to=2026-05", "Unchanged"),
  )
  expect open_tab("/?{query}").texts(css(".who button, .kinds")) == ["Acme", caption]
}

test "a change of plan at the same price is Unchanged, until one of the plans is chosen" {
  set_time_limit(120s)
  tab = open_file("""
    {headings}
    Ash,Small,Solo,monthly,100,2025-01,2026-03
    Ash,Small,Pro,monthly,100,2026-04,
    """)
  expect tab.texts(css("h1")) == ["Recurring revenue held at $100.00 a month"]
  expect tab.texts(css(".who small, .kinds")) == ["Small · Solo → Pro", "Unchanged"]

  tab.click(button_for("Pro"))
  expect bridge_amounts(tab) == "$0.00 $0.00 $0.00 $0.00 +$100.00 $0.00 $0.00 $0.00 $100.00"
  expect tab.texts(css(".kinds")) == ["Transferred in"]
}

test "a search finds a company size, and leaves the bridge alone" {
  tab = open_example()
  tab.type("Search customers", "mid-size")
  expect names(tab) == "Elm Clinic, Grove Media, Birch Legal"
  expect tab.texts(css(".level .amount")) == ["$2,033.33", "$3,943.33"]
}
