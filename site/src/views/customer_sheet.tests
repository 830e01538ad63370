import test_tabs { css, open_tab, role }
import ../companies/company { Accounts }
import ../companies/tiers
import ../contract_file/samples { dated, headings }
import ../pages { OneCustomer, bridge_amounts, open_example, open_file, open_northwind }
import ../rules/dates { Date }

with test_tabs

test "a customer's sheet shows how their contract became revenue, without the fee" {
  tab = open_example()
  tab.click("Fjord Freight")
  expect tab.texts(css(".latest")) == ["$2,000.00"]
  expect tab.texts(css(".events span"))
    == ["Upgraded", "+$500.00", "One-time fee, not counted", "$3,000.00", "New", "+$1,500.00"]
  expect tab.texts(css(".events small"))
    == ["Dec 2026 · Discount ended", "Jan 2026 · Onboarding", "Jan 2026 · Joined Enterprise"]
  expect tab.texts(css(".contracts span, .contracts small")) == [
    "Enterprise, 30 seats · Since Jan 2026",
    "$24,000.00 billed yearly, or $2,000.00 a month",
    "25% off in Jan 2026 – Nov 2026, so $1,500.00 a month",
  ]
  expect tab.count(css(".life i")) == 12
  expect tab.attribute(css(".life .kind-new"), "style") == "height: 75%;"
}

test "closing the sheet in any way leaves the filters and the search as they were" {
  tab = open_example(query: "plans=team")
  tab.type("Search customers", "elm")
  tab.click("Elm Clinic")
  expect tab.texts(css(".events .keyed")) == ["Returned", "Canceled", "New"]
  match each(0..3) {
    0 => tab.click("Close")
    1 => tab.press("escape")
    else => tab.back()
  }

  expect not tab.is_visible(role(:dialog))
  expect tab.is_visible("Team plan") and tab.value("Search customers") == "elm"
}

test "a link opens a customer's sheet, unless there's no such customer" {
  expect not open_example(query: "customer=nobody").is_visible(role(:dialog))
  tab = open_example(query: "customer=cedar-tours")
  expect tab.is_visible("Paused in Feb 2026 – Mar 2026")
  tab.click("Close")
  expect not tab.is_visible(role(:dialog))
}

test "the sheet follows a customer across plans, whatever the filters" {
  tab = open_example(query: "plans=business&customer=grove-media")
  expect tab.texts(css(".contracts span"))
    == ["Team, 12 seats · Since Aug 2026", "Business, 12 seats · Oct 2025 – Jul 2026"]
  expect tab.texts(css(".events span")) == ["Downgraded", "−$180.00", "New", "+$600.00"]
  expect tab.attribute(css(".life .kind-downgraded"), "data-tip") == "Aug 2026: $420.00"
  expect tab.texts(css(".latest")) == ["$420.00"]
}

test "a movement that has two causes names them both" {
  tab = open_tab("/?customer=fjord-studio")
  expect tab.is_visible("Mar 2026 · Resumed after a pause + Added seats")
}

const left_open = Contract { plan: tiers.starter, price: 100_00, first: Date(months.of(2026, 1)) }
const from_april = Contract { plan: tiers.team, price: 250_00, first: Date(months.of(2026, 4)) }
const for_spring = Contract { ..from_april, last: Date(months.of(2026, 6)) }

test "a replaced contract is still listed, with the month that it was replaced in"
    with Accounts = OneCustomer { contracts: [left_open, for_spring] } {
  tab = open_tab("/")
  expect bridge_amounts(tab) == "$0.00 +$100.00 $0.00 +$150.00 $0.00 −$250.00 $0.00"
  tab.click("Acme")
  expect tab.texts(css(".events small"))
    == ["Jul 2026 · Left Team", "Apr 2026 · Starter → Team", "Jan 2026 · Joined Starter"]
  expect tab.texts(css(".contracts span, .contracts small")) == [
    "Team, 1 seat · Apr 2026 – Jun 2026",
    "$250.00 billed monthly",
    "Starter, 1 seat · Since Jan 2026",
    "Replaced in Apr 2026",
    "$100.00 billed monthly",
  ]
}

const until_april = Contract { ..left_open, last: Date(months.of(2026, 4)) }

test "a replaced contract is still listed, even if it never applied"
    with Accounts = OneCustomer { contracts: [from_april, until_april] } {
  tab = open_tab("/?customer=acme")
  expect tab.texts(css(".events span")) == ["Canceled", "−$100.00", "New", "+$100.00"]
  expect tab.texts(css(".contracts small"))
    == ["$100.00 billed monthly", "Replaced in Apr 2026", "$250.00 billed monthly"]
}

test "a discount or a pause outside its contract's months is on the sheet, and changes no figure" {
  set_time_limit(120s)
  tab = open_file("""
    {headings},Discount,Pauses
    Ash,Small,Solo,monthly,100,2026-01,2026-06,50% 2027-01 to 2027-03,2025-01 to 2025-02
    """)
  expect bridge_amounts(tab) == "$0.00 +$100.00 $0.00 $0.00 $0.00 −$100.00 $0.00"
  tab.click("Ash")
  expect tab.texts(css(".contracts small")) == [
    "$100.00 billed monthly",
    "50% off in Jan 2027 – Mar 2027, so $50.00 a month",
    "Paused in Jan 2025 – Feb 2025",
  ]
}

test "a sheet lists each contract with its days, and says which isn't counted" {
  set_time_limit(120s)
  tab = open_file(dated)
  tab.click("Dell")
  for _ in 0..2 {
    expect tab.texts(css(".contracts span, .contracts small")) == [
      "Pro, 1 seat · 18 May 2026 – Dec 2026",
      "$300.00 billed monthly",
      "Trial, 1 seat · 4 May 2026 – 17 May 2026",
      "$20.00 billed monthly",
      "Not counted, since it sees no month's end",
    ]
    expect tab.texts(css(".events small")) == ["May 2026 · Setup", "May 2026 · Joined Pro"]
    tab.reload()
  }
}

test "each customer opens their own sheet, which a reload keeps open" {
  set_time_limit(120s)
  tab = open_northwind()
  latest = tab.texts(css(".who button")).map(name => {
    tab.click(name)
    tab.reload()
    shown = tab.texts(css(".customer h2, .events li:first-child")).join(": ")
    tab.click("Close")
    shown
  })

  expect latest == [
    "Café Noir: Upgraded Feb 2027 · Discount ended +$208.33",
    "Ames & Co., Ltd: Upgraded Feb 2027 · Solo → Pro Plus +$150.50",
    "Old Mill: Returned Mar 2027 · Came back to Pro +$120.00",
    "Yew #1: New Jan 2027 · Joined Solo +$60.00",
    "Old-Mill: Canceled Mar 2027 · Left Pro −$100.00",
  ]
}
