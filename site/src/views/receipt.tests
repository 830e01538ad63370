import test_tabs { css }
import ../contract_file/samples { headings }
import ../pages { bridge_amounts, load, open_example, open_file, open_northwind }

with test_tabs

test "the page says what it read, and which contracts are replaced" {
  tab = open_northwind()
  expect tab.texts(css(".receipt p, .receipt li")) == [
    "Read 6 customers, 8 contracts and 1 fee. 1 contract is replaced by a later one. An overlap may be a slip, so check:",
    "Row 2, Ames & Co., Ltd, in Feb 2027",
  ]

  if each(true, false) {
    tab.click("Dismiss what was read")
  } else {
    tab.type("Books", "Seven-customer example")
  }

  expect tab.count(css(".receipt")) == 0
}

test "replaced contracts after the twentieth are counted" {
  tab = open_example()
  load(tab, headings + "\nAsh,Small,Solo,monthly,10,2026-01,".repeat(24))
  expect tab.has_text(css(".receipt"), "23 contracts are replaced")
  expect tab.count(css(".receipt li")) == 20 and tab.is_visible("And 3 more.")
  expect tab.texts(css(".receipt li")).last() == "Row 21, Ash, in Jan 2026"
}

test "after a reload, only the sheet says that a free month's end replaced a paying contract" {
  set_time_limit(120s)
  tab = open_file("""
    {headings}
    Ash,Small,Pro,monthly,500,2025-01,
    Ash,Small,Trial,monthly,0,2026-03-20,2026-04-03
    """)
  amounts = "$500.00 $0.00 $0.00 $0.00 −$500.00 $0.00 $0.00"
  expect bridge_amounts(tab) == amounts
  expect tab.texts(css(".receipt li")) == ["Row 2, Ash, in Mar 2026"]

  tab.reload()
  expect tab.count(css(".receipt")) == 0 and bridge_amounts(tab) == amounts
  tab.click("Ash")
  expect tab.texts(css(".events li:first-child")) == ["Canceled Apr 2026 · Left Trial $0.00"]
  expect tab.texts(css(".contracts li:last-child :is(span, small)"))
    == ["Pro, 1 seat · Since Jan 2025", "Replaced in Mar 2026", "$500.00 billed monthly"]
}
