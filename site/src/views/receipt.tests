import test_tabs { css }
import ../contract_file/samples { headings }
import ../pages { load, open_example, open_northwind }

with test_tabs

test "the page says what it read, and which contracts are replaced" {
  tab = open_northwind()
  expect tab.texts(css(".receipt p, .receipt li")) == [
    "Read 6 customers, 8 contracts and 1 fee. 1 contract is replaced by a later one. An overlap may be a slip, so check:",
    "Row 2, Ames & Co., Ltd, in Feb 2027",
  ]

  if each(true, false) {
    tab.click("Dismiss what was read")
  } else {
    tab.type("Books", "Seven-customer example")
  }

  expect tab.count(css(".receipt")) == 0
}

test "replaced contracts after the twentieth are counted" {
  tab = open_example()
  load(tab, headings + "\nAsh,Small,Solo,monthly,10,2026-01,".repeat(24))
  expect tab.has_text(css(".receipt"), "23 contracts are replaced")
  expect tab.count(css(".receipt li")) == 20 and tab.is_visible("And 3 more.")
  expect tab.texts(css(".receipt li")).last() == "Row 21, Ash, in Jan 2026"
}
