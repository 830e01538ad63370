import test_tabs { css, open_tab, role }
import ../pages { open_example }

with test_tabs

test "a customer's sheet shows how their contract became revenue, without the fee" {
  tab = open_example()
  tab.click("Fjord Freight")
  expect tab.texts(css(".latest")) == ["$2,000.00"]
  expect tab.texts(css(".events span"))
    == ["Upgraded", "+$500.00", "One-time fee, not counted", "$3,000.00", "New", "+$1,500.00"]
  expect tab.texts(css(".events small"))
    == ["Dec 2026 · Discount ended", "Jan 2026 · Onboarding", "Jan 2026 · Joined Enterprise"]
  expect tab.texts(css(".contracts span, .contracts small")) == [
    "Enterprise, 30 seats · Since Jan 2026",
    "$24,000.00 billed yearly, or $2,000.00 a month",
    "25% off in Jan 2026 – Nov 2026, so $1,500.00 a month",
  ]
  expect tab.count(css(".life i")) == 12
  expect tab.attribute(css(".life .kind-new"), "style") == "height: 75%;"
}

test "closing the sheet in any way leaves the filters and the search as they were" {
  tab = open_example(query: "plans=team")
  tab.type("Search customers", "elm")
  tab.click("Elm Clinic")
  expect tab.texts(css(".events .keyed")) == ["Returned", "Canceled", "New"]
  match each(0..3) {
    0 => tab.click("Close")
    1 => tab.press("escape")
    else => tab.back()
  }

  expect not tab.is_visible(role(:dialog))
  expect tab.is_visible("Team plan") and tab.value("Search customers") == "elm"
}

test "a link opens a customer's sheet, unless there's no such customer" {
  expect not open_example(query: "customer=nobody").is_visible(role(:dialog))
  tab = open_example(query: "customer=cedar-tours")
  expect tab.is_visible("Paused in Feb 2026 – Mar 2026")
  tab.click("Close")
  expect not tab.is_visible(role(:dialog))
}

test "the sheet follows a customer across plans, whatever the filters" {
  tab = open_example(query: "plans=business&customer=grove-media")
  expect tab.texts(css(".contracts span"))
    == ["Team, 12 seats · Since Aug 2026", "Business, 12 seats · Oct 2025 – Jul 2026"]
  expect tab.texts(css(".events span")) == ["Downgraded", "−$180.00", "New", "+$600.00"]
  expect tab.attribute(css(".life .kind-downgraded"), "data-tip") == "Aug 2026: $420.00"
  expect tab.texts(css(".latest")) == ["$420.00"]
}

test "a movement that has two causes names them both" {
  tab = open_tab("/?customer=fjord-studio")
  expect tab.is_visible("Mar 2026 · Resumed after a pause + Added seats")
}
