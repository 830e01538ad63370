import test_tabs { BrowserTab, css, role, wait }
import ../pages { bar_for, button_for, open_example }

with test_tabs

fn shares(tab: BrowserTab) -> Text { tab.texts(css(".kept dd b")).join(" ") }

test "a movement, a plan or a size changes the shares kept" {
  tab = open_example()
  expect shares(tab) == "83.8% 76.4% 80.0%"
  tab.click(button_for("Small"))
  expect shares(tab) == "75.0% 50.0% 66.7%"
  tab.click(bar_for("upgraded"))
  expect shares(tab) == "150.0% 100.0% 100.0%"

  // Alder Bakery's upgrade is booked to Team. To Starter, it's a transfer out.
  tab.click(button_for("Starter"))
  expect shares(tab) == ""
  tab.click(bar_for("transferred_out"))
  expect shares(tab) == "250.0% 100.0% 100.0%"
  expect tab.texts(css(".kept .note")) == [
    "Those who paid $100.00 in Dec 2025 paid $250.00 in Dec 2026, with $250.00 of it on other plans.",
  ]
}

test "the curves follow the opening customers, or else each month's" {
  // These customers pay $600, $600, $400, $400 and $750.
  tab = open_example(query: "sizes=small&to=2026-04")
  expect tab.texts(css(".kept .tick")) == ["60%", "80%", "100%", "120%", "140%"]
  expect tab.attribute(css("polyline.net"), "points") == "0,50.0 1,50.0 2,91.7 3,91.7 4,18.8"
  expect tab.attribute(css("polyline.gross"), "points") == "0,50.0 1,50.0 2,91.7 3,91.7 4,50.0"
  expect tab.attribute(css(".point:last-child .net"), "style") == "bottom: 81.25%;"
  expect tab.attribute(css(".point:last-child .gross"), "style") == "bottom: 50%;"

  // Those who paid March's $400 pay $550 in April. The other $200 is from a pause that ended.
  tab.click("Monthly")
  expect shares(tab) == "97.5% 90.0% 100.0%"
  expect tab.name_of(css(".point:last-child")) == "Apr 2026: 137.5% net, 100.0% gross"
}

test "with nothing at the opening, revenue kept goes by months, or says that there was none" {
  tab = open_example(query: "kind=new")
  expect tab.is_disabled("Since opening") and shares(tab) == "103.0% 100.0% 100.0%"
  tab.click("Show only Jan 2026")
  expect shares(tab) == "" and tab.has_text(css(".kept"), "there was nothing to keep")
}

test "nothing is kept if the only paying customer cancels, though a paused one resumes" {
  // In February, Dune Studio pays Team's whole $300, and Cedar Tours is paused.
  tab = open_example(query: "from=2026-03&to=2026-07&plans=team")
  expect tab.texts(css(".kept .note"))
    == ["Those who paid $300.00 in Feb 2026 paid $0.00 in Jul 2026."]
  expect shares(tab) == "0.0% 0.0% 50.0%"
}

test "the keyboard can read a month's shares from the curves" {
  tab = open_example(query: "kind=canceled&to=2026-07")
  tab.press_in("Monthly", "tab")
  tab.press("left")
  wait(1s)
  expect tab.texts(role(:tooltip)) == ["Jun 2026: 100.0% net, 100.0% gross"]
}

fn middles(tab: BrowserTab, selector: Str) -> List<F64> {
  tab.bounding_boxes(css(selector)).map(box => box.x + box.width / 2.0)
}

test "in a view of one month, each dot is above its month's label" {
  set_time_limit(120s)
  tab = open_example(query: "from=2026-04&to=2026-04")
  for (basis, count) in [("Since opening", 2), ("Monthly", 1)] {
    tab.click(basis)
    (dots, labels) = (middles(tab, ".point .net"), middles(tab, ".kept .span span"))
    expect dots.size == count and labels.size == count
    for index, dot in dots { expect (dot - labels[index]).abs() < 1.0 }
  }
}
