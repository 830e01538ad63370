import test_tabs { css, open_tab }
import ../pages { button_for, open_example }

with test_tabs

test "the ledger has a row for each month of the period" {
  tab = open_example(query: "plans=team&from=2026-07&to=2026-08")
  tab.click("Month by month")
  expect tab.texts(css(".ledger thead th")).join(", ")
    == "Month, Opening, New, Returned, Upgraded, Transferred in, Transferred out, Downgraded, Canceled, Closing"
  expect tab.texts(css(".ledger .entry")).join(" ")
    == "Jul 2026 $750.00 – – – – – – −$300.00 $450.00 Aug 2026 $450.00 – – – +$420.00 – – – $870.00"

  tab.click("All")
  expect tab.count(css(".ledger tbody tr")) == 36
}

test "each kind of movement is broken down by its causes" {
  tab = open_example(query: "plans=team")
  tab.click("Why it moved")
  expect tab.texts(css(".causes .kind-upgraded span")) == [
    "Upgraded",
    "+$350.00",
    "Resumed after a pause ×1",
    "+$200.00",
    "Starter → Team ×1",
    "+$150.00",
  ]
  expect tab.texts(css(".causes .kind-returned li span")) == ["Came back to Team ×1", "+$240.00"]
  expect tab.texts(css(".causes .kind-canceled li span")) == ["Left Team ×1", "−$300.00"]

  tab.click("2025")
  expect tab.texts(css(".causes li span")) == ["Joined Team ×2", "+$500.00"]
  tab.click("Show only Oct 2026")
  expect tab.is_visible("Nothing moved in this view.")
}

test "the page explains how it counts" {
  tab = open_example()
  tab.click("Definitions")
  expect tab.is_visible("A contract ends, and the customer has no other.")
  expect tab.has_text(css(".method"), "counts in just the months on whose last day it's in force")
  expect tab.has_text(css(".method"), "Price is above $0, a start in any later month is Returned")
}

test "the page explains why a plan's figure can change when it's clicked" {
  tab = open_tab("/?kind=new")
  expect tab.texts(css(".plans b"))[1] == "$9,521.06"
  tab.click(button_for("Team"))
  expect tab.texts(css(".plans b"))[1] == "$8,913.06"

  tab.click("Definitions")
  expect tab.has_text(
    css(".method"),
    "A movement and a plan together pick those who had that movement on that plan, "
      + "so a plan's figure in the sidebar can change when it's clicked.",
  )
}

test "the causes are only those of the customers in view, and are drawn to one scale" {
  tab = open_example(query: "sizes=medium")
  tab.click("Why it moved")
  expect tab.texts(css(".causes li span"))
    == ["Came back to Team ×1", "+$240.00", "Business → Team ×1", "−$180.00"]
  expect tab.attribute(css(".causes .kind-downgraded li"), "style") == "--filled: 75%;"
}
