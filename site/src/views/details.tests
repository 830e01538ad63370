import test_tabs { css }
import ../pages { open_example }

with test_tabs

test "the ledger has a row for each month of the period" {
  tab = open_example(query: "plans=team&from=2026-07&to=2026-08")
  tab.click("Month by month")
  expect tab.texts(css(".ledger thead th")).join(", ")
    == "Month, Opening, New, Returned, Upgraded, Transferred in, Transferred out, Downgraded, Canceled, Closing"
  expect tab.texts(css(".ledger .entry")).join(" ")
    == "Jul 2026 $750.00 – – – – – – −$300.00 $450.00 Aug 2026 $450.00 – – – +$420.00 – – – $870.00"

  tab.click("All")
  expect tab.count(css(".ledger tbody tr")) == 36
}
