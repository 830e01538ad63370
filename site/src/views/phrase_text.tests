import test_tabs { css }
import ../contract_file/samples { headings }
import ../pages { button_for, contracts_file, movements_file, open_file, rows_in }

with test_tabs

test "nothing is added to right-to-left names in what's searched, copied or downloaded" {
  set_time_limit(120s)
  (from, to) = each(("בסיסי", "מתקדם"), ("أساسي", "متقدم"))
  tab = open_file("""
    {headings}
    Ash,Small,{from},monthly,100,2025-01,2026-03
    Ash,Small,{to},monthly,250,2026-04,
    Bay,Small,{from},monthly,100,2025-01,
    """)
  tab.type("Search customers", "{from} → {to}")
  expect tab.texts(css(".who small")) == ["Small · {from} → {to}"]

  tab.click(button_for(to))
  expect rows_in(contracts_file(tab)).map(cells => cells[2]) == [from, to, from]
  expect rows_in(movements_file(tab))[0][3..6] == [to, "Transferred in", "{from} → {to}"]

  tab.click("Board summary")
  tab.click("Copy summary")
  expect (tab.copied() else "").lines()[1] == "Contracts · Jan 2026 – Dec 2026 · {to} plan"
}
