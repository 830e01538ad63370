// What the page makes of the names in a file.
import csv
import test_tabs { css }
import ./contract_file/samples { headings }
import ./pages {
  bridge_amounts, button_for, contracts_file, load, movements_file, open_file, rows_in,
}

with test_tabs

const turkish = """
  {headings}
  Işık Ltd,Small,Solo,monthly,100,2025-01,2026-03
  IŞIK LTD,Small,Pro,monthly,200,2026-04,
  İpek,Small,Solo,monthly,40,2025-01,2026-03
  ipek,Small,Solo,monthly,40,2026-06,
  """

test "Turkish capitals don't split a customer" {
  set_time_limit(120s)
  tab = open_file(turkish)
  expect tab.has_text(css(".receipt"), "Read 2 customers,")
  expect tab.texts(css(".who button")) == ["Işık Ltd", "İpek"]
  expect bridge_amounts(tab) == "$140.00 $0.00 +$40.00 +$100.00 $0.00 −$40.00 $240.00"
}

const spaced = """
  {headings}
  Ash Co,Small,Pro Plus,monthly,100,2025-01,2026-03
  Ash\u{a0}Co,Small,Pro\u{a0}Plus,monthly,200,2026-04,2026-08
  Ash  Co,Small,Pro Plus,monthly,250,2026-09,
  AshCo,Small,Pro Plus,monthly,10,2026-05,
  """

test "nor does the kind or the number of spaces split a customer or a plan" {
  set_time_limit(120s)
  tab = open_file(spaced)
  expect tab.has_text(css(".receipt"), "Read 2 customers,")
  expect tab.texts(css(".who button")) == ["Ash Co", "AshCo"]
  expect tab.texts(css(".plans .name")) == ["Pro Plus"]
  expect bridge_amounts(tab) == "$100.00 +$10.00 $0.00 +$150.00 $0.00 $0.00 $260.00"

  load(tab, spaced.replace("Ash\u{a0}Co,Small", "Ash\u{a0}Co,Large"))
  expect tab.texts(css(".refusal li b")) == ["Row 3, Size"]
}

test "a link finds its customer and its plan, however a later file spells them" {
  set_time_limit(120s)
  tab = open_file("{headings}\nIşık Ltd,Small,Pro\u{a0}Plus,monthly,100,2025-01,")
  tab.click(css(".plans button"))
  tab.click("Işık Ltd")
  link = tab.address()
  tab.click("Close")
  load(tab, "{headings}\nIŞIK LTD,Small,Pro Plus,monthly,100,2025-01,")
  tab.visit(link)
  expect tab.texts(css(".choice, .customer h2")) == ["Pro Plus plan", "IŞIK LTD"]
}

test "a link that was made when fewer names matched still opens its view" {
  set_time_limit(120s)
  tab = open_file("{headings}\nIşık Ltd,Small,Pro\u{a0}Plus,monthly,100,2025-01,")
  tab.visit("/?books=loaded&plans=49ef199c395cb58d&customer=aa5ceb23805d7038")
  expect tab.count(css(".choice")) == 1 and tab.texts(css(".customer h2")) == ["Işık Ltd"]
}

const three_rows = """
  {headings}
  Ash,Small,Pro,monthly,100,2025-01,
  Bay,Small,Pro,monthly,200,2025-01,
  Cob 12,Small,Pro,monthly,300,2025-01,
  """

test "a file whose stray quotes would swallow rows is refused, and the books stay" {
  set_time_limit(120s)
  tab = open_file(three_rows)
  expect tab.has_text(css(".receipt"), "Read 3 customers,")

  in_names = three_rows.replace("Ash", "\"Ash").replace("Cob 12", "Cob 12\"")
  in_plans =
    three_rows.replace("Pro,monthly,1", "\"Pro,monthly,1").replace(",monthly,3", "\",monthly,3")
  for (text, place) in [(in_names, "Row 2, Customer"), (in_plans, "Row 2, Plan")] {
    load(tab, text)
    expect tab.texts(css(".refusal li b")) == [place]
    expect tab.has_text(css(".refusal li"), "quote may be astray")
    tab.click("Close")
    expect bridge_amounts(tab) == "$600.00 $0.00 $0.00 $0.00 $0.00 $0.00 $600.00"
  }
}

test "nothing is added to right-to-left names in what's searched, copied or downloaded" {
  set_time_limit(120s)
  (from, to) = each(("בסיסי", "מתקדם"), ("أساسي", "متقدم"))
  tab = open_file("""
    {headings}
    Ash,Small,{from},monthly,100,2025-01,2026-03
    Ash,Small,{to},monthly,250,2026-04,
    Bay,Small,{from},monthly,100,2025-01,
    """)
  tab.type("Search customers", "{from} → {to}")
  expect tab.texts(css(".who small")) == ["Small · {from} → {to}"]

  tab.click(button_for(to))
  expect rows_in(contracts_file(tab)).map(cells => cells[2]) == [from, to, from]
  expect rows_in(movements_file(tab))[0][3..6] == [to, "Transferred in", "{from} → {to}"]

  tab.click("Board summary")
  tab.click("Copy summary")
  expect (tab.copied() else "").lines()[1] == "Contracts · Jan 2026 – Dec 2026 · {to} plan"
}
