// What the page makes of the names in a file.
import test_tabs { css }
import ./contract_file/samples { headings }
import ./pages { bridge_amounts, load, open_file }

with test_tabs

const turkish = """
  {headings}
  Işık Ltd,Small,Solo,monthly,100,2025-01,2026-03
  IŞIK LTD,Small,Pro,monthly,200,2026-04,
  İpek,Small,Solo,monthly,40,2025-01,2026-03
  ipek,Small,Solo,monthly,40,2026-06,
  """

const turkish_bridge = "$140.00 $0.00 +$40.00 +$100.00 $0.00 −$40.00 $240.00"

test "Turkish capitals don't split a customer" {
  set_time_limit(120s)
  tab = open_file(turkish)
  expect tab.has_text(css(".receipt"), "Read 2 customers,")
  expect tab.texts(css(".who button")) == ["Işık Ltd", "İpek"]
  expect bridge_amounts(tab) == turkish_bridge
}

const spaced = """
  {headings}
  Ash Co,Small,Pro Plus,monthly,100,2025-01,2026-03
  Ash\u{a0}Co,Small,Pro\u{a0}Plus,monthly,200,2026-04,2026-08
  Ash  Co,Small,Pro Plus,monthly,250,2026-09,
  AshCo,Small,Pro Plus,monthly,10,2026-05,
  """

test "nor does the kind or the number of spaces split a customer or a plan" {
  set_time_limit(120s)
  tab = open_file(spaced)
  expect tab.has_text(css(".receipt"), "Read 2 customers,")
  expect tab.texts(css(".who button")) == ["Ash Co", "AshCo"]
  expect tab.texts(css(".plans .name")) == ["Pro Plus"]
  expect bridge_amounts(tab) == "$100.00 +$10.00 $0.00 +$150.00 $0.00 $0.00 $260.00"

  load(tab, spaced.replace("Ash\u{a0}Co,Small", "Ash\u{a0}Co,Large"))
  expect tab.texts(css(".refusal li b")) == ["Row 3, Size"]
}
