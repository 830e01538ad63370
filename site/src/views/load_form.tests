import clock { FakeClock }
import test_tabs { css, open_blank_tab, open_tab, role }
import ../contract_file/samples { crowd, dated, headings, northwind, six_mistakes }
import ../pages {
  bridge_amounts, dated_bridge, load, northwind_bridge, open_example, open_file, open_northwind,
  scope,
}

with test_tabs

test "a file opens on its closing year so far, with its own plans and presets, and no filters" {
  tab = open_example(query: "from=2025-02&kind=new&sizes=small")
  load(tab, northwind)
  expect not tab.is_visible(role(:dialog))
  expect scope(tab) == "Northwind · Jan 2027 – Mar 2027"
  expect bridge_amounts(tab) == northwind_bridge
  expect tab.texts(css(".fees")) == ["$750.00 of one-time fees is left out."]
  expect tab.texts(css(".kept dd b")) == ["153.2%", "100.0%", "66.7%"]
  expect tab.texts(css(".plans .name, .plans b")).join(" ")
    == "Solo $60.00 Pro Plus $1,033.33 Pro $120.00"
  expect tab.texts(css(".presets button")) == ["Q1", "2027", "2026", "All"]

  tab.click("Board summary")
  expect tab.is_visible("2 of 3")
  tab.click("Close")
  tab.click("All")
  expect scope(tab) == "Northwind · Apr 2024 – Mar 2027"
}

test "the founder picks the closing month" {
  tab = open_northwind()
  tab.click("All")
  load(tab, northwind, closing: "2027-05")
  expect scope(tab) == "Northwind · Jan 2027 – May 2027"
  expect bridge_amounts(tab) == "$674.50 +$560.00 +$120.00 +$458.83 $0.00 −$100.00 $1,713.33"
  tab.click("Q2")
  expect scope(tab) == "Northwind · Apr 2027 – May 2027"
}

const january_8 = 1_799_409_600_000  // It's noon UTC, in 2027.

test "the closing month starts as the one before today's" with Clock = FakeClock { ms: january_8 } {
  tab = open_example()
  load(tab, northwind, closing: none)
  expect scope(tab) == "Northwind · Jan 2026 – Dec 2026"
  expect bridge_amounts(tab) == "$0.00 +$774.50 $0.00 +$100.00 −$200.00 $0.00 $674.50"
}

test "the closing month that's offered goes by the founder's own time zone" {
  // A test begins at 09:00 UTC on 1 March 2027, when it's still February in Hawaii.
  (zone, offered) = each(("UTC", "2027-02"), ("Pacific/Honolulu", "2027-01"))
  tab = open_blank_tab()
  tab.set_time_zone(zone)
  tab.visit("/?books=loaded")
  expect tab.value("Closing month") == offered
}

test "a refused file leaves the books as they were" {
  tab = open_northwind()
  load(tab, six_mistakes, name: "Ash.csv", closing: "2026-06")
  expect tab.texts(css(".refusal p"))
    == ["Ash.csv was refused for 6 mistakes. None of it was loaded."]
  expect tab.texts(css(".refusal li b")).join("; ")
    == "Row 4, Size; Row 5, Price; Row 5, Last; Row 6, Billing; Row 6, First; Row 7, Customer"
  tab.click("Close")
  expect bridge_amounts(tab) == northwind_bridge
  tab.reload()
  expect bridge_amounts(tab) == northwind_bridge
}

test "mistakes after the twentieth are counted" {
  tab = open_example()
  load(tab, crowd(23, 1).replace("Large", "Huge"))
  expect tab.count(css(".refusal li")) == 20 and tab.is_visible("And 3 more.")
}

test "an empty file and a picture are refused in words" {
  tab = open_example()
  load(tab, "")
  expect tab.texts(css(".refusal li")) == ["The file: It's empty."]
  tab.click("Close")
  load(tab, [0x89, 'P', 'N', 'G', '\r', '\n', 0x1a, '\n', 0, 0], name: "logo.png")
  expect tab.has_text(css(".refusal li"), "It can't be read as text.")
}

test "where no books are loaded, a link to them asks for the file, and explains its form" {
  tab = open_tab("/?books=loaded&from=2026-01&kind=new")
  expect tab.texts(css("h1")) == ["This link needs a file of contracts"]
  expect tab.count(css(".amount, .segment, .presets")) == 0
    and tab.is_disabled("Download contracts")
  expect tab.count(css(".form dt")) == 10
  expect tab.texts(css(".form dd")).count(it => it.contains("as in 2026-03-15")) == 2
  expect tab.has_text(css(".form"), "counts in just the months on whose last day it's in force")

  tab.add_file("Northwind.csv", "text/csv", northwind)
  tab.drop_files(css(".zone"), ["Northwind.csv"])
  tab.type("Closing month", "2100-01")
  expect tab.is_disabled("Load")
  expect tab.is_visible("This should be a month from 2000-01 to 2099-12, as in 2026-03.")
  tab.type("Closing month", "2027-03")
  tab.click("Load")
  expect bridge_amounts(tab) == northwind_bridge
  expect tab.value("Books") == "loaded"
}

test "a row can have 16,384 cells, and one more has the file refused" {
  set_time_limit(120s)
  widest = "{headings}\nAsh,Small,Solo,monthly,100,2026-01,{",".repeat(16_377)}"
  amounts = "$0.00 +$100.00 $0.00 $0.00 $0.00 $0.00 $100.00"
  tab = open_file(widest)
  expect bridge_amounts(tab) == amounts

  load(tab, "{widest},")
  expect tab.texts(css(".refusal b"))
    == ["Northwind.csv was refused for 1 mistake.", "Row 2, column XFE"]
  tab.click("Close")
  expect bridge_amounts(tab) == amounts
}

test "a file that has only a short contract is no mistake" {
  set_time_limit(120s)
  tab = open_file("{headings}\nElm,Small,Trial,monthly,20,2026-07-01,2026-07-30")
  expect tab.texts(css("h1")) == ["Recurring revenue was zero throughout"]
  expect tab.texts(css(".plans .name")) == ["Trial"]
}

test "a bad date leaves the books as they were" {
  set_time_limit(120s)
  tab = open_file(dated)
  load(tab, dated.replace("2026-01-15", "2026-02-29"))
  expect tab.texts(css(".refusal li b")) == ["Row 2, First"]
  tab.click("Close")
  expect bridge_amounts(tab) == dated_bridge
}

const three_rows = """
  {headings}
  Ash,Small,Pro,monthly,100,2025-01,
  Bay,Small,Pro,monthly,200,2025-01,
  Cob 12,Small,Pro,monthly,300,2025-01,
  """

test "a file whose stray quotes would swallow rows is refused, and the books stay" {
  set_time_limit(120s)
  tab = open_file(three_rows)
  expect tab.has_text(css(".receipt"), "Read 3 customers,")

  in_names = three_rows.replace("Ash", "\"Ash").replace("Cob 12", "Cob 12\"")
  in_plans =
    three_rows.replace("Pro,monthly,1", "\"Pro,monthly,1").replace(",monthly,3", "\",monthly,3")
  for (text, place) in [(in_names, "Row 2, Customer"), (in_plans, "Row 2, Plan")] {
    load(tab, text)
    expect tab.texts(css(".refusal li b")) == [place]
    expect tab.has_text(css(".refusal li"), "quote may be astray")
    tab.click("Close")
    expect bridge_amounts(tab) == "$600.00 $0.00 $0.00 $0.00 $0.00 $0.00 $600.00"
  }
}

test "the largest file loads, and balances" {
  set_time_limit(120s)
  tab = open_example()
  load(tab, crowd(10_000, 8))
  tab.click("All")
  expect tab.texts(css(".level .amount")) == ["$100,000,000,000.00", "$100,000,000,000.00"]
  expect tab.texts(css(".revenue .tick")) == ["$0", "$50B", "$100B"]
  for basis in ["Since opening", "Monthly"] {
    tab.click(basis)
    expect tab.texts(css(".kept dd b")) == ["100.0%", "100.0%", "100.0%"]
  }
}
