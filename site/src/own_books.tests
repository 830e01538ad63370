// Every panel, filter, link, sheet and download has to work on loaded books.
import csv
import test_tabs { BrowserTab, css, open_tab, role }
import ./contract_file/samples { crowd, headings }
import ./pages {
  bar_for, bridge_amounts, button_for, contracts_file, load, movements_file, open_example,
  open_northwind, rows_in, scope,
}

with test_tabs

test "a file's plan is chosen, kept by a reload, and named in the download" {
  set_time_limit(120s)
  tab = open_northwind()
  tab.click(button_for("Pro Plus"))
  for _ in 0..2 {
    expect bridge_amounts(tab) == "$625.00 $0.00 $0.00 +$358.83 +$49.50 $0.00 $0.00 $0.00 $1,033.33"
    expect tab.texts(css(".plans [aria-pressed=true] .name")) == ["Pro Plus"]
    tab.reload()
  }

  expect movements_file(tab).name == "northwind-movements-2027-01-to-2027-03-pro-plus.csv"
}

test "each customer opens their own sheet, which a reload keeps open" {
  set_time_limit(120s)
  tab = open_northwind()
  latest = tab.texts(css(".who button")).map(name => {
    tab.click(name)
    tab.reload()
    shown = tab.texts(css(".customer h2, .events li:first-child")).join(": ")
    tab.click("Close")
    shown
  })

  expect latest == [
    "Café Noir: Upgraded Feb 2027 · Discount ended +$208.33",
    "Ames & Co., Ltd: Upgraded Feb 2027 · Solo → Pro Plus +$150.50",
    "Old Mill: Returned Mar 2027 · Came back to Pro +$120.00",
    "Yew #1: New Jan 2027 · Joined Solo +$60.00",
    "Old-Mill: Canceled Mar 2027 · Left Pro −$100.00",
  ]
}

test "an address has none of a file's names" {
  tab = open_northwind()
  tab.click(button_for("Solo"))
  tab.click("Yew #1")
  expect tab.address().contains("plans=") and tab.address().contains("customer=")
  for word in ["northwind", "solo", "yew"] { expect not tab.address().lower_ascii().contains(word) }
}

test "the example's download loads with the example's figures" {
  tab = open_example(query: "plans=team")
  load(tab, contracts_file(tab).body, closing: "2026-12")
  expect bridge_amounts(tab) == "$2,033.33 +$1,500.00 +$240.00 +$850.00 −$380.00 −$300.00 $3,943.33"
  expect tab.texts(css(".fees")) == ["$3,500.00 of one-time fees is left out."]
}

// The plans are sorted, since a file lists them by first appearance.
fn figures_along_a_walk(tab: BrowserTab) -> List<Text> {
  targets: List<Text> = ["All", button_for("Team"), bar_for("transferred_in"), button_for("Small")]
  targets.flat_map(target => {
    tab.click(target)
    tab.texts(css(".segment")).sorted() + tab.texts(css("h1, .bridge, .trend, .kept, .customers"))
  })
}

test "so does Larkspur's, under any filter" {
  set_time_limit(120s)
  tab = open_tab("/")
  before = figures_along_a_walk(tab)
  load(tab, contracts_file(tab).body, closing: "2026-12")
  expect tab.texts(css(".receipt p"))
    == ["Read 365 customers, 1,052 contracts and 187 fees. No contract is replaced."]
  expect tab.texts(css(".level .amount")) == ["$99,688.26", "$156,537.86"]
  expect figures_along_a_walk(tab) == before
}

test "the largest file loads, and balances" {
  set_time_limit(120s)
  tab = open_example()
  load(tab, crowd(10_000, 8))
  tab.click("All")
  expect tab.texts(css(".level .amount")) == ["$100,000,000,000.00", "$100,000,000,000.00"]
  expect tab.texts(css(".revenue .tick")) == ["$0", "$50B", "$100B"]
  for basis in ["Since opening", "Monthly"] {
    tab.click(basis)
    expect tab.texts(css(".kept dd b")) == ["100.0%", "100.0%", "100.0%"]
  }
}

// Each is a customer and a plan. The changes from the first plan and from the third read the same.
const odd_names: List<Text> = [
  "A → B",
  "C",
  "A",
  "B → C",
  "=1+1",
  `<b>"100%" & ?\/#</b>`,
  "__proto__",
  "東京".repeat(2000),
]

fn odd_file() -> Text {
  var sheet = csv.Writer.for_programs(',')
  for index, name in odd_names {
    sheet.write_row([name, "Small", name, "monthly", "10", "2026-01", "2027-01"])
    sheet.write_row([
      name,
      "Small",
      odd_names[(index + 1) % 8],
      "monthly",
      "{11 + index}",
      "2027-02",
    ])
  }

  "{headings}\n{sheet.take_text()}"
}

test "plans, sheets and their links work whatever the names contain" {
  set_time_limit(120s)
  tab = open_example()
  load(tab, odd_file())
  for index, name in odd_names {
    tab.click(css(".plans button:nth-of-type({index + 1})"))
    tab.click(css(".who button", text: name))
    tab.reload()
    expect tab.texts(css(".customer h2")) == [name]
    tab.press("escape")
    expect tab.texts(css(".choice")) == ["{name} plan"]
    tab.click("Clear filters")
  }
}

test "so do the causes, the summary and the downloads" {
  set_time_limit(120s)
  tab = open_example()
  load(tab, odd_file(), name: "ÉCU & Co.CSV")
  expect scope(tab) == "ÉCU & Co · Jan 2027 – Mar 2027"
  tab.click("Why it moved")
  expect tab.texts(css(".causes .cents")).join(" ")
    == "+$8.00 +$7.00 +$6.00 +$5.00 +$4.00 +$3.00 +$2.00 +$1.00"

  (contracts, movements) = (contracts_file(tab), movements_file(tab))
  tab.click("Board summary")
  expect tab.texts(css(".summary section:nth-child(3) dt")) == odd_names[5..].reversed()
  expect contracts.name == "écu-&-co-contracts.csv"
  for (file, column) in [(contracts, 0), (movements, 1)] {
    written = rows_in(file).map(cells => cells[column])
    expect written.map(csv.unescape_formula).sorted() == (odd_names + odd_names).sorted()
    expect not written.any(cell => cell.starts_with("="))
  }
}

test "long names, large amounts and a long history fit the page" {
  set_time_limit(120s)
  long = "Unbroken".repeat(20)
  tab = open_example()
  text = "{crowd(300, 2)}\n{long},Small,{long},monthly,10000000,2000-01,2026-12"
  load(tab, text, name: "{long}.csv", closing: "2027-01")
  tab.click(button_for(long))
  tab.click(button_for("Plan 1"))
  tab.resize(each(360, 1280), 800)
  for detail in ["Why it moved", "Customers"] {
    tab.click(role(:tab, name: detail))
    parts: List<Text> = ["html", "aside", ".panel", ".amount"]
    expect parts.filter(part => tab.overflows_horizontally(css(part))) == []
  }

  for opener in ["Board summary", css(".who button", text: long)] {
    tab.click(opener)
    expect not tab.overflows_horizontally(css("dialog, .life"))
    tab.press("escape")
  }
}

test "random use never breaks the page with loaded books" {
  set_time_limit(120s)
  open_northwind().run_random_steps(80)
}
