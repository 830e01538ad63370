import test_tabs { BrowserTab, css, open_tab, role, wait }
import ./companies/company { Accounts }
import ./companies/tiers
import ./contract_file/samples { crowd }
import ./pages {
  OneCustomer, bar_for, button_for, load, movements_file, open_example, open_northwind, rows_in,
}
import ./rules/contracts { Contract }
import ./rules/dates { Date }
import ./rules/months { Period }

with test_tabs

const leaves_while_paused = Contract {
  plan: tiers.team,
  price: 200_00,
  first: Date(months.of(2025, 6)),
  last: Date(months.of(2026, 3)),
  pauses: [Period { first: months.of(2026, 2), last: months.of(2026, 3) }],
}

test "a cancellation of $0 is counted and shown like any other"
    with Accounts = OneCustomer { contracts: [leaves_while_paused] } {
  tab = open_tab("/?from=2026-04&to=2026-04")
  expect tab.texts(css(".bridge .kind-canceled .amount")) == ["$0.00"]
  expect tab.texts(css(".bridge .kind-canceled small")) == ["1 movement"]

  tab.click(bar_for("canceled"))
  expect tab.texts(css(".who button, .kinds span")) == ["Acme", "Canceled"]
}

const never_pays: List<Contract> = [
  Contract {
    plan: tiers.starter,
    price: 0,
    first: Date(months.of(2026, 1)),
    last: Date(months.of(2026, 1)),
  },
  Contract {
    plan: tiers.team,
    price: 0,
    first: Date(months.of(2026, 2)),
    last: Date(months.of(2026, 2)),
  },
  Contract { plan: tiers.team, price: 0, first: Date(months.of(2026, 4)) },
]

test "each kind of movement that can be $0 is counted and shown wherever movements are listed"
    with Accounts = OneCustomer { contracts: never_pays } {
  tab = open_tab("/?to=2026-04&plans=starter-team")
  expect tab.texts(css(".bridge button small")).join(", ")
    == "1 movement, 1 movement, 0 movements, 1 movement, 1 movement, 0 movements, 1 movement"

  in_order: List<Text> = ["New", "Transferred out", "Transferred in", "Canceled", "Returned"]
  expect tab.texts(css(".kinds span")) == in_order

  tab.click("Why it moved")
  expect tab.texts(css(".causes .keyed")).sorted() == in_order.sorted()
  expect tab.texts(css(".causes li small")).join(" ") == "×1 ×1 ×1 ×1 ×1"

  tab.click("Month by month")
  expect tab.texts(css(".ledger tbody tr")) == [
    "Jan 2026 $0.00 $0.00 – – – – – – $0.00",
    "Feb 2026 $0.00 – – – $0.00 $0.00 – – $0.00",
    "Mar 2026 $0.00 – – – – – – $0.00 $0.00",
    "Apr 2026 $0.00 – $0.00 – – – – – $0.00",
  ]

  expect rows_in(movements_file(tab)).map(cells => cells[4]) == in_order

  tab.visit("/?customer=acme")
  expect tab.texts(css(".events span")).join(" ") == "Returned $0.00 Canceled $0.00 New $0.00"
}

test "the page fits a phone, where the filters unfold" {
  set_time_limit(120s)
  tab = open_tab("/")
  tab.resize(360, 740)
  expect not tab.is_visible(button_for("Team"))
  tab.click(css(".fold"))
  tab.click(button_for("Team"))
  for detail in ["Customers", "Why it moved", "Month by month", "Definitions"] {
    tab.click(role(:tab, name: detail))
    expect not tab.overflows_horizontally(css("html"))
  }
}

fn cents_in(text: Str) -> Int {
  digits = text.replace("−", "-").replace("$", "").replace(",", "").replace(".", "")
  digits.to_int() else panic("it's an amount")
}

fn adds_up(amounts: [Text]) -> Bool {
  cents = amounts.map(amount => cents_in(amount))
  cents.size >= 7 and cents[..cents.size - 1].sum() == cents.last()
}

test "the amounts on the screen add up to the cent after each click" {
  set_time_limit(120s)
  tab = open_tab("/")
  targets: List<Text> = [
    button_for("Team"), bar_for("transferred_in"), button_for("Business"), "All",
    button_for("Mid-size"), bar_for("canceled"), "Show only Aug 2026", "Clear filters",
  ]
  for target in targets {
    tab.click(target)
    expect adds_up(tab.texts(css(".bridge .amount")))
  }
}

fn read_out(tab: BrowserTab) -> List<Text> {
  wait(1s)
  tab.texts(css(".readout, .legend b")) + tab.texts(role(:tooltip))
}

test "the keyboard reads all that the pointer does from a chart" {
  set_time_limit(120s)
  tab = open_example(query: each("kind=downgraded&plans=team", "kind=returned"))
  (marks, control_before) =
    each((".months button", ".legend button:last-child"), (".point", ".kept button:last-child"))

  // Only something that can take the focus may have a tooltip.
  expect tab.count(css("[data-tip]:not(button):not([tabindex])")) == 0

  tab.press_in(css(control_before), "tab")
  tab.press("home")
  tab.press("end")
  by_keys = List.filled_by(tab.count(css(marks)), _ => {
    shown = read_out(tab)
    tab.press("left")
    shown
  })

  tab.focus("Search customers")
  expect by_keys.size >= 3
  for index, shown in by_keys {
    tab.hover(css("{marks}:nth-last-child({index + 1})"))
    expect read_out(tab) == shown
  }
}

test "random use never breaks the page" {
  set_time_limit(120s)
  open_example(query: each("", "plans=team&kind=upgraded")).run_random_steps(150)
}

test "long names, large amounts and a long history fit the page" {
  set_time_limit(120s)
  long = "Unbroken".repeat(20)
  tab = open_example()
  text = "{crowd(300, 2)}\n{long},Small,{long},monthly,10000000,2000-01,2026-12"
  load(tab, text, name: "{long}.csv", closing: "2027-01")
  tab.click(button_for(long))
  tab.click(button_for("Plan 1"))
  tab.resize(each(360, 1280), 800)
  for detail in ["Why it moved", "Customers"] {
    tab.click(role(:tab, name: detail))
    parts: List<Text> = ["html", "aside", ".panel", ".amount"]
    expect parts.filter(part => tab.overflows_horizontally(css(part))) == []
  }

  for opener in ["Board summary", css(".who button", text: long)] {
    tab.click(opener)
    expect not tab.overflows_horizontally(css("dialog, .life"))
    tab.press("escape")
  }
}

test "random use never breaks the page with loaded books" {
  set_time_limit(120s)
  open_northwind().run_random_steps(80)
}
