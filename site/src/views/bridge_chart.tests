import test_tabs { css }
import ../contract_file/samples { dated, headings }
import ../pages {
  bar_for, bridge_amounts, button_for, dated_bridge, example_bridge, movements_in_view,
  open_example, open_file,
}

with test_tabs

test "the bridge steps from opening to closing revenue" {
  tab = open_example()
  expect bridge_amounts(tab) == example_bridge
  expect tab.texts(css(".balance")) == ["$2,033.33 + $1,910.00 = $3,943.33"]
  expect tab.texts(css(".bridge small")).join(", ")
    == "End of Dec 2025, 1 movement, 1 movement, 3 movements, 2 movements, 1 movement, End of Dec 2026"

  // The steps peak at $4,623.33, and this one runs from $2,033.33 to $3,533.33.
  expect tab.attribute(css(".kind-new .track"), "style") == "--from: 43.98%; --to: 76.42%;"
  expect tab.attribute(css(".kind-canceled .track"), "style") == "--from: 91.78%; --to: 85.29%;"
  expect tab.attribute(css(".level:first-child .track"), "style") == "--from: 0%; --to: 43.98%;"
  expect tab.attribute(css(".level:last-child .track"), "style") == "--from: 0%; --to: 85.29%;"
}

test "clicking a movement follows its customers, and a second click or Back undoes that" {
  tab = open_example()
  tab.click(bar_for("downgraded"))
  expect bridge_amounts(tab) == "$800.00 $0.00 $0.00 +$200.00 −$380.00 $0.00 $620.00"
  expect tab.texts(css(".balance")) == ["$800.00 − $180.00 = $620.00"]
  tab.click(bar_for("downgraded"))
  expect bridge_amounts(tab) == example_bridge

  tab.click(bar_for("canceled"))
  tab.reload()
  expect bridge_amounts(tab) == "$300.00 $0.00 $0.00 $0.00 $0.00 −$300.00 $0.00"
  tab.back()
  expect bridge_amounts(tab) == example_bridge
}

test "a file that gives days has the figures of each month's end" {
  set_time_limit(120s)
  tab = open_file(dated)
  expect tab.texts(css(".receipt p"))
    == ["Read 6 customers, 8 contracts and 1 fee. No contract is replaced."]
  expect bridge_amounts(tab) == dated_bridge
  expect tab.texts(css(".fees")) == ["$500.00 of one-time fees is left out."]
  expect tab.texts(css(".plans .name, .plans b")).join(" ") == "Solo $0.00 Pro $550.00 Trial $0.00"
  expect tab.texts(css(".who button")).sorted() == ["Ash", "Bay", "Cob", "Dell", "Fir"]
  expect movements_in_view(tab) == [
    "2026-01 Ash New 100.00",
    "2026-03 Cob Canceled -40.00",
    "2026-04 Ash Upgraded 150.00",
    "2026-05 Dell New 300.00",
    "2026-06 Bay Canceled -500.00",
    "2026-09 Fir New 70.00",
    "2026-10 Fir Canceled -70.00",
  ]

  tab.click("Show only May 2026")
  expect tab.texts(css(".fees")) == ["$500.00 of one-time fees is left out."]
}

test "in a leap year, February ends on the 29th" {
  set_time_limit(120s)
  (last, canceled) =
    each(("2024-02-28", "2024-02"), ("2024-02-29", "2024-03"), ("2024-02", "2024-03"))
  tab = open_file("{headings}\nAsh,Small,Solo,monthly,10,2024-01-31,{last}")
  tab.click("All")
  expect movements_in_view(tab) == ["2024-01 Ash New 10.00", "{canceled} Ash Canceled -10.00"]
}

test "someone who's away only cancels if that's on a month's last day" {
  set_time_limit(120s)
  tab = open_file("""
    {headings}
    Ash,Small,Solo,monthly,100,2025-01,2026-03-05
    Ash,Small,Solo,monthly,100,2026-03-25,
    Bay,Small,Solo,monthly,100,2025-01,2026-03-30
    Bay,Small,Solo,monthly,100,2026-04-01,
    """)
  expect bridge_amounts(tab) == "$200.00 $0.00 +$100.00 $0.00 $0.00 −$100.00 $200.00"
  expect tab.texts(css(".who button, .kinds span"))
    == ["Ash", "Unchanged", "Bay", "Canceled", "Returned"]

  tab.click("Bay")
  expect tab.texts(css(".events small"))
    == ["Apr 2026 · Came back to Solo", "Mar 2026 · Left Solo", "Jan 2025 · Joined Solo"]
}

const short_contracts = """
  Gum,Small,Solo,monthly,100,2026-03-01,2026-03-30
  Gum,Small,Solo,monthly,100,2026-06-10,
  Hay,Small,Solo,monthly,0,2026-03-06,2026-03-20
  Hay,Small,Solo,monthly,200,2026-06-10,
  Dell,Small,Solo,monthly,20,2026-05-04,2026-05-17
  Dell,Small,Solo,monthly,300,2026-05-18,
  Ivy,Small,Setup,once,500,2026-02-25,
  Ivy,Small,Solo,monthly,50,2026-06-10,
  """

test "someone who paid for a short contract returns in a later month, in any order of rows" {
  set_time_limit(120s)
  rows = each(short_contracts, short_contracts.lines().reversed().join("\n"))
  tab = open_file("{headings}\n{rows}")
  expect bridge_amounts(tab) == "$0.00 +$550.00 +$100.00 $0.00 $0.00 $0.00 $650.00"
  expect movements_in_view(tab).sorted() == [
    "2026-05 Dell New 300.00",
    "2026-06 Gum Returned 100.00",
    "2026-06 Hay New 200.00",
    "2026-06 Ivy New 50.00",
  ]

  tab.click(bar_for("returned"))
  expect tab.texts(css(".who button")) == ["Gum"]
}

test "the fees that are left out follow the filters" {
  (query, fees) =
    each(("plans=business", "$500.00"), ("sizes=large", "$3,000.00"), ("from=2025-01", "$5,000.00"))
  expect open_example(query: query).texts(css(".fees")) == ["{fees} of one-time fees is left out."]
}

test "a fee goes with the plan held at its month's end, and gives nobody a row or a plan" {
  set_time_limit(120s)
  tab = open_file("""
    {headings}
    Ash,Small,Solo,monthly,100,2025-01,2026-05-17
    Ash,Small,Pro,monthly,300,2026-05-18,
    Ash,Small,Setup,once,500,2026-05-10,
    Bay,Large,Audit,once,70,2026-02,
    """)
  expect tab.texts(css(".receipt b")) == ["Read 2 customers, 2 contracts and 2 fees."]
  expect tab.texts(css(".plans .name")) == ["Solo", "Pro"]
  expect tab.texts(css(".who button")) == ["Ash"]
  expect tab.texts(css(".fees")) == ["$570.00 of one-time fees is left out."]
  for (choice, fees) in [("Pro", "$500.00"), ("Solo", "$0.00"), ("Large", "$70.00")] {
    tab.click(button_for(choice))
    expect tab.texts(css(".fees")) == ["{fees} of one-time fees is left out."]
    tab.click("Clear filters")
  }
}
