import test_tabs { css }
import ../companies/tiers
import ../contract_file/samples { dated }
import ../pages {
  bar_for, bridge_amounts, button_for, movements_file, movements_in_view, open_example, open_file,
  open_northwind,
}
import ../rules/movements { Kind }

with test_tabs

test "choosing a plan shows its transfers, and a plan that's left has no cancellation" {
  tab = open_example()
  expect not tab.is_visible("Transferred out")
  tab.click(button_for("Starter"))
  expect tab.texts(css(".bridge .name")).join(", ")
    == "Opening, New, Returned, Upgraded, Transferred in, Transferred out, Downgraded, Canceled, Closing"
  expect bridge_amounts(tab) == "$100.00 $0.00 $0.00 $0.00 $0.00 −$100.00 $0.00 $0.00 $0.00"

  tab.click(button_for("Team"))
  expect bridge_amounts(tab)
    == "$600.00 $0.00 +$240.00 +$350.00 +$520.00 −$100.00 −$200.00 −$300.00 $1,110.00"
}

test "each plan and size shows its closing revenue and what it kept, under the other filters" {
  tab = open_example()
  expect tab.texts(css(".plans b")) == ["$0.00", "$1,110.00", "$833.33", "$2,000.00"]
  expect tab.texts(css(".plans button small"))
    == ["250.0% kept, net", "40.0% kept, net", "87.4% kept, net", "None at opening"]
  expect tab.texts(css(".sizes b")) == ["$450.00", "$1,493.33", "$2,000.00"]
  expect tab.attribute(css(".sizes button:last-child .meter"), "style") == "--filled: 50.72%;"

  tab.click(button_for("Mid-size"))
  tab.click(button_for("Team"))
  expect tab.texts(css(".plans b")) == ["$0.00", "$660.00", "$833.33", "$0.00"]
  expect tab.texts(css(".sizes b")) == ["$450.00", "$660.00", "$0.00"]
}

test "filters are removed one at a time or all at once, and the period stays" {
  tab = open_example(query: "from=2026-07&plans=team&sizes=small-medium")
  tab.click(bar_for("transferred_in"))
  expect tab.texts(css(".choice"))
    == ["Customers who transferred in", "Team plan", "Small companies", "Mid-size companies"]
  tab.click("Remove filter: Team plan")
  expect tab.texts(css(".choice")) == ["Small companies", "Mid-size companies"]
  tab.click("Clear filters")
  expect tab.texts(css(".scope")) == ["Seven-customer example · Jul 2026 – Dec 2026"]
}

test "a new period, or other books, keep the filters" {
  tab = open_example(query: "kind=upgraded&plans=starter-team&sizes=small")
  match each(0..5) {
    0 => tab.click("2025")
    1 => tab.type("First month", "Jul 2026")
    2 => tab.click("Show only Apr 2026")
    3 => tab.press_in("Start of the period", "left")
    else => tab.type("Books", "Larkspur Software")
  }

  expect tab.texts(css(".choice"))
    == ["Customers who upgraded", "Starter plan", "Team plan", "Small companies"]
}

test "an end of the period that passes the other takes it along" {
  tab = open_example()
  tab.click("2025")
  tab.type("First month", "Jul 2026")
  expect tab.texts(css(".scope")) == ["Seven-customer example · Jul 2026"]
  tab.type("Last month", "Feb 2024")
  expect tab.texts(css(".scope")) == ["Seven-customer example · Feb 2024"]
  tab.click("Q4")
  tab.type("Books", "Larkspur Software")
  expect tab.texts(css(".scope")) == ["Larkspur Software · Oct 2026 – Dec 2026"]
}

test "the headline says what happened" {
  (query, expected) = each(
    ("", "Recurring revenue grew 93.9% to $3,943.33 a month"),
    ("sizes=small", "Revenue in this view fell 25.0% to $450.00 a month"),
    ("kind=new", "Revenue in this view grew from nothing to $2,000.00 a month"),
    ("kind=canceled", "Revenue in this view fell from $300.00 a month to nothing"),
    ("from=2026-10&to=2026-11", "Recurring revenue held at $3,443.33 a month"),
    ("from=2024-01&to=2024-12", "Recurring revenue came and went"),
    ("kind=new&sizes=small", "Revenue in this view was zero throughout"),
  )
  expect open_example(query: query).texts(css("h1")) == [expected]
}

test "with a movement chosen, a plan that's left out shows what it would bring" {
  // Fjord Freight upgraded on Enterprise, where it closes at $2,000.
  tab = open_example(query: "kind=upgraded&plans=team")
  expect tab.texts(css(".plans b")) == ["$0.00", "$450.00", "$0.00", "$2,000.00"]
}

test "adding a plan or a size to a view doesn't change the figures on its button" {
  set_time_limit(120s)
  kind = Kind.all[each(0..Kind.all.size)]
  (plan, size) = each((tiers.starter, CompanySize.large), (tiers.enterprise, CompanySize.small))
  tab = open_example(query: "kind={kind.name}&plans={plan.label.lower_ascii()}")

  for index, other in tiers.all {
    if other == plan { continue }
    button = css(".plans button:nth-of-type({index + 1})")
    offered = tab.texts(button)
    tab.click(button)
    expect tab.texts(button) == offered
  }

  tab.click(button_for(size.label))
  for other in CompanySize.all.filter(it => it != size) {
    button = css(".sizes button:nth-of-type({Int(other) + 1})")
    offered = tab.texts(button)
    tab.click(button)
    expect tab.texts(button) == offered
  }
}

test "a renewal in mid-month is a transfer, and a plan of short contracts has nothing" {
  set_time_limit(120s)
  tab = open_file(dated)
  tab.click(button_for("Pro"))
  expect bridge_amounts(tab)
    == "$500.00 +$300.00 $0.00 +$150.00 +$100.00 $0.00 $0.00 −$500.00 $550.00"

  tab.click("Clear filters")
  tab.click(button_for("Trial"))
  expect tab.texts(css(".bridge .amount")) == List.filled(9, "$0.00")
  expect movements_in_view(tab) == [] and tab.count(css(".who button")) == 0
}

test "a file's plan is chosen, kept by a reload, and named in the download" {
  set_time_limit(120s)
  tab = open_northwind()
  tab.click(button_for("Pro Plus"))
  for _ in 0..2 {
    expect bridge_amounts(tab) == "$625.00 $0.00 $0.00 +$358.83 +$49.50 $0.00 $0.00 $0.00 $1,033.33"
    expect tab.texts(css(".plans [aria-pressed=true] .name")) == ["Pro Plus"]
    tab.reload()
  }

  expect movements_file(tab).name == "northwind-movements-2027-01-to-2027-03-pro-plus.csv"
}
