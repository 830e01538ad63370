import test_tabs { css }
import ../contract_file/samples { headings }
import ../pages { bridge_amounts, button_for, open_file }

with test_tabs

test "someone who's away only cancels if that's on a month's last day" {
  set_time_limit(120s)
  tab = open_file("""
    {headings}
    Ash,Small,Solo,monthly,100,2025-01,2026-03-05
    Ash,Small,Solo,monthly,100,2026-03-25,
    Bay,Small,Solo,monthly,100,2025-01,2026-03-30
    Bay,Small,Solo,monthly,100,2026-04-01,
    """)
  expect bridge_amounts(tab) == "$200.00 $0.00 +$100.00 $0.00 $0.00 −$100.00 $200.00"
  expect tab.texts(css(".who button, .kinds span"))
    == ["Ash", "Unchanged", "Bay", "Canceled", "Returned"]

  tab.click("Bay")
  expect tab.texts(css(".events small"))
    == ["Apr 2026 · Came back to Solo", "Mar 2026 · Left Solo", "Jan 2025 · Joined Solo"]
}

test "a fee goes with the plan held at its month's end, and gives nobody a row or a plan" {
  set_time_limit(120s)
  tab = open_file("""
    {headings}
    Ash,Small,Solo,monthly,100,2025-01,2026-05-17
    Ash,Small,Pro,monthly,300,2026-05-18,
    Ash,Small,Setup,once,500,2026-05-10,
    Bay,Large,Audit,once,70,2026-02,
    """)
  expect tab.texts(css(".receipt b")) == ["Read 2 customers, 2 contracts and 2 fees."]
  expect tab.texts(css(".plans .name")) == ["Solo", "Pro"]
  expect tab.texts(css(".who button")) == ["Ash"]
  expect tab.texts(css(".fees")) == ["$570.00 of one-time fees is left out."]
  for (choice, fees) in [("Pro", "$500.00"), ("Solo", "$0.00"), ("Large", "$70.00")] {
    tab.click(button_for(choice))
    expect tab.texts(css(".fees")) == ["{fees} of one-time fees is left out."]
    tab.click("Clear filters")
  }
}
