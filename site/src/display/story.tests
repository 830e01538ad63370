import ../companies/tiers
import ../fixtures { acme }
import ../rules/dates { Date }

test "a history begins with the contract that starts first, even if it was signed later" {
  customer = acme([
    Contract { plan: tiers.team, price: 100_00, first: Date(3) },
    Contract { plan: tiers.starter, price: 30_00, first: Date(1), last: Date(5) },
  ])

  expect events(customer, span(customer, 12)).map(it => (phrases.text(it.detail), it.cents))
    == [("Left Starter", -30_00), ("Joined Starter", 30_00)]
}

test "a contract's dates have the days that were given" {
  march = months.of(2026, 3)
  open = Contract { plan: tiers.team, price: 100_00, first: Date(march) }
  expect dates(Contract { ..open, first: Date(march, day: 15) }) == "Since 15 Mar 2026"
  expect dates(Contract { ..open, last: Date(march) }) == "Mar 2026"
  expect dates(Contract { ..open, last: Date(march, day: 31) }) == "Mar 2026 – 31 Mar 2026"
  expect dates(Contract { ..open, first: Date(march, day: 1), last: Date(march, day: 1) })
    == "1 Mar 2026"
}
