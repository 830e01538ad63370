import ../companies/tiers

test "a history begins with the contract that starts first, even if it was signed later" {
  customer = Customer {
    name: "Acme",
    size: :small,
    contracts: [
      Contract { plan: tiers.team, price: 100_00, first: 3 },
      Contract { plan: tiers.starter, price: 30_00, first: 1, last: 5 },
    ],
  }

  expect events(customer, span(customer, 12)).map(it => (phrases.text(it.detail), it.cents))
    == [("Left Starter", -30_00), ("Joined Starter", 30_00)]
}

test "a contract's dates have the days that were given" {
  march = Contract { plan: tiers.team, price: 100_00, first: months.of(2026, 3) }
  expect dates(Contract { ..march, first_day: 15 }) == "Since 15 Mar 2026"
  expect dates(Contract { ..march, last: march.first }) == "Mar 2026"
  expect dates(Contract { ..march, last: march.first, last_day: 31 }) == "Mar 2026 – 31 Mar 2026"
  expect dates(Contract { ..march, first_day: 1, last: march.first, last_day: 1 }) == "1 Mar 2026"
}
