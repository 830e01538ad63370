import ../companies/tiers

const team = Contract { plan: tiers.team, price: 100_00, first: 10 }

fn holding(contracts: List<Contract>) -> Customer {
  Customer { name: "Acme", size: :small, contracts }
}

fn revenue_from_9_to_14(customer: Customer) -> List<Int> {
  Period { first: 9, last: 14 }.months().map(month => customer.revenue(month, []))
}

test "a contract counts from its first month through its last" {
  customer = holding([Contract { ..team, last: 12 }])
  expect revenue_from_9_to_14(customer) == [0, 100_00, 100_00, 100_00, 0, 0]
}

test "an annual bill is spread over twelve months, to the nearest cent" {
  expect Contract { ..team, billing: :annual, price: 1000_00 }.revenue(10) == 83_33
  expect Contract { ..team, billing: :annual, price: 2000_00 }.revenue(10) == 166_67
  expect Contract { ..team, billing: :annual, price: 6 }.revenue(10) == 1
}

test "a discount counts only while it lasts" {
  discount = Discount { percent: 25, during: Period { first: 11, last: 12 } }
  customer = holding([Contract { ..team, discount }])
  expect revenue_from_9_to_14(customer) == [0, 100_00, 75_00, 75_00, 100_00, 100_00]
}

test "a paused customer pays nothing, but keeps their subscription" {
  customer = holding([Contract { ..team, pauses: [Period { first: 12, last: 13 }] }])
  expect revenue_from_9_to_14(customer) == [0, 100_00, 100_00, 0, 0, 100_00]
  expect customer.subscription(12) == Subscription { plan: tiers.team, cents: 0 }
}

test "a later contract replaces one that it overlaps" {
  customer = holding([team, Contract { plan: tiers.business, price: 250_00, first: 13 }])
  expect revenue_from_9_to_14(customer) == [0, 100_00, 100_00, 100_00, 250_00, 250_00]
  expect customer.revenue(13, [tiers.team]) == 0
  expect customer.revenue(13, [tiers.team, tiers.business]) == 250_00
}

test "an earlier contract stays ended once the one that replaced it ends" {
  customer = holding([team, Contract { plan: tiers.business, price: 250_00, first: 11, last: 12 }])
  expect revenue_from_9_to_14(customer) == [0, 100_00, 250_00, 250_00, 0, 0]
}

test "the contract that was signed later applies, even if it starts sooner" {
  customer = holding([team, Contract { plan: tiers.starter, price: 30_00, first: 9, last: 11 }])
  expect revenue_from_9_to_14(customer) == [30_00, 30_00, 30_00, 0, 0, 0]
}

test "a contract replaces by the dates that it was signed with, even if it's replaced first" {
  customer = holding([
    Contract { ..team, first: 13 },
    Contract { plan: tiers.starter, price: 30_00, first: 9 },
    Contract { plan: tiers.business, price: 250_00, first: 10, last: 11 },
  ])
  expect revenue_from_9_to_14(customer) == [30_00, 250_00, 250_00, 0, 0, 0]
  expect [0, 1, 2].map(index => customer.replaced_in(index)) == [13, 10, none]
}

type Early = Int where 0 <= it <= 5

// Each contract's price is its index, which tells which one applies.
test "contracts apply as they do in a walk through the months" (terms: List<(Early, Early?)>) {
  signed = List.filled_by(terms.size, index => {
    (first, more) = terms[index]
    Contract { plan: tiers.team, price: index, first, last: more.map(it => first + it) }
  })

  var replaced = Map<Int, Month>()
  for month in 0..=11 {
    in_term = List
      .filled_by(signed.size, index => index)
      .filter(index => signed[index].first <= month <= (signed[index].last else month))
    for index in in_term {
      if index != in_term.last() { _ = replaced.get_or_insert(index, month) }
    }

    held = in_term.first_where(index => not replaced.has(index))
    expect holding(signed).subscription(month)?.cents == held
  }

  for index in 0..signed.size {
    expect holding(signed).replaced_in(index) == replaced.get(index)
  }
}

test "a one-time fee isn't revenue" {
  fees: List<Fee> = [Fee { month: 10, label: "Onboarding", cents: 900_00 }]
  customer = Customer { ..holding([team]), fees }
  expect customer.revenue(10, []) == 100_00
  expect customer.fees_in(months.only(10), []) == 900_00
  expect customer.fees_in(months.only(11), []) == 0
}

test "a fee goes with the plan of its own month, or with none if there was no contract" {
  fees: List<Fee> = [
    Fee { month: 9, label: "Pilot", cents: 1_00 },
    Fee { month: 10, label: "Onboarding", cents: 20_00 },
    Fee { month: 13, label: "Training", cents: 300_00 },
  ]
  customer = Customer {
    ..holding([team, Contract { ..team, plan: tiers.business, first: 13 }]),
    fees,
  }

  period = Period { first: 9, last: 14 }
  expect customer.fees_in(period, []) == 321_00
  expect customer.fees_in(period, [tiers.team]) == 20_00
  expect customer.fees_in(period, [tiers.business]) == 300_00
}
