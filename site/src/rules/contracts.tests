import time
import ../companies/tiers
import ../fixtures { acme }
import ./dates { Day }

const team = Contract { plan: tiers.team, price: 100_00, first: Date(10) }

fn revenue_from_9_to_14(customer: Customer) -> List<Int> {
  Period { first: 9, last: 14 }.months().map(month => customer.revenue(month, []))
}

test "a contract counts from its first month through its last" {
  customer = acme([Contract { ..team, last: Date(12) }])
  expect revenue_from_9_to_14(customer) == [0, 100_00, 100_00, 100_00, 0, 0]
}

// Month 10 is a November, and 12 is a January.
test "a contract with days counts in the months whose last day it sees, in full" {
  from_30th = Contract { ..team, first: Date(10, day: 30), last: Date(12, day: 31) }
  expect revenue_from_9_to_14(acme([from_30th])) == [0, 100_00, 100_00, 100_00, 0, 0]
  expect revenue_from_9_to_14(acme([Contract { ..from_30th, last: Date(12, day: 30) }]))
    == [0, 100_00, 100_00, 0, 0, 0]
}

test "a renewal only replaces a contract if both see the month's end" {
  (day, replaced) = each((30, none), (31, some(12)))
  customer = acme([
    Contract { ..team, last: Date(12, day: day) },
    Contract { ..team, price: 250_00, first: Date(12, day: 14) },
  ])
  expect revenue_from_9_to_14(customer) == [0, 100_00, 100_00, 250_00, 250_00, 250_00]
  expect customer.replaced_in(0) == replaced
}

test "a short contract neither replaces another nor is replaced" {
  short = Contract { ..team, price: 20_00, first: Date(12, day: 4), last: Date(12, day: 17) }
  customer = acme([short, team, short])
  expect revenue_from_9_to_14(customer) == [0, 100_00, 100_00, 100_00, 100_00, 100_00]
  expect customer.replaced_in(each(0..3)) is none
}

test "an annual bill is spread over twelve months, to the nearest cent" {
  expect Contract { ..team, billing: :annual, price: 1000_00 }.revenue(10) == 83_33
  expect Contract { ..team, billing: :annual, price: 2000_00 }.revenue(10) == 166_67
  expect Contract { ..team, billing: :annual, price: 6 }.revenue(10) == 1
}

test "a discount counts only while it lasts" {
  discount = Discount { percent: 25, during: Period { first: 11, last: 12 } }
  customer = acme([Contract { ..team, discount }])
  expect revenue_from_9_to_14(customer) == [0, 100_00, 75_00, 75_00, 100_00, 100_00]
}

test "a paused customer pays nothing, but keeps their subscription" {
  customer = acme([Contract { ..team, pauses: [Period { first: 12, last: 13 }] }])
  expect revenue_from_9_to_14(customer) == [0, 100_00, 100_00, 0, 0, 100_00]
  expect customer.subscription(12) == Subscription { plan: tiers.team, cents: 0 }
}

test "a later contract replaces one that it overlaps" {
  customer = acme([team, Contract { plan: tiers.business, price: 250_00, first: Date(13) }])
  expect revenue_from_9_to_14(customer) == [0, 100_00, 100_00, 100_00, 250_00, 250_00]
  expect customer.revenue(13, [tiers.team]) == 0
  expect customer.revenue(13, [tiers.team, tiers.business]) == 250_00
}

test "an earlier contract stays ended once the one that replaced it ends" {
  customer =
    acme([team, Contract { plan: tiers.business, price: 250_00, first: Date(11), last: Date(12) }])
  expect revenue_from_9_to_14(customer) == [0, 100_00, 250_00, 250_00, 0, 0]
}

test "the contract that was signed later applies, even if it starts sooner" {
  customer =
    acme([team, Contract { plan: tiers.starter, price: 30_00, first: Date(9), last: Date(11) }])
  expect revenue_from_9_to_14(customer) == [30_00, 30_00, 30_00, 0, 0, 0]
}

test "a contract replaces by the dates that it was signed with, even if it's replaced first" {
  customer = acme([
    Contract { ..team, first: Date(13) },
    Contract { plan: tiers.starter, price: 30_00, first: Date(9) },
    Contract { plan: tiers.business, price: 250_00, first: Date(10), last: Date(11) },
  ])
  expect revenue_from_9_to_14(customer) == [30_00, 250_00, 250_00, 0, 0, 0]
  expect [0, 1, 2].map(index => customer.replaced_in(index)) == [13, 10, none]
}

type Early = Int where 0 <= it <= 5

// The standard calendar has the year 0 too.
fn calendar(month: Month) -> time.YearMonth { time.YearMonth { year: 0, month: month + 1 } }

fn is_in_force_on(contract: Contract, date: time.Date) -> Bool {
  start = calendar(contract.first.month).first_day().with_day(contract.first.day else 1)
  last = contract.last else return start <= date
  month_end = calendar(last.month).last_day()
  start <= date <= month_end.with_day(last.day else month_end.day)
}

// Each contract's price is its index, which tells which one applies. Its days are counted back from
// the ends of their months, since that's where a slip would show.
test "contracts apply as they do in a walk through the months" (
  terms: List<(Early, Early?, Early?, Early?)>,
) {
  signed = List.filled_by(terms.size, index => {
    (first, more, starts, ends) = terms[index]
    first_day = starts.map(back => Day(calendar(first).last_day().day - back))
    open = Contract { plan: tiers.team, price: index, first: Date(first, day: first_day) }
    last = first + (more else return open)
    earliest = if last == first { first_day else 1 } else { 1 }
    last_day = ends.map(back => Day(max(calendar(last).last_day().day - back, earliest)))
    Contract { ..open, last: Date(last, day: last_day) }
  })

  var replaced = Map<Int, Month>()
  for month in 0..=11 {
    in_term = List
      .filled_by(signed.size, index => index)
      .filter(index => is_in_force_on(signed[index], calendar(month).last_day()))
    for index in in_term {
      if index != in_term.last() { _ = replaced.get_or_insert(index, month) }
    }

    held = in_term.first_where(index => not replaced.has(index))
    expect acme(signed).subscription(month)?.cents == held
  }

  for index in 0..signed.size {
    expect acme(signed).replaced_in(index) == replaced.get(index)
  }
}

test "a one-time fee isn't revenue" {
  fees: List<Fee> = [Fee { date: Date(10), label: "Onboarding", cents: 900_00 }]
  customer = Customer { ..acme([team]), fees }
  expect customer.revenue(10, []) == 100_00
  expect customer.fees_in(months.only(10), []) == 900_00
  expect customer.fees_in(months.only(11), []) == 0
}

test "a fee goes with the plan of its own month, or with none if there was no contract" {
  fees: List<Fee> = [
    Fee { date: Date(9), label: "Pilot", cents: 1_00 },
    Fee { date: Date(10), label: "Onboarding", cents: 20_00 },
    Fee { date: Date(13), label: "Training", cents: 300_00 },
  ]
  customer = Customer {
    ..acme([team, Contract { ..team, plan: tiers.business, first: Date(13) }]),
    fees,
  }

  period = Period { first: 9, last: 14 }
  expect customer.fees_in(period, []) == 321_00
  expect customer.fees_in(period, [tiers.team]) == 20_00
  expect customer.fees_in(period, [tiers.business]) == 300_00
}
