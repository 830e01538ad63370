import ../companies/tiers
import ../fixtures { acme }
import ./contracts { Contract, Discount }
import ./dates { Date }
import ./months { Period }

const team = Contract { plan: tiers.team, price: 100, first: Date(1) }

fn story(contracts: List<Contract>, plans: [Plan] = []) -> List<Text> {
  customer = acme(contracts)
  Period { first: 0, last: 99 }.months()
    .flat_map(month => in_month(customer, month, plans))
    .map(movement => "{movement.month} {movement.kind.name} {movement.cents}")
}

fn moving_to(plan: Plan, price: Int) -> List<Contract> {
  [Contract { ..team, last: Date(4) }, Contract { plan, price, first: Date(5) }]
}

test "someone who comes back has returned, even to a plan that they've never had" {
  contracts: List<Contract> = [
    Contract { ..team, last: Date(2) },
    Contract { plan: tiers.starter, price: 30, first: Date(90) },
  ]
  expect story(contracts) == ["1 new 100", "3 canceled -100", "90 returned 30"]
  expect story(contracts, plans: [tiers.starter]) == ["90 returned 30"]
}

test "a move to a dearer plan transfers the old price, and upgrades the new plan" {
  contracts = moving_to(tiers.business, 250)
  expect story(contracts) == ["1 new 100", "5 upgraded 150"]
  expect story(contracts, plans: [tiers.team]) == ["1 new 100", "5 transferred_out -100"]
  expect story(contracts, plans: [tiers.business]) == ["5 transferred_in 100", "5 upgraded 150"]
  expect story(contracts, plans: [tiers.starter]) == []
}

test "a move to a cheaper plan downgrades the old plan, and transfers the new price" {
  contracts = moving_to(tiers.starter, 30)
  expect story(contracts, plans: [tiers.team])
    == ["1 new 100", "5 transferred_out -30", "5 downgraded -70"]
  expect story(contracts, plans: [tiers.starter]) == ["5 transferred_in 30"]
}

test "a move at the same price is only a transfer, even between two chosen plans" {
  contracts = moving_to(tiers.business, 100)
  expect story(contracts) == ["1 new 100"]
  expect story(contracts, plans: [tiers.team, tiers.business])
    == ["1 new 100", "5 transferred_out -100", "5 transferred_in 100"]
}

test "a renewal moves nothing" {
  expect story(moving_to(tiers.team, 100), plans: [tiers.team]) == ["1 new 100"]
}

test "a pause or a free month isn't a cancellation" {
  during = Period { first: 3, last: 4 }
  expected: List<Text> = ["1 new 100", "3 downgraded -100", "5 upgraded 100"]
  expect story([Contract { ..team, pauses: [during] }]) == expected
  expect story([Contract { ..team, discount: Discount { percent: 100, during } }]) == expected
}

test "someone who leaves while paused has canceled, but their revenue isn't lost twice" {
  contract = Contract { ..team, last: Date(4), pauses: [Period { first: 3, last: 4 }] }
  expect story([contract]) == ["1 new 100", "3 downgraded -100", "5 canceled 0"]
}

const left_open = Contract { plan: tiers.starter, price: 100, first: Date(1) }
const for_spring = Contract { plan: tiers.team, price: 250, first: Date(4), last: Date(6) }

test "a contract that was left open doesn't hide a cancellation, or a return" {
  expect story([left_open, for_spring]) == ["1 new 100", "4 upgraded 150", "7 canceled -250"]
  expect story([
    left_open,
    for_spring,
    Contract { plan: tiers.starter, price: 120, first: Date(10) },
  ]) == ["1 new 100", "4 upgraded 150", "7 canceled -250", "10 returned 120"]
}

test "nobody cancels whose next contract begins as the replacement ends" {
  expect story([
    left_open,
    for_spring,
    Contract { plan: tiers.starter, price: 120, first: Date(7) },
  ]) == ["1 new 100", "4 upgraded 150", "7 downgraded -130"]
}

test "a contract that's signed later and starts sooner replaces only one that it overlaps" {
  from_april = Contract { ..for_spring, last: none }
  expect story([from_april, Contract { ..left_open, last: Date(3) }])
    == ["1 new 100", "4 upgraded 150"]
  expect story([from_april, Contract { ..left_open, last: Date(4) }])
    == ["1 new 100", "5 canceled -100"]
}

const short = Contract {
  plan: tiers.starter,
  price: 20,
  first: Date(2, day: 4),
  last: Date(2, day: 17),
}

test "a short contract is no movement, and a free trial leaves its customer new" {
  expect story([short], plans: [tiers.starter]) == []
  expect story([Contract { ..short, price: 0 }, Contract { ..team, first: Date(6) }])
    == ["6 new 100"]
}

test "a short contract with a price makes a former customer, even if nothing was paid" {
  during = months.only(2)
  priced = each(
    short,
    Contract { ..short, discount: Discount { percent: 100, during } },
    Contract { ..short, pauses: [during] },
  )
  expect story([priced, Contract { ..team, first: Date(2) }]) == ["2 new 100"]
  expect story([priced, Contract { ..team, first: Date(3) }], plans: [tiers.team])
    == ["3 returned 100"]
  expect story([Contract { ..team, first: Date(6) }, priced]) == ["6 returned 100"]
}

test "a short contract doesn't keep a customer from canceling, or from returning" {
  expect story([Contract { ..team, last: Date(1) }, short, Contract { ..team, first: Date(3) }])
    == ["1 new 100", "2 canceled -100", "3 returned 100"]
}
