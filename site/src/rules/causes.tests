import ./contracts { Discount }

const team = Contract { plan: :team, seats: 5, price: 1200, first: 1 }
const next = Contract { ..team, first: 3 }

// The causes in months 3 and 4, for a customer on `team` who signs `contract`.
fn causes_after(contract: Contract) -> List<Cause> {
  customer = Customer { name: "Acme", size: :small, contracts: [team, contract] }
  bridge.of_customer(customer, Period { first: 3, last: 4 }, []).movements
    .map(it => of(customer, it))
}

test "each change to a contract has its own cause" {
  discount = Discount { percent: 10, during: months.only(3) }
  expect causes_after(Contract { ..next, discount }) == [:discount_began, :discount_ended]
  expect causes_after(Contract { ..next, pauses: [months.only(3)] }) == [:paused, :resumed]
  expect causes_after(Contract { ..next, seats: 6, price: 1400 }) == [:added_seats]
  expect causes_after(Contract { ..next, seats: 4, price: 1000 }) == [:removed_seats]
  expect causes_after(Contract { ..next, billing: :annual, price: 12000 }) == [:changed_billing]
}

test "more seats don't explain a fall" {
  expect causes_after(Contract { ..next, seats: 6, price: 1000 }) == [:changed_price]
}
