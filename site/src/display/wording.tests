import ../rules/contracts { Contract, Customer }
import ../rules/months { Period }

fn holding(contract: Contract) -> Customer {
  Customer { name: "Acme", size: :small, contracts: [contract] }
}

test "canceling while paused isn't revenue that came and went" {
  customer =
    holding(Contract { plan: :team, price: 100_00, first: 1, last: 2, pauses: [months.only(2)] })
  expect outcome(bridge.of([customer], months.only(3), [])) == "was zero throughout"
}
