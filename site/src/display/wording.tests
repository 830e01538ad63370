import ../companies/tiers
import ../fixtures { acme }
import ../rules/contracts { Contract }
import ../rules/dates { Date }
import ../rules/months { Period }

test "canceling while paused isn't revenue that came and went" {
  customer = acme([
    Contract {
      plan: tiers.team,
      price: 100_00,
      first: Date(1),
      last: Date(2),
      pauses: [months.only(2)],
    },
  ])

  expect outcome(bridge.of([customer], months.only(3), [])) == "was zero throughout"
}

type Few = Int where 0 <= it <= 3

test "revenue is said to be zero throughout just when no month had any" (
  price: Few,
  first: Few,
  length: Few,
  paused: List<Few>,
  opening: Few,
) {
  pauses = paused.map(month => months.only(month))
  customer = acme([
    Contract { plan: tiers.team, price, first: Date(first), last: Date(first + length), pauses },
  ])

  period = Period { first: opening + 1, last: opening + 3 }
  had_none = Period { ..period, first: opening }.months().all(it => customer.revenue(it, []) == 0)
  expect (outcome(bridge.of([customer], period, [])) == "was zero throughout") == had_none
}
