import ../companies/example
import ../companies/tiers
import ./bridge
import ./months

// The claims about plans are for one set of customers, and this is the case that they leave out.
test "with a movement chosen, choosing a plan as well picks other customers" {
  upgraded = Filter { period: months.whole_year(2026), kind: :upgraded }
  on_starter = upgraded.toggle_plan(tiers.starter, tiers.all)

  // Alder Bakery opened on Starter, but its upgrade is booked to Team.
  expect bridge.of(upgraded.pick(example.customers()), upgraded.period, [tiers.starter]).opening
    == 100_00
  expect on_starter.pick(example.customers()).is_empty()
}
