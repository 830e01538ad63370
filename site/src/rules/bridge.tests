import ../companies/example
import ../companies/tiers
import ./months

fn lines(period: Period, plans: [Plan]) -> List<Int> {
  bridge = of(example.customers(), period, plans)
  [bridge.opening] + bridge.kinds().map(kind => bridge.total(kind)) + [bridge.closing]
}

test "the example's bridge for 2026 is as worked out by hand" {
  expect lines(months.whole_year(2026), [])
    == [2033_33, 1500_00, 240_00, 850_00, -380_00, -300_00, 3943_33]
}

test "a plan's bridge has transfers where the company's has none" {
  year = months.whole_year(2026)
  expect lines(year, [tiers.starter]) == [100_00, 0, 0, 0, 0, -100_00, 0, 0, 0]
  expect lines(year, [tiers.team])
    == [500_00, 0, 240_00, 350_00, 520_00, 0, -200_00, -300_00, 1110_00]
  expect lines(year, [tiers.business]) == [1433_33, 0, 0, 0, 0, -420_00, -180_00, 0, 833_33]
}

test "a period before the first contract is all zeros" {
  expect lines(months.whole_year(2023), []) == [0, 0, 0, 0, 0, 0, 0]
}
