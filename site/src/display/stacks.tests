import ../companies/example
import ../rules/months

test "blocks pile up from the zero line, with the chosen kind first" {
  bridge = bridge.of(example.customers(), months.whole_year(2026), [])
  expect of(bridge, :canceled).map(block => (block.kind, block.low, block.high)) == [
    (:canceled, -300_00, 0),
    (:new, 0, 1500_00),
    (:returned, 1500_00, 1740_00),
    (:upgraded, 1740_00, 2590_00),
    (:downgraded, -680_00, -300_00),
  ]
}
