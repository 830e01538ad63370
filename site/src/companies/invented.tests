import ../rules/bridge

test "no two customers share a name, and each one's contracts follow in order" {
  invented = customers(each(1..=5))
  expect Set.of(invented.map(it => it.name)).size == invented.size
  for customer in invented {
    for i in 1..customer.contracts.size {
      earlier = customer.contracts[i - 1]
      expect earlier.last is some(last)
        and earlier.first.month <= last.month < customer.contracts[i].first.month
    }
  }
}

test "the plans' bridges add up to the company's, and their transfers cancel out" {
  invented = customers(each(1..=3))
  year = months.whole_year(2026)
  whole = bridge.of(invented, year, [])
  by_plan = tiers.all.map(plan => bridge.of(invented, year, [plan]))
  for kind in whole.kinds() {
    expect whole.total(kind) != 0
    expect by_plan.sum(it => it.total(kind)) == whole.total(kind)
  }

  transferred = by_plan.sum(it => it.total(:transferred_in))
  expect transferred > 0 and by_plan.sum(it => it.total(:transferred_out)) == -transferred
  expect by_plan.sum(it => it.closing) == whole.closing
}
