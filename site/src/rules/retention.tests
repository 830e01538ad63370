import ../companies/example
import ../companies/tiers

fn through_2026(plans: [Plan]) -> Kept {
  between(example.customers(), months.of(2025, 12), months.of(2026, 12), plans)
}

test "customers who joined or came back since the opening don't count as kept" {
  expect through_2026([])
    == Kept { opening: 2033_33, net: 1703_33, gross: 1553_33, customers: 5, customers_kept: 4 }
}

test "a customer who moves to a plan outside the filter is still kept" {
  expect through_2026([tiers.starter]) == Kept {
    opening: 100_00,
    net: 250_00,
    gross: 100_00,
    elsewhere: 250_00,
    customers: 1,
    customers_kept: 1,
  }
}

test "a paused customer is counted, but what they pay on resuming isn't revenue kept" {
  cedar = example.customers().filter(it => it.name == "Cedar Tours")
  (january, paused, april) = (months.of(2026, 1), months.of(2026, 2), months.of(2026, 4))
  expect between(cedar, january, paused, [])
    == Kept { opening: 200_00, customers: 1, customers_kept: 1 }
  expect between(cedar, paused, april, []) == Kept { customers: 1, customers_kept: 1 }
  expect between(cedar, paused, april, [tiers.starter]) == Kept {}
}
