import ../companies/example

fn through_2026(plans: [Plan]) -> Kept {
  between(example.customers(), months.of(2025, 12), months.of(2026, 12), plans)
}

test "customers who joined or came back since the opening don't count as kept" {
  expect through_2026([])
    == Kept { opening: 2033_33, net: 1703_33, gross: 1553_33, customers: 5, customers_kept: 4 }
}

test "a customer who moves to a plan outside the filter is still kept" {
  expect through_2026([:starter]) == Kept {
    opening: 100_00,
    net: 250_00,
    gross: 100_00,
    elsewhere: 250_00,
    customers: 1,
    customers_kept: 1,
  }
}
