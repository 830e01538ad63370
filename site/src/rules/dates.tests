import time

fn in_may(day: Day?) -> Date { Date(months.of(2026, 5), day: day) }

test "each month is as long as the standard calendar has it" {
  for year in 1900..=2100 {
    for number in 1..=12 {
      expect days_in(months.of(year, number)) == time.days_in_month(year, number)
    }
  }
}

test "a date has its day only if one was given" {
  expect in_may(4).label() == "4 May 2026" and in_may(4).code() == "2026-05-04"
  expect in_may(none).label() == "May 2026" and in_may(none).code() == "2026-05"
}

test "a term can be one day long, but can't end before it starts" {
  expect are_in_order(in_may(15), in_may(15)) and not are_in_order(in_may(15), in_may(14))
  expect are_in_order(in_may(none), in_may(1)) and are_in_order(in_may(31), in_may(none))

  june_1 = Date(months.of(2026, 6), day: 1)
  expect are_in_order(in_may(31), june_1) and not are_in_order(june_1, in_may(each(31, none)))
}
