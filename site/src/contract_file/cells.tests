import time

test price {
  "0"              => 0
  "$.50"           => 50
  "49.5"           => 49_50
  "0.05"           => 5
  "$1,234.56"      => 1_234_56
  "10000000"       => 10_000_000_00
  "$10,000,000.00" => 10_000_000_00
}

test "a price that's out of range, or could be misread, is refused" {
  expect price(each("-5", "$-5", "+5", "10000000.01", "92233720368547758.08", "9".repeat(30)))
    is none
  expect price(each("", "$", "1.005", "1.", ".", "1.-5", "1.2.3", "1e3", "1 000", "€5", "$$5"))
    is none
  expect price(each("12,50", "0,500", ",500", "1000,000", "1,0000", "1,000,", "1.000,50")) is none
}

test seats {
  "1"         => 1
  "1,000,000" => 1_000_000
  "0"         => none
  "1000001"   => none
  "2.5"       => none
}

test "months run from 2000-01 to 2099-12" {
  expect month("2000-01") == months.of(2000, 1) and month("2099-12") == months.of(2099, 12)
  expect month(each("1999-12", "2100-01", "2026-00", "2026-13", "2026-3", "2026-03-01", "Mar-26"))
    is none
}

test "a date is a real day from 2000-01-01 to 2099-12-31, or a month" {
  expect date("2026-03-15") == Date(months.of(2026, 3), day: 15)
  expect date("2026-03") == Date(months.of(2026, 3))

  year = each(1999, 2000, 2024, 2026, 2099, 2100)
  for number in 0..=13 {
    for day in 0..=32 {
      cell = "{year}-{number.zero_pad(2)}-{day.zero_pad(2)}"
      is_allowed = 2000 <= year <= 2099 and time.Date.of(year, number, day) is not none
      expect date(cell)?.code() == if is_allowed { some(cell) } else { none }
    }
  }
}

test "a date that isn't written as 2026-03-15 or 2026-03 is refused" {
  expect date(each("2026-1-15", "2026-01-5", "2026-01-015", "26-01-15", "2026-01-+5", "2026-01-"))
    is none
  expect date(each("01/15/2026", "15-01-2026", "20260115", "2026", "2026-01-15-01", "2026-01--5"))
    is none
  expect date("2026-01-15{each(" 09:00", "T09:00:00Z", "Z")}") is none
}

test "discounts and pauses take no dates" {
  during = each("2026-01-01 to 2026-11", "2026-01 to 2026-11-30")
  expect discount("25% {during}") is none and pauses(during) is none
}

test "a discount is a whole percentage, and a run of months" {
  during = Period { first: months.of(2026, 1), last: months.of(2026, 11) }
  expect discount("100%  2026-01 TO 2026-11") == Discount { percent: 100, during }
  expect discount("{each("101%", "2.5%", "-5%", "25", "%")} 2026-01 to 2026-11") is none
  expect discount("25% {each("", "2026-01", "2026-02 to 2026-01", "2026-01 - 2026-02")}") is none
}

test "each pause has to be read, or none is" {
  expect pauses("2026-02 to 2026-03;2026-08 to 2026-08")?.map(it => it.label()).join(", ")
    == "Feb 2026 – Mar 2026, Aug 2026"
  expect pauses(
    "2026-02 to 2026-03{each("; 2026-08", "; 2026-09 to 2026-08", ", 2026-08 to 2026-08")}"
  ) is none
}

type Digit = Int where 1 <= it <= 9

test "dropping the pauses that are within others leaves the same months paused" (
  ends: List<(Digit, Digit)>,
) {
  if ends.is_empty() { return }
  cell = ends.map(((a, b)) => "2026-0{min(a, b)} to 2026-0{max(a, b)}").join("; ")
  found = pauses(cell) else panic("each is in order")
  expect found.size <= 9
  for number in 1..=9 {
    expect found.any(it => it.has(months.of(2026, number)))
      == ends.any(((a, b)) => min(a, b) <= number <= max(a, b))
  }
}

test name {
  ""              => none
  "'=1+1"         => "=1+1"
  "'80s Records"  => "'80s Records"
  "''80s Records" => "'80s Records"
  "O'Neil"        => "O'Neil"
}
