// How amounts and shares are written.

fn sign(number: Int) -> Str {
  if number < 0 { "−" } else { "" }
}

pub fn exact(cents: Int) -> Text {
  "{sign(cents)}${(cents.abs() / 100).with_commas()}.{(cents.abs() % 100).zero_pad(2)}"
}

pub fn signed(cents: Int) -> Text {
  if cents > 0 { "+{exact(cents)}" } else { exact(cents) }
}

// For axes and other places where amounts aren't meant to be added up.
pub fn rough(cents: Int) -> Text {
  dollars = (cents.abs() + 50) / 100
  if dollars < 1000 { return "{sign(cents)}${dollars}" }

  (tenth, letter) = match dollars {
    0..999_950 => (100_00, "k")
    999_950..999_950_000 => (100_000_00, "M")
    else => (100_000_000_00, "B")
  }

  tenths = (cents.abs() + tenth / 2) / tenth
  fraction = if tenths % 10 == 0 { "" } else { ".{tenths % 10}" }
  "{sign(cents)}${(tenths / 10).with_commas()}{fraction}{letter}"
}

// A share of nothing is a dash, since neither 0% nor 100% would be true.
pub fn share(part: Int, whole: Int) -> Text {
  require part >= 0 and whole >= 0

  if whole == 0 { return "–" }
  tenths = (part * 2000 + whole) / (whole * 2)
  "{(tenths / 10).with_commas()}.{tenths % 10}%"
}

// For the size of a bar or a meter, to two decimals.
pub fn percent(part: Int, whole: Int) -> F64 {
  if whole == 0 { 0.0 } else { (F64(part) * 10_000.0 / F64(whole)).round() / 100.0 }
}

expect exact(1_234_567_05) == "$1,234,567.05" and exact(-5) == "−$0.05"
expect signed(150) == "+$1.50" and signed(0) == "$0.00" and signed(-150) == "−$1.50"
expect rough(999_49) == "$999" and rough(999_50) == "$1k" and rough(-12_350_00) == "−$12.4k"

expect rough(999_949_00) == "$999.9k"
  and rough(999_950_00) == "$1M"
  and rough(2_500_000_000_00) == "$2.5B"

expect share(2, 3) == "66.7%" and share(5, 2) == "250.0%" and share(0, 0) == "–"
