// A First or a Last as it was written, which is a day or only a month.
import ./definitions { end_of }
import ./months { Month }

pub type Day = Int where 1 <= it <= 31

pub fn days_in(month: Month) -> Day {
  claim result == end_of(month)

  year = months.year_of(month)
  match months.number_of(month) {
    2 => if year % 4 == 0 and (year % 100 != 0 or year % 400 == 0) { 29 } else { 28 }
    4 | 6 | 9 | 11 => 30
    else => 31
  }
}

pub fn is_real(month: Month, day: Day?) -> Bool { day is not some(it) or it <= days_in(month) }

pub data Date { month: Month, day: Day? = none } where is_real(month, day)

pub fn Date.new(month: Month, day: Day? = none) -> Date { Date { month, day } }

// As in "15 Mar 2026", or "Mar 2026".
pub fn Date.label(self) -> Text {
  day = @day else return months.label(@month)
  "{day} {months.label(@month)}"
}

// As in "2026-03-15", or "2026-03".
pub fn Date.code(self) -> Text {
  day = @day else return months.code(@month)
  "{months.code(@month)}-{day.zero_pad(2)}"
}

// A month stands for its first day in `first`, and for its last day in `last`.
pub fn are_in_order(first: Date, last: Date) -> Bool {
  (first.month, first.day else 1) <= (last.month, last.day else days_in(last.month))
}
