// A month is a count from January of the year 0, so the one before `month` is `month - 1`.
pub type Month = Int

const names: List<Text> = [
  "Jan", "Feb", "Mar", "Apr", "May", "Jun", "Jul", "Aug", "Sep", "Oct", "Nov", "Dec",
]

// `number` is 1 for January.
pub fn of(year: Int, number: Int) -> Month { year * 12 + number - 1 }

pub fn year_of(month: Month) -> Int { month.floor_div(12) }

pub fn number_of(month: Month) -> Int { month.floor_mod(12) + 1 }

pub fn january_of(month: Month) -> Month { of(year_of(month), 1) }

pub fn label(month: Month) -> Text { "{names[month.floor_mod(12)]} {year_of(month)}" }

// As in "2026-03", for addresses and files.
pub fn code(month: Month) -> Text { "{year_of(month)}-{number_of(month).zero_pad(2)}" }

// A run of months, which includes both of its ends.
pub data Period { first: Month, last: Month } where first <= last

pub fn Period.has(self, month: Month) -> Bool { @first <= month <= @last }

pub fn Period.length(self) -> Int { @last - @first + 1 }

pub fn Period.months(self) -> List<Month> { List.filled_by(@length(), i => @first + i) }

pub fn Period.label(self) -> Text {
  if @first == @last { label(@first) } else { "{label(@first)} – {label(@last)}" }
}

pub fn only(month: Month) -> Period { Period { first: month, last: month } }

pub fn whole_year(year: Int) -> Period { Period { first: of(year, 1), last: of(year, 12) } }

expect label(of(2026, 1) - 1) == "Dec 2025"
expect only(of(2026, 3)).label() == "Mar 2026"
expect whole_year(2026).label() == "Jan 2026 – Dec 2026"
expect Period { first: 4, last: 6 }.months() == [4, 5, 6]
