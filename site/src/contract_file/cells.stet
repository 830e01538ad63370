// Reads one cell, which has been trimmed. Each function gives none if the cell isn't in its form.
import csv
import unicode
import ../rules/contracts { CompanySize, Discount, Percent }
import ../rules/dates { Date, Day }
import ../rules/months { Month, Period }

pub type Price = Int where 0 <= it <= 10_000_000_00
pub type Seats = Int where 1 <= it <= 1_000_000

// A download puts a ' before a name that a spreadsheet would run as a formula. Only such a mark is
// taken off, so that '80s Records keeps its own.
pub fn name(cell: Str) -> Text? {
  unmarked = csv.unescape_formula(cell)
  found = if unmarked != cell and is_written_as(unmarked, cell) {
    unicode.trim(unmarked)
  } else {
    cell
  }

  if found.is_empty() { none } else { found }
}

fn is_written_as(text: Str, cell: Str) -> Bool {
  var sheet = csv.Writer.for_people(',')
  sheet.write_row([text])
  rows = csv.rows(sheet.take_text(), ',') catch _ { panic("a Writer's text is well formed") }
  rows[0][0] == cell
}

pub fn size(cell: Str) -> CompanySize? {
  CompanySize.all.first_where(it => it.label.equals_no_case_ascii(cell))
}

pub fn price(cell: Str) -> Price? {
  (whole, fraction) = (cell.strip_prefix("$") else cell).cut('.')
  dollars = if whole.is_empty() and fraction is not none { 0 } else { try count(whole) }
  decimals = fraction else "0"
  if decimals.size is not 1 | 2 { return none }
  cents = try decimals.pad_end(2, fill: '0').parse_digits(10)
  Price.of(try (try dollars.checked_mul(100)).checked_add(cents))
}

pub fn seats(cell: Str) -> Seats? { Seats.of(try count(cell)) }

// Commas have to mark thousands, so that 12,50 isn't taken for 1,250, nor 0,500 for 500.
fn count(text: Str) -> Int? {
  groups = text.split(',').list()
  if groups.size > 1 {
    is_grouped = groups[0].size is 1..=3 and groups[1..].all(group => group.size == 3)
    if not is_grouped or text.starts_with("0") { return none }
  }

  text.replace(",", "").parse_digits(10)
}

pub fn month(cell: Str) -> Month? {
  claim if result is some(found) { months.of(2000, 1) <= found <= months.of(2099, 12) }

  (before, some(after)) = cell.cut('-') else return none
  if before.size != 4 or after.size != 2 { return none }
  (year, number) = (try before.parse_digits(10), try after.parse_digits(10))
  if year is 2000..=2099 and number is 1..=12 { months.of(year, number) } else { none }
}

// It may be only a month.
pub fn date(cell: Str) -> Date? {
  claim if result is some(found) { months.of(2000, 1) <= found.month <= months.of(2099, 12) }

  if month(cell) is some(whole) { return Date(whole) }
  (before, some(after)) = cell.cut_last('-') else return none
  if after.size != 2 { return none }
  (within, day) = (try month(before), try Day.of(try after.parse_digits(10)))
  if dates.is_real(within, day) { Date(within, day: day) } else { none }
}

pub fn discount(cell: Str) -> Discount? {
  (number, some(rest)) = cell.cut('%') else return none
  Discount { percent: try Percent.of(try number.parse_digits(10)), during: try period(rest) }
}

// A pause that's within another changes nothing, and is dropped. So however long the cell is, a
// contract has no more pauses to search than there are months.
pub fn pauses(cell: Str) -> List<Period>? {
  var written = List<Period>(), found = List<Period>()
  for part in cell.split(';') { written.push(try period(part)) }
  for pause in written.sorted_by(it => (it.first, -it.last)) {
    if found.last() is some(earlier) and pause.last <= earlier.last { continue }
    found.push(pause)
  }

  found
}

fn period(text: Str) -> Period? {
  [from, word, to] = text.words().list() else return none
  (first, last) = (try month(from), try month(to))
  if word.equals_no_case_ascii("to") and first <= last { Period { first, last } } else { none }
}
