// Reads a file of contracts, whole or not at all.
import ../rules/contracts { Billing, CompanySize, Contract, Fee, Plan }
import ../rules/dates { Date }
import ./cells
import ./columns { Column, form_of }
import ./entries { Entry, Sale }
import ./limits { max_entries, max_plans, spelled }
import ./mistakes { Mistakes, column_at, quoted }
import ./names
import ./sheet { Damage, Row, Sheet }

pub fn read(text: Str) -> List<Entry> fails Mistakes {
  // That's enough for the headings, and for one row too many.
  read_sheet(sheet.split(text, max_entries + 2))
}

fn read_sheet(file: Sheet) -> List<Entry> fails Mistakes {
  // Either it's refused, or each filled row below the headings becomes one entry, in order.
  claim if succeeds {
    file.damage is none and result.size == file.rows.size - 1 <= 10_000
  }

  claim if succeeds {
    every i, entry in result { entry.row == file.rows[i + 1].number }
  }

  claim if succeeds {
    any entry in result { entry.sale is :contract(_) }
  }

  var reader = Reader {}, found = List<Entry>()
  for index, row in file.rows {
    invariant index == 0 or reader.has_checked_headings()
    invariant if reader.mistakes.count == 0 {
      found.size == max(index - 1, 0) <= max_entries
        and every i, it in found { it.row == file.rows[i + 1].number }
    }

    if index == 0 {
      reader.read_headings(row)
    } else if index > max_entries {
      reader.refuse(
        row,
        :customer,
        "A file can have {spelled(max_entries)} contracts and fees together, and this is one more. "
          + unchecked,
      )
    } else if reader.entry(row) is some(entry) {
      found.push(entry)
    }
  }

  if file.damage is some(damage) { reader.refuse_damage(damage) }
  if reader.mistakes.count > 0 { fail reader.mistakes }
  if file.rows.is_empty() { fail Mistakes.of_file("It's empty.") }
  if not found.any(entry => entry.sale is :contract(_)) {
    fail Mistakes.of_file("It needs at least one contract, with a Billing of monthly or annual.")
  }

  found
}

const unchecked = "Nothing from here on was checked."

data FirstRow { number: Int, name: Text, size: CompanySize? }

// Customers and plans are kept by `names.key`.
type Reader {
  headings: List<Text> = [],
  positions: Map<Column, Int> = Map(),
  customers: Map<Text, FirstRow> = Map(),
  plans: Map<Text, Plan> = Map(),
  mistakes: Mistakes = Mistakes(),
}

spec fn Reader.has_checked_headings(self) -> Bool {
  @mistakes.count > 0 or every column: Column { column.is_optional or @positions.has(column) }
}

fn Reader.refuse(edit self, row: Row, column: Column, problem: Str) {
  @mistakes.add(row.number, column.heading, problem)
}

fn Reader.refuse_damage(edit self, damage: Damage) {
  column = @positions.keys().first_where(it => @positions.get(it) == damage.position)
  heading = column?.heading else column_at(damage.position)
  @mistakes.add(
    damage.row,
    heading,
    "This can't be read, since {damage.kind.message()}. {unchecked}",
  )
}

fn Reader.read_headings(edit self, row: Row) {
  claim @has_checked_headings()

  @headings = row.cells
  for position, heading in row.cells {
    if heading.is_empty() { continue }
    match Column.all.first_where(it => it.heading.equals_no_case_ascii(heading)) {
      some(column) if @positions.has(column) =>
        @refuse(row, column, "An earlier column has this heading too.")
      some(column) => @positions[column] = position
      none => @mistakes.add(
        row.number,
        column_at(position),
        "{quoted(heading)} isn't one of the {spelled(Column.all.size)} headings.",
      )
    }
  }

  for column in Column.all {
    if not column.is_optional and not @positions.has(column) {
      @refuse(row, column, "This column is missing.")
    }
  }
}

// Notes every mistake in the row. What it returns only counts if there are none in the file.
fn Reader.entry(edit self, row: Row) -> Entry? {
  claim identical(@positions, old @positions) and @mistakes.count >= old @mistakes.count

  // No row is passed over without a mistake.
  claim if result is some(found) { found.row == row.number }
  claim if result is none and (old self).has_checked_headings() { @mistakes.count > 0 }

  name = @name(row, :customer)
  size = @required(row, :size, cells.size)
  customer = if name is some(written) { @customer_named(row, written, size) } else { none }
  sale = @sale(row)
  for position, cell in row.cells {
    if not cell.is_empty() and (@headings.get(position)?.is_empty() else true) {
      @mistakes.add(
        row.number,
        column_at(position),
        "{quoted(cell)} is under no heading. A cell that has a comma needs quotes around it.",
      )
    }
  }

  Entry { row: row.number, customer: try customer, size: try size, sale: try sale }
}

fn Reader.sale(edit self, row: Row) -> Sale? {
  label = @name(row, :plan)
  if @cell(row, :billing).equals_no_case_ascii("once") { return :fee(try @fee(row, label)) }
  :contract(try @contract(row, label))
}

fn Reader.fee(edit self, row: Row, label: Text?) -> Fee? {
  cents = @required(row, :price, cells.price)
  date = @required(row, :first, cells.date)
  for column in [Column.last, :seats, :discount, :pauses] {
    if @cell(row, column) != "" {
      @refuse(row, column, "This has to be empty for a one-time fee.")
    }
  }

  Fee { date: try date, label: try label, cents: try cents }
}

fn Reader.contract(edit self, row: Row, label: Text?) -> Contract? {
  billing = @required(row, :billing, cell => Billing.from_name(cell.lower_ascii()))

  // If the billing can't be read, the label may be a fee's.
  plan = if label is some(name) and billing is not none { @plan_named(row, name) } else { none }
  price = @required(row, :price, cells.price)
  first = @required(row, :first, cells.date)
  last = @last_date(row, first)
  seats = @optional(row, :seats, cells.seats) else 1
  discount = @optional(row, :discount, cells.discount)
  pauses = @optional(row, :pauses, cells.pauses) else []
  Contract {
    plan: try plan,
    seats,
    billing: try billing,
    price: try price,
    first: try first,
    last,
    discount,
    pauses,
  }
}

// Two stray quotes make one cell of all the rows between them, and that's still valid CSV.
fn Reader.name(edit self, row: Row, column: Column) -> Text? {
  found = try @required(row, column, cells.name)
  if names.has_line_break(found) {
    @refuse(row, column, "{quoted(found)} has a line break inside it. A quote may be astray.")
    return none
  }

  found
}

fn Reader.last_date(edit self, row: Row, first: Date?) -> Date? {
  last = try @optional(row, :last, cells.date)
  if first is some(start) and not dates.are_in_order(start, last) {
    @refuse(row, :last, "It ends {on_or_in(last)}, before it starts {on_or_in(start)}.")
    return none
  }

  last
}

fn on_or_in(date: Date) -> Text { "{if date.day is none { "in" } else { "on" }} {date.code()}" }

// Gives the name as it was first written.
fn Reader.customer_named(edit self, row: Row, name: Str, size: CompanySize?) -> Text {
  first =
    copy @customers.get_or_insert(names.key(name), FirstRow { number: row.number, name, size })

  if first.size is some(earlier) and size is some(later) and later != earlier {
    @refuse(
      row,
      :size,
      "{quoted(first.name)} is {later.label} here, but {earlier.label} in row {first.number}.",
    )
  }

  first.name
}

fn Reader.plan_named(edit self, row: Row, label: Str) -> Plan {
  key = names.key(label)
  if @plans.size >= max_plans and not @plans.has(key) {
    @refuse(
      row,
      :plan,
      "A file can have {spelled(max_plans)} plans, and {quoted(label)} is one more.",
    )
  }

  @plans.get_or_insert(key, Plan { label })
}

// As in a spreadsheet, a row that stops short has empty cells from there on.
fn Reader.cell(self, row: Row, column: Column) -> Text {
  position = @positions.get(column) else return ""
  row.cells.get(position) else ""
}

fn Reader.optional<T: Owned>(edit self, row: Row, column: Column, parse: fn(Str) -> T?) -> T? {
  cell = @cell(row, column)
  if cell.is_empty() { return none }
  value = parse(cell)
  if value is none {
    @refuse(row, column, "{quoted(cell)} should be {form_of(column)}.")
  }

  value
}

// A missing column is one mistake, and not one for each row.
fn Reader.required<T: Owned>(edit self, row: Row, column: Column, parse: fn(Str) -> T?) -> T? {
  if @positions.has(column) and @cell(row, column).is_empty() {
    @refuse(row, column, "It's empty, and should be {form_of(column)}.")
  }

  @optional(row, column, parse)
}
