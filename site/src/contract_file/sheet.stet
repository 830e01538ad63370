// Splits a CSV file into its filled rows.
import csv { ErrorKind, Reader }
import unicode

// A spreadsheet has no more columns than this. A row without end would use up the memory.
const max_cells = 16_384

// `number` is the one that a spreadsheet shows. The cells are trimmed, and the last isn't empty.
pub data Row { number: Int, cells: List<Text> }

// Where the text stops being CSV. `position` counts the row's cells from 0.
pub data Damage { row: Int, position: Int, kind: ErrorKind }

// It has the rows that come before any damage.
pub data Sheet { rows: List<Row>, damage: Damage? = none }

// Gives up after `max_rows` filled rows.
pub fn split(text: Str, max_rows: Int) -> Sheet {
  found = split_strictly(text, max_rows)
  if found.damage is none { return found }

  // A repair goes through the whole text, which takes seconds if that's far too long.
  leniency = csv.Leniency { quotes: :allow_bare, trim_around_quotes: true }
  split_strictly(csv.repair(text, ',', leniency), max_rows)
}

fn split_strictly(text: Str, max_rows: Int) -> Sheet {
  var reader = csv.reader(text, ','), rows = List<Row>()
  reader.max_cells = max_cells
  while rows.size < max_rows {
    before = copy reader
    has_row = reader.next() catch e {
      damage = Damage { row: reader.row_number, position: failing_cell(before), kind: e.kind }
      return Sheet { rows, damage }
    }

    if not has_row { break }
    last = reader.row.find_last_where(cell => unicode.trim(cell) != "") else continue
    cells = reader.row[..last + 1].map(cell => "{unicode.trim(cell)}")
    rows.push(Row { number: reader.row_number, cells })
  }

  Sheet { rows }
}

// A reader doesn't say which cell it failed in. But if it's allowed too few cells to get there, it
// fails for that reason instead.
fn failing_cell(reader: Reader) -> Int {
  List.filled_by(max_cells, position => position).partition_point(position => {
    var trial = copy reader
    trial.max_cells = position + 1
    trial.next() catch e { e.kind == :too_many_cells }
  })
}
