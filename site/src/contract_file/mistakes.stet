// Why a file is refused.
import unicode

const max_explained = 20

// `place` is as in "Row 5, Price", or else "The file".
pub data Mistake { place: Text, problem: Text }

pub type Mistakes { pub readonly explained: List<Mistake> = [], pub readonly count: Int = 0 }
  claim @explained.size == min(@count, 20)

pub fn Mistakes.new() -> Mistakes { Mistakes {} }

pub fn Mistakes.of_file(problem: Str) -> Mistakes {
  Mistakes { explained: [Mistake { place: "The file", problem }], count: 1 }
}

pub fn Mistakes.add(edit self, row: Int, column: Str, problem: Str) {
  claim @count == old @count + 1

  if @count < max_explained {
    @explained.push(Mistake { place: "Row {row}, {column}", problem })
  }

  @count += 1
}

// A cell can be of any length.
pub fn quoted(cell: Str) -> Text { "“{unicode.truncate(cell.first_bytes(400), 60)}”" }

// Names a column that has no heading as a spreadsheet does, as in "column H".
pub fn column_at(position: Int) -> Text { "column {letters(position)}" }

// Position 0 is A, and 26 is AA.
fn letters(position: Int) -> Text {
  letter = "{Char(u8(position % 26) + 'A')}"
  if position < 26 { letter } else { letters(position / 26 - 1) + letter }
}

expect [0, 25, 26, 16_383].map(letters) == ["A", "Z", "AA", "XFD"]
