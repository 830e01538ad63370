fn rows_of(text: Str) -> List<Text> {
  split(text, 3).rows.map(row => "{row.number}: {row.cells.join("|")}")
}

test "rows are numbered as in a spreadsheet, and the empty ones are left out" {
  text = "\u{feff}a,b\n\n , ,\n\"c\nd\",,e,,\nf".replace("\n", each("\n", "\r\n", "\r"))
  expect split(text, 3).rows.map(row => (row.number, row.cells.size)) == [(1, 2), (4, 3), (5, 1)]
}

test "spaces around a cell are dropped, inside its quotes or outside" {
  expect rows_of(` a , " b,c " ,12" Records` + ",\u{a0}d\t") == [`1: a|b,c|12" Records|d`]
}

test "no more rows are read than were asked for" {
  expect rows_of("a\n\nb\nc\nd") == ["1: a", "3: b", "4: c"]
}

test "damage is found by its row and its cell" {
  good = "a,b,c,d\n\n\"two\nlines\",2,3,4\n"
  expect split(good, 9).damage is none
  expect split("{good}\"5,6\n7", 9).damage == Damage { row: 4, position: 0, kind: :unclosed_quote }
  expect split("{good}\n5,\"6,6\",\"7\"x,8", 9).damage
    == Damage { row: 5, position: 2, kind: :text_after_quote }
}
