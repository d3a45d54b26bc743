fn parse_rows(rows: Str) -> List<Note> { parse("date,action,numbers,parts,from,to,remark\n{rows}") }

fn mistake(row: Str) -> Text {
  _ = parse_rows(row) catch e { return e.mistakes[0].message }
  "no mistake"
}

test "each action is read" {
  found = parse_rows("""
    1932,divide,JE 1,a=12; B-c = ٢
    1932,Mend,JE 1a + JE 2,,,Box 1,with shellac
    1932,join,"JE 3-4, JE 3"
    1932,possible  join,JE 3-4
    1932,join?,JE 3-4
    1932,move,JE 3,,Box 1,Box 2
    """)
  expect found.map(note => note.action) == [
    :divide([
      Part { letters: "a", fragments: 12 },
      Part { letters: "b", fragments: 2 },
      Part { letters: "c", fragments: 2 },
    ]),
    :mend(StorageBox("Box 1")),
    :join,
    :possible_join,
    :possible_join,
    :move(StorageBox("Box 1"), StorageBox("Box 2")),
  ]
  expect "{found[1].numbers[0]}, {found[1].numbers[1]}" == "JE 1a, JE 2"
  expect found[1].remark == "with shellac" and found[1].row == 3
  expect found[2].numbers.size == 2
}

test "a date may be a day, a month or a year" {
  found = parse_rows("1932-05-17,mend,1\n1932-02,mend,1\n١٩٣٢,mend,1")
  expect found.map(note => "{note.date.first} {note.date.last}")
    == ["1932-05-17 1932-05-17", "1932-02-01 1932-02-29", "1932-01-01 1932-12-31"]
}

test "notes are put in date order, and then in the order of their rows" {
  dates = ["9999", "1932-05-02", "1932-05", "1932-05-02", "1932-01-01", "1932"]
  found = parse_rows(dates.map(date => "{date},mend,1").join("\n"))
  expect in_date_order(found).map(note => note.row) == [6, 7, 4, 3, 5, 2]
}

test "a date that could be misread is refused" {
  date = each("5/6/1932", "32", "1932-02-30", "1932-13", "1932-33")
  expect mistake("{date},mend,1") == "\"{date}\" isn't a date such as 1932-05-17, 1932-05 or 1932"
}

test "a note that doesn't fit its action is refused" {
  expect mistake("1932,glue,1") == `"glue" isn't one of divide, mend, join, possible join, move`
  expect mistake("1932,join,1+1") == "a join needs at least two numbers"
  expect mistake("1932,join,1+2,,,Box 1") == "a join doesn't use the to column"
  expect mistake("1932,join,1+2?").starts_with(`"2?" isn't a number`)
  expect mistake("1932,move,1") == "the to column is blank"
  expect mistake("1932,divide,1-2,a-b=1") == "a divide takes one number"
  expect mistake("1932,divide,1,a=1") == "a divide needs at least two parts"
  expect mistake("1932,divide,1,a-b=1;b=1") == "part b is listed twice"
  expect mistake("1932,divide,1,a;b") == `"a" isn't a part and its count, such as a=12`
  expect mistake("1932,divide,1,a=0;b=1") == `"0" isn't a count of one or more fragments`
}

test "a column that isn't understood is refused" {
  expect parse("date,action,numbers,certainty\n1932,join,1-2,possible") fails sheet.Unreadable {
    ..,
  }
}
