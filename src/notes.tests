import ./fixtures { notes_of }

fn mistake(row: Str) -> Text {
  _ = notes_of([row]) catch e { return e.mistakes[0].message }
  "no mistake"
}

test "each action is read" {
  found = notes_of([
    "1932,divide,JE 1,,a=12; B-c = ٢",
    "1932,Mend,JE 1a + JE 2,,,,Box 1,with shellac",
    `1932,join,"JE 3-4, JE 3"`,
    "1932,possible  join,JE 3-4",
    "1932,join?,JE 3-4",
    "1932,move,JE 3,,,Box 1,Box 2",
  ])
  expect found.map(note => note.action) == [
    :divide([
      Part { letters: "a", fragments: 12 },
      Part { letters: "b", fragments: 2 },
      Part { letters: "c", fragments: 2 },
    ]),
    :mend(StorageBox("Box 1")),
    :join,
    :possible_join,
    :possible_join,
    :move(StorageBox("Box 1"), StorageBox("Box 2")),
  ]
  expect "{found[1].numbers[0]}, {found[1].numbers[1]}" == "JE 1a, JE 2"
  expect found[1].remark == "with shellac" and found[1].row == 3
  expect found[2].numbers.size == 2
}

test "a date may be a day, a month or a year" {
  found = notes_of(["1932-05-17,mend,1", "1932-02,mend,1", "١٩٣٢,mend,1"])
  expect found.map(note => "{note.date.first} {note.date.last}")
    == ["1932-05-17 1932-05-17", "1932-02-01 1932-02-29", "1932-01-01 1932-12-31"]
}

test "notes are put in date order, and then in the order of their rows" {
  dates = ["9999", "1932-05-02", "1932-05", "1932-05-02", "1932-01-01", "1932"]
  rows = dates.map(date => "{date},mend,1")
  found = notes_of(rows)
  expect in_date_order(found).map(note => note.row) == [6, 7, 4, 3, 5, 2]
}

test "a date that could be misread is refused" {
  date = each("5/6/1932", "32", "1932-02-30", "1932-13", "1932-33")
  expect mistake("{date},mend,1") == "\"{date}\" isn't a date such as 1932-05-17, 1932-05 or 1932"
}

test "a note that doesn't fit its action is refused" {
  expect mistake("1932,glue,1")
    == `"glue" isn't one of divide, mend, join, possible join, move, renumber`
  expect mistake("1932,join,1+1") == "a join needs at least two numbers"
  expect mistake("1932,join,1+2,,,,Box 1") == "a join doesn't use the to column"
  expect mistake("1932,join,1+2?").starts_with(`"2?" isn't a number`)
  expect mistake("1932,move,1") == "the to column is blank"
  expect mistake("1932,divide,1-2,,a-b=1") == "a divide takes one number"
  expect mistake("1932,divide,1,,a=1") == "a divide needs at least two parts"
  expect mistake("1932,divide,1,,a-b=1;b=1") == "part b is listed twice"
  expect mistake("1932,divide,1,,a;b") == `"a" isn't a part and its count, such as a=12`
  expect mistake("1932,divide,1,,a=0;b=1") == `"0" isn't a count of one or more fragments`
}

test "old and new numbers pair off in the order written" {
  note = notes_of(["1925,Renumber,TR 3 + TR 1-2,JE 12; JE 9a-b"])[0]
  :renumber(new_numbers) = note.action else panic("not a renumbering")
  expect "{note.numbers} {new_numbers}" == "[TR 3, TR 1, TR 2] [JE 12, JE 9a, JE 9b]"
}

test "a renumbering whose numbers don't pair off is refused" {
  (cells, message) = each(
    ("1", "the as column is blank"),
    ("1-3,7-8", "the numbers column lists 3, but the as column lists 2"),
    ("1,7-8", "the numbers column lists 1, but the as column lists 2"),
    ("1+1,7", "the numbers column lists 2, but the as column lists 1"),
    ("1-2+2,7-9", "the numbers column lists 2 twice"),
    ("1-3,JE 7-8+je7", "the as column lists JE 7 twice"),
    ("1-2,7+7a", "the as column has both 7 and its part 7a"),
    ("1-2,7a+7", "the as column has both 7 and its part 7a"),
    ("1,7,a-b=1", "a renumber doesn't use the parts column"),
    ("1,7,,A", "a renumber doesn't use the from column"),
    ("1,7,,,A", "a renumber doesn't use the to column"),
  )

  expect mistake("1925,renumber,{cells}") == message
}

test "no other action uses the as column" {
  verb = each("divide", "mend", "join", "possible join", "move")
  expect mistake("1925,{verb},1,7") == "a {verb} doesn't use the as column"
}

test "a cell with only an invisible mark doesn't name a box" {
  expect mistake("1932,move,1,,,,\u{200f}") == "the to column is blank"
  expect notes_of(["1932,mend,1+2,,,,\u{200f}"])[0].action == :mend(none)
}

test "the optional columns may come in any order, or be left out" {
  (row, headings, cells) = each(
    ("divide,1,,a-b=1", "parts", "divide,1,a-b=1"),
    ("move,1,,,A,B,seen", "parts,from,to,remark", "move,1,,A,B,seen"),
    ("move,1,,,A,B", "to,from", "move,1,B,A"),
    ("renumber,1,7", "as", "renumber,1,7"),
    ("renumber,1,7,,,,seen", "parts,from,to,remark,as", "renumber,1,,,,seen,7"),
  )

  expect parse("date,action,numbers,{headings}\n1932,{cells}") == notes_of(["1932,{row}"])
  expect parse("date,action,numbers\n1932,join,1-2") == notes_of(["1932,join,1-2"])
}

test "a column that isn't understood is refused" {
  expect parse("date,action,numbers,certainty\n1932,join,1-2,possible") fails sheet.Unreadable {
    ..,
  }
}
