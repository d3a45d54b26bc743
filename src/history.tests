fn history_of(register_rows: Str, note_rows: Str) -> History {
  replay(
    register.parse("number,fragments,box,description\n{register_rows}"),
    notes.parse("date,action,numbers,parts,from,to,remark\n{note_rows}"),
  )
}

fn History.summary(self) -> List<Text> {
  @contradictions.map(it => "{it.sheet} {it.row}, {it.kind}, {it.outcome}: {it.detail}")
}

test "notes take effect by date, and not by row" {
  history = history_of("1,2,A", "1950,move,1a,,B,C\n1940,move,1a,,A,B\n1930,divide,1,a-b=1")
  expect history.summary() == []
  expect history.room.box_of(1).name == "C" and history.room.box_of(2).name == "A"
}

test "a note that's dated before its number was given says so" {
  expect history_of("1,2,A", "1930,divide,1,a-b=1\n1920,move,1a,,,B\n1925,move,1c,,,B").summary()
    == [
      "notes 3, too early, set aside: This note comes before the division that made 1a.",
      "notes 4, unknown number, set aside: Nothing had been numbered 1c.",
    ]
}

test "overlapping ranges, and a whole beside its parts, are reported" {
  expect history_of("1-3,1,A\n5a-b,1,A\n5,2,A\n3-4,1,B", "").summary() == [
    "register 4, entered twice, all kept: 5 is entered in rows 3, 4, so it may be counted twice.",
    "register 5, entered twice, all kept: 3 is entered in rows 2, 5, so it may be counted twice.",
  ]
}

test "a number or a box is the same without its spaces" {
  expect history_of("J.E. 45,1,Box 3", "1930,move,J.E. 45,,Box3,Box 4").summary() == []
  expect history_of("J.E. 45,1,A\nJ.E.45,1,A", "").contradictions.size == 1
}

test "possible and doubted joins are kept, unless they're set aside" {
  history = history_of("1-2,1,A", "1930,join?,1-2\n1930,join?,1-3\n1930,join,1-2,,,,maybe")
  expect history.possible_joins.map(note => note.row) == [2, 4]
  expect history.contradictions.map(it => it.outcome) == ["set aside", "kept as possible"]
}
