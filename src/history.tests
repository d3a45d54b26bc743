import ./fixtures { entries_of, notes_of }

fn history_of(register_rows: [Str], note_rows: [Str]) -> History {
  replay(entries_of(register_rows), notes_of(note_rows))
}

fn History.summary(self) -> List<Text> {
  @contradictions.map(it => "{it.sheet} {it.row}, {it.kind}, {it.outcome}: {it.detail}")
}

fn History.present(self) -> List<Text> {
  @room.lots.all.filter(lot => lot.is_present()).map(lot => "{lot.number()}")
}

test "notes take effect by date, and not by row" {
  history =
    history_of(["1,2,A"], ["1950,move,1a,,,B,C", "1940,move,1a,,,A,B", "1930,divide,1,,a-b=1"])
  expect history.summary() == []
  expect history.room.box_of(1).name == "C" and history.room.box_of(2).name == "A"
}

test "a note that's dated before its number was given says so" {
  expect history_of(["1,2,A"], ["1930,divide,1,,a-b=1", "1920,move,1a,,,,B", "1925,move,1c,,,,B"])
      .summary()
    == [
      "notes 3, too early, set aside: This note comes before the division that made 1a.",
      "notes 4, unknown number, set aside: Nothing had been numbered 1c.",
    ]
}

test "overlapping ranges, and a whole beside its parts, are reported" {
  expect history_of(["1-3,1,A", "5a-b,1,A", "5,2,A", "3-4,1,B"], []).summary() == [
    "register 4, entered twice, all kept: 5 is entered in rows 3, 4, so it may be counted twice.",
    "register 5, entered twice, all kept: 3 is entered in rows 2, 5, so it may be counted twice.",
  ]
}

test "a number or a box is the same without its spaces" {
  expect history_of(["J.E. 45,1,Box 3"], ["1930,move,J.E. 45,,,Box3,Box 4"]).summary() == []
  expect history_of(["J.E. 45,1,A", "J.E.45,1,A"], []).contradictions.size == 1
}

test "possible and doubted joins are kept, unless they're set aside" {
  history = history_of(["1-2,1,A"], ["1930,join?,1-2", "1930,join?,1-3", "1930,join,1-2,,,,,maybe"])
  expect history.possible_joins.map(note => note.row) == [2, 4]
  expect history.contradictions.map(it => it.outcome) == ["set aside", "kept as possible"]
}

test "a note that's dated before a renumbering doesn't blame a division" {
  (named, words) = each(
    ("7", "anything was numbered 7"),
    ("7a", "anything was numbered 7a"),
    ("8", "anything was numbered 8"),
    ("1a+7", "anything was numbered 1a, 7"),
    ("1a", "the division that made 1a"),
    ("8c", "the division that made 8c"),
  )

  history = history_of(
    ["1-2,2,A"],
    [
      "1920,move,{named},,,,B",
      "1930,divide,1,,a-b=1",
      "1931,renumber,1-2,7-8",
      "1932,divide,8,,c-d=1",
    ],
  )
  expect history.summary() == ["notes 2, too early, set aside: This note comes before {words}."]
}

test "a new number that's in the register is reported with its row" {
  (new, entered, row) = each(
    ("2", "2", 3),
    ("2a", "2", 3),
    ("2x", "2", 3),
    ("3", "3a", 4),
    ("3b", "3b", 5),
    ("3c", "3a", 4),
  )

  history = history_of(
    ["1,1,A", "2,2,A", "3a,1,A", "3b,1,A"],
    ["1920,divide,2,,a-b=1", "1921,renumber,2+3b,7-8", "1922,renumber,1,{new}"],
  )
  expect history.summary() == [
    "notes 4, number in use, set aside: {entered} is already in the register, in row {row}. If that's the same find, it may be counted twice.",
  ]
}

test "a number that a note gave is in use for other finds, even if nothing bears it now" {
  history = history_of(
    ["1-2,1,A"],
    [
      "1920,renumber,1,{each("7", "7a")}",
      "1921,renumber,7,8",
      "1922,renumber,2,{each("7", "7a", "7b")}",
    ],
  )
  expect history.summary()
    == ["notes 4, number in use, set aside: 7 had already been given by an earlier note."]
}

test "a renumbering with one pair that can't be followed changes no number" {
  (cells, kind, detail) = each(
    ("renumber,1+6,20-21", "unknown number", "Nothing had been numbered 6."),
    ("renumber,1+20,20-21", "unknown number", "Nothing had been numbered 20."),
    (
      "renumber,1+2,20-21",
      "already renumbered",
      "2 leads to a piece that had already been renumbered, and was by then 9.",
    ),
    (
      "renumber,1+2b,20-21",
      "already renumbered",
      "2b leads to a piece that had already been renumbered, and was by then 9.",
    ),
    (
      "divide,2b,,c-d=1",
      "already renumbered",
      "2b leads to a piece that had already been renumbered, and was by then 9.",
    ),
    ("renumber,1+3,20+21a", "already divided", "3 was already in lettered parts."),
    ("renumber,1+3+3b,20-22", "named twice", "Two of the old numbers lead to 3b."),
    (
      "renumber,1+4,20-21",
      "ambiguous number",
      "4a is in the register more than once, so it's not clear which is meant.",
    ),
    (
      "renumber,1+4a,20-21",
      "ambiguous number",
      "4a is in the register more than once, so it's not clear which is meant.",
    ),
    (
      "renumber,1,20,,,,probably",
      "doubted renumbering",
      "The remark doubts this renumbering, so no number was changed.",
    ),
  )

  history = history_of(
    ["1,1,A", "2,3,A", "3a-b,1,A", "4a-b,1,A", "4a,1,A"],
    ["1920,divide,2,,a=1;b=2", "1921,renumber,2b,9", "1922,{cells}"],
  )
  expect history.summary()[1..] == ["notes 4, {kind}, set aside: {detail}"]
  expect history.possible_joins == []
  expect history.present() == ["1", "3a", "3b", "4a", "4b", "4a", "2a", "9"]
}

test "a find may go back to a number that a note gave, with any letters" {
  (first, again) = (each("7", "7a"), each("7", "7a", "7b"))
  history = history_of(
    ["1-2,1,A"],
    ["1920,renumber,1,{first}", "1921,renumber,{first},8", "1922,renumber,8,{again}"],
  )
  expect history.summary() == [] and history.present() == [again, "2"]
}

fn History.kinds(self) -> List<Text> { @contradictions.map(it => "{it.row}: {it.kind}") }

test "letters that meant other fragments can't be given again" {
  (rows, present): (List<Str>, List<Text>) = match each(0..4) {
    // They're swapped.
    0 => (
      ["1920,renumber,1-2,7a-b", "1921,renumber,7a-b,1-2", "1922,renumber,2+1,7a-b"],
      ["1", "2"],
    )
    // 7a was the whole bag.
    1 => (
      ["1920,renumber,1,7a", "1921,renumber,7a,1", "1922,divide,1,,a=1;b=2", "1923,renumber,1,7"],
      ["2", "1a", "1b"],
    )
    // 7a was the other part.
    2 => (
      [
        "1920,divide,1,,a=1;b=2", "1921,renumber,1,7", "1922,renumber,7a-b,8b+8a",
        "1923,renumber,8,7",
      ],
      ["2", "8b", "8a"],
    )
    // 1b was divided, and its letter was free under the new number.
    else => (
      [
        "1920,divide,1,,a=1;b=2",
        "1921,divide,1b,,c-d=1",
        "1922,renumber,1a+1c-d,7b-d",
        "1923,renumber,7,1",
      ],
      ["2", "7b", "7c", "7d"],
    )
  }

  history = history_of(["1-2,3,A"], rows)
  expect history.kinds() == ["{rows.size + 1}: number in use"] and history.present() == present
}

test "a number goes back to all its pieces at once, and to no others" {
  (cells, present) = each(
    ("7,1", "2 1a 1b"),
    ("7a-b,1x-y", "2 1x 1y"),
    ("7a-b+2,1a-b+8", "8 1a 1b"),
    ("7a,1a", "2 7a 7b"),
    ("7a+2,1a-b", "2 7a 7b"),
    ("7a-b+2,1a-c", "2 7a 7b"),
    ("7+2,2+1", "2 7a 7b"),
  )

  history =
    history_of(["1-2,2,A"], ["1920,renumber,1,7", "1921,divide,7,,a-b=1", "1922,renumber,{cells}"])
  expect history.present().join(" ") == present
  expect history.kinds() == if present == "2 7a 7b" { ["4: number in use"] } else { [] }
}

test "a note that could go back is set aside for the fault that it has" {
  (cells, start) = each(
    ("7,1a", "already divided, set aside: 7 was"),
    ("7+7a,1+8", "named twice, set aside: Two of the old numbers lead to 7a"),
    ("7+2,1+3", "number in use, set aside: 3 is already in the register, in row 4"),
    ("1,1", "already renumbered, set aside: 1 leads"),
  )

  history = history_of(
    ["1,2,A", "2,1,A", "3,1,A"],
    ["1920,renumber,1,7", "1921,divide,7,,a-b=1", "1922,renumber,{cells}"],
  )
  expect history.summary().size == 1 and history.summary()[0].starts_with("notes 4, {start}")
}

test "letters that a find didn't come back with are still an old number" {
  history = history_of(
    ["1a,2,A", "2,4,A"],
    [
      "1920,divide,2,,a=1;b=3",
      "1920,divide,2b,,c=1;d=2",
      "1921,renumber,1a+2,7-8",
      "1922,renumber,7-8,{each("1", "1c")}+2",
      "1923,divide,2d,,e-f=1",
      "1924,{each("renumber,1a,9", "divide,1a,,x-y=1", "renumber,2b,9")}",
      "1925,renumber,2d,10",
      "1926,move,1a+2b,,,,B",
    ],
  )
  expect history.kinds() == ["7: already renumbered"]
  expect history.present()[1..] == ["2a", "2c", "10e", "10f"]
}

test "letters that a find came back with aren't blamed on a division or a register row" {
  history = history_of(
    ["1a,1,A", "1b,1,A", "2,1,A"],
    [
      "1910,move,1c,,,,B",
      "1920,renumber,1a-b,7-8",
      "1921,renumber,7-8,1a+1c",
      "1922,renumber,2,1c",
    ],
  )
  expect history.summary() == [
    "notes 2, too early, set aside: This note comes before anything was numbered 1c.",
    "notes 5, number in use, set aside: 1a is already in the register, in row 2. If that's the same find, it may be counted twice.",
  ]
}

test "a piece goes back by itself just to letters that it has borne, and that the note writes" {
  (cells, present) = each(
    ("7,1a", "1a 1b 9 2d"),
    ("9,2c", "7 1b 2c 2d"),
    ("7+9,1a+2c", "1a 1b 2c 2d"),
    ("7,1", "7 1b 9 2d"),
    ("7,1b", "7 1b 9 2d"),
    ("7,1z", "7 1b 9 2d"),
    ("1b,1b", "7 1b 9 2d"),
    ("9,2b", "7 1b 9 2d"),  // That was its whole's.
    ("7+9,1a+2z", "7 1b 9 2d"),
  )

  history = history_of(
    ["1a-b,1,A", "2b,2,A"],
    ["1920,divide,2b,,c-d=1", "1921,renumber,1a+2c,7+9", "1922,renumber,{cells}"],
  )
  expect history.present().join(" ") == present
  expect history.kinds() == if present == "7 1b 9 2d" { ["4: number in use"] } else { [] }
}

test "a part doesn't go back by keeping its letters, nor once it's been divided" {
  rows: List<Str> = match each(0..3) {
    0 => ["1920,renumber,1a,7a", "1921,renumber,7,1"]
    1 => ["1920,renumber,1a,7", "1921,divide,7,,x-y=1", "1922,renumber,7,1a"]
    else => ["1920,renumber,1a,7", "1921,divide,7,,x-y=1", "1922,renumber,7x,1a"]
  }

  expect history_of(["1a-b,2,A"], rows).kinds() == ["{rows.size + 1}: number in use"]
}

test "a piece may go back to its letters from other letters of the same number" {
  history = history_of(
    ["1a-b,1,A"],
    [
      "1920,renumber,1a-b,7-8",
      "1921,renumber,7-8,1c-d",
      "1922,renumber,1c,1a",
      "1923,renumber,1c,9",
      "1924,renumber,1,9",
    ],
  )
  expect history.kinds() == ["5: already renumbered"] and history.present() == ["9a", "9d"]
}
