import ./fixtures { entries_of, notes_of }

const finds: [Str] = [
  "1,40,A,Sherds",
  "2-3,1,A,Jar",
  "4,1,B,Head",
  "8a-b,1,B,Jar and lid",
  "9,1,B,Bead",
  "9,2,C,Scarabs",
]

// The storeroom after some notes, and what was said about each one that wasn't plain.
data Outcome { room: Storeroom, reports: List<Text> }

fn after(rows: [Str]) -> Outcome {
  entries = entries_of(finds)
  var room = Storeroom(entries), reports = List<Text>()
  for note in notes_of(rows) {
    warnings = room.apply(note) catch refusal {
      reports.push(refusal.explain(entries).1)
      continue
    }

    reports.append(warnings.map(warning => warning.explain().1))
  }

  Outcome { room, reports }
}

fn Outcome.lots(self, written: Str) -> List<LotId> {
  numbers.expand(written).flat_map(number => @room.lots.follow(number))
}

fn Outcome.boxes(self, written: Str) -> Text {
  @lots(written).map(lot => @room.box_of(lot).name).join(" ")
}

fn Outcome.is_one_object(self, written: Str) -> Bool { @room.objects.are_together(@lots(written)) }

// What each report of uncertain order says about the other note.
fn Outcome.rivals(self) -> List<Text> { @reports.map(report => copy report.cut(',').0) }

const divided = "1930,divide,1,,a=10;b=30"

test "parts start in the bag's box, and move separately" {
  outcome = after(["1929,move,1,,,A,C", divided, "1930,move,1b,,,,D"])
  expect outcome.boxes("1") == "C D" and outcome.reports == []
}

test "a division has to account for every fragment" {
  (parts, total) = each(("a=10;b=29", 39), ("a=10;b=31", 41))
  outcome = after(["1930,divide,1,,{parts}"])
  expect outcome.reports == ["1 has 40 fragments, but its parts add up to {total}."]
  expect outcome.boxes("1") == "A"
}

test "parts that are too many for an Int don't add up either" {
  expect after(["1930,divide,2,,a-b=9223372036854775807"]).reports
    == ["2 has 1 fragment, but its parts add up to 18446744073709551614."]
}

test "a number is divided once, and a letter is given once" {
  expect after([divided, "1931,divide,1,,c-d=20"]).reports == ["1 was already in lettered parts."]
  expect after(["1931,divide,8,,c-d=1"]).reports == ["8 was already in lettered parts."]
  expect after([divided, "1931,divide,1b,,b-c=15"]).reports
    == ["1b had already been given to something."]
}

test "a note with an unknown or ambiguous number moves nothing" {
  outcome = after(["1930,move,2-6,,,,D", "1930,move,2+9,,,,D", "1930,move,20-31,,,,D"])
  expect outcome.boxes("2-4") == "A A B"
  expect outcome.reports == [
    "Nothing had been numbered 5, 6.",
    "9 is in the register more than once, so it's not clear which is meant.",
    "Nothing had been numbered 20, 21, 22, 23, 24, 25, 26, 27, 28, 29 and 2 more.",
  ]
}

test "an old number moves its parts only while they share a box" {
  expect after([divided, "1931,move,1,,,,C"]).boxes("1") == "C C"
  outcome = after([divided, "1931,move,1a,,,,B", "1932,move,1,,,,C"])
  expect outcome.boxes("1") == "B A"
  expect outcome.reports
    == ["The parts of 1 were in different boxes. Name the parts that are meant."]
}

test "a move from the wrong box is made, and reported" {
  outcome = after(["1930,move,3-4,,,a,C"])
  expect outcome.boxes("3-4") == "C C"
  expect outcome.reports == ["4 was moved from a, but was last recorded in B."]
}

test "moves whose dates overlap are reported, unless the later says where it started" {
  first = "{each("1930", "1930-05", "1930-05-17")},move,2,,,,B"
  outcome = after([first, "1930-05-17,move,2,,,,C"])
  expect outcome.boxes("2") == "C" and outcome.reports[0].starts_with("Row 2 puts 2 in another box")
  expect after([first, "1930-05-17,move,2,,,B,C"]).reports == []
  expect after([first, "1930-05-17,move,2,,,,B"]).reports == []
  expect after([first, "1931,move,2,,,,C"]).reports == []
}

test "joined pieces are one object, and stay in their own boxes" {
  outcome = after(["1930,join,2+4", "1931,join,3+4", "1932,move,3,,,,C"])
  expect outcome.is_one_object("2-4") and not outcome.is_one_object("1-2")
  expect outcome.boxes("2-4") == "A C B" and outcome.reports == []
}

test "a possible join merges nothing" {
  outcome = after(["1930,{each("possible join", "join?")},2+3"])
  expect not outcome.is_one_object("2-3") and outcome.reports == []
}

test "a join whose remark doubts it merges nothing" {
  outcome = after(["1930,join,2+3,,,,,{each("Possibly joins.", "same jar?", "نفس الإناء؟")}"])
  expect not outcome.is_one_object("2-3")
  expect outcome.reports == ["The remark doubts this join, so it's kept as a possible one."]
  expect after(["1930,join,2+3,,,,,impossible to glue"]).is_one_object("2-3")
}

test "a join that's called possible in other words, or in Arabic, merges nothing" {
  outcome = after(["1930,join,2+3,,,,,{each("may belong to the same jar", "uncertain", "محتمل")}"])
  expect not outcome.is_one_object("2-3")
}

test "two jars don't become one by taking sherds from the same bag" {
  outcome = after([divided, "1931,join,1a+2", "1931,join,1b+3"])
  expect not outcome.is_one_object("2-3") and outcome.reports == []
}

test "the parts of a joined number stay in its object" {
  outcome = after(["1929,join,1+2", divided, "1931,divide,1a,,c-d=5"])
  expect outcome.is_one_object("1-2") and outcome.boxes("1") == "A A A"
}

test "an old number can be joined only while its parts are one object" {
  outcome = after([divided, "1931,join,2+1"])
  expect not outcome.is_one_object("1")
  expect outcome.reports
    == ["The parts of 1 were in different objects. Name the parts that are meant."]
  expect after([divided, "1931,join,1a-b", "1931,join,2+1"]).is_one_object("1-2")
}

test "a mended piece is one object, and moves as one under any of its numbers" {
  outcome = after([
    divided,
    "1931,mend,1a+2",
    "1932,mend,2+4,,,,C",
    "1933,move,{each("1a", "2", "4")},,,C,D",
  ])
  expect outcome.boxes("1-4") == "D A D A D" and outcome.reports == []
  expect outcome.room.objects.are_together(outcome.lots("1a") + outcome.lots("4"))
  expect not outcome.is_one_object("1")
}

test "pieces from different boxes are mended only if the note says where they went" {
  outcome = after(["1930,mend,2-4"])
  expect outcome.boxes("2-4") == "A A B" and not outcome.is_one_object("2-3")
  expect outcome.reports == [
    "The pieces were in different boxes (A, B). Say in the to column where the mended piece went.",
  ]
}

test "a bag can be mended into one piece, which can't then be divided" {
  outcome = after(["1929,mend,1", divided])
  expect outcome.room.is_mended(0) and not outcome.room.is_mended(1)
  expect outcome.reports == ["1 can't be divided, since row 2 mended it into one piece."]
}

test "an old number can be mended only once its parts are one piece" {
  expect after([divided, "1931,mend,1+2"]).reports
    == ["The parts of 1 were separate pieces. Name the parts that are meant."]
  expect after([divided, "1931,mend,1a-b", "1931,mend,1+2"]).is_one_object("1-2")
}

test "a mend doesn't hide that two moves may be in either order" {
  outcome = after(["1930,move,4,,,,A", "1930-02,mend,2+4", "1930-03,move,2,,,,C"])
  expect outcome.reports[0].starts_with("Row 2 puts 2 in another box")
}

test "a move is weighed against the latest note to have placed any of a mended piece" {
  for (rows, other_row) in [
    ("1929,move,2,,,,C\n1930,move,4,,,,C\n1930-02,mend,{each("2+4", "4+2")}", 3),
    ("1930,mend,2+4,,,,C", 2),
  ] {
    outcome = after([rows, "1930-03,move,2,,,,D"])
    expect outcome.reports.size == 1
    expect outcome.reports[0].starts_with("Row {other_row} puts 2 in another box")
  }
}

test "a division doesn't hide that two moves may be in either order" {
  moved = each("1", "1a")
  outcome = after(["1930,move,1,,,,B", "1930-02,divide,1,,a=10;b=30", "1930-03,move,{moved},,,,C"])
  expect outcome.reports.size == 1
  expect outcome.reports[0].starts_with("Row 2 puts {moved} in another box")
}

test "a mend is reported once for each number that it takes from an overlapping note's box" {
  outcome = after([
    "1929,move,1,,,,D", "1930,move,2,,,,C", "1930,mend,3,,,,D", "1930,move,4,,,,E",
    "1930-05,mend,1-4,,,,e",
  ])
  expect outcome.boxes("1-4") == "e e e e"
  expect outcome.rivals() == ["Row 3 puts 2 in another box", "Row 4 puts 3 in another box"]
}

test "no note that names the box a piece is in hides the one that put it there" {
  again = each("move,2,,,,B", "move,2,,,B,b", "mend,2,,,,B", "mend,2+3,,,,B", "mend,4+2,,,,b")
  last = each("move", "mend")
  expect after(["1930,move,2,,,,B", "1930-02,{again}", "1930-05,{last},2,,,,C"]).rivals()
    == ["Row 2 puts 2 in another box"]
}

test "of the notes that name a box, the one that can be latest counts, or the last if they tie" {
  (first, second, row) = each(("1930", "1930-05", 2), ("1930-01", "1930", 3), ("1930", "1930", 3))
  verb = each("move", "mend")
  expect after(["{first},move,2,,,,B", "{second},{verb},2,,,,B", "1930-05-17,move,2,,,,C"]).rivals()
    == ["Row {row} puts 2 in another box"]
}

test "a divided number is weighed against the latest note to have placed any of its parts" {
  outcome = after([
    divided,
    "1930,move,{each("1a", "1b")},,,,B",
    "1930-05,move,1a-b,,,,B",
    "1930-05-17,move,1,,,,C",
  ])
  expect outcome.rivals() == ["Row 3 puts 1 in another box"]
}

test "a note no longer counts once the piece has left its box" {
  for (rows, reports) in [("1930-02,move,2,,,B,C", 0), ("1930-02,mend,2+3,,,,C", 1)] {
    expect after(["1930,move,2,,,,B", rows, "1930-05,move,2,,,,D"]).reports.size == reports
  }
}
