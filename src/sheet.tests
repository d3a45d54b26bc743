const separators: [Str] = [",", ";", "\t", "|"]

// The name in each row that's read, or none if the sheet is refused.
fn names_in(text: Str) -> List<Text>? {
  var names = List<Text>()
  columns = Columns { required: ["name"], optional: none }
  read_rows(text, columns, row => names.push(row.cell("name"))) catch _ { return none }
  names
}

test "wherever ditto marks are typed, each row is read or the sheet is refused" {
  (separator, line_end) = (each(separators), each("\n", "\r\n"))
  ditto = "\"" + each("", "  ", "\u{a0}", "\u{200f} ")
  names: List<Text> = ["first", "second", "third"]
  for choices in 0..512 {
    var text = ["site", "name", "box", "remark"].join(separator) + line_end
    for at, name in names {
      cells = List.filled_by(3, column => {
        if (choices >> (3 * at + column)) % 2 == 1 { copy ditto } else { "x" }
      })

      text.add([cells[0], name, cells[1], cells[2]].join(separator) + line_end)
    }

    found = names_in(text)
    if choices == 0 or found is not none { expect (text, found) == (text, names) }
  }
}

test "a ditto mark is refused among the headings too" {
  expect names_in("name,\"\nfirst,\"\nsecond,x\n") is none
}

test "a quoted cell that's blank, or begins with anything else, is read" {
  separator = each(separators)
  other = if separator == "," { ";" } else { "," }
  cell =
    each("", "\n", " \r\n\u{200f}", " Beads{separator}\nblue", "Beads\n", "{other} red", "\"\"\n")
  text = "name{separator}remark\nfirst{separator}\"{cell}\"\nsecond{separator}x\n"
  expect names_in(text) == ["first", "second"]
}
