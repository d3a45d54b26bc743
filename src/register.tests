const headings = "number,fragments,box,description\n"

fn summary(text: Str) -> List<Text> {
  entries = parse(text) catch e { return e.mistakes.map(m => "row {m.row}: {m.message}") }
  entries.map(e => "{e.row}|{e.number}|{e.fragments}|{e.box.name}|{e.description}")
}

test "each number of a range gets the row's count and box" {
  expect summary(headings + "JE 1,1,Bay 1,Statue\n\n,,,\nJE 8-9,40,Box  2,\"Sherds, red\"\n")
    == ["2|JE 1|1|Bay 1|Statue", "5|JE 8|40|Box 2|Sherds, red", "5|JE 9|40|Box 2|Sherds, red"]
}

test "a spreadsheet's export is read, with its own order of columns and others beside them" {
  expect summary("\u{feff}Box;Site; Number ;Fragments;Description\r\nصندوق ٣;Giza;JE 1;٤٠\r\n")
    == ["2|JE 1|40|صندوق ٣|"]
}

test "boxes are compared without case, spacing or the script of their digits" {
  expect StorageBox("Box 3").key == StorageBox(" BOX  ٣").key
  expect StorageBox("Box 3").key != StorageBox("Box 30").key
}

test "spaces in a box matter only inside a word or a number" (gaps: [Bool; 6]) {
  tokens = each("Box|3|a", "Bay|1|/|2", "R|.|12|-|B", "Box|(|12|)", "صندوق|٣|أ").split('|').list()
  var spaced = ""
  for at, token in tokens {
    spaced.add(if gaps[at] { " {token}" } else { token })
  }

  expect StorageBox(spaced).key == StorageBox(tokens.join("")).key
  expect StorageBox("Box 1 2").key != StorageBox("Box 12").key
  expect StorageBox("Box 1.2").key != StorageBox("Box 12").key
  expect StorageBox("Bay A B").key != StorageBox("Bay AB").key
}

test "every row with a mistake is reported" {
  rows = "JE,1,A,\nJE 2,,A,\nJE 3,0,A,\nJE 4,c. 40,A,\nJE 5,1,,\nJE 6,1,A,Jar, red\nJE 7,1,A,\"Jar"
  expect summary(headings + rows) == [
    `row 2: "JE" isn't a number such as JE 100 or JE 100a, or a range such as JE 100-104`,
    "row 3: the fragments column is blank",
    `row 4: "0" isn't a count of one or more fragments`,
    `row 5: "c. 40" isn't a count of one or more fragments`,
    "row 6: the box column is blank",
    `row 7: " red" is in a column with no heading`,
    "row 8: a quote isn't closed",
  ]
}

test "two numbers on two lines of a cell aren't entered as one" {
  expect parse(headings + "\"JE 1201\nJE 1202\",1,A,Shabti\n") fails sheet.Unreadable { .. }
}

test "the headings are checked" {
  expect summary("") == ["row 1: there are no column headings"]
  expect summary("number,box,description\n") == ["row 1: there's no column called fragments"]
  expect summary("Box," + headings) == ["row 1: two columns are called box"]
  expect summary(headings) == []
}

test "other columns are ignored, even if two have the same heading" {
  expect summary("Notes,Notes," + headings + "a,b,JE 1,1,A,Jar") == ["2|JE 1|1|A|Jar"]
}

test "no other column changes what's read" (others: List<(Bool, u8)>) {
  var top = headings.trim_end().split(',').list(), row: List<Str> = ["JE 1", "1", "A", "Jar"]
  for (is_site, position) in others {
    at = Int(position) % (top.size + 1)
    top.insert(at, if is_site { "Site" } else { "Notes" })
    row.insert(at, "7")
  }

  expect summary("{top.join(",")}\n{row.join(",")}") == ["2|JE 1|1|A|Jar"]
}

test "counts that can't be added up are refused" {
  expect summary(headings + "JE 1,9223372036854775807,A,\nJE 2,1,A,\n")
    == ["row 3: the register's fragments are too many to add up"]
}

// How many numbers a row gives, or none if it's told to enter its parts a row each.
fn count_of(written: Str) -> Int? {
  entries = parse("{headings}{written},1,A,") catch e {
    expect e.mistakes is [only] and only.row == 2 and only.message.ends_with("a row each")
    return none
  }

  entries.size
}

fn numeral(value: Int) -> Text {
  ["", "x", "xx", "xxx", "xl"][value / 10]
    + ["", "i", "ii", "iii", "iv", "v", "vi", "vii", "viii", "ix"][value % 10]
}

// Fifty is l, and i-l is an ordinary range of letters.
test "no range of Roman numerals below fifty is taken for letters" {
  (between, is_upper) = (each("-", " – ", " to ", "-JE 5"), each(false, true))
  for first in 1..50 {
    for last in first + 1..50 {
      written = "JE 5 {numeral(first)}{between}{numeral(last)}"
      expect (written, count_of(if is_upper { written.upper_ascii() } else { written }))
        == (written, none)
    }
  }
}

test "any other range of letters is read, as far as az" {
  letters = numbers.expand_letters("a-cz")
  for first, from in letters {
    for last in first + 1..letters.size {
      range = "{from}-{letters[last]}"
      is_read = last < 52 and range is not "i-v" | "i-x" | "v-x"
      expected: Int? = if is_read { last - first + 1 } else { none }
      expect (range, count_of("JE 5{range}")) == (range, expected)
    }
  }
}
