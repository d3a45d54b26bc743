// Reads a CSV file that people keep in a spreadsheet, and gathers the mistakes in all its rows.
import csv
import unicode
import ./numbers { Flaw }

// Rows are numbered as in a spreadsheet, so the headings are in row 1.
pub data Mistake { row: Int, message: Text }
pub data Unreadable { mistakes: List<Mistake> }

// What's wrong with the row that's being read.
pub data BadRow { message: Text }

// `optional` is none if the sheet may have any other columns.
pub data Columns { required: List<Text>, optional: List<Text>? }

pub type Row { pub readonly position: Int, headings: [Text], cells: [Text] }

// A column that the sheet or the row leaves off is blank.
pub fn Row.cell(self, column: Str) -> Str {
  at = @headings.find_where(heading => heading == column) else return ""
  cell = @cells.get(at) else ""
  if is_blank(cell) { "" } else { unicode.trim(cell) }
}

pub fn Row.required_cell(self, column: Str) -> Str {
  cell = @cell(column)
  if cell.is_empty() { fail BadRow { message: "the {column} column is blank" } }
  cell
}

// Calls `read_row` for each row that isn't blank. If any has a mistake, fails with all of them.
pub fn read_rows(text: Str, columns: Columns, read_row: fn(Row) fails BadRow) {
  separator = csv.guess_separator(text)
  var reader = csv.reader(text, separator)
  var headings: List<Text>? = none, mistakes = List<Mistake>()
  loop {
    has_row = reader.next() catch e {
      mistakes.push(Mistake { row: reader.row_number, message: "{e.kind.message()}" })
      break
    }

    if not has_row { break }
    if reader.row.all(cell => is_blank(cell)) { continue }
    row = reader.row_number
    if headings is some(names) {
      {
        check_no_ditto(reader.row, separator)
        check_width(names, reader.row)
        read_row(Row { position: row, headings: names, cells: reader.row })
      } catch e {
        mistakes.push(Mistake { row, message: e.message })
      }
    } else {
      names = reader.row.map(heading => unicode.name_key(numbers.tidy(heading)))
      {
        check_no_ditto(reader.row, separator)
        check_headings(names, columns)
      } catch e {
        fail Unreadable { mistakes: [Mistake { row, message: e.message }] }
      }

      headings = names
    }
  }

  if headings is none and mistakes.is_empty() {
    mistakes.push(Mistake { row: 1, message: "there are no column headings" })
  }

  if not mistakes.is_empty() { fail Unreadable { mistakes } }
}

// A cell that looks empty may still hold marks that set the direction of text.
fn is_blank(cell: Str) -> Bool { cell.chars.all(is_invisible) }

fn is_invisible(char: Char) -> Bool { char.is_space() or unicode.is_default_ignorable(char) }

// A quotation mark that's typed for ditto opens a cell, which swallows all up to the next one. That
// cell begins with what was meant to end it.
fn check_no_ditto(cells: [Text], separator: csv.Separator) {
  for cell in cells {
    (margin, rest) = unicode.split_prefix_where(cell, is_invisible)
    first = rest.get(0) else continue

    // The separator may be a tab, which is part of the margin.
    if first == separator or margin.has(separator) or margin.has('\n') or margin.has('\r') {
      fail BadRow {
        message: "a cell begins with a line break or a separator. A quotation mark can't stand for ditto, so write the cell out",
      }
    }
  }
}

fn check_headings(headings: [Text], columns: Columns) {
  for name in columns.required {
    if not headings.has(name) { fail BadRow { message: "there's no column called {name}" } }
  }

  known = columns.required + (columns.optional else [])
  for at, name in headings {
    if known.has(name) {
      if headings[..at].has(name) { fail BadRow { message: "two columns are called {name}" } }
    } else if columns.optional is not none and not name.is_empty() {
      fail BadRow { message: "the column \"{name}\" isn't one of {known.join(", ")}" }
    }
  }
}

// A cell with no heading usually comes from a stray comma, which has shifted the cells before it.
fn check_width(headings: [Text], cells: [Text]) {
  for at, cell in cells {
    if (at >= headings.size or headings[at].is_empty()) and not is_blank(cell) {
      fail BadRow { message: "\"{cell}\" is in a column with no heading" }
    }
  }
}

pub fn flawed(written: Str, flaw: Flaw) -> BadRow {
  BadRow { message: "\"{unicode.trim(written)}\" {flaw.message}" }
}
