// The dated notes that say what was done with the finds after they were registered.
import time { Date }
import unicode
import ./numbers { Number }
import ./register { Count, StorageBox }
import ./remarks
import ./sheet { BadRow, Columns, Row }

// A day, or the month or year of a note that gives no more than that.
pub data Period { first: Date, last: Date, written: Text }

pub data Part { letters: Text, fragments: Count }

pub type Action =
  | divide(parts: List<Part>)                // a number is split into lettered parts
  | mend(to: StorageBox?)                    // pieces are stuck together into one
  | join                                     // pieces belong to one object, but stay separate
  | possible_join                            // pieces may belong to one object
  | move(from: StorageBox?, to: StorageBox)  // pieces go to another box
  | renumber(new_numbers: List<Number>)      // each number gives way to the new one in its position

pub data Note { row: Int, date: Period, numbers: List<Number>, action: Action, remark: Text }

// The words of the action column, and the columns that each one reads besides the common ones.
table Verb      | word: Str       | columns: [Str] {
  divide        | "divide"        | ["parts"]
  mend          | "mend"          | ["to"]
  join          | "join"          | []
  possible_join | "possible join" | []
  move          | "move"          | ["from", "to"]
  renumber      | "renumber"      | ["as"]
}

const list_separators = ascii_set(",;+")

pub fn parse(text: Str) -> List<Note> {
  // Other columns are refused, since one such as "certainty" could change what a note means.
  columns = Columns {
    required: ["date", "action", "numbers"],
    optional: ["as", "parts", "from", "to", "remark"],
  }

  var notes = List<Note>()
  sheet.read_rows(text, columns, row => notes.push(read_note(row)))
  notes
}

// Whether the action says that numbers belong together, but the remark isn't so sure. A mend of one
// number links it to nothing, so its remark doesn't matter.
pub fn Note.is_doubted(self) -> Bool {
  (@action is :join or (@action is :mend(_) and @numbers.size > 1)) and remarks.has_doubt(@remark)
}

// A month or a year counts as its first day, and notes of the same day go in the order of their
// rows.
pub fn in_date_order(notes: [Note]) -> List<Note> {
  claim is_permutation(result, notes)
  claim every at in 1..result.size { result[at - 1].date.first <= result[at].date.first }
  claim every later, note in result {
    every earlier in result[..later] {
      if earlier.date.first == note.date.first { earlier.row <= note.row }
    }
  }

  notes.sorted_by(note => (note.date.first, note.row))
}

fn read_note(row: Row) -> Note {
  written = row.required_cell("date")
  date = read_period(numbers.tidy(written))
    else fail BadRow { message: "\"{written}\" isn't a date such as 1932-05-17, 1932-05 or 1932" }
  verb = read_verb(row.required_cell("action"))
  for column in ["as", "parts", "from", "to"] {
    if not row.cell(column).is_empty() and not verb.columns.has(column) {
      fail BadRow { message: "a {verb.word} doesn't use the {column} column" }
    }
  }

  listed = read_list(row.required_cell("numbers"))
  named = Set.of(listed).keys()
  if verb is :divide and named.size > 1 { fail BadRow { message: "a divide takes one number" } }
  if verb is :join | :possible_join and named.size < 2 {
    fail BadRow { message: "a {verb.word} needs at least two numbers" }
  }

  action: Action = match verb {
    :divide => :divide(read_parts(row.required_cell("parts")))
    :mend => :mend(optional_box(row.cell("to")))
    :join => :join
    :possible_join => :possible_join
    :move => :move(optional_box(row.cell("from")), StorageBox(row.required_cell("to")))
    :renumber => :renumber(read_new_numbers(row.required_cell("as"), listed))
  }

  Note { row: row.position, date, numbers: named, action, remark: row.cell("remark") }
}

fn read_period(written: Str) -> Period? {
  if Date.parse(written) is some(day) { return Period { first: day, last: day, written } }
  if time.YearMonth.parse(written) is some(month) {
    return Period { first: month.first_day(), last: month.last_day(), written }
  }

  Period {
    first: try Date.parse("{written}-01-01"),
    last: try Date.parse("{written}-12-31"),
    written,
  }
}

fn read_verb(written: Str) -> Verb {
  word = numbers.tidy(written).lower_ascii()
  if word == "join?" { return :possible_join }
  words = Verb.all.map(verb => verb.word).join(", ")
  Verb.all.first_where(verb => verb.word == word)
    else fail BadRow { message: "\"{written}\" isn't one of {words}" }
}

// Reads "a=12, b-d=1", where each part in a range has the count.
fn read_parts(cell: Str) -> List<Part> {
  // A division gives each letter once.
  claim if succeeds {
    every later, part in result {
      every earlier in result[..later] { earlier.letters != part.letters }
    }
  }

  var parts = List<Part>(), seen = Set<Text>()
  for item in items(cell) {
    (written, some(count)) = item.cut('=')
      else fail BadRow { message: "\"{item}\" isn't a part and its count, such as a=12" }
    expanded = numbers.expand_letters(written) catch flaw { fail sheet.flawed(written, flaw) }
    fragments = register.read_count(count)
    for letters in expanded {
      if seen.has(letters) { fail BadRow { message: "part {letters} is listed twice" } }
      seen.add(letters)
      parts.push(Part { letters, fragments })
    }
  }

  if parts.size < 2 { fail BadRow { message: "a divide needs at least two parts" } }
  parts
}

// Reads the numbers that pair off with `old_numbers`.
fn read_new_numbers(cell: Str, old_numbers: [Number]) -> List<Number> {
  // Each old number has one new one, and no two have the same, or a number and its own part.
  claim if succeeds {
    result.size == old_numbers.size and are_distinct(old_numbers) and never_overlap(result)
  }

  new_numbers = read_list(cell)
  if new_numbers.size != old_numbers.size {
    fail BadRow {
      message: "the numbers column lists {old_numbers.size}, but the as column lists {new_numbers.size}",
    }
  }

  _ = without_repeats(old_numbers, "numbers")
  given = without_repeats(new_numbers, "as")
  for at, number in new_numbers {
    invariant every done in new_numbers[..at] {
      done.letters.is_empty() or not given.has(done.stem())
    }

    if not number.letters.is_empty() and given.has(number.stem()) {
      fail BadRow { message: "the as column has both {number.stem()} and its part {number}" }
    }
  }

  new_numbers
}

spec fn are_distinct(listed: [Number]) -> Bool {
  every later, number in listed { not listed[..later].has(number) }
}

pub spec fn never_overlap(listed: [Number]) -> Bool {
  are_distinct(listed)
    and every number in listed { number.letters.is_empty() or not listed.has(number.stem()) }
}

fn without_repeats(listed: [Number], column: Str) -> Set<Number> {
  claim if succeeds {
    are_distinct(listed) and every number in listed { result.has(number) }
  }

  var seen = Set<Number>()
  for number in listed {
    if seen.has(number) {
      fail BadRow { message: "the {column} column lists {number} twice" }
    }

    seen.add(number)
  }

  seen
}

fn read_list(cell: Str) -> List<Number> {
  items(cell).flat_map(item => numbers.expand(item) catch flaw { fail sheet.flawed(item, flaw) })
}

fn items(cell: Str) -> List<Str> { cell.split_in(list_separators).map(unicode.trim) }

fn optional_box(cell: Str) -> StorageBox? {
  if cell.is_empty() { none } else { StorageBox(cell) }
}
