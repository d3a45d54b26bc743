// The register, which says what each number stood for when it was first written down.
import unicode
import ./numbers { Number }
import ./sheet { BadRow, Columns }

// A count of fragments. A whole statue counts as one.
pub type Count = Int where it >= 1

// Two boxes are the same if they have the same key, which ignores case and spacing.
pub type StorageBox { pub readonly name: Text, pub readonly key: Text }

// One number in the register. A row with a range has an entry for each of its numbers.
pub data Entry { row: Int, number: Number, fragments: Count, box: StorageBox, description: Text }

pub fn StorageBox.new(written: Str) -> StorageBox {
  StorageBox {
    name: unicode.words(written).join(" "),
    key: spaced_out(unicode.name_key(numbers.tidy(written))),
  }
}

// Puts one space around each word, number and sign, so that "Box3" is the same as "Box 3".
fn spaced_out(text: Str) -> Text {
  var spaced = "", last = ' '
  for char in text.chars {
    is_same_run =
      (unicode.is_letter(last) and unicode.is_letter(char)) or (last.is_digit() and char.is_digit())
    if not is_same_run { spaced.push(' ') }
    spaced.push_char(char)
    last = char
  }

  unicode.words(spaced).join(" ")
}

pub fn read_count(written: Str) -> Count {
  Count.of(numbers.tidy(written).to_int() else fail bad_count(written)) else fail bad_count(written)
}

fn bad_count(written: Str) -> BadRow {
  BadRow { message: "\"{unicode.trim(written)}\" isn't a count of one or more fragments" }
}

// The register refuses a range that may be in Roman numerals, since it would invent finds. The
// notes needn't, because their numbers are checked against the finds.
fn read_numbers(written: Str) -> List<Number> {
  range = numbers.read_range(written) catch flaw { fail sheet.flawed(written, flaw) }
  if range is :letters(from, to) and may_be_numerals(from.letters, to.letters) {
    fail BadRow {
      message: "\"{written}\" goes past az, or may be in Roman numerals. Enter those parts a row each",
    }
  }

  range.expand() catch flaw { fail sheet.flawed(written, flaw) }
}

// As letters, "i-iv" would be 248 parts. Below fifty, all numerals but i, v and x are past az.
fn may_be_numerals(first: Str, last: Str) -> Bool {
  is_past_az(first) or is_past_az(last) or "{first}-{last}" is "i-v" | "i-x" | "v-x"
}

fn is_past_az(letters: Str) -> Bool { letters.size > 2 or (letters.size == 2 and letters > "az") }

pub fn parse(text: Str) -> List<Entry> {
  columns = Columns { required: ["number", "fragments", "box", "description"], optional: none }
  var entries = List<Entry>(), total = 0
  sheet.read_rows(text, columns, row => {
    expanded = read_numbers(row.required_cell("number"))
    fragments = read_count(row.required_cell("fragments"))
    box = StorageBox(row.required_cell("box"))
    description = row.cell("description")

    // Every later sum of fragments is part of this total, so none of them can overflow.
    total = fragments.checked_mul(expanded.size)?.checked_add(total)
      else fail BadRow { message: "the register's fragments are too many to add up" }
    for number in expanded {
      entries.push(Entry { row: row.position, number, fragments, box, description })
    }
  })

  entries
}
