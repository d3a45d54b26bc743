// Register numbers, such as "JE 36143", "TR 14.6.24.12" and "JE 100b", and ranges of them.
import unicode

// A mistyped range, such as "JE 1-361430000", would otherwise fill memory.
const max_range_size = 100_000

const marks = ascii_set("./-")

// "JE 100b" has the series "JE ", the serial "100" and the letters "b".
pub type Number { series: Text, serial: Text, pub readonly letters: Text }

pub Number is Shown {
  fn text(self) -> Text { "{@series}{@serial}{@letters}" }
}

// One number, or the two ends of a range, which differ only in their serials or their letters.
pub type Range =
  | single(number: Number)
  | serials(from: Number, to: Number)
  | letters(from: Number, to: Number)

pub table Flaw | message: Str {
  not_a_number | "isn't a number such as JE 100 or JE 100a, or a range such as JE 100-104"
  several      | "may be several numbers. If it's one, put a single dot or slash between its groups"
  not_letters  | "isn't a part's letter, or a range such as a-c"
  mixed_range  | "has ends that differ in more than their last number or their letters"
  backward     | "doesn't run from a lower number or letter to a higher one"
  too_long     | "spans more than 100,000 numbers. If that's meant, write it as several ranges"
}

pub fn Number.with_letters(self, letters: Str) -> Number { Number { ..self, letters } }

// The number without its letters.
pub fn Number.stem(self) -> Number { @with_letters("") }

// Whether the two differ in nothing but their letters.
pub fn Number.has_same_stem(self, other: Number) -> Bool {
  @series == other.series and @serial == other.serial
}

// Whether this is `other` with these letters in place of its own.
pub spec fn Number.is_lettered(self, other: Number, letters: Str) -> Bool {
  @series == other.series and @serial == other.serial and @letters == letters
}

pub spec fn Number.is_stem_of(self, other: Number) -> Bool { @is_lettered(other, "") }

// Sorts as people do: JE 9 comes before JE 10, and JE 9z before JE 9aa.
pub fn Number.sort_key(self) -> Text {
  "{natural_key(@series + @serial)}\t{@letters.size.zero_pad(2)}{@letters}"
}

// Puts the length before each run of digits, so that a shorter number sorts first.
pub fn natural_key(text: Str) -> Text {
  var key = "", rest = text
  while not rest.is_empty() {
    (words, after_words) = unicode.split_prefix_where(rest, char => not char.is_digit())
    (digits, after_digits) = unicode.split_prefix_where(after_words, char => char.is_digit())
    key.add("{words}{digits.size.zero_pad(2)}{digits}")
    rest = after_digits
  }

  key
}

// Reads one number or one range, and returns each number that it stands for.
pub fn expand(written: Str) -> List<Number> { read_range(written).expand() }

pub fn read_range(written: Str) -> Range {
  text = tidy(written)
  (first, last) = range_ends(text) else return :single(parse(text))
  from = parse(first)
  if is_letters(last) { return lettered(from, from.with_letters(last.lower_ascii())) }

  var to = parse(last)
  if to.series.is_empty() {
    // In "JE 1210-14", the end borrows the start's series and leading digits.
    to.series = from.series
    to.serial = from.serial.first_bytes(max(from.serial.size - to.serial.size, 0)) + to.serial
  }

  if to.series != from.series { fail Flaw.mixed_range }
  if from.letters.is_empty() and to.letters.is_empty() { return :serials(from, to) }
  lettered(from, to)
}

pub fn Range.expand(take self) -> List<Number> {
  match take self {
    :single(number) => [number]
    :serials(from, to) =>
      serial_range(from.serial, to.serial).map(serial => Number { ..from, serial })
    :letters(from, to) =>
      letter_range(from.letters, to.letters).map(letters => from.with_letters(letters))
  }
}

// Reads "b" or "a-c". After z come aa, ab and so on.
pub fn expand_letters(written: Str) -> List<Text> {
  text = tidy(written).lower_ascii()
  if is_letters(text) { return [text] }
  (first, some(last)) = text.cut('-') else fail Flaw.not_letters
  letter_range(first.trim(), last.trim())
}

// Writes Arabic and other digits as 0 to 9, a dash as a hyphen, and any run of spaces as one.
// Drops the invisible marks that set the direction of text.
pub fn tidy(written: Str) -> Text {
  var text = ""
  for char in written.chars {
    if unicode.digit_value(char) is some(digit) {
      text.add_int(digit)
    } else if char is '\u{2010}'..='\u{2015}' {
      text.push('-')
    } else if not unicode.is_default_ignorable(char) {
      text.push_char(char)
    }
  }

  unicode.words(text).join(" ")
}

// A hyphen makes a range if it's the only one after the first digit. So "KV-62" and the field
// number "14-3-22" are single numbers, and a range of the latter needs the word "to".
fn range_ends(text: Str) -> (Str, Str)? {
  if text.lower_ascii().bytes.find_bytes(" to ") is some(at) { return (text[..at], text[at + 4..]) }

  (first, some(last)) = text.cut_last('-') else return none
  first_digit = try first.bytes.find_where(byte => byte.is_digit())
  if first[first_digit..].has('-') { return none }
  (first.trim(), last.trim())
}

fn parse(text: Str) -> Number {
  if not text.chars.all(is_allowed) { fail Flaw.not_a_number }
  (before_letters, letters) = unicode.split_suffix_where(text, is_latin_letter)
  (start, serial) = unicode.split_suffix_where(before_letters.trim_end(), char => char.is_digit())
  if serial.is_empty() { fail Flaw.not_a_number }
  series = standard_series(start)
  if looks_like_several(series) or range_ends(text) is not none { fail Flaw.several }
  Number { series, serial, letters: letters.lower_ascii() }
}

// Taking "JE 1 JE 2" or "JE 1..3" for one odd number would leave the real ones leading nowhere.
fn looks_like_several(series: Str) -> Bool {
  lower = series.lower_ascii()
  around_digits = unicode.split_where(lower, char => char.is_digit())
  (name, links) = (around_digits[0].trim(), around_digits[1..])
  [" and ", " or ", " to ", "--", " -", "- "].any(sign => lower.contains(sign))
    or not links.all(is_link)
    or (not name.is_empty() and links.any(link => link.ends_with(name)))
}

// Whether this can stand between two digits of one number, as in "14.6", "2005/AB12" and "5A12".
fn is_link(text: Str) -> Bool {
  around_marks = text.split_in(marks).list()
  if around_marks.size == 1 { return text.chars.all(is_latin_letter) }
  not text.has(' ') and around_marks[1..around_marks.size - 1].all(word => not word.is_empty())
}

// "je100" and "JE 100" are the same number, and so are "J.E.45" and "J. E. 45".
fn standard_series(series: Str) -> Text {
  closed = series.replace(" .", ".").replace(". ", ".").replace(" /", "/").replace("/ ", "/")
  (name, rest) = unicode.split_prefix_where(closed, char => not char.is_digit())
  needs_space = not name.is_empty() and name.bytes.last() is not some(' ' | '/' | '-')
  unicode.upper(if needs_space { "{name} {rest}" } else { closed })
}

fn is_allowed(char: Char) -> Bool {
  char.is_digit() or unicode.is_letter(char) or char is ' ' | '.' | '/' | '-'
}

fn is_latin_letter(char: Char) -> Bool { char is 'a'..='z' | 'A'..='Z' }

fn is_letters(text: Str) -> Bool { not text.is_empty() and text.chars.all(is_latin_letter) }

fn lettered(take from: Number, take to: Number) -> Range {
  if from.stem() != to.stem() or from.letters.is_empty() or to.letters.is_empty() {
    fail Flaw.mixed_range
  }

  :letters(from, to)
}

fn serial_range(first: Str, last: Str) -> List<Text> {
  start = first.to_int() else fail Flaw.not_a_number
  end = last.to_int() else fail Flaw.not_a_number
  serials = span(start, end).map(serial => serial.zero_pad(first.size))
  if serials[serials.size - 1] != last { fail Flaw.mixed_range }
  serials
}

fn letter_range(first: Str, last: Str) -> List<Text> {
  span(position_of(first), position_of(last)).map(letters_at)
}

fn span(first: Int, last: Int) -> List<Int> {
  if last <= first { fail Flaw.backward }
  if last - first >= max_range_size { fail Flaw.too_long }
  List.filled_by(last - first + 1, offset => first + offset)
}

// a is 1, z is 26 and aa is 27.
fn position_of(letters: Str) -> Int {
  if not is_letters(letters) { fail Flaw.not_letters }
  var position = 0
  for letter in letters.bytes {
    position = position.checked_mul(26)?.checked_add(Int(letter - 'a') + 1) else fail Flaw.too_long
  }

  position
}

fn letters_at(position: Int) -> Text {
  var letters = "", left = position
  while left > 0 {
    letters.insert(0, "{Char('a' + u8((left - 1) % 26))}")
    left = (left - 1) / 26
  }

  letters
}
