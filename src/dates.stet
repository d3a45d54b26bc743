// Reads the rest of a date in a remark, after the month's name. The text has to be made plain
// first, by phrases.stet.
import unicode
import ./phrases { mark, strip_words }

const day_suffixes: [Str] = ["st", "nd", "rd", "th"]

// A day may come first.
pub fn begins_with_year(text: Str) -> Bool {
  (digits, rest) = next_digits(text)
  if not is_day(digits) { return is_year(digits) }
  after_day = day_suffixes.filter_map(suffix => strip_words(rest, suffix)).first() else rest
  is_year(next_digits(after_day).0)
}

// Returns the digits that come next in a date, if any do, and what follows them.
fn next_digits(text: Str) -> (Text, Str) {
  (_, start) = unicode.split_prefix_where(text, char => is_date_gap(char) or char == mark)
  (digits, rest) = unicode.split_prefix_where(start, char => char.is_digit() or char == mark)
  (digits.replace("{mark}", ""), rest)
}

fn is_date_gap(char: Char) -> Bool {
  char.is_space() or char is ',' | '،' | '.' | '-' | '\u{2010}' | '/'
}

fn is_day(digits: Str) -> Bool { digits.size <= 2 and digits.to_int() is some(1..=31) }

fn is_year(digits: Str) -> Bool { digits.size == 4 and digits.to_int() is some(1800..=2099) }
