// Tells whether a note's remark doubts it. This errs toward doubt, since a doubted join or mend
// is reported, and a false one would go unnoticed.
import unicode

// A space marks where a word has to begin or end. Arabic joins its prefixes to the word, so most of
// those may come anywhere.
const signs_of_doubt: List<Text> = [
  // English
  " possib", " poss ", " probab", " prob ", " perhaps ", " maybe ", " might ", " could ",
  " likely ", " unlikely ", " uncertain", " not certain", " unsure ", " not sure ", " doubt",
  " unconfirmed ", " tentativ", " presum", " apparent", " seem", " suggest",
  // French
  " peut ", " pourrai", " incertain", " doute", " vraisembl", " sembl",
  // Arabic
  "حتمل", "حتمال", "ربما", " لعل", " ولعل", "ممكن", "يمكن", "رجح", "غير مؤكد", "مشكوك", "قد يكون",
  "قد تكون", "يبدو",
].map(plain)

const day_suffixes: [Str] = ["st", "nd", "rd", "th"]

pub fn has_doubt(remark: Str) -> Bool {
  text = plain(remark)
  words = unicode.split_where(text, char => not unicode.is_letter(char))
  spaced = " {words.filter(word => not word.is_empty()).join(" ")} "
  text.chars.any(char => char is '?' | '؟')
    or signs_of_doubt.any(sign => spaced.contains(sign))
    or has_verb_may(text)
}

// Before a year, May is the month.
fn has_verb_may(text: Str) -> Bool {
  var rest = text
  while not rest.is_empty() {
    (word, after_word) = unicode.split_prefix_where(rest, unicode.is_letter)
    if word == "may" and not begins_with_year(after_word) { return true }
    rest = unicode.split_prefix_where(after_word, char => not unicode.is_letter(char)).1
  }

  false
}

// A day may come first.
fn begins_with_year(text: Str) -> Bool {
  (digits, rest) = next_digits(text)
  if not is_day(digits) { return is_year(digits) }
  after_day = day_suffixes.filter_map(suffix => rest.strip_prefix(suffix)).first() else rest
  is_year(next_digits(after_day).0)
}

// Returns the digits that come next in a date, if any do, and what follows them.
fn next_digits(text: Str) -> (Str, Str) {
  (_, start) = unicode.split_prefix_where(text, is_date_gap)
  unicode.split_prefix_where(start, char => char.is_digit())
}

fn is_date_gap(char: Char) -> Bool {
  char.is_space() or char is ',' | '،' | '.' | '-' | '\u{2010}' | '/'
}

fn is_day(digits: Str) -> Bool { digits.size <= 2 and digits.to_int() is some(1..=31) }

fn is_year(digits: Str) -> Bool { digits.size == 4 and digits.to_int() is some(1800..=2099) }

// Lower case, without accents, vowel marks, the stroke that stretches Arabic, or soft hyphens.
// Digits are written as 0 to 9.
fn plain(written: Str) -> Text {
  var text = ""
  for char in unicode.nfkd(written).chars {
    if unicode.digit_value(char) is some(digit) {
      text.add_int(digit)
    } else if unicode.category(char) is not :nonspacing_mark and char is not '\u{640}' | '\u{ad}' {
      text.push_char(char.lower_ascii())
    }
  }

  text
}
