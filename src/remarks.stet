// Tells whether a note's remark doubts it. This errs toward doubt, since a doubted join or mend
// is reported, and a false one would go unnoticed.
import unicode

// A space marks where a word has to begin or end. Arabic joins its prefixes to the word, so most of
// those may come anywhere.
const signs_of_doubt: List<Text> = [
  // English
  " possib", " poss ", " probab", " prob ", " perhaps ", " maybe ", " might ", " could ",
  " likely ", " unlikely ", " uncertain", " not certain", " unsure ", " not sure ", " doubt",
  " unconfirmed ", " tentativ", " presum", " apparent", " seem", " suggest",
  // French
  " peut ", " pourrai", " incertain", " doute", " vraisembl", " sembl",
  // Arabic
  "حتمل", "حتمال", "ربما", " لعل", " ولعل", "ممكن", "يمكن", "رجح", "غير مؤكد", "مشكوك", "قد يكون",
  "قد تكون", "يبدو",
].map(plain)

const day_suffixes: [Str] = ["st", "nd", "rd", "th"]

// Stands for any invisible mark. One may be inside a word, or be all that parts two words.
const mark = '\u{200b}'

pub fn has_doubt(remark: Str) -> Bool {
  if remark.is_empty() { return false }  // Most are.
  text = plain(remark)
  text.chars.any(char => char is '?' | '؟')
    or signs_of_doubt.any(sign => has_sign(text, sign, _ => true))
    or has_sign(text, " may ", rest => not begins_with_year(rest))
}

// Whether the sign is anywhere in the text where it `counts`, going by what follows it.
fn has_sign(text: Str, sign: Str, counts: fn(Str) -> Bool) -> Bool {
  words = sign.trim()
  (_, size) = words.decode_char(0) else panic("a sign is blank")
  var from = 0
  while text[from..].find_bytes(words[..size]) is some(offset) {
    at = from + offset
    from = at + size
    rest = strip_words(text[at..], words) else continue
    if sign.starts_with(" ") and ends_with_letter(text[..at]) { continue }
    if sign.ends_with(" ") and begins_with_letter(rest) { continue }
    if counts(rest) { return true }
  }

  false
}

// Returns what follows these words, if the text begins with them. Marks may stand between their
// letters, and anything but a letter for a space.
fn strip_words(text: Str, words: Str) -> Str? {
  var rest = text
  for wanted in words.chars {
    if wanted == ' ' {
      if begins_with_letter(rest) { return none }
      rest = unicode.split_prefix_where(rest, char => not unicode.is_letter(char)).1
    } else {
      rest = unicode.split_prefix_where(rest, char => char == mark).1
      (char, size) = try rest.decode_char(0)
      if char != wanted { return none }
      rest = rest[size..]
    }
  }

  rest
}

fn begins_with_letter(text: Str) -> Bool {
  var chars = text.chars
  chars.next() is some(first) and unicode.is_letter(first)
}

fn ends_with_letter(text: Str) -> Bool {
  var chars = text.chars
  chars.next_back() is some(last) and unicode.is_letter(last)
}

// A day may come first.
fn begins_with_year(text: Str) -> Bool {
  (digits, rest) = next_digits(text)
  if not is_day(digits) { return is_year(digits) }
  after_day = day_suffixes.filter_map(suffix => strip_words(rest, suffix)).first() else rest
  is_year(next_digits(after_day).0)
}

// Returns the digits that come next in a date, if any do, and what follows them.
fn next_digits(text: Str) -> (Text, Str) {
  (_, start) = unicode.split_prefix_where(text, char => is_date_gap(char) or char == mark)
  (digits, rest) = unicode.split_prefix_where(start, char => char.is_digit() or char == mark)
  (digits.replace("{mark}", ""), rest)
}

fn is_date_gap(char: Char) -> Bool {
  char.is_space() or char is ',' | '،' | '.' | '-' | '\u{2010}' | '/'
}

fn is_day(digits: Str) -> Bool { digits.size <= 2 and digits.to_int() is some(1..=31) }

fn is_year(digits: Str) -> Bool { digits.size == 4 and digits.to_int() is some(1800..=2099) }

// Lower case, without accents, vowel marks, the stroke that stretches Arabic, or soft hyphens,
// which never part two words. Digits are written as 0 to 9, and Persian letters as the Arabic ones.
fn plain(written: Str) -> Text {
  var text = ""
  for char in unicode.nfkd(written).chars {
    match char {
      '\u{640}' | '\u{ad}' => {}
      '\u{6cc}' => text.push_char('ي')
      '\u{6a9}' => text.push_char('ك')
      _ if unicode.is_default_ignorable(char) => text.push_char(mark)
      _ if unicode.digit_value(char) is some(digit) => text.add_int(digit)
      _ if unicode.category(char) is :nonspacing_mark => {}
      else => text.push_char(char.lower_ascii())
    }
  }

  text
}
