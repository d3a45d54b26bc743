// Finds words in free text, however they were typed or pasted. Both the text and the words have to
// be made `plain` first.
import unicode

// Stands for any invisible mark. One may be inside a word, or be all that parts two words.
pub const mark = '\u{200b}'

// Lower case, without accents, vowel marks, the stroke that stretches Arabic, or soft hyphens,
// which never part two words. Digits are written as 0 to 9, and Persian letters as the Arabic ones.
pub fn plain(written: Str) -> Text {
  var text = ""
  for char in unicode.nfkd(written).chars {
    match char {
      '\u{640}' | '\u{ad}' => {}
      '\u{6cc}' => text.push_char('ي')
      '\u{6a9}' => text.push_char('ك')
      _ if unicode.is_default_ignorable(char) => text.push_char(mark)
      _ if unicode.digit_value(char) is some(digit) => text.add_int(digit)
      _ if unicode.category(char) is :nonspacing_mark => {}
      else => text.push_char(char.lower_ascii())
    }
  }

  text
}

// Returns what follows the first place where the text has this phrase, looking from `start` on. A
// space at either end of the phrase marks where a word has to begin or end.
pub fn after_first(text: Str, phrase: Str, start: Int) -> Str? {
  // Marks may stand between the letters, so only the first can be found by a fast search for bytes.
  words = phrase.trim()
  (_, size) = words.decode_char(0) else panic("a phrase is blank")
  first_letter = words[..size]
  var from = start
  while text[from..].find_bytes(first_letter) is some(offset) {
    at = from + offset
    from = at + size
    rest = strip_words(text[at..], words) else continue
    if phrase.starts_with(" ") and ends_with_letter(text[..at]) { continue }
    if phrase.ends_with(" ") and begins_with_letter(rest) { continue }
    return rest
  }

  none
}

// Returns what follows these words, if the text begins with them. Marks may stand between their
// letters, and anything but a letter for a space.
pub fn strip_words(text: Str, words: Str) -> Str? {
  var rest = text
  for wanted in words.chars {
    if wanted == ' ' {
      if begins_with_letter(rest) { return none }
      rest = unicode.split_prefix_where(rest, char => not unicode.is_letter(char)).1
    } else {
      rest = unicode.split_prefix_where(rest, char => char == mark).1
      (char, size) = try rest.decode_char(0)
      if char != wanted { return none }
      rest = rest[size..]
    }
  }

  rest
}

fn begins_with_letter(text: Str) -> Bool {
  var chars = text.chars
  chars.next() is some(first) and unicode.is_letter(first)
}

fn ends_with_letter(text: Str) -> Bool {
  var chars = text.chars
  chars.next_back() is some(last) and unicode.is_letter(last)
}
