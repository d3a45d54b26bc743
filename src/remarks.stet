// Tells whether a note's remark doubts it. This errs toward doubt, since a doubted join or mend
// is reported, and a false one would go unnoticed.
import unicode

// A space marks where a word has to begin or end. Arabic joins its prefixes to the word, so most of
// those may come anywhere.
const signs_of_doubt: List<Text> = [
  // English
  " possib", " poss ", " probab", " prob ", " perhaps ", " maybe ", " may ", " might ", " could ",
  " likely ", " unlikely ", " uncertain", " not certain", " unsure ", " not sure ", " doubt",
  " unconfirmed ", " tentativ", " presum", " apparent", " seem", " suggest",
  // French
  " peut ", " pourrai", " incertain", " doute", " vraisembl", " sembl",
  // Arabic
  "حتمل", "حتمال", "ربما", " لعل", " ولعل", "ممكن", "يمكن", "رجح", "غير مؤكد", "مشكوك", "قد يكون",
  "قد تكون", "يبدو",
].map(plain)

pub fn has_doubt(remark: Str) -> Bool {
  // Before a year, May is the month.
  text = plain(remark).replace("may 1", "1").replace("may 2", "2")
  words = unicode.split_where(text, char => not unicode.is_letter(char))
  spaced = " {words.filter(word => not word.is_empty()).join(" ")} "
  text.chars.any(char => char is '?' | '؟') or signs_of_doubt.any(sign => spaced.contains(sign))
}

// Lower case, without accents, vowel marks, the stroke that stretches Arabic, or soft hyphens.
fn plain(written: Str) -> Text {
  var text = ""
  for char in unicode.nfkd(written).chars {
    if unicode.category(char) is not :nonspacing_mark and char is not '\u{640}' | '\u{ad}' {
      text.push_char(char.lower_ascii())
    }
  }

  text
}
