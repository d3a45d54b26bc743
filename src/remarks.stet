// Tells whether a note's remark doubts it. This errs toward doubt, since a doubted join or mend
// is reported, and a false one would go unnoticed.
import ./dates
import ./phrases

// A space marks where a word has to begin or end. Arabic joins its prefixes to the word, so most of
// those may come anywhere. May doesn't count where it's the month.
const signs_of_doubt: List<Text> = [
  // English
  " possib", " poss ", " probab", " prob ", " perhaps ", " maybe ", " may ", " might ", " could ",
  " likely ", " unlikely ", " uncertain", " not certain", " unsure ", " not sure ", " doubt",
  " unconfirmed ", " tentativ", " presum", " apparent", " seem", " suggest",
  // French
  " peut ", " pourrai", " incertain", " doute", " vraisembl", " sembl",
  // Arabic
  "حتمل", "حتمال", "ربما", " لعل", " ولعل", "ممكن", "يمكن", "رجح", "غير مؤكد", "مشكوك", "قد يكون",
  "قد تكون", "يبدو",
].map(phrases.plain)

pub fn has_doubt(remark: Str) -> Bool {
  if remark.is_empty() { return false }  // Most are.
  text = phrases.plain(remark)
  text.chars.any(char => char is '?' | '؟') or signs_of_doubt.any(sign => has_sign(text, sign))
}

fn has_sign(text: Str, sign: Str) -> Bool {
  var start = 0
  while phrases.after_first(text, sign, start) is some(rest) {
    if not is_month(sign, rest) { return true }
    start = text.size - rest.size
  }

  false
}

// May is the month just when a year follows it.
fn is_month(sign: Str, rest: Str) -> Bool { sign == " may " and dates.begins_with_year(rest) }
