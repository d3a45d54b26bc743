// Which remarks have doubt: first the words, then May, and last what the command does about them.
import random
import unicode
import server/scenarios { CommandResult }
import ./fixtures { notes_of }
import ./main { kinds, lines, rim_and_base, run_on, with_tool }

// Remarks as a registrar would write them, in the three languages of the registers.
const unsure_remarks: [Str] = [
  "same jar?", "a possible match", "a possibility", "poss. the lid", "probably", "prob. its foot",
  "perhaps", "maybe", "may belong here", "JE 5 may join it", "it may", "might fit", "could be one",
  "likely", "unlikely", "uncertain", "not certain", "not sure", "unsure", "doubtful", "unconfirmed",
  "tentatively", "presumably", "apparently the lid", "seems to fit", "suggested by Lucas",
  "peut-être", "peut etre", "probablement", "incertain", "douteux", "sans doute",
  "vraisemblablement", "pourrait aller", "semble aller", "نفس الإناء؟", "محتمل", "من المحتمل",
  "يحتمل", "باحتمال", "وربما", "لعله الغطاء", "ممكن", "يمكن", "على الأرجح", "من المرجح", "غير مؤكد",
  "مشكوك فيه", "قد يكون الغطاء", "قد تكون منه", "يبدو",
]

const sure_remarks: [Str] = [
  "",
  "the break matches",
  "impossible to glue",
  "improbably large",
  "undoubtedly",
  "certain",
  "seen on 17 May 1932",
  "tomb of Maya",
  "a probe fits",
  "raccord certain",
  "مؤكد",
  "الكسر متطابق",
  "الجزء العلوي",
]

// Ways of typing the same words.
type Typing =
  | plainly
  | in_capitals
  | in_full_width
  | with_vowel_marks
  | stretched
  | hyphenated
  | in_persian

fn Typing.of(self, text: Str) -> Text {
  text.char_list()
    .map(char => {
      is_arabic = char is 'ء'..='ي'
      match self {
        :in_capitals => unicode.upper("{char}")
        :in_full_width if char is '!'..='~' => "{Char.of(u32(Int(char) + 0xfee0)) else char}"
        :with_vowel_marks if is_arabic => "{char}\u{64e}"
        :stretched if is_arabic => "{char}\u{640}"
        :hyphenated if char is 'a'..='z' => "{char}\u{ad}"
        :in_persian if char == 'ي' => "\u{6cc}"
        :in_persian if char == 'ك' => "\u{6a9}"
        else => "{char}"
      }
    })
    .join("")
}

// Whether a join is doubted, once this remark has been read from the sheet.
fn is_doubted(remark: Str) -> Bool { notes_of(["1932,join,1+2,,,,,\"{remark}\""])[0].is_doubted() }

test "a remark of doubt is seen however it's typed, and whatever is around it" {
  typing = each(Typing.all)
  (before, after) =
    each(("", ""), ("Lucas: ", "."), ("rim (", ") of 1931"), ("\u{200f}", "\u{200f}"))
  expect unsure_remarks.filter(remark => not is_doubted(before + typing.of(remark) + after)) == []
  expect sure_remarks.filter(remark => is_doubted(before + typing.of(remark) + after)) == []
}

// All below U+10000 and a few above, but for the soft hyphen, which never parts two words.
fn invisible_marks() -> List<Char> {
  codes = List.filled_by(0x1_0000, code => code) + [0x1_d173, 0xe_0001, 0xe_0020, 0xe_0100]
  codes
    .filter_map(code => Char.of(u32(code)))
    .filter(char => { unicode.is_default_ignorable(char) and char != '\u{ad}' })
}

test "no invisible mark hides a word of doubt, in it or between it and other words" {
  for mark in invisible_marks() {
    for remark in unsure_remarks {
      letters = remark.char_list().map(char => "{char}").join("{mark}")
      for marked in [letters, letters.replace(" ", "")] {
        expect (marked, is_doubted("fits{mark}{marked}{mark}here")) == (marked, true)
      }
    }
  }
}

test "marks at any places leave a doubting remark in doubt" (seed: u32) {
  var rng = random.new(seed)
  marks = ["", "", "", "\u{200b}", "\u{200c}", "\u{2060}\u{200f}", "\u{ad}", "\u{fe0f}"]
  for remark in unsure_remarks {
    typed = Typing.all[rng.below(Typing.all.size)].of("it fits. {remark} so")
    marked = typed.char_list().map(char => "{char}{marks[rng.below(marks.size)]}").join("")
    expect (marked, is_doubted(marked)) == (marked, true)
  }
}

test "a mark makes no doubt of a sure word, or of a date" {
  remark = each("the break matches", "raccord certain", "الكسر متطابق", "seen May 17th. 1932")
  mark = each("\u{200b}", "\u{200f}\u{2060}")
  for at, _ in remark.char_list() {
    letters = remark.char_list().map(char => "{char}")
    expect not is_doubted(letters[..at].join("") + mark + letters[at..].join(""))
  }

  expect not is_doubted(remark.char_list().map(char => "{char}{mark}").join(""))
}

// The same text, with its digits in the script that has this zero.
fn in_digits(text: Str, zero: Char) -> Text {
  text.char_list()
    .map(char => {
      digit = char.to_digit(10) else return "{char}"
      "{Char.of(u32(Int(zero) + digit)) else panic("not a digit")}"
    })
    .join("")
}

test "only four digits from 1800 to 2099 make May a month, which hides no doubt beside it" {
  (start, zero) = (each("may ", "May ", "May 17, "), each('0', '٠', '۰', '०', '０'))
  for number in 0..2400 {
    is_year = 1800 <= number <= 2099
    for (digits, is_date) in [
      ("{number}", is_year),
      ("0{number}", false),
      ("{number}0", 180 <= number <= 209),
    ] {
      remark = in_digits("{start}{digits} be the lid", zero)
      expect (remark, has_doubt(remark)) == (remark, not is_date)
    }

    date = in_digits("{start}{number}", zero)
    expect (date, is_doubted("fitted {date}")) == (date, not is_year)
    expect (date, is_doubted("seen in {date} and may fit")) == (date, true)
  }
}

test "only a day from 1 to 31 may come between May and its year" {
  (suffix, zero) = (each("", "st", "nd", "rd", "TH"), each('0', '٠'))
  for day in 0..130 {
    for digits in ["{day}", day.zero_pad(2)] {
      remark = in_digits("May {digits}{suffix} 1932", zero)
      expect (remark, has_doubt(remark)) == (remark, not (1 <= day <= 31))
    }
  }

  expect has_doubt("May {each("005", "5 6", "5a", "5 th", "5thth", "th", "be")} 1932")
}

const date_gaps: [Str] = [
  " ",
  "  ",
  "\u{a0}",
  "\t",
  "\n",
  "\r\n",
  ",",
  "،",
  ".",
  "-",
  "\u{2011}",
  "/",
  ", ",
  " - ",
]

const other_gaps: [Str] = [":", ";", " (", "+", "_", "'", "#", " & ", "—", " of ", " JE "]

test "only spaces, line breaks, commas, dots, hyphens and slashes may stand in a date" {
  for first in date_gaps + other_gaps {
    expect (first, has_doubt("17-May{first}1932")) == (first, other_gaps.has(first))
    for second in date_gaps + other_gaps {
      remark = "fitted May{first}5{second}1941."
      expect (remark, has_doubt(remark))
        == (remark, other_gaps.has(first) or other_gaps.has(second))
    }
  }
}

test "a date needs no gaps, and hides no other May" {
  date = each("May 1932", "17MAY1932", "May5th1932", "May 5, 1932")
  expect not has_doubt("{date} and {date}")
  expect has_doubt(each("may {date}", "{date} may", "{date}, may 2 fit"))
}

test "a mend whose remark doubts it is kept as a possible join" with scenarios {
  with_tool(() => {
    outcome = run_on(rim_and_base + ["JE 3,1,Box 2,Handle"], [
      "1932,mend,JE 1 + JE 2,,,,,possibly?",
      "1933,mend,JE 2 + JE 3,,,,Box 9,may fit",
    ])
    expect outcome == CommandResult {
      exit_code: 1,
      stdout: "6 fragments, 3 objects, 3 components, 2 boxes, 2 contradictions\n",
    }

    expect lines("records/components.csv")[1..] == [
      "JE 1,JE 1,Box 1,3,false,JE 1,Rim",
      "JE 2,JE 2,Box 1,2,false,JE 2,Base",
      "JE 3,JE 3,Box 2,1,false,JE 3,Handle",
    ]
    expect lines("records/possible_joins.csv")[1..] == [
      "2,1932,JE 1,JE 1,false,possibly?",
      "2,1932,JE 2,JE 2,false,possibly?",
      "3,1933,JE 2,JE 2,false,may fit",
      "3,1933,JE 3,JE 3,false,may fit",
    ]
    expect lines("records/contradictions.csv")[1]
      == `notes,2,1932,doubted mend,kept as possible,"The remark doubts this mend, so it's kept as a possible join. Nothing was mended or moved."`
  })
}

test "a mend of one number is made whatever its remark" with scenarios {
  with_tool(() => {
    expect run_on(rim_and_base, ["1932,mend,JE 1,,,,Box 2,the glue is probably shellac"])
      == CommandResult {
        stdout: "5 fragments, 2 objects, 2 components, 2 boxes, 0 contradictions\n",
      }

    expect lines("records/components.csv")[1] == "JE 1,JE 1,Box 2,3,true,JE 1,Rim"
  })
}

test "a join that was fitted in May is made, and one that may belong isn't" with scenarios {
  with_tool(() => {
    joins = ["2005,join,JE 1 + JE 2,,,,,fitted May 2005", "2006,join,JE 2 + JE 3,,,,,may belong"]
    expect run_on(["JE 1-3,1,Box 1,Sherd"], joins) == CommandResult {
      exit_code: 1,
      stdout: "3 fragments, 2 objects, 3 components, 1 box, 1 contradiction\n",
    }
  })
}

test "May is doubt unless a year follows it, with or without a day" with scenarios {
  with_tool(() => {
    outcome = run_on(
      ["JE 1-14,1,Box 1,Sherd"],
      [
        "1960,join,JE 1-2,,,,,may 2 be the lid of 1",
        "1960,join,JE 3-4,,,,,may 1202 be the rest",
        "1960,join,JE 5-6,,,,,seen May 17",
        `1960,mend,JE 7-8,,,,,"fitted May 5, 1941"`,
        "1960,mend,JE 9-10,,,,,glued 17-May-1932",
        "1960,mend,JE 11-12,,,,,May ١٩٣٢",
        "1960,mend,JE 13-14,,,,,May 3rd 1950",
      ],
    )
    expect kinds() == ["2: doubted join", "3: doubted join", "4: doubted join"]
    expect outcome == CommandResult {
      exit_code: 1,
      stdout: "14 fragments, 10 objects, 10 components, 1 box, 3 contradictions\n",
    }
  })
}

test "a word of doubt is seen in pasted text" with scenarios {
  with_tool(() => {
    outcome = run_on(
      ["JE 1-12,1,Box 1,Sherd"],
      [
        "1932,join,JE 1-2,,,,,pos\u{200b}sibly",
        "1932,join,JE 3-4,,,,,\u{6cc}بدو",
        "1932,join,JE 5-6,,,,,يح\u{200c}تمل",
        "1932,join,JE 7-8,,,,,مم\u{6a9}ن",
        "1932,join,JE 9-10,,,,,fits\u{200b}perhaps",
        "1932,mend,JE 11-12,,,,,the break mat\u{200b}ches",
      ],
    )
    expect outcome == CommandResult {
      exit_code: 1,
      stdout: "12 fragments, 11 objects, 11 components, 1 box, 5 contradictions\n",
    }

    expect kinds() == List.filled_by(5, at => "{at + 2}: doubted join")
  })
}

test "a soft hyphen parts no words, and a dash isn't a hyphen in a date" with scenarios {
  with_tool(() => {
    entries = ["JE 1-8,1,Box 1,Sherd"]
    outcome = run_on(entries, [
      "1950,join,JE 1-2,,,,,im\u{ad}possible to glue",
      "1950,join,JE 3-4,,,,,per\u{ad}haps",
      "1950,join,JE 5-6,,,,,fitted May 5\u{60c} 1941",
      "1950,join,JE 7-8,,,,,fitted May\u{2013}1932",
    ])
    expect outcome == CommandResult {
      exit_code: 1,
      stdout: "8 fragments, 6 objects, 8 components, 1 box, 2 contradictions\n",
    }

    expect kinds() == ["3: doubted join", "5: doubted join"]
  })
}
