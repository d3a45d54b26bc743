// The same text, with its digits in the script that has this zero.
fn in_digits(text: Str, zero: Char) -> Text {
  text.char_list()
    .map(char => {
      digit = char.to_digit(10) else return "{char}"
      "{Char.of(u32(Int(zero) + digit)) else panic("not a digit")}"
    })
    .join("")
}

test "only four digits from 1800 to 2099 make May a month" {
  (start, zero) = (each("may ", "May 17, "), each('0', '٠', '۰', '०', '０'))
  for number in 0..2400 {
    is_year = 1800 <= number <= 2099
    for (digits, is_date) in [
      ("{number}", is_year),
      ("0{number}", false),
      ("{number}0", 180 <= number <= 209),
    ] {
      remark = in_digits("{start}{digits} be the lid", zero)
      expect (remark, has_doubt(remark)) == (remark, not is_date)
    }
  }
}

test "only a day from 1 to 31 may come between May and its year" {
  (suffix, zero) = (each("", "st", "nd", "rd", "TH"), each('0', '٠'))
  for day in 0..130 {
    for digits in ["{day}", day.zero_pad(2)] {
      remark = in_digits("May {digits}{suffix} 1932", zero)
      expect (remark, has_doubt(remark)) == (remark, not (1 <= day <= 31))
    }
  }

  expect has_doubt("May {each("005", "5 6", "5a", "5 th", "5thth", "th", "be")} 1932")
}

const date_gaps: [Str] = [
  " ",
  "  ",
  "\u{a0}",
  "\t",
  "\n",
  "\r\n",
  ",",
  "،",
  ".",
  "-",
  "\u{2011}",
  "/",
  ", ",
  " - ",
]

const other_gaps: [Str] = [":", ";", " (", "+", "_", "'", "#", " & ", "—", " of ", " JE "]

test "only spaces, line breaks, commas, dots, hyphens and slashes may stand in a date" {
  for first in date_gaps + other_gaps {
    expect (first, has_doubt("17-May{first}1932")) == (first, other_gaps.has(first))
    for second in date_gaps + other_gaps {
      remark = "fitted May{first}5{second}1941."
      expect (remark, has_doubt(remark))
        == (remark, other_gaps.has(first) or other_gaps.has(second))
    }
  }
}

test "a date needs no gaps, and hides no other May" {
  date = each("May 1932", "17MAY1932", "May5th1932", "May 5, 1932")
  expect not has_doubt("{date} and {date}")
  expect has_doubt(each("may {date}", "{date} may", "{date}, may 2 fit"))
}
