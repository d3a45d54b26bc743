fn expanded(written: Str) -> Text { expand(written).map(number => "{number}").join(", ") }

test "a number has one standard spelling" {
  expect expanded(each("JE 100a", "je100A", " JE  100 a ", "JE\u{a0}١٠٠a\u{200f}")) == "JE 100a"
  expect expanded("tr 14.6.24.12") == "TR 14.6.24.12"
  expect expanded("SR 4/11234") == "SR 4/11234"
  expect expanded("سجل ٤٥") == "سجل 45"
  expect expanded("0045") == "0045"
}

test "spaces don't matter beside a number's name, dots, slashes or letters" (gaps: [Bool; 8]) {
  written = each("J|.|E|.|45|b", "J|.|E|45", "SR|4|/|112", "TR|14|.|6|.|24|.|12", "سجل|5|/|ب|/|12")
  var spaced = ""
  for at, token in written.split('|').list() {
    spaced.add(if gaps[at] { " {token}" } else { token })
  }

  expect expand(spaced) == expand(written.replace("|", ""))
}

test "a range of serials may be shortened" {
  written = each("JE 1209-1211", "JE 1209-11", "JE 1209 – JE 1211", "je 1209 TO 1211")
  expect expanded(written) == "JE 1209, JE 1210, JE 1211"
  expect expanded("JE 99-101") == "JE 99, JE 100, JE 101"
  expect expanded("TR 2.6.24.9-10") == "TR 2.6.24.9, TR 2.6.24.10"
  expect expanded("F 009-10") == "F 009, F 010"
}

test "a range that's written in full runs from its first number to its last" (start: u8, more: u8) {
  first = "JE {Int(start).zero_pad(each(1..=4))}"
  last = "JE {(Int(start) + Int(more) + 1).zero_pad(each(1..=4))}"
  found = expand("{first} to {last}") catch _ {
    expect last.starts_with("JE 0") or last.size < first.size
    return
  }

  expect found.size == Int(more) + 2
  expect "{found[0]}" == first and "{found[found.size - 1]}" == last
}

test "a range of letters goes on past z" {
  expect expanded(each("JE 7a-c", "JE 7A-7C", "JE 7a to JE 7c")) == "JE 7a, JE 7b, JE 7c"
  expect expanded("JE 7y-ab") == "JE 7y, JE 7z, JE 7aa, JE 7ab"
  expect expand_letters("ZZ - aab") == ["zz", "aaa", "aab"]
  expect expand_letters(" B ") == ["b"]
}

test "a hyphen can be part of a number" {
  expect expanded("KV-62") == "KV-62"
  expect expanded("KV-62-63") == "KV-62, KV-63"
  expect expanded("14-3-22") == "14-3-22"
  expect expanded("14-3-22 to 23") == "14-3-22, 14-3-23"
}

test "what isn't a number or a range is refused" {
  expect expand(each("", "JE", "JE 100?", "JE 1,200", "JE 5-", "JE 5.")) fails :not_a_number
  expect expand(each("JE 5-CG 9", "JE 5a-6b", "JE 5-c", "JE 5a-6")) fails :mixed_range
  expect expand(each("JE 9-5", "JE 5-5", "JE 1298-03", "JE 5c-a")) fails :backward
  expect expand(each("1-100001", "5a-zzzz", "5a-zzzzzzzzzzzzzzzzzzzz")) fails :too_long
  expect expand_letters(each("", "1", "a-", "a-3")) fails :not_letters
}

test "a range whose ends differ in their leading zeros is refused" {
  expect expand(each("JE 9-011", "JE 009 to JE 12")) fails :mixed_range
}

test "several numbers aren't taken for one" {
  written = each("JE 1 and 2", "JE 1 or JE 2", "JE 1--3", "14-3-22 - 14-3-25", "1 to 2 to 3")
  expect expand(written) fails :several
}

const series_names: [Str] = ["", "JE ", "JE", "J.E. ", "KV-", "SR 4/", "TR 14.6.24.", "سجل "]

// What people put between two numbers, or between the ends of a range.
const connectives: [Str] = [
  " ", "\n", "\t", " & ", " and ", " et ", " à ", " to ", " thru ", " through ", " bis ", " x ",
  " و", "و", " إلى ", "ـ", "..", "...", " .. ", "…", "//", " - ", "–", "--",
]

test "two numbers, however they're connected, are both found or are refused" (serial: u16) {
  (series, connective) = (each(series_names), each(connectives))
  (first, second) = ("{series}{serial}", "{series}{Int(serial) + 2}")
  for end in [second, "{Int(serial) + 2}"] {
    found = expand(first + connective + end) catch _ { continue }
    expect found.has(expand(first)[0]) and found.has(expand(second)[0])
  }
}

test "a series that's written twice is two numbers, even with just a mark between them" {
  (series, mark) = (each("JE", "J.E.", "KV-", "سجل"), each("/", ".", " / "))
  expect expand("{series}62{mark}{series}64") fails _
}

test "a number with several groups of digits is still one" {
  written = each("TR 14.6.24.12", "SR 4/11234", "14-3-22", "2005/AB12", "5A12", "JE 5A.1", "5/ب/12")
  expect expanded(written) == written
}

test "a number is refused if its standard spelling would be" {
  expect expand(each("a to0", "JE and5")) fails :several
}

test "a range can't be the end of another" {
  expect expand(each("JE 1-5 to 7", "14-3 to 14-5", "0-2a to c")) fails :several
}

test "the longest range is expanded" { expect expand("1-100000").size == 100_000 }

test "numbers sort as people count" {
  written = ["CG 50", "JE 9", "JE 9b", "JE 9z", "JE 9aa", "JE 10", "TR 2.9.1", "TR 2.10.1"]
  in_order = written.map(text => expand(text)[0])
  expect in_order.reversed().sorted_by(number => number.sort_key()) == in_order
}

test "a number that's written out reads back as itself" (written: Text) {
  found = expand(written) catch _ { return }
  for number in found.first_items(3) { expect expand("{number}") == [number] }
}

test "every number from up to six signs reads back as itself" {
  signs: [Str] = ["1", "2", "a", "to", " ", " to ", "-", "."]
  var texts: List<Text> = [""]
  for _ in 0..6 {
    texts = texts.flat_map(text => signs.map(sign => text + sign))
    for text in texts {
      found = expand(text) catch _ { continue }
      for number in [found[0], found[found.size - 1]] {
        again = expand("{number}") catch _ { [] }
        expect (text, again) == (text, [number])
      }
    }
  }
}
