import ./audit
import ./fixtures { entries_of, notes_of }

fn records_of(register_rows: [Str], note_rows: [Str]) -> Records {
  entries = entries_of(register_rows)
  build(entries, history.replay(entries, notes_of(note_rows)))
}

fn jar_and_lid() -> Records {
  records_of(
    ["10,1,Box 10,Lid", "9,40,Box 9,Sherds", "2,3,box 9,Jar"],
    [
      "1929,join?,9+10", "1930,divide,9,,b=35;a=5", "1931,mend,9a+2", "1932,join,10+9a",
      "1932,join?,10+2",
    ],
  )
}

test "an object gathers its components, which may be in different boxes" {
  found = jar_and_lid()
  expect found.objects.map(
    it => "{it.object}|{it.components}|{it.fragments}|{it.boxes}|{it.description}"
  ) == ["2|2|9|Box 9; Box 10|Jar; Sherds; Lid", "9b|1|35|Box 9|Sherds"]
  expect found.components.map(
    it => "{it.component}|{it.object}|{it.box}|{it.fragments}|{it.mended}|{it.numbers}"
  ) == ["2|2|Box 9|8|true|2; 9a", "9b|9b|Box 9|35|false|9b", "10|2|Box 10|1|false|10"]
  expect found.boxes.map(it => "{it.box}|{it.components}|{it.fragments}")
    == ["Box 9|2|43", "Box 10|1|1"]
}

fn Finding.line(self) -> Text {
  "{@old_number}|{@register_row}|{@fragments}|{@present_number}|{@component}|{@object}|{@box}"
}

test "the finding list leads from every number to each of its pieces" {
  expect jar_and_lid().finding_list.map(it => it.line()) == [
    "2|4|3|2|2|2|Box 9",
    "9|3|5|9a|2|2|Box 9",
    "9|3|35|9b|9b|9b|Box 9",
    "9a|3|5|9a|2|2|Box 9",
    "9b|3|35|9b|9b|9b|Box 9",
    "10|2|1|10|10|2|Box 10",
  ]
}

test "a possible join follows its numbers through later divisions" {
  expect jar_and_lid().possible_joins
      .map(it => "{it.note_row}|{it.number}|{it.object}|{it.is_one_object}")
    == ["2|9|2|false", "2|9|9b|false", "2|10|2|false", "6|10|2|true", "6|2|2|true"]
}

test "finds with the same number get different names" {
  expect records_of(["1,1,A", "1,2,B"], []).finding_list.map(it => it.line())
    == ["1|2|1|1|1 (row 2)|1 (row 2)|A", "1|3|2|1|1 (row 3)|1 (row 3)|B"]
}

test "a renumbered piece is named by its new number, and found under all of them" {
  entries = entries_of(["1,3,A,Jar", "2,1,B,Lid"])
  all_notes = notes_of([
    "1920,divide,1,,a=2;b=1",
    "1921,join,1a+2",
    "1922,renumber,1,5",
    "1923,renumber,5b,7",
  ])
  all = build(entries, history.replay(entries, all_notes))
  expect all.finding_list.map(it => it.line()) == [
    "1|2|2|5a|5a|2|A", "1|2|1|7|7|7|A", "1a|2|2|5a|5a|2|A", "1b|2|1|7|7|7|A", "2|3|1|2|2|2|B",
    "5|2|2|5a|5a|2|A", "5|2|1|7|7|7|A", "5a|2|2|5a|5a|2|A", "5b|2|1|7|7|7|A", "7|2|1|7|7|7|A",
  ]
  expect all.objects.map(it => "{it.object}|{it.description}") == ["2|Lid; Jar", "7|Jar"]
  expect audit.passes(entries, audit.numberings_in(all_notes), all)
}
