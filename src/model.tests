// Compares the program with a slow model that follows each fragment separately.
import csv
import random
import tasks
import ./audit
import ./fixtures { example_notes, example_register, notes_csv, register_csv }
import ./history
import ./notes
import ./records { Records }
import ./register

const boxes: [Str] = ["A", "B", "C", "b"]  // The last is another spelling of B.

// A date, and the first and last days that it can mean.
data When { written: Str, first: Int, last: Int }

// There are few, so that notes often tie or overlap.
const dates: [When] = [
  When { written: "1929-12-31", first: 1929_12_31, last: 1929_12_31 },
  When { written: "1930", first: 1930_01_01, last: 1930_12_31 },
  When { written: "1930-01-01", first: 1930_01_01, last: 1930_01_01 },
  When { written: "1930-05", first: 1930_05_01, last: 1930_05_31 },
  When { written: "1930-05-01", first: 1930_05_01, last: 1930_05_01 },
  When { written: "1930-05-31", first: 1930_05_31, last: 1930_05_31 },
  When { written: "1930-12-31", first: 1930_12_31, last: 1930_12_31 },
  When { written: "1931", first: 1931_01_01, last: 1931_12_31 },
  When { written: "1952-02", first: 1952_02_01, last: 1952_02_29 },
  When { written: "9999", first: 9999_01_01, last: 9999_12_31 },
]

const plain_remarks: [Str] = ["", "the break matches", "impossible to glue", "improbably large"]

const doubting_remarks: [Str] = [
  "same jar?", "نفس الإناء؟", "a possible match", "Possibly.", "(probable)", "PROBABLY",
  "perhaps its lid", "or maybe not",
]

// Numbers have one digit and at most one letter here, so they sort as text does. New ones may also
// have a series.
fn stem(number: Str) -> Text { number[..number.size - letter_of(number).size] }

fn letter_of(number: Str) -> Str {
  if number[number.size - 1].is_digit() { "" } else { number[number.size - 1..] }
}

// `numbers` are all those that it has had, ending with its present one.
data Fragment {
  numbers: List<Text>,
  borne: List<Text>,  // those that its own piece has borne, and not a whole that it came from
  superseded: List<Text> = [],  // those that its last renumbering didn't give it again
  row: Int,
  description: Text,
  box: Text,
  component: Text,
  object: Text,
  is_mended: Bool = false,
  is_joined: Bool = false,
  placed_by: List<Int> = [],  // the last day of each note that has named its box since it got there
}

fn Fragment.number(self) -> Str { @numbers[@numbers.size - 1] }

fn Fragment.box_key(self) -> Text { @box.upper_ascii() }

fn Fragment.put_in(edit self, box: Str, date: When) {
  if @box_key() != box.upper_ascii() { @placed_by.clear() }
  @box = box
  @placed_by.push(date.last)
}

// A possible join.
data Suggestion { named: List<Text>, row: Int, date: Text, remark: Text }

type Model {
  fragments: List<Fragment> = [],
  registered: List<(Text, Int)> = [],  // each number in the register, and its row
  suggestions: List<Suggestion> = [],
}

// Enters a random row, and returns it. Rows often overlap.
fn Model.random_entry(edit self, edit rng: random.Rng, row: Int) -> Text {
  n = 1 + rng.below(8)
  (written, expanded): (Text, List<Text>) = match rng.below(6) {
    0 => ("{n}-{n + 1}", ["{n}", "{n + 1}"])
    1 => ("{n}a-b", ["{n}a", "{n}b"])
    2 => ("{n}b", ["{n}b"])
    else => ("{n}", ["{n}"])
  }

  count = 1 + rng.below(9)
  box = boxes[rng.below(boxes.size)]
  description = ["Jar", "Lid", ""][rng.below(3)]
  for number in expanded {
    @registered.push((number, row))
    @fragments.grow_by(count, Fragment {
      numbers: [number[..1], number],
      borne: [number],
      row,
      description,
      box,
      component: "{number}/{row}",
      object: "{number}/{row}",
    })
  }

  "{written},{count},{box},{description}"
}

fn Model.numbers(self) -> List<Text> { Set.of(@fragments.flat_map(it => it.numbers)).keys() }

fn Model.under(self, named: [Text]) -> List<Fragment> {
  named.flat_map(number => @fragments.filter(it => it.numbers.has(number)))
}

// The rows of a number that's entered twice, or both whole and as lettered parts.
fn Model.rival_rows(self, number: Str) -> List<Int> {
  if not @registered.any(it => it.0 == number) { return [] }
  rows = Set.of(@registered.filter(it => it.0.starts_with(number)).map(it => it.1)).keys()
  if rows.size > 1 { rows } else { [] }
}

// Whether each number exists and is clear, and its fragments agree on `key`.
fn Model.agree(self, named: [Text], key: fn(Fragment) -> Text) -> Bool {
  named.all(number => {
    @rival_rows(number).is_empty() and Set.of(@under([number]).map(key)).size == 1
  })
}

// Each of these returns whether the note could be followed.
fn Model.divide(edit self, number: Text, parts: [(Text, Int)]) -> Bool {
  if not @agree([number], _ => "") { return false }
  var new_numbers = parts.flat_map(((letter, count)) => List.filled(count, stem(number) + letter))
  bag = @under([number])
  if bag.size != new_numbers.size or bag.any(it => it.is_mended or it.number() != number) {
    return false
  }

  if not @under(new_numbers).is_empty() { return false }
  for edit fragment in @fragments {
    if not fragment.numbers.has(number) { continue }
    part = new_numbers.remove(0)
    fragment.numbers.push(part)
    fragment.borne = [part]
    fragment.component = part
    if not fragment.is_joined { fragment.object = part }
  }

  true
}

fn Model.renumber(edit self, named: [Text], new_numbers: [Text]) -> Bool {
  if not @agree(named, _ => "") { return false }
  for at, new in new_numbers {
    piece_goes_back = letter_of(new) != ""
      and @under([named[at]]).all(it => it.borne.has(new) and it.number() != new)
    if not piece_goes_back and not @may_give(stem(new), named, new_numbers) { return false }
  }

  for fragment in @fragments {
    if named.count(number => fragment.numbers.has(number)) > 1 { return false }
    at = named.find_where(number => fragment.numbers.has(number)) else continue
    if fragment.superseded.has(named[at]) { return false }
    if not @rival_rows(fragment.number()).is_empty() { return false }
    if fragment.number() != named[at] and letter_of(new_numbers[at]) != "" { return false }
  }

  // Even with its letters, a number has to go on standing for the same fragments.
  labels = @fragments.map(it => it.next_number(named, new_numbers))
  for label in labels.filter_map(it => copy it) {
    if @under([label]).is_empty() { continue }
    for at, fragment in @fragments {
      if fragment.numbers.has(label) != (labels[at] == label) { return false }
    }
  }

  for edit fragment in @fragments {
    label = fragment.next_number(named, new_numbers) else continue
    fragment.superseded = fragment.numbers.filter(it => it != label and it != stem(label))
    fragment.numbers.extend([stem(label), label])
    fragment.borne.push(label)
  }

  true
}

fn Fragment.next_number(self, named: [Text], new_numbers: [Text]) -> Text? {
  at = try named.find_where(number => @numbers.has(number))
  kept: Text = if @number() == named[at] { "" } else { letter_of(@number()) }
  new_numbers[at] + kept
}

// Whether a plain number is unused, or nothing bears it and it leads to just what's to take it.
fn Model.may_give(self, number: Text, named: [Text], new_numbers: [Text]) -> Bool {
  @under([number]).is_empty() or @fragments.all(fragment => {
    is_taker = fragment.next_number(named, new_numbers) is some(new) and stem(new) == number
    stem(fragment.number()) != number and fragment.numbers.has(number) == is_taker
  })
}

// A number that already leads to something that's to take it is the find's own. Any other is
// another find's, and its report begins with that number.
fn Model.in_use_openings(self, named: [Text], new_numbers: [Text]) -> List<Text> {
  new_numbers.map(new => {
    takers = List.filled_by(named.size, at => at).filter(at => stem(new_numbers[at]) == stem(new))
    is_own = @under(takers.map(at => named[at])).any(it => it.numbers.has(stem(new)))
    if is_own { "The find can't go back to {new}." } else { stem(new) }
  })
}

fn Model.join(edit self, named: [Text]) -> Bool {
  if not @agree(named, it => it.object) { return false }
  objects = Set.of(@under(named).map(it => it.object)).keys()
  for edit fragment in @fragments {
    if objects.size > 1 and objects.has(fragment.object) {
      fragment.object = objects[0]
      fragment.is_joined = true
    }
  }

  true
}

fn Model.suggest(edit self, named: [Text], row: Int, date: Str, remark: Str) -> Bool {
  if not @agree(named, _ => "") { return false }
  @suggestions.push(Suggestion { named, row, date, remark })
  true
}

fn Model.mend(edit self, named: [Text], to: Str?, date: When) -> Bool {
  if not @agree(named, it => it.component) { return false }
  found = @under(named)
  if to is none and found.any(it => it.box_key() != found[0].box_key()) { return false }
  for edit fragment in @fragments {
    if found.any(it => it.component == fragment.component) {
      fragment.component = found[0].component
      fragment.is_mended = true
      if to is some(box) { fragment.put_in(box, date) } else { fragment.box = found[0].box }
    }
  }

  @join(named)
}

fn Model.move(edit self, named: [Text], to: Str, date: When) -> Bool {
  if not @agree(named, it => it.box_key()) { return false }
  found = @under(named)
  for edit fragment in @fragments {
    if found.any(it => it.component == fragment.component) { fragment.put_in(to, date) }
  }

  true
}

// The kind of contradiction in putting this number in a box, if there is one.
fn Model.warning(self, number: Text, from: Str?, to: Str, date: When) -> Text? {
  found = @under([number])
  moved = @fragments.filter(fragment => found.any(it => it.component == fragment.component))
  if from is some(box) {
    if moved.any(it => it.box_key() != box.upper_ascii()) { return "not in that box" }
  } else {
    taken_out = moved.filter(it => it.box_key() != to.upper_ascii())
    latest = try taken_out.flat_map(it => it.placed_by).max()
    if latest >= date.first {
      return "uncertain order of {number} and a note of up to {latest}"
    }
  }

  none
}

// A note's cells after its date, and what should come of it.
data Step {
  cells: Text,
  is_followed: Bool,
  is_firm: Bool = true,
  warnings: List<Text> = [],
  if_in_use: List<Text> = [],  // the ways in which a report of a number in use may begin
}

type Verb = divide | join | possible_join | mend | move | renumber | go_back | go_back_alone

// Most are free, but some are in the register or have been drawn before.
fn random_new_numbers(edit rng: random.Rng, count: Int) -> List<Text> {
  series = ["", "CG ", "JE ", "TR "][rng.below(4)]
  n = rng.below(9)
  is_one_stem = rng.below(3) == 0
  List.filled_by(count, at => {
    if is_one_stem {
      "{series}{n}{["b", "a"][at]}"
    } else {
      "{series}{n + at}{["", "", "c"][rng.below(3)]}"
    }
  })
}

// Pairs one or two numbers of a find with an earlier one. That may be plain, or have any letters.
fn Model.random_way_back(self, edit rng: random.Rng) -> (List<Text>, List<Text>) {
  fragment = @fragments[rng.below(@fragments.size)]
  earlier = fragment.numbers[rng.below(fragment.numbers.size)]
  var present = distinct(@under([stem(earlier)]), it => it.number())
  rng.shuffle(edit present)
  if present.size > 1 and rng.below(2) == 0 {
    letters = [["a", "b"], ["b", "a"], ["b", "c"], ["y", "x"]][rng.below(4)]
    return (copy present[..2], letters.map(letter => stem(earlier) + letter))
  }

  named: Text = match rng.below(4) {
    0 => fragment.numbers[rng.below(fragment.numbers.size)]
    1 => fragment.number()
    else => stem(fragment.number())
  }

  ([named], [[copy earlier, stem(earlier), stem(earlier), stem(earlier) + "c"][rng.below(4)]])
}

// Pairs one or two pieces with lettered numbers that they or their wholes have had. A piece that
// draws its present number usually leaves it instead, for a series that only this row gives.
fn Model.random_returns(self, edit rng: random.Rng, row: Int) -> (List<Text>, List<Text>) {
  var pairs = Map<Text, Text>()
  for at in 0..1 + rng.below(2) {
    fragment = @fragments[rng.below(@fragments.size)]
    lettered = fragment.numbers.filter(it => letter_of(it) != "")
    var new: Text = rng.choice(lettered) else stem(fragment.numbers[0]) + "a"
    if new == fragment.number() and rng.below(4) > 0 { new = "S{Char('A' + u8(row - 2))} {at}" }
    if not pairs.values().has(new) { pairs[fragment.number()] = new }
  }

  (pairs.keys(), pairs.values())
}

// Applies a random note. Most make sense, so that a history gets somewhere.
fn Model.random_note(edit self, edit rng: random.Rng, verbs: [Verb], row: Int, date: When) -> Step {
  var known = @numbers()
  if known.size < 3 or rng.below(8) == 0 { known.append(["1z", "2z"]) }
  rng.shuffle(edit known)
  several = known[..2 + rng.below(2)]
  named = known[..1 + rng.below(2)]
  box = boxes[rng.below(boxes.size)]
  other_box: Str? = if rng.below(2) == 0 { boxes[rng.below(boxes.size)] } else { none }
  is_doubted = rng.below(3) == 0
  remarks = if is_doubted { doubting_remarks } else { plain_remarks }
  remark = remarks[rng.below(remarks.size)]
  verb = verbs[rng.below(verbs.size)]
  match verb {
    :divide => {
      taken = 1 + rng.below(3)
      left = max(@under(named[..1]).size - taken, 1) + if rng.below(8) == 0 { 1 } else { 0 }
      letter = u8(rng.below(12))
      parts: List<(Text, Int)> = [("{Char('a' + letter)}", taken), ("{Char('m' + letter)}", left)]
      Step {
        cells: "divide,{named[0]},,{parts[0].0}={taken};{parts[1].0}={left},,,{remark}",
        is_followed: @divide(named[0], parts),
      }
    }
    :join if is_doubted => Step {
      cells: "join,{several.join("+")},,,,,{remark}",
      is_followed: @suggest(several, row, date.written, remark),
      is_firm: false,
      warnings: ["kept as possible, doubted join"],
    }
    :join => Step { cells: "join,{several.join("+")},,,,,{remark}", is_followed: @join(several) }
    :possible_join => Step {
      cells: "possible join,{several.join("+")},,,,,{remark}",
      is_followed: @suggest(several, row, date.written, remark),
      is_firm: false,
    }
    :mend if is_doubted and named.size > 1 => Step {
      cells: "mend,{named.join("+")},,,,{other_box else ""},{remark}",
      is_followed: @suggest(named, row, date.written, remark),
      is_firm: false,
      warnings: ["kept as possible, doubted mend"],
    }
    :mend => {
      warnings = named.filter_map(number => @warning(number, none, try other_box, date))
      Step {
        cells: "mend,{named.join("+")},,,,{other_box else ""},{remark}",
        is_followed: @mend(named, other_box, date),
        warnings: warnings.map(kind => "applied, {kind}"),
      }
    }
    :move => {
      warnings = named.filter_map(number => @warning(number, other_box, box, date))
      Step {
        cells: "move,{named.join("+")},,,{other_box else ""},{box},{remark}",
        is_followed: @move(named, box, date),
        warnings: warnings.map(kind => "applied, {kind}"),
      }
    }
    :renumber => {
      new_numbers = random_new_numbers(edit rng, named.size)
      Step {
        cells: "renumber,{named.join("+")},{new_numbers.join("+")},,,,{remark}",
        if_in_use: @in_use_openings(named, new_numbers),
        is_followed: not is_doubted and @renumber(named, new_numbers),
      }
    }
    :go_back | :go_back_alone => {
      (old_numbers, new_numbers) = if verb is :go_back {
        @random_way_back(edit rng)
      } else {
        @random_returns(edit rng, row)
      }

      Step {
        cells: "renumber,{old_numbers.join("+")},{new_numbers.join("+")}",
        if_in_use: @in_use_openings(old_numbers, new_numbers),
        is_followed: @renumber(old_numbers, new_numbers),
      }
    }
  }
}

// Splits the fragments by `key`. The groups and their fragments are in number order.
fn grouped(fragments: [Fragment], key: fn(Fragment) -> Text) -> List<List<Fragment>> {
  fragments.sorted_by(it => (copy it.number(), it.row)).group_by(key).values()
}

fn distinct(fragments: [Fragment], text: fn(Fragment) -> Text) -> List<Text> {
  Set.of(fragments.map(text)).keys().filter(it => it != "")
}

// The lowest of the fragments that have the same `key` as this one.
fn Model.lowest(self, like: Fragment, key: fn(Fragment) -> Text) -> Fragment {
  grouped(@fragments.filter(it => key(it) == key(like)), key)[0][0]
}

fn Model.name(self, like: Fragment, key: fn(Fragment) -> Text) -> Text {
  lowest = @lowest(like, key)
  number = lowest.number()
  if @rival_rows(number).is_empty() { number } else { "{number} (row {lowest.row})" }
}

fn Model.component(self, fragment: Fragment) -> Text { @name(fragment, it => it.component) }

fn Model.object(self, fragment: Fragment) -> Text { @name(fragment, it => it.object) }

fn Model.box(self, fragment: Fragment) -> Text { @lowest(fragment, it => it.box_key()).box }

fn Model.objects(self) -> List<records.Object> {
  grouped(@fragments, it => it.object).map(found => records.Object {
    object: @object(found[0]),
    components: distinct(found, it => it.component).size,
    fragments: found.size,
    boxes: grouped(found, it => it.box_key()).map(it => @box(it[0])).join("; "),
    description: distinct(found, it => it.description).join("; "),
  })
}

fn Model.components(self) -> List<records.Component> {
  grouped(@fragments, it => it.component).map(found => records.Component {
    component: @component(found[0]),
    object: @object(found[0]),
    box: @box(found[0]),
    fragments: found.size,
    mended: found[0].is_mended,
    numbers: distinct(found, it => it.number()).join("; "),
    description: distinct(found, it => it.description).join("; "),
  })
}

fn Model.boxes(self) -> List<records.Location> {
  by_box = grouped(@fragments, it => it.box_key()).sorted_by(found => found[0].box_key())
  by_box.map(found => records.Location {
    box: @box(found[0]),
    components: distinct(found, it => it.component).size,
    fragments: found.size,
  })
}

fn Model.finding_list(self) -> List<records.Finding> {
  @numbers().sorted().flat_map(number => {
    grouped(@under([number]), it => "{it.number()}/{it.row}").map(found => records.Finding {
      old_number: number,
      register_row: found[0].row,
      fragments: found.size,
      present_number: found[0].number(),
      component: @component(found[0]),
      object: @object(found[0]),
      box: @box(found[0]),
    })
  })
}

fn Model.possible_joins(self) -> List<records.PossibleJoin> {
  @suggestions.flat_map(note => note.named.flat_map(number => {
    grouped(@under([number]), it => it.object).map(found => records.PossibleJoin {
      note_row: note.row,
      date: note.date,
      number,
      object: @object(found[0]),
      is_one_object: distinct(@under(note.named), it => it.object).size == 1,
      remark: note.remark,
    })
  }))
}

fn Model.entered_twice(self) -> List<Text> {
  rows = @numbers().filter_map(number => @rival_rows(number).get(1))
  rows.sorted().map(row => "register {row}  all kept, entered twice")
}

fn remodel(register_text: Str, notes_text: Str) -> Records {
  entries = register.parse(register_text)
  all_notes = notes.parse(notes_text)
  all = records.build(entries, history.replay(entries, all_notes))
  expect audit.passes(entries, audit.numberings_in(all_notes), all)
  all
}

fn with_rows(entries: [Text], rows: [Text]) -> Records {
  remodel(register_csv(entries), notes_csv(rows))
}

// Why a note is set aside is left to storeroom.tests, since it may have several faults.
// `dated` has the date of each note, in the order of their rows.
fn outline(it: history.Contradiction, dated: [When]) -> Text {
  var kind = if it.outcome == "set aside" { "" } else { ", {it.kind}" }
  if it.kind == "uncertain order" {
    words = it.detail.cut_text(" in another box").0.words().list()
    ["Row", written_row, "puts", ..] = words else panic("{it.detail}")
    number = words[3..].join(" ")
    row = written_row.to_int() else panic("{it.detail}")
    kind.add(" of {number} and a note of up to {dated[row - 2].last}")
  }

  "{it.sheet} {it.row} {it.date} {it.outcome}{kind}"
}

// The register row and the count of fragments that each number leads to.
fn totals(all: Records) -> Map<(Text, Int), Int> {
  var found = Map<(Text, Int), Int>()
  for it in all.finding_list {
    found.get_or_insert((it.old_number, it.register_row), 0) += it.fragments
  }

  found
}

// Each note's action is drawn from `verbs`.
fn check_random_history(edit rng: random.Rng, verbs: [Verb], max_entries: Int = 6) {
  var model = Model {}
  entries = List.filled_by(1 + rng.below(max_entries), at => model.random_entry(edit rng, at + 2))
  dated = List.filled_by(rng.below(25), at => (at, dates[rng.below(dates.size)]))

  var rows: List<Text> = List.filled(dated.size, "")
  var firm_rows = copy rows, reports = model.entered_twice(), if_in_use = Map<Int, List<Text>>()
  for (at, date) in dated.sorted_by(((at, date)) => (date.first, at)) {
    step = model.random_note(edit rng, verbs, at + 2, date)
    rows[at] = "{date.written},{step.cells}"
    if_in_use[at + 2] = step.if_in_use
    if step.is_followed and step.is_firm { firm_rows[at] = rows[at] }
    outcomes: List<Text> = if step.is_followed { step.warnings } else { ["set aside"] }
    reports.append(outcomes.map(outcome => "notes {at + 2} {date.written} {outcome}"))
  }

  all = with_rows(entries, rows)
  expect all.contradictions.map(it => outline(it, dated.map(((_, date)) => date))) == reports
  expect all.finding_list == model.finding_list()
  expect all.objects == model.objects()
  expect all.components == model.components()
  expect all.boxes == model.boxes()
  expect all.possible_joins == model.possible_joins()

  // No report invites deleting a find's own row.
  for report in all.contradictions.filter(it => it.kind == "number in use") {
    expect if_in_use[report.row].any(opening => report.detail.starts_with(opening))
    expect not (report.detail.contains("go back") and report.detail.contains("twice"))
  }

  // Neither a possible join nor a note that's set aside leaves any trace on the records.
  firm = with_rows(entries, firm_rows)
  expect firm.objects == all.objects and firm.components == all.components

  // No note after the first day of 1930 changes what an earlier number stands for.
  early_rows = dated.map(((at, date)) => if date.first <= 1930_01_01 { copy rows[at] } else { "" })
  early = totals(with_rows(entries, early_rows))
  early_numbers = Set.of(early.keys().map(key => key.0))
  expect totals(all).filter((key, _) => early_numbers.has(key.0)) == early
}

test "random histories match the model, in any order of rows" (seed: u32) {
  var rng = random.new(seed)
  verbs: List<Verb> = [:divide, :divide, :divide, :join, :possible_join, :mend, :move, :move, :move]
  for _ in 0..10 { check_random_history(edit rng, verbs) }
}

// In those, few pieces change box often enough for the notes' dates to overlap.
test "random histories of moves and mends match the model" (seed: u32) {
  var rng = random.new(seed)
  for _ in 0..10 {
    check_random_history(edit rng, [:divide, :mend, :mend, :move, :move, :move])
  }
}

test "random histories with renumberings match the model" (seed: u32) {
  var rng = random.new(seed)
  others: List<Verb> = [:divide, :divide, :join, :possible_join, :mend, :move, :move]
  for _ in 0..5 {
    check_random_history(edit rng, others + List.filled(4, Verb.renumber))
    check_random_history(edit rng, [:divide, :renumber, :renumber])
  }
}

// With few entries, a find is often renumbered several times.
test "random histories in which finds go back match the model" (seed: u32) {
  var rng = random.new(seed)
  verbs: List<Verb> = [:divide, :renumber, :renumber, :go_back, :go_back]
  for _ in 0..4 {
    check_random_history(edit rng, verbs, max_entries: 2)
    check_random_history(edit rng, verbs + [:join, :possible_join, :mend, :move], max_entries: 3)
  }
}

test "random histories in which parts go back by themselves match the model" (seed: u32) {
  var rng = random.new(seed)
  verbs: List<Verb> = [:divide, :renumber, :go_back_alone, :go_back_alone, :go_back_alone]
  for _ in 0..4 {
    check_random_history(edit rng, verbs, max_entries: 1)
    check_random_history(edit rng, verbs + [:go_back, :join, :mend, :move], max_entries: 2)
  }
}

test "damaged sheets are refused or add up" (damage: List<(Bool, u16, u8?)>) {
  var register_bytes = copy example_register.bytes, notes_bytes = copy example_notes.bytes
  for (is_register, position, new_byte) in damage.first_items(3) {
    edit bytes = if is_register { register_bytes } else { notes_bytes }
    at = Int(position) % bytes.size
    if new_byte is some(byte) { bytes[at] = byte } else { _ = bytes.remove(at) }
  }

  _ = remodel(register_bytes.utf8_lossy(), notes_bytes.utf8_lossy()) catch _ {}
}

const invisible_marks: [Str] = ["\u{200e}", "\u{200f}", "\u{61c}", "\u{200b}", "\u{202b} \u{202c}"]

// Adds a blank row and a blank column, and puts a mark before some of the cells. Free text is left
// alone, since it's copied to the records as it is.
fn with_invisible_marks(sheet: Str, edit rng: random.Rng) -> Text {
  rows = csv.rows(sheet, ',')
  var writer = csv.Writer.for_programs(',')
  for at, row in rows + [List.filled(rows[0].size, "")] {
    for column, cell in row + [""] {
      is_free_text = at > 0
        and cell != ""
        and rows[0][column] is "box" | "description" | "from" | "to" | "remark"
      mark = invisible_marks[rng.below(invisible_marks.size)]
      writer.write_cell(if is_free_text or rng.below(2) == 0 { cell } else { mark + cell })
    }

    writer.end_row()
  }

  writer.take_text()
}

test "sheets that look the same give the same records" (seed: u32) {
  var rng = random.new(seed)
  register_text = with_invisible_marks(example_register, edit rng)
  notes_text = with_invisible_marks(example_notes, edit rng)
  expect remodel(register_text, notes_text) == remodel(example_register, example_notes)
}
