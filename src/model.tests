// Compares the program with a slow model that follows each fragment separately.
import random
import tasks
import ./audit
import ./history
import ./notes
import ./records { Records }
import ./register

const register_text = "number,fragments,box,description\n1,9,A\n2-3,4,B\n4,1,A\n5a-b,3,A\n"
const boxes: [Str] = ["A", "B", "C"]

// `numbers` are all those that it has had, ending with its present one.
data Fragment {
  numbers: List<Text>,
  box: Text,
  piece: Text,
  object: Text,
  is_mended: Bool = false,
  is_joined: Bool = false,
}

fn Fragment.number(self) -> Str { @numbers[@numbers.size - 1] }

type Model { fragments: List<Fragment> }

fn Model.new() -> Model {
  var fragments = List<Fragment>()
  for (number, count, box) in [
    ("1", 9, "A"),
    ("2", 4, "B"),
    ("3", 4, "B"),
    ("4", 1, "A"),
    ("5a", 3, "A"),
    ("5b", 3, "A"),
  ] {
    fragments.grow_by(count, Fragment {
      numbers: [number[..1], number],
      box,
      piece: number,
      object: number,
    })
  }

  Model { fragments }
}

fn Model.numbers(self) -> List<Text> { Set.of(@fragments.flat_map(it => it.numbers)).keys() }

fn Model.under(self, named: [Text]) -> List<Fragment> {
  @fragments.filter(it => named.any(number => it.numbers.has(number)))
}

// Whether each number exists, and its fragments agree on `key`.
fn Model.agree(self, named: [Text], key: fn(Fragment) -> Text) -> Bool {
  named.all(number => Set.of(@under([number]).map(key)).size == 1)
}

// Each of these returns whether the note could be followed.
fn Model.divide(edit self, number: Text, parts: [(Text, Int)]) -> Bool {
  var new_numbers = parts.flat_map(((letter, count)) => List.filled(count, "{number[..1]}{letter}"))
  bag = @under([number])
  if bag.size != new_numbers.size or bag.any(it => it.is_mended or it.number() != number) {
    return false
  }

  if not @under(new_numbers).is_empty() { return false }
  for edit fragment in @fragments {
    if not fragment.numbers.has(number) { continue }
    part = new_numbers.remove(0)
    fragment.numbers.push(part)
    fragment.piece = part
    if not fragment.is_joined { fragment.object = part }
  }

  true
}

fn Model.join(edit self, named: [Text]) -> Bool {
  if not @agree(named, it => it.object) { return false }
  objects = Set.of(@under(named).map(it => it.object)).keys()
  for edit fragment in @fragments {
    if objects.size > 1 and objects.has(fragment.object) {
      fragment.object = objects[0]
      fragment.is_joined = true
    }
  }

  true
}

fn Model.mend(edit self, named: [Text], to: Str?) -> Bool {
  if not @agree(named, it => it.piece) { return false }
  found = @under(named)
  if to is none and found.any(it => it.box != found[0].box) { return false }
  for edit fragment in @fragments {
    if found.any(it => it.piece == fragment.piece) {
      fragment = Fragment {
        ..fragment,
        piece: found[0].piece,
        box: to else found[0].box,
        is_mended: true,
      }
    }
  }

  @join(named)
}

fn Model.move(edit self, named: [Text], to: Str) -> Bool {
  if not @agree(named, it => it.box) { return false }
  found = @under(named)
  for edit fragment in @fragments {
    if found.any(it => it.piece == fragment.piece) { fragment.box = to }
  }

  true
}

fn Model.finding_list(self) -> List<Text> {
  var lines = List<Text>()
  for number in @numbers().sorted() {
    for present in Set.of(@under([number]).map(it => copy it.number())).keys().sorted() {
      found = @under([present])
      first = found[0]
      component =
        @fragments.filter(it => it.piece == first.piece).map(it => copy it.number()).sorted()[0]
      object =
        @fragments.filter(it => it.object == first.object).map(it => copy it.number()).sorted()[0]
      lines.push("{number} {found.size} {present} {component} {object} {first.box}")
    }
  }

  lines
}

// Applies a random note, and returns its cells after the date, and whether it could be followed.
// Most notes make sense, so that a history gets somewhere.
fn Model.random_note(edit self, edit rng: random.Rng) -> (Text, Bool) {
  known = @numbers() + ["1z"]
  first = known[rng.below(known.size)]
  others = known.filter(number => number != first)
  named: List<Text> = [first, others[rng.below(others.size)]]
  box = boxes[rng.below(3)]
  match rng.below(8) {
    0..=2 => {
      taken = 1 + rng.below(3)
      left = max(@under([first]).size - taken, 1) + if rng.below(8) == 0 { 1 } else { 0 }
      letter = u8(rng.below(12))
      parts: List<(Text, Int)> = [("{Char('a' + letter)}", taken), ("{Char('m' + letter)}", left)]
      ("divide,{first},{parts[0].0}={taken};{parts[1].0}={left}", @divide(first, parts))
    }
    3 => ("join,{named.join("+")}", @join(named))
    4 => ("possible join,{named.join("+")}", @agree(named, _ => ""))
    5 => {
      to: Str? = if rng.below(2) == 0 { box } else { none }
      mended = named[..1 + rng.below(2)]
      ("mend,{mended.join("+")},,{to else ""}", @mend(mended, to))
    }
    else => ("move,{named.join("+")},,{box}", @move(named, box))
  }
}

fn remodel(register_csv: Str, notes_csv: Str) -> Records {
  entries = register.parse(register_csv)
  all = records.build(entries, history.replay(entries, notes.parse(notes_csv)))
  expect audit.passes(entries, all)
  all
}

fn with_rows(rows: [Text]) -> Records {
  remodel(register_text, "date,action,numbers,parts,to\n{rows.join("\n")}")
}

test "random histories match the model, in any order of rows" (seed: u32) {
  var rng = random.new(seed), model = Model(), rows = List<Text>(), set_aside = List<Text>()
  for year in 1900..1900 + rng.below(25) {
    (cells, is_followed) = model.random_note(edit rng)
    rows.push("{year},{cells}")
    if not is_followed { set_aside.push("{year}") }
  }

  rng.shuffle(edit rows)
  all = with_rows(rows)
  expect all.contradictions.map(it => it.date) == set_aside
  expect all.finding_list.map(it => {
    "{it.old_number} {it.fragments} {it.present_number} {it.component} {it.object} {it.box}"
  }) == model.finding_list()

  // Neither a possible join nor a note that's set aside leaves any trace on the records.
  firm = with_rows(rows.filter(row => not row.contains("possible") and not set_aside.has(row[..4])))
  expect firm.objects == all.objects and firm.components == all.components
}

const example_register: [u8] = embed "../example/register.csv"
const example_notes: [u8] = embed "../example/notes.csv"

test "damaged sheets are refused or add up" (damage: List<(Bool, u16, u8?)>) {
  var register_bytes = copy example_register, notes_bytes = copy example_notes
  for (is_register, position, new_byte) in damage.first_items(3) {
    edit bytes = if is_register { register_bytes } else { notes_bytes }
    at = Int(position) % bytes.size
    if new_byte is some(byte) { bytes[at] = byte } else { _ = bytes.remove(at) }
  }

  _ = remodel(register_bytes.utf8_lossy(), notes_bytes.utf8_lossy()) catch _ {}
}
