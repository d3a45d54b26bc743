// A last check of the finished tables against the two sheets. It doesn't see the storeroom that the
// tables were built from, and it fails only if the program has a bug.
import ./notes { Note, Part }
import ./numbers { Number }
import ./records { Finding, Records }
import ./register { Entry }

// All that the audit needs of the notes. Keeping them whole would take a quarter more memory.
pub data Numbering { row: Int, number: Number, change: Change }
pub type Change = divided(parts: List<Part>) | renumbered(new: Number)

// Returns them in date order.
pub fn numberings_in(all_notes: [Note]) -> List<Numbering> {
  var found = List<Numbering>(), order = List.filled_by(all_notes.size, at => at)
  order.sort_by(at => (all_notes[at].date.first, all_notes[at].row))
  for position in order {
    note = all_notes[position]
    if note.action is :divide(parts) {
      found.push(Numbering { row: note.row, number: note.numbers[0], change: :divided(parts) })
    } else if note.action is :renumber(new_numbers) {
      for at, number in note.numbers {
        found.push(Numbering { row: note.row, number, change: :renumbered(new_numbers[at]) })
      }
    }
  }

  found
}

pub fn passes(entries: [Entry], noted: [Numbering], all: Records) -> Bool {
  every_number_is_found(entries, noted, all)
    and components_match_finding_list(all)
    and all.components.sum(each => each.fragments) == entries.sum(entry => entry.fragments)
    and are_totals(
      all.objects.map(each => (each.object[..], each.fragments)),
      all.components.map(each => (each.object[..], each.fragments)),
    )
    and are_totals(
      all.boxes.map(each => (each.box[..], each.fragments)),
      all.components.map(each => (each.box[..], each.fragments)),
    )
}

// Some fragments and their number. A turn is a position in the list of numberings.
data Piece {
  number: Number,
  fragments: Int,
  numbers: Set<Text>,  // all that it has had, with its present one
  since: Size,         // the first turn after it got its number
  whole_turn: Size?,   // the next turn that names something that it's a lettered part of
}

// The rows of the finding list, by old number, present number and register row.
type Index { rows: Map<(Str, Str, Int), read Finding> }

// The finding list has one row for each present piece under each number that it has had, and no
// other rows.
fn every_number_is_found(entries: [Entry], noted: [Numbering], all: Records) -> Bool {
  followed = followed_turns(noted, all)
  var is_made = List.filled(noted.size, false)
  var given = Set<Number>()  // by renumberings, with and without letters
  var index = Index { rows: Map() }, expected_rows = 0
  index.rows.reserve(all.finding_list.size)
  for each in all.finding_list {
    index.rows[(each.old_number[..], each.present_number[..], each.register_row)] = each
  }

  for entry in entries {
    var pieces: List<Piece> = [followed.piece(entry.number, entry.fragments, Set(), 0)]
    loop {
      var piece = pieces.pop() else break
      turn = earlier(followed.next(piece.number, piece.since), piece.whole_turn) else {
        if not index.lists(piece, entry.row) { return false }
        expected_rows += piece.numbers.size
        continue
      }

      is_part = turn == piece.whole_turn
      match noted[turn].change {
        :divided(parts) => {
          if is_part or is_made[turn] { return false }
          if parts.sum(part => i128(part.fragments)) != piece.fragments { return false }
          whole_turn = earlier(followed.next(piece.number, turn + 1), piece.whole_turn)
          pieces.append(parts.map(part => piece.part(part, turn + 1, whole_turn)))
        }
        :renumbered(written) => {
          new = written.with_letters(if is_part { piece.number.letters } else { written.letters })
          if given.has(new) and not piece.numbers.has("{new}") { return false }
          given.extend([new, new.stem()])
          pieces.push(followed.piece(new, piece.fragments, take piece.numbers, turn + 1))
        }
      }

      is_made[turn] = true
    }
  }

  followed.turns.all((_, turns) => turns.all(turn => is_made[turn]))
    and all.finding_list.size == expected_rows
}

fn earlier(a: Size?, b: Size?) -> Size? {
  if (a, b) is (some(first), some(second)) { min(first, second) } else { a else b }
}

fn Piece.part(self, part: Part, since: Size, whole_turn: Size?) -> Piece {
  number = @number.with_letters(part.letters)
  var numbers = copy @numbers
  numbers.add("{number}")
  Piece { number, fragments: part.fragments, numbers, since, whole_turn }
}

// Whether each of a present piece's numbers leads to all its fragments, in the same component.
fn Index.lists(self, piece: Piece, register_row: Int) -> Bool {
  number = "{piece.number}"
  own = @rows.get((number, number, register_row)) else return false
  piece.numbers.all(old_number => {
    other = @rows.get((old_number, number, register_row)) else return false
    other.fragments == piece.fragments and other.component == own.component
  })
}

// The turns that name each number, in order, apart from those that are reported as set aside.
type Followed { turns: Map<Number, List<Size>> }

fn followed_turns(noted: [Numbering], all: Records) -> Followed {
  var set_aside = Set<Int>(), followed = Followed { turns: Map() }
  for each in all.contradictions {
    if each.outcome == "set aside" { set_aside.add(each.row) }
  }

  for turn, each in noted {
    if not set_aside.has(each.row) { followed.turns.get_or_insert(each.number, []).push(turn) }
  }

  followed
}

fn Followed.next(self, number: Number, since: Size) -> Size? {
  turns = try @turns.get(number)
  turns.get(turns.partition_point(turn => turn < since))
}

// A piece that the register or a renumbering calls JE 5a is also part of JE 5.
fn Followed.piece(
  self,
  number: Number,
  fragments: Int,
  take numbers: Set<Text>,
  since: Size,
) -> Piece {
  numbers.add("{number}")
  if number.letters.is_empty() {
    return Piece { number, fragments, numbers, since, whole_turn: none }
  }

  numbers.add("{number.stem()}")
  Piece { number, fragments, numbers, since, whole_turn: @next(number.stem(), since) }
}

// Each component is listed once, holds the fragments of its present numbers, and has the same box
// and object wherever it's named.
fn components_match_finding_list(all: Records) -> Bool {
  places = Map.of(all.components, each => (each.component[..], (each.box[..], each.object[..])))
  var present = List<(Str, Int)>()
  for each in all.finding_list {
    if places.get(each.component) != (each.box[..], each.object[..]) { return false }
    if each.old_number == each.present_number { present.push((each.component, each.fragments)) }
  }

  are_totals(all.components.map(each => (each.component[..], each.fragments)), present)
}

// Whether `totals` has each name in `amounts` once, with their sum, and nothing else.
fn are_totals(totals: [(Str, Int)], amounts: [(Str, Int)]) -> Bool {
  var sums = Map<Str, Int>()
  for (name, amount) in amounts { sums.get_or_insert(name, 0) += amount }
  totals.size == sums.size and Map.of_pairs(totals) == sums
}
