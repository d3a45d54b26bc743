// A last check of the finished tables against the two sheets. It doesn't see the storeroom that the
// tables were built from, and it fails only if the program has a bug.
import ./notes { Note, Part }
import ./numbers { Number }
import ./records { Finding, Records }
import ./register { Entry }

// All that the audit needs of the notes. Keeping them whole would take a quarter more memory.
pub data Numbering { row: Int, number: Number, change: Change }
pub type Change = divided(parts: List<Part>) | renumbered(new: Number)

pub fn numberings_in(all_notes: [Note]) -> List<Numbering> {
  var found = List<Numbering>()
  for note in all_notes {
    if note.action is :divide(parts) {
      found.push(Numbering { row: note.row, number: note.numbers[0], change: :divided(parts) })
    } else if note.action is :renumber(new_numbers) {
      for at, number in note.numbers {
        found.push(Numbering { row: note.row, number, change: :renumbered(new_numbers[at]) })
      }
    }
  }

  found
}

pub fn passes(entries: [Entry], noted: [Numbering], all: Records) -> Bool {
  every_number_is_found(entries, noted, all)
    and components_match_finding_list(all)
    and all.components.sum(each => each.fragments) == entries.sum(entry => entry.fragments)
    and are_totals(
      all.objects.map(each => (each.object[..], each.fragments)),
      all.components.map(each => (each.object[..], each.fragments)),
    )
    and are_totals(
      all.boxes.map(each => (each.box[..], each.fragments)),
      all.components.map(each => (each.box[..], each.fragments)),
    )
}

// Some fragments, their number, and the numbers that they had before it.
data Piece {
  number: Number,
  fragments: Int,
  earlier: List<Text>,
  whole_as: Number? = none,  // the new number of something that it's a lettered part of
}

// The rows of the finding list, by old number, present number and register row.
type Index { rows: Map<(Str, Str, Int), read Finding> }

// The finding list has one row for each present piece under each number that it has had, and no
// other rows.
fn every_number_is_found(entries: [Entry], noted: [Numbering], all: Records) -> Bool {
  var followed = followed_changes(noted, all) else return false
  var given = Set<Number>()  // by renumberings, with and without letters
  var index = Index { rows: Map() }, expected_rows = 0
  index.rows.reserve(all.finding_list.size)
  for each in all.finding_list {
    index.rows[(each.old_number[..], each.present_number[..], each.register_row)] = each
  }

  for entry in entries {
    var pieces: List<Piece> = [followed.piece(entry.number, entry.fragments, [])]
    loop {
      var piece = pieces.pop() else break
      own_as: Number? = followed.renumberings.get(piece.number)
      new_number = own_as else piece.whole_as?.with_letters(piece.number.letters)

      // A number that was both divided and renumbered must have been divided first.
      if followed.divisions.swap_remove(piece.number) is some(parts) {
        if parts.sum(part => i128(part.fragments)) != piece.fragments { return false }
        pieces.append(parts.map(part => Piece {
          number: piece.number.with_letters(part.letters),
          fragments: part.fragments,
          earlier: piece.earlier + ["{piece.number}"],
          whole_as: own_as else piece.whole_as,
        }))
      } else if new_number is some(new) {
        if given.has(new) { return false }
        given.extend([new, new.stem()])
        piece.earlier.push("{piece.number}")
        pieces.push(followed.piece(new, piece.fragments, take piece.earlier))
      } else {
        if not index.lists(piece, entry.row) { return false }
        expected_rows += 1 + piece.earlier.size
      }
    }
  }

  followed.divisions.is_empty()
    and followed.renumberings.all((_, new) => given.has(new))
    and all.finding_list.size == expected_rows
}

// Whether each of a present piece's numbers leads to all its fragments, in the same component.
fn Index.lists(self, piece: Piece, register_row: Int) -> Bool {
  number = "{piece.number}"
  own = @rows.get((number, number, register_row)) else return false
  own.fragments == piece.fragments and piece.earlier.all(old_number => {
    other = @rows.get((old_number, number, register_row)) else return false
    other.fragments == own.fragments and other.component == own.component
  })
}

// What the notes that aren't reported as set aside did to each number.
type Followed { divisions: Map<Number, [Part]>, renumberings: Map<Number, read Number> }

// Returns none if a number was divided twice, or renumbered twice.
fn followed_changes(noted: [Numbering], all: Records) -> Followed? {
  var set_aside = Set<Int>(), followed = Followed { divisions: Map(), renumberings: Map() }
  for each in all.contradictions {
    if each.outcome == "set aside" { set_aside.add(each.row) }
  }

  for each in noted {
    if set_aside.has(each.row) { continue }
    is_repeat = match each.change {
      :divided(parts) => followed.divisions.put(each.number, parts) is not none
      :renumbered(new) => followed.renumberings.put(each.number, new) is not none
    }

    if is_repeat { return none }
  }

  followed
}

// A piece that the register or a renumbering calls JE 5a is also part of JE 5.
fn Followed.piece(self, number: Number, fragments: Int, take earlier: List<Text>) -> Piece {
  if number.letters.is_empty() { return Piece { number, fragments, earlier } }
  earlier.push("{number.stem()}")
  Piece { number, fragments, earlier, whole_as: @renumberings.get(number.stem()) }
}

// Each component is listed once, holds the fragments of its present numbers, and has the same box
// and object wherever it's named.
fn components_match_finding_list(all: Records) -> Bool {
  places = Map.of(all.components, each => (each.component[..], (each.box[..], each.object[..])))
  var present = List<(Str, Int)>()
  for each in all.finding_list {
    if places.get(each.component) != (each.box[..], each.object[..]) { return false }
    if each.old_number == each.present_number { present.push((each.component, each.fragments)) }
  }

  are_totals(all.components.map(each => (each.component[..], each.fragments)), present)
}

// Whether `totals` has each name in `amounts` once, with their sum, and nothing else.
fn are_totals(totals: [(Str, Int)], amounts: [(Str, Int)]) -> Bool {
  var sums = Map<Str, Int>()
  for (name, amount) in amounts { sums.get_or_insert(name, 0) += amount }
  totals.size == sums.size and Map.of_pairs(totals) == sums
}
