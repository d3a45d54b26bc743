// A last check of the finished tables against the two sheets. It doesn't see the storeroom that the
// tables were built from, and it fails only if the program has a bug.
import ./notes { Note, Part }
import ./numbers { Number }
import ./records { Finding, Records }
import ./register { Entry }

// All that the audit needs of the notes. Keeping them whole would take a quarter more memory.
pub data Division { row: Int, number: Number, parts: List<Part> }

pub fn divisions_in(all_notes: [Note]) -> List<Division> {
  all_notes.filter_map(note => {
    :divide(parts) = note.action else return none
    Division { row: note.row, number: note.numbers[0], parts }
  })
}

pub fn passes(entries: [Entry], noted: [Division], all: Records) -> Bool {
  every_number_is_found(entries, noted, all)
    and components_match_finding_list(all)
    and all.components.sum(each => each.fragments) == entries.sum(entry => entry.fragments)
    and are_totals(
      all.objects.map(each => (each.object[..], each.fragments)),
      all.components.map(each => (each.object[..], each.fragments)),
    )
    and are_totals(
      all.boxes.map(each => (each.box[..], each.fragments)),
      all.components.map(each => (each.box[..], each.fragments)),
    )
}

// Some fragments, their number, and the numbers that they had before it.
data Piece { number: Number, fragments: Int, earlier: List<Text> = [] }

// The rows of the finding list, by old number, present number and register row.
type Index { rows: Map<(Str, Str, Int), read Finding> }

// The finding list has one row for each present piece under each number that it has had, and no
// other rows.
fn every_number_is_found(entries: [Entry], noted: [Division], all: Records) -> Bool {
  var divisions = followed_divisions(noted, all) else return false
  var index = Index { rows: Map() }, expected_rows = 0
  index.rows.reserve(all.finding_list.size)
  for each in all.finding_list {
    index.rows[(each.old_number[..], each.present_number[..], each.register_row)] = each
  }

  for entry in entries {
    var pieces: List<Piece> = [Piece { number: entry.number, fragments: entry.fragments }]
    if not entry.number.letters.is_empty() { pieces[0].earlier.push("{entry.number.stem()}") }
    while pieces.pop() is some(piece) {
      if divisions.swap_remove(piece.number) is some(parts) {
        if parts.sum(part => i128(part.fragments)) != piece.fragments { return false }
        pieces.append(parts.map(part => Piece {
          number: piece.number.with_letters(part.letters),
          fragments: part.fragments,
          earlier: piece.earlier + ["{piece.number}"],
        }))
      } else {
        if not index.lists(piece, entry.row) { return false }
        expected_rows += 1 + piece.earlier.size
      }
    }
  }

  divisions.is_empty() and all.finding_list.size == expected_rows
}

// Whether each of a present piece's numbers leads to all its fragments, in the same component.
fn Index.lists(self, piece: Piece, register_row: Int) -> Bool {
  number = "{piece.number}"
  own = @rows.get((number, number, register_row)) else return false
  own.fragments == piece.fragments and piece.earlier.all(old_number => {
    other = @rows.get((old_number, number, register_row)) else return false
    other.fragments == own.fragments and other.component == own.component
  })
}

// The parts of each number whose division isn't reported as set aside, or none if a number has two.
fn followed_divisions(noted: [Division], all: Records) -> Map<Number, [Part]>? {
  var set_aside = Set<Int>(), divisions = Map<Number, [Part]>()
  for each in all.contradictions {
    if each.outcome == "set aside" { set_aside.add(each.row) }
  }

  for each in noted {
    if set_aside.has(each.row) { continue }
    if divisions.put(each.number, each.parts) is not none { return none }
  }

  divisions
}

// Each component is listed once, holds the fragments of its present numbers, and has the same box
// and object wherever it's named.
fn components_match_finding_list(all: Records) -> Bool {
  places = Map.of(all.components, each => (each.component[..], (each.box[..], each.object[..])))
  var present = List<(Str, Int)>()
  for each in all.finding_list {
    if places.get(each.component) != (each.box[..], each.object[..]) { return false }
    if each.old_number == each.present_number { present.push((each.component, each.fragments)) }
  }

  are_totals(all.components.map(each => (each.component[..], each.fragments)), present)
}

// Whether `totals` has each name in `amounts` once, with their sum, and nothing else.
fn are_totals(totals: [(Str, Int)], amounts: [(Str, Int)]) -> Bool {
  var sums = Map<Str, Int>()
  for (name, amount) in amounts { sums.get_or_insert(name, 0) += amount }
  totals.size == sums.size and Map.of_pairs(totals) == sums
}
