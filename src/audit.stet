// A last check of the finished tables against the register. It reads only what will be written, and
// shares no code with what built them, so it fails only if the program has a bug.
import ./records { Records }
import ./register { Entry }

pub fn passes(entries: [Entry], all: Records) -> Bool {
  every_entry_is_found(entries, all)
    and components_match_finding_list(all)
    and all.components.sum(each => each.fragments) == entries.sum(entry => entry.fragments)
    and are_totals(
      all.objects.map(each => (each.object[..], each.fragments)),
      all.components.map(each => (each.object[..], each.fragments)),
    )
    and are_totals(
      all.boxes.map(each => (each.box[..], each.fragments)),
      all.components.map(each => (each.box[..], each.fragments)),
    )
}

// Each registered number leads to just as many fragments as it was entered with.
fn every_entry_is_found(entries: [Entry], all: Records) -> Bool {
  var found = Map<(Text, Int), Int>()
  for each in all.finding_list {
    found.get_or_insert((each.old_number, each.register_row), 0) += each.fragments
  }

  entries.all(entry => found.get(("{entry.number}", entry.row)) == entry.fragments)
}

// Each component is listed once, holds the fragments of its present numbers, and has the same box
// and object wherever it's named.
fn components_match_finding_list(all: Records) -> Bool {
  places = Map.of(all.components, each => (each.component[..], (each.box[..], each.object[..])))
  var present = List<(Str, Int)>()
  for each in all.finding_list {
    if places.get(each.component) != (each.box[..], each.object[..]) { return false }
    if each.old_number == each.present_number { present.push((each.component, each.fragments)) }
  }

  are_totals(all.components.map(each => (each.component[..], each.fragments)), present)
}

// Whether `totals` has each name in `amounts` once, with their sum, and nothing else.
fn are_totals(totals: [(Str, Int)], amounts: [(Str, Int)]) -> Bool {
  var sums = Map<Str, Int>()
  for (name, amount) in amounts { sums.get_or_insert(name, 0) += amount }
  totals.size == sums.size and Map.of_pairs(totals) == sums
}
