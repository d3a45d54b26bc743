// Proofs of what must never happen to a find, whatever the notes say. None of this is run. They
// follow from what `replay` claims, and are a check on the rules for each kind of note in
// rules.stet.
part of history

// Whether this is one of the plain numbers in `finds`, or a lettered part of one.
spec fn is_among(number: Number, finds: [Number]) -> Bool {
  any find in finds { find.is_stem_of(number) }
}

// Whether a note gives one of the finds a number that isn't among them, or the reverse.
spec fn renumbers_across(note: Note, finds: [Number]) -> Bool {
  note.action is :renumber(new_numbers) and any at, number in note.numbers {
    at < new_numbers.size and is_among(number, finds) != is_among(new_numbers[at], finds)
  }
}

// Whether each lot's numbers are all among the finds, or none of them is.
spec fn keep_their_sides(lots: Lots, finds: [Number]) -> Bool {
  every lot in lots.all {
    every label in lot.labels {
      is_among(label.number, finds) == is_among(lot.first_number, finds)
    }
  }
}

proof fn note_keeps_sides(was: Storeroom, note: Note, now: Storeroom, finds: [Number]) {
  require takes_effect(was, note, now), not renumbers_across(note, finds)
  require keep_their_sides(was.lots, finds)

  claim keep_their_sides(now.lots, finds)

  leads_to_same_side(was.lots, note.numbers, finds)
}

proof fn leads_to_same_side(lots: Lots, wanted: [Number], finds: [Number]) {
  require keep_their_sides(lots, finds)

  claim every number in wanted {
    every id, lot in lots.all {
      if leads_to(lots.all, number, id) {
        is_among(lot.first_number, finds) == is_among(number, finds)
      }
    }
  }

  prove every given, ancestor in lots.all {
    every id, lot in lots.all {
      if descends(lots.all, id, given) {
        is_among(lot.first_number, finds) == is_among(ancestor.first_number, finds)
      }
    }
  } by {
    descends_on_same_side(lots, id, given, finds)
  }
}

proof fn descends_on_same_side(lots: Lots, id: Int, ancestor: Int, finds: [Number]) {
  require 0 <= id < lots.all.size, 0 <= ancestor < lots.all.size, keep_their_sides(lots, finds)

  claim if descends(lots.all, id, ancestor) {
    is_among(lots.all[id].first_number, finds) == is_among(lots.all[ancestor].first_number, finds)
  }

  decreases id

  if lots.all[id].parent is some(up) { descends_on_same_side(lots, up, ancestor, finds) }
}

// Pick any finds, with all their old and new numbers. Unless a firm join or mend names one of them
// together with some other find, no piece of theirs ever shares an object with a piece of another.
pub proof fn only_firm_notes_merge(
  entries: [Entry],
  in_order: [Note],
  stages: [Storeroom],
  last: Storeroom,
  finds: [Number],
) {
  require is_replay(entries, in_order, stages, last)
  require every note in in_order { not links_to_others(note, finds) }
  require every note in in_order { not renumbers_across(note, finds) }

  claim are_kept_apart(last, finds) and keep_their_sides(last.lots, finds)
  decreases in_order.size

  if in_order.last() is some(note) {
    before = in_order.size - 1
    only_firm_notes_merge(entries, in_order[..before], stages[..before + 1], stages[before], finds)
    note_keeps_sides(stages[before], note, last, finds)
    note_keeps_apart(stages[before], note, last, finds)
  }
}

spec fn links_to_others(note: Note, finds: [Number]) -> Bool {
  note.action is :join | :mend(_)
    and not note.is_doubted()
    and (any number in note.numbers { is_among(number, finds) })
    and any number in note.numbers { not is_among(number, finds) }
}

spec fn are_kept_apart(room: Storeroom, finds: [Number]) -> Bool {
  every a, lot in room.lots.all {
    every b, other in room.lots.all {
      if room.objects.leaders[a] == room.objects.leaders[b] {
        is_among(lot.first_number, finds) == is_among(other.first_number, finds)
      }
    }
  }
}

proof fn note_keeps_apart(was: Storeroom, note: Note, now: Storeroom, finds: [Number]) {
  require takes_effect(was, note, now), not links_to_others(note, finds), are_kept_apart(was, finds)
  require keep_their_sides(was.lots, finds)

  claim are_kept_apart(now, finds)

  if can_follow(was, note) and note.action is :join | :mend(_) and not note.is_doubted() {
    merge_keeps_apart(was, note.numbers, now, finds)
  } else {
    prove are_kept_apart(now, finds) by { cases note.action }
  }
}

proof fn merge_keeps_apart(was: Storeroom, wanted: [Number], now: Storeroom, finds: [Number]) {
  require identical(now.lots, was.lots), merges(was.lots.all, was.objects, wanted, now.objects)
  require are_kept_apart(was, finds), keep_their_sides(was.lots, finds)
  require every number in wanted { is_among(number, finds) == is_among(wanted[0], finds) }

  claim are_kept_apart(now, finds)

  leads_to_same_side(was.lots, wanted, finds)
  prove every id, lot in was.lots.all {
    if touches(was.lots.all, was.objects, wanted, id) {
      is_among(lot.first_number, finds) == is_among(wanted[0], finds)
    }
  }
}

// Pick any finds, with all their old and new numbers. If no move or mend names one of those, each
// is still in the box that the register gives, with all its parts.
pub proof fn unnamed_finds_stay(
  entries: [Entry],
  in_order: [Note],
  stages: [Storeroom],
  last: Storeroom,
  finds: [Number],
) {
  require is_replay(entries, in_order, stages, last)
  require every note in in_order { not handles(note, finds) }
  require every note in in_order { not renumbers_across(note, finds) }

  claim are_untouched(entries, last, finds) and keep_their_sides(last.lots, finds)
  decreases in_order.size

  if in_order.last() is some(note) {
    before = in_order.size - 1
    unnamed_finds_stay(entries, in_order[..before], stages[..before + 1], stages[before], finds)
    note_keeps_sides(stages[before], note, last, finds)
    note_leaves_untouched(entries, stages[before], note, last, finds)
  }
}

spec fn handles(note: Note, finds: [Number]) -> Bool {
  note.action is :move(_, _) | :mend(_) and any number in note.numbers { is_among(number, finds) }
}

// A mend may respell a box, so boxes are compared by their keys.
spec fn are_untouched(entries: [Entry], room: Storeroom, finds: [Number]) -> Bool {
  every id, lot in room.lots.all {
    if is_among(lot.first_number, finds) {
      lot.entry < entries.size
        and room.box_of(id).key == entries[lot.entry].box.key
        and not room.components.has_company(id)
    }
  }
}

proof fn note_leaves_untouched(
  entries: [Entry],
  was: Storeroom,
  note: Note,
  now: Storeroom,
  finds: [Number],
) {
  require takes_effect(was, note, now), not handles(note, finds), are_untouched(entries, was, finds)
  require keep_their_sides(was.lots, finds)

  claim are_untouched(entries, now, finds)

  leads_to_same_side(was.lots, note.numbers, finds)
  prove are_untouched(entries, now, finds) by { cases note.action }
}
