// What must never happen to a find, whatever the notes say. These follow from what `replay` claims,
// and are a check on the rules for each kind of note.
part of history

// Whether this is one of the plain numbers in `finds`, or a lettered part of one.
spec fn is_among(number: Number, finds: [Number]) -> Bool {
  any find in finds { find.is_stem_of(number) }
}

// Pick any finds. Unless a firm join or mend names one of them together with some other find, no
// piece of theirs ever shares an object with a piece of another.
pub proof fn only_firm_notes_merge(
  entries: [Entry],
  in_order: [Note],
  stages: [Storeroom],
  last: Storeroom,
  finds: [Number],
) {
  require is_replay(entries, in_order, stages, last)
  require every note in in_order { not links_to_others(note, finds) }

  claim are_kept_apart(last, finds)
  decreases in_order.size

  if in_order.last() is some(note) {
    before = in_order.size - 1
    only_firm_notes_merge(entries, in_order[..before], stages[..before + 1], stages[before], finds)
    note_keeps_apart(stages[before], note, last, finds)
  }
}

spec fn links_to_others(note: Note, finds: [Number]) -> Bool {
  note.action is :join | :mend(_)
    and not note.is_doubted()
    and (any number in note.numbers { is_among(number, finds) })
    and any number in note.numbers { not is_among(number, finds) }
}

spec fn are_kept_apart(room: Storeroom, finds: [Number]) -> Bool {
  every a, lot in room.lots.all {
    every b, other in room.lots.all {
      if room.objects.leaders[a] == room.objects.leaders[b] {
        is_among(lot.number(), finds) == is_among(other.number(), finds)
      }
    }
  }
}

proof fn note_keeps_apart(was: Storeroom, note: Note, now: Storeroom, finds: [Number]) {
  require takes_effect(was, note, now), not links_to_others(note, finds), are_kept_apart(was, finds)

  claim are_kept_apart(now, finds)

  prove every number in note.numbers {
    every id, lot in was.lots.all {
      if leads_to(was.lots.all, number, id) {
        is_among(lot.number(), finds) == is_among(number, finds)
      }
    }
  } by {
    leads_to_same_find(was.lots, number, id)
  }

  prove are_kept_apart(now, finds) by { cases note.action }
}

// A find that no move or mend names is still in the box that the register gives, with all its
// parts.
pub proof fn unnamed_finds_stay(
  entries: [Entry],
  in_order: [Note],
  stages: [Storeroom],
  last: Storeroom,
  find: Number,
) {
  require is_replay(entries, in_order, stages, last)
  require every note in in_order { not handles(note, find) }

  claim is_untouched(entries, last, find)
  decreases in_order.size

  if in_order.last() is some(note) {
    before = in_order.size - 1
    unnamed_finds_stay(entries, in_order[..before], stages[..before + 1], stages[before], find)
    note_leaves_untouched(entries, stages[before], note, last, find)
  }
}

spec fn handles(note: Note, find: Number) -> Bool {
  note.action is :move(_, _) | :mend(_) and any number in note.numbers { find.is_stem_of(number) }
}

// A mend may respell a box, so boxes are compared by their keys.
spec fn is_untouched(entries: [Entry], room: Storeroom, find: Number) -> Bool {
  every id, lot in room.lots.all {
    if find.is_stem_of(lot.number()) {
      lot.entry < entries.size
        and room.box_of(id).key == entries[lot.entry].box.key
        and not room.components.has_company(id)
    }
  }
}

proof fn note_leaves_untouched(
  entries: [Entry],
  was: Storeroom,
  note: Note,
  now: Storeroom,
  find: Number,
) {
  require takes_effect(was, note, now), not handles(note, find), is_untouched(entries, was, find)

  claim is_untouched(entries, now, find)

  prove every number in note.numbers {
    every id, lot in was.lots.all {
      if leads_to(was.lots.all, number, id) {
        find.is_stem_of(lot.number()) == find.is_stem_of(number)
      }
    }
  } by {
    leads_to_same_find(was.lots, number, id)
  }

  prove is_untouched(entries, now, find) by { cases note.action }
}
