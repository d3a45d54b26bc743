// What a note means, for the claims. None of this is run, and it speaks of the numbers that are
// written in the note, and not of what the code found for them.
part of storeroom

// Before any note, each entry is a component and an object of its own, in the register's box.
pub spec fn is_as_registered(entries: [Entry], room: Storeroom) -> Bool {
  room.lots.all.size == entries.size and every id, entry in entries {
    lot = room.lots.all[id]
    lot.first_number == entry.number
      and lot.labels.is_empty()
      and lot.fragments == entry.fragments
      and lot.entry == id
      and lot.parent is none
      and lot.is_present()
      and room.box_of(id) == entry.box
      and not room.is_mended(id)
      and not room.components.has_company(id)
      and not room.objects.has_company(id)
  }
}

// A note that can be followed does what it says to the numbers that it names, and no more. Any
// other changes nothing.
pub spec fn takes_effect(was: Storeroom, note: Note, now: Storeroom) -> Bool {
  if not can_follow(was, note) { return identical(now, was) }
  match note.action {
    :divide(parts) => note.numbers.size > 0 and follows_division(was, note.numbers[0], parts, now)
    :join if not note.is_doubted() => follows_join(was, note.numbers, now)
    :mend(to) if not note.is_doubted() => follows_mend(was, note.numbers, to, now)
    :join | :mend(_) | :possible_join => identical(now, was)
    :move(_, to) => follows_move(was, note.numbers, to, now)
    :renumber(new_numbers) => follows_renumbering(was, note.numbers, new_numbers, now)
  }
}

// Whether one of the numbers leads to this lot, or to another in its component or object.
pub spec fn touches(all: [Lot], groups: Groups, wanted: [Number], lot: Int) -> Bool {
  0 <= lot < groups.leaders.size and any number in wanted {
    any other, leader in groups.leaders {
      leader == groups.leaders[lot] and leads_to(all, number, other)
    }
  }
}

// Each named piece ends up in the box, with whatever is mended to it, and nothing else moves.
spec fn puts_in_box(was: Storeroom, wanted: [Number], box: StorageBox, now: Storeroom) -> Bool {
  now.lots.all.size == was.lots.all.size and every lot in 0..was.lots.all.size {
    is_named = touches(was.lots.all, was.components, wanted, lot)
    now.box_of(lot) == if is_named { box } else { was.box_of(lot) }
  }
}

spec fn follows_move(was: Storeroom, wanted: [Number], to: StorageBox, now: Storeroom) -> Bool {
  identical(now.lots, was.lots)
    and identical(now.components, was.components)
    and identical(now.objects, was.objects)
    and puts_in_box(was, wanted, to, now)
    and every lot in 0..was.lots.all.size { now.is_mended(lot) == was.is_mended(lot) }
}

spec fn follows_division(was: Storeroom, number: Number, parts: [Part], now: Storeroom) -> Bool {
  any whole, lot in was.lots.all {
    lot.number() == number and lot.is_present() and splits(was, whole, parts, now)
  }
}

// Each part is a component of its own, in the box that the whole was in. It stays in the whole's
// object if that had been joined to something, and is an object of its own if not.
spec fn splits(was: Storeroom, whole: Int, parts: [Part], now: Storeroom) -> Bool {
  first_part = was.lots.all.size
  0 <= whole < first_part
    and now.lots.all.size == first_part + parts.size
    and is_division(was.lots.all, whole, parts, now.lots.all)
    and keeps_objects(was.objects, now.objects)
    and keeps_boxes(was, now)
    and (every lot in 0..first_part { now.is_mended(lot) == was.is_mended(lot) })
    and every part in first_part..now.lots.all.size {
      now.box_of(part) == was.box_of(whole)
        and not now.is_mended(part)
        and not now.components.has_company(part)
        and if was.objects.has_company(whole) {
          now.objects.leaders[part] == now.objects.leaders[whole]
        } else {
          not now.objects.has_company(part)
        }
    }
}

// The groups that the numbers lead to become one. No other group changes.
pub spec fn merges(all: [Lot], was: Groups, wanted: [Number], now: Groups) -> Bool {
  now.leaders.size == was.leaders.size and every a in 0..was.leaders.size {
    every b in 0..was.leaders.size {
      are_both_named = touches(all, was, wanted, a) and touches(all, was, wanted, b)
      (now.leaders[a] == now.leaders[b]) == (was.leaders[a] == was.leaders[b] or are_both_named)
    }
  }
}

spec fn follows_join(was: Storeroom, wanted: [Number], now: Storeroom) -> Bool {
  identical(now.lots, was.lots)
    and identical(now.components, was.components)
    and identical(now.details, was.details)
    and merges(was.lots.all, was.objects, wanted, now.objects)
}

// The mended component goes to the note's box. If it gives none, nothing changes box.
spec fn follows_mend(was: Storeroom, wanted: [Number], to: StorageBox?, now: Storeroom) -> Bool {
  identical(now.lots, was.lots)
    and merges(was.lots.all, was.components, wanted, now.components)
    and merges(was.lots.all, was.objects, wanted, now.objects)
    and (every lot in 0..was.lots.all.size {
      now.is_mended(lot)
        == (was.is_mended(lot) or touches(was.lots.all, was.components, wanted, lot))
    })
    and if to is some(box) {
      puts_in_box(was, wanted, box, now)
    } else {
      every lot in 0..was.lots.all.size { now.box_of(lot).key == was.box_of(lot).key }
    }
}

spec fn follows_renumbering(
  was: Storeroom,
  wanted: [Number],
  new_numbers: [Number],
  now: Storeroom,
) -> Bool {
  identical(now.components, was.components)
    and identical(now.objects, was.objects)
    and identical(now.details, was.details)
    and are_renumbered(was.lots.all, wanted, new_numbers, now.lots.all)
}

// Each piece that an old number leads to takes the new one. A part of it keeps its own letters.
spec fn are_renumbered(was: [Lot], wanted: [Number], new_numbers: [Number], now: [Lot]) -> Bool {
  now.size == was.size
    and new_numbers.size == wanted.size
    and (every id, lot in was {
      now[id] == lot or any number in wanted { leads_to(was, number, id) }
    })
    and every at, number in wanted {
      every id, lot in was {
        if leads_to(was, number, id) {
          now[id].is_renumbered(lot, label_for(was, id, number, new_numbers[at]))
        }
      }
    }
}

// What the piece that bears `present` is called once `number` has become `new`.
pub spec fn successor(present: Number, number: Number, new: Number) -> Number {
  if present == number { new } else { new.with_letters(present.letters) }
}

spec fn label_for(all: [Lot], id: Int, number: Number, new: Number) -> Label {
  require 0 <= id < all.size

  Label { number: successor(all[id].number(), number, new), reuses_stem: is_given(all, new.stem()) }
}

// Whether a note can be followed. Any other is set aside.
pub spec fn can_follow(room: Storeroom, note: Note) -> Bool {
  all = room.lots.all
  (every number in note.numbers { is_clear(all, number) }) and match note.action {
    :divide(parts) => note.numbers.size > 0 and can_divide(room, note.numbers[0], parts)
    :join => note.is_doubted() or each_is_together(all, room.objects, note.numbers)
    :possible_join => true
    :mend(_) if note.is_doubted() => true
    :mend(to) => each_is_together(all, room.components, note.numbers)
      and (to is not none or all_are_in_one_box(room, note.numbers))
    :move(_, _) => every number in note.numbers { are_in_one_box(room, number, number) }
    :renumber(new_numbers) => can_renumber(all, note, new_numbers)
  }
}

// The number has been given, and wasn't entered twice, or both whole and as lettered parts.
spec fn is_clear(all: [Lot], number: Number) -> Bool {
  is_given(all, number) and not is_given_twice(all, number)
}

spec fn can_divide(room: Storeroom, number: Number, parts: [Part]) -> Bool {
  (every part in parts {
    not is_given(room.lots.all, number.with_letters(part.letters))
  })
    and any whole, lot in room.lots.all {
      lot.number() == number
        and lot.is_present()
        and not room.is_mended(whole)
        and parts.sum(part => part.fragments) == lot.fragments
    }
}

spec fn can_renumber(all: [Lot], note: Note, new_numbers: [Number]) -> Bool {
  not remarks.has_doubt(note.remark)
    and new_numbers.size == note.numbers.size
    and (every at in 0..note.numbers.size { can_follow_pair(all, note.numbers, new_numbers, at) })
    and lead_to_different_pieces(all, note.numbers)
}

// Ignoring letters, the new number is unused, or else it's gone back to in one of two ways.
spec fn can_follow_pair(all: [Lot], wanted: [Number], new_numbers: [Number], at: Int) -> Bool {
  require 0 <= at < wanted.size, at < new_numbers.size

  new = new_numbers[at]
  (not is_given(all, new.stem())
      or find_may_go_back(all, wanted, new_numbers, new.stem())
      or piece_may_go_back(all, wanted[at], new))
    and can_become(all, wanted[at], new)
}

// A whole find may go back to a plain number that leads to just the pieces that the note gives it
// to, if none of them bears it.
spec fn find_may_go_back(
  all: [Lot],
  wanted: [Number],
  new_numbers: [Number],
  stem: Number,
) -> Bool {
  is_given(all, stem) and every id, lot in all {
    leads_to(all, stem, id) == takes(all, wanted, new_numbers, stem, id)
      and not (leads_to(all, stem, id) and lot.number().has_same_stem(stem))
  }
}

// One piece may go back alone to a number with letters that it has itself borne, but doesn't now.
// What the other parts bear doesn't matter.
spec fn piece_may_go_back(all: [Lot], number: Number, new: Number) -> Bool {
  not new.letters.is_empty() and every id, lot in all {
    if leads_to(all, number, id) { lot.has_borne(new) and lot.number() != new }
  }
}

// Whether the note gives this plain number to the lot, with letters or without.
spec fn takes(all: [Lot], wanted: [Number], new_numbers: [Number], stem: Number, id: Int) -> Bool {
  any at, number in wanted {
    at < new_numbers.size and new_numbers[at].stem() == stem and leads_to(all, number, id)
  }
}

// No piece of the old number has been renumbered or was entered twice, or would take a number and
// letters that another lot has had. If it's in parts, the new one leaves room for their letters.
pub spec fn can_become(all: [Lot], number: Number, new: Number) -> Bool {
  every id, lot in all {
    if leads_to(all, number, id) {
      is_current(all, number, id)
        and is_free_for(all, successor(lot.number(), number, new), id)
        and not is_given_twice(all, lot.number())
        and (lot.number() == number or new.letters.is_empty())
    }
  }
}

spec fn lead_to_different_pieces(all: [Lot], wanted: [Number]) -> Bool {
  every later, number in wanted {
    every earlier in 0..later {
      every id in 0..all.size {
        not (leads_to(all, number, id) and leads_to(all, wanted[earlier], id))
      }
    }
  }
}

// Whether each number leads to just one component, or just one object.
spec fn each_is_together(all: [Lot], groups: Groups, wanted: [Number]) -> Bool {
  every number in wanted {
    every a, leader in groups.leaders {
      every b, other_leader in groups.leaders {
        if leads_to(all, number, a) and leads_to(all, number, b) { leader == other_leader }
      }
    }
  }
}

// Whether all that these two numbers lead to is in the same box.
spec fn are_in_one_box(room: Storeroom, first: Number, second: Number) -> Bool {
  every a in 0..room.lots.all.size {
    every b in 0..room.lots.all.size {
      if leads_to(room.lots.all, first, a) and leads_to(room.lots.all, second, b) {
        room.box_of(a).key == room.box_of(b).key
      }
    }
  }
}

spec fn all_are_in_one_box(room: Storeroom, wanted: [Number]) -> Bool {
  every first in wanted {
    every second in wanted { are_in_one_box(room, first, second) }
  }
}
