// What a note means, for the claims. None of this is run, and it speaks of the numbers that are
// written in the note, and not of what the code found for them.
part of storeroom

// Whether one of the numbers leads to this lot, or to another in its component or object.
spec fn touches(all: [Lot], groups: Groups, wanted: [Number], lot: Int) -> Bool {
  0 <= lot < groups.leaders.size and any number in wanted {
    any other, leader in groups.leaders {
      leader == groups.leaders[lot] and leads_to(all, number, other)
    }
  }
}

// Each named piece ends up in the box, with whatever is mended to it, and nothing else moves.
spec fn puts_in_box(was: Storeroom, wanted: [Number], box: StorageBox, now: Storeroom) -> Bool {
  now.lots.all.size == was.lots.all.size and every lot in 0..was.lots.all.size {
    is_named = touches(was.lots.all, was.components, wanted, lot)
    now.box_of(lot) == if is_named { box } else { was.box_of(lot) }
  }
}

spec fn follows_move(was: Storeroom, wanted: [Number], to: StorageBox, now: Storeroom) -> Bool {
  identical(now.lots, was.lots)
    and identical(now.components, was.components)
    and identical(now.objects, was.objects)
    and puts_in_box(was, wanted, to, now)
    and every lot in 0..was.lots.all.size { now.is_mended(lot) == was.is_mended(lot) }
}
