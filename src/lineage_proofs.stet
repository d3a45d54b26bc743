// Proofs that a number, once given, leads to the same fragments whatever notes follow. Like those
// in harm_proofs.stet, they follow from what `replay` claims, and are a check on the rules.
part of history

// Pick any turn, and any number that had been given by then. In the end it leads to just what's
// left of the pieces that it led to then, and their counts haven't changed.
pub proof fn numbers_keep_their_fragments(
  entries: [Entry],
  in_order: [Note],
  stages: [Storeroom],
  last: Storeroom,
  turn: Size,
  number: Number,
) {
  require is_replay(entries, in_order, stages, last)
  require turn < stages.size, is_given(stages[turn].lots.all, number)

  claim leads_to_the_same(stages[turn].lots.all, last.lots.all, number)

  notes_keep_number(in_order, stages, turn, in_order.size, number)
  leads_through(stages[turn].lots, last.lots, number)
}

spec fn leads_to_the_same(was: [Lot], now: [Lot], number: Number) -> Bool {
  was.size <= now.size
    and (every id, lot in was { now[id].fragments == lot.fragments })
    and every id, lot in now {
      leads_to(now, number, id)
        == (lot.is_present() and any piece in 0..was.size {
          leads_to(was, number, piece) and descends(now, id, piece)
        })
    }
}

// Whether `now` has the lots of `was`, and any others came from those that were present.
spec fn grows_from(was: [Lot], now: [Lot]) -> Bool {
  was.size <= now.size
    and (every id, lot in was {
      now[id].parent == lot.parent
        and now[id].fragments == lot.fragments
        and (lot.is_present() or not now[id].is_present())
    })
    and every id in was.size..now.size {
      now[id].parent is some(up) and (up >= was.size or was[up].is_present())
    }
}

// Whether the number has been given to no further lot, and taken from none.
spec fn keeps_number(was: [Lot], now: [Lot], number: Number) -> Bool {
  every id, lot in now {
    lot.answers_to(number) == (id < was.size and was[id].answers_to(number))
  }
}

proof fn notes_keep_number(
  in_order: [Note],
  stages: [Storeroom],
  from: Size,
  to: Size,
  number: Number,
) {
  require stages.size == in_order.size + 1, from <= to, to < stages.size
  require every at, note in in_order { takes_effect(stages[at], note, stages[at + 1]) }
  require is_given(stages[from].lots.all, number)

  claim grows_from(stages[from].lots.all, stages[to].lots.all)
  claim keeps_number(stages[from].lots.all, stages[to].lots.all, number)
  decreases to

  if from < to {
    notes_keep_number(in_order, stages, from, to - 1, number)
    note_keeps_number(stages[to - 1], in_order[to - 1], stages[to], number)
  }
}

proof fn note_keeps_number(was: Storeroom, note: Note, now: Storeroom, number: Number) {
  require takes_effect(was, note, now), is_given(was.lots.all, number)

  claim grows_from(was.lots.all, now.lots.all)
  claim keeps_number(was.lots.all, now.lots.all, number)

  if note.action is :renumber(_) and can_follow(was, note) {
    prove every id, lot in was.lots.all {
      now.lots.all[id] == lot or any label: Label {
        now.lots.all[id].is_renumbered(lot, label)
          and label.reuses_stem == is_given(was.lots.all, label.number.stem())
          and is_free_for(was.lots.all, label.number, id)
      }
    }
  }
}

proof fn leads_through(was: Lots, now: Lots, number: Number) {
  require grows_from(was.all, now.all), keeps_number(was.all, now.all, number)

  claim leads_to_the_same(was.all, now.all, number)

  prove every id, lot in now.all {
    every given in 0..was.all.size {
      if lot.is_present() {
        descends(now.all, id, given) == any piece, earlier in was.all {
          earlier.is_present() and descends(was.all, piece, given) and descends(now.all, id, piece)
        }
      }
    }
  } by {
    descends_through(was, now, id, given)
  }
}

// A line of descent into the new lots passes through one that was present.
proof fn descends_through(was: Lots, now: Lots, id: Int, ancestor: Int) {
  require grows_from(was.all, now.all), 0 <= id < now.all.size, 0 <= ancestor < was.all.size

  claim if id < was.all.size {
    descends(now.all, id, ancestor) == descends(was.all, id, ancestor)
  }

  claim every piece, lot in was.all {
    if id < was.all.size and lot.is_present() and descends(now.all, id, piece) { piece == id }
  }

  claim if id >= was.all.size or was.all[id].is_present() {
    descends(now.all, id, ancestor) == any piece, lot in was.all {
      lot.is_present() and descends(was.all, piece, ancestor) and descends(now.all, id, piece)
    }
  }

  decreases id

  if now.all[id].parent is some(up) { descends_through(was, now, up, ancestor) }
}
