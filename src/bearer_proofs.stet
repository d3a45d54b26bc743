// Proofs that a renumbering gives no two pieces one number, and that a plain number leads to each
// piece that has borne it. Like those in harm_proofs.stet, they are a check on the rules.
part of history

// No piece that a renumbering touches then has the same number as another. The list of new numbers
// is one that the notes sheet would accept.
pub proof fn renumbering_repeats_no_number(was: Storeroom, note: Note, now: Storeroom) {
  require takes_effect(was, note, now)
  require note.action is :renumber(new_numbers) and notes.never_overlap(new_numbers)

  claim every a, lot in now.lots.all {
    every b, other in now.lots.all {
      if a != b and lot.number() == other.number() { lot == was.lots.all[a] }
    }
  }

  all = was.lots.all
  if note.action is :renumber(new_numbers) and can_follow(was, note) {
    prove every id, lot in all {
      now.lots.all[id] == lot or any at, number in note.numbers {
        leads_to(all, number, id)
          and now.lots.all[id].number() == successor(lot.number(), number, new_numbers[at])
          and is_free_for(all, now.lots.all[id].number(), id)
      }
    }

    prove every i, first in note.numbers {
      every j, second in note.numbers {
        every a, lot in all {
          every b, other in all {
            if a != b and leads_to(all, first, a) and leads_to(all, second, b) {
              successor(lot.number(), first, new_numbers[i])
                != successor(other.number(), second, new_numbers[j])
            }
          }
        }
      }
    } by {
      successors_differ(was.lots, note.numbers, new_numbers, i, j, a, b)
    }
  }
}

// Lots a and b are pieces of the old numbers in positions i and j, which may be the same.
proof fn successors_differ(
  lots: Lots,
  wanted: [Number],
  new_numbers: [Number],
  i: Size,
  j: Size,
  a: Size,
  b: Size,
) {
  require new_numbers.size == wanted.size, notes.never_overlap(new_numbers)
  require i < wanted.size, j < wanted.size, a != b
  require leads_to(lots.all, wanted[i], a), can_become(lots.all, wanted[i], new_numbers[i])
  require leads_to(lots.all, wanted[j], b), can_become(lots.all, wanted[j], new_numbers[j])

  claim successor(lots.all[a].number(), wanted[i], new_numbers[i])
    != successor(lots.all[b].number(), wanted[j], new_numbers[j])

  // Different new numbers never overlap. Parts of one old number keep letters that differ, and a
  // piece that takes the new number as it's written is the old number's only one.
  if i == j {
    if lots.all[a].number() == wanted[i] { leads_to_itself(lots, wanted[i], a, b) }
    if lots.all[b].number() == wanted[i] { leads_to_itself(lots, wanted[i], b, a) }
  }
}

// At every turn, each piece can be found under each number that it has borne, without the letters.
// So if none of the pieces that a number leads to bears it, as the rule for going back asks, then
// no piece does. And the plain number already leads to any piece that goes back by itself.
pub proof fn plain_numbers_lead_to_their_bearers(
  entries: [Entry],
  in_order: [Note],
  stages: [Storeroom],
  last: Storeroom,
  turn: Size,
) {
  require is_replay(entries, in_order, stages, last), turn < stages.size

  claim are_found_without_letters(stages[turn].lots.all)
  decreases turn

  if turn > 0 {
    plain_numbers_lead_to_their_bearers(entries, in_order, stages, last, turn - 1)
    note_keeps_bearers(stages[turn - 1], in_order[turn - 1], stages[turn])
  }
}

spec fn are_found_without_letters(all: [Lot]) -> Bool {
  every id, lot in all {
    every number: Number {
      if lot.is_present() and (lot.number() == number or lot.has_borne(number)) {
        leads_to(all, number.stem(), id)
      }
    }
  }
}

proof fn note_keeps_bearers(was: Storeroom, note: Note, now: Storeroom) {
  require takes_effect(was, note, now), are_found_without_letters(was.lots.all)

  claim are_found_without_letters(now.lots.all) by { cases note.action }

  prove grows_from(was.lots.all, now.lots.all) by { cases note.action }
  prove every id in 0..was.lots.all.size {
    every given in 0..was.lots.all.size {
      descends(now.lots.all, id, given) == descends(was.lots.all, id, given)
    }
  } by {
    descends_through(was.lots, now.lots, id, given)
  }

  if note.action is :renumber(new_numbers) and can_follow(was, note) {
    prove every at, number in note.numbers {
      every id in 0..was.lots.all.size {
        if leads_to(was.lots.all, number, id) and is_given(was.lots.all, new_numbers[at].stem()) {
          leads_to(was.lots.all, new_numbers[at].stem(), id)
        }
      }
    }

    prove every id, lot in was.lots.all {
      now.lots.all[id] == lot or any label: Label {
        now.lots.all[id].is_renumbered(lot, label)
          and (not label.reuses_stem or leads_to(was.lots.all, label.number.stem(), id))
      }
    }

    prove every number: Number {
      every id, lot in was.lots.all {
        if lot.answers_to(number) { now.lots.all[id].answers_to(number) }
      }
    }
  }
}
