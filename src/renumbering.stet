// Follows a renumbering, which changes the lots' numbers and nothing else in the storeroom.
part of storeroom

// A note's old and new numbers, which pair off by position, and the lots as they are before it.
type Renumbering { lots: read Lots, old_numbers: [Number], new_numbers: [Number], named: [Named] }
  claim stands_for(@named, @lots.all, @old_numbers) and @new_numbers.size == @named.size

fn renumber(edit lots: Lots, named: [Named], new_numbers: [Number], note: Note) {
  proved require stands_for(named, lots.all, note.numbers)
  require new_numbers.size == named.size
  claim if fails { identical(lots, old lots) }
  claim lots.registered == old lots.registered
  claim succeeds == can_renumber(old lots.all, note, new_numbers)
  claim if succeeds {
    are_renumbered(old lots.all, note.numbers, new_numbers, lots.all)
  }

  if remarks.has_doubt(note.remark) { fail Refusal.doubted_renumbering }
  renumbering = Renumbering { lots, old_numbers: note.numbers, new_numbers, named }
  renumbering.check_pairs()
  labels = renumbering.labels()
  prove every at, number in note.numbers {
    every id in 0..lots.all.size {
      if leads_to(lots.all, number, id) {
        labels.get(id) == label_for(lots.all, id, number, new_numbers[at])
      }
    }
  }

  prove every id, label in labels {
    any at, number in note.numbers {
      leads_to(lots.all, number, id) and label == label_for(lots.all, id, number, new_numbers[at])
    }
  }

  prove every new in new_numbers { lots.has(new.stem()) == lots.by_number.has(new.stem()) }
  lots.renumber(labels)
}

// Fails for the first pair that can't be followed.
fn Renumbering.check_pairs(self) {
  claim succeeds == every at in 0..@old_numbers.size {
    can_follow_pair(@lots.all, @old_numbers, @new_numbers, at)
  }

  whole_returns = @whole_returns()
  for at, each in @named {
    invariant every done in 0..at { can_follow_pair(@lots.all, @old_numbers, @new_numbers, done) }

    new = @new_numbers[at]
    @lots.check_not_renumbered(each.number, each.lots)
    if not @may_take(each, new, whole_returns) { fail @why_in_use(new) }
    @check_parts(each, new)
  }
}

// A number that's been given can be had only by going back to it, as a whole find or as one piece.
// Either way, no piece may take letters that meant another.
fn Renumbering.may_take(self, named: Named, new: Number, whole_returns: Set<Number>) -> Bool {
  proved require stands_for([named], @lots.all, [named.number])
  claim result
    == ((not is_given(@lots.all, new.stem())
        or whole_returns.has(new.stem())
        or piece_may_go_back(@lots.all, named.number, new))
      and every id, lot in @lots.all {
        if leads_to(@lots.all, named.number, id) {
          is_free_for(@lots.all, successor(lot.number(), named.number, new), id)
        }
      })

  stem = new.stem()
  if not @lots.has(stem) { return true }
  (whole_returns.has(stem) or @piece_may_go_back(named, new))
    and named.lots.all(lot => @lots.is_free_for(@next_number(lot, named.number, new), lot))
}

// The new numbers, without their letters, that a whole find may go back to. Each is weighed just
// once, since any number of pairs may share it.
fn Renumbering.whole_returns(self) -> Set<Number> {
  claim every new in @new_numbers {
    result.has(new.stem()) == find_may_go_back(@lots.all, @old_numbers, @new_numbers, new.stem())
  }

  var takers = Map<Number, Set<LotId>>()
  for at, each in @named {
    invariant every new in @new_numbers[..at] {
      takers.has(new.stem()) == is_given(@lots.all, new.stem())
    }

    invariant every stem, ids in takers {
      is_given(@lots.all, stem) and every id: LotId {
        ids.has(id) == takes(@lots.all, @old_numbers[..at], @new_numbers, stem, id)
      }
    }

    stem = @new_numbers[at].stem()
    if @lots.has(stem) { takers.get_or_insert(stem, Set()).extend(each.lots) }
  }

  var found = Set<Number>()
  for stem, ids in takers {
    invariant every done: Number {
      found.has(done)
        == (takers.has(done)
          and not _rest.has(done)
          and find_may_go_back(@lots.all, @old_numbers, @new_numbers, done))
    }

    is_borne = ids.any(lot => @lots.all[lot].number().has_same_stem(stem))
    if not is_borne and @lots.leads_just_to(stem, ids) { found.add(stem) }
  }

  found
}

fn Renumbering.piece_may_go_back(self, named: Named, new: Number) -> Bool {
  proved require stands_for([named], @lots.all, [named.number])
  claim result == piece_may_go_back(@lots.all, named.number, new)

  if new.letters.is_empty() { return false }
  named.lots.all(lot => @lots.answers_to(lot, new) and @lots.all[lot].number() != new)
}

// Says whose the number is. If it already leads to a piece that the note gives it to, it's the
// find's own, and a warning that it's counted twice would invite deleting a good row.
fn Renumbering.why_in_use(self, new: Number) -> Refusal {
  stem = new.stem()
  for at, each in @named {
    if @new_numbers[at].has_same_stem(stem) and each.lots.any(lot => @lots.leads_to(stem, lot)) {
      return :cannot_go_back(new)
    }
  }

  entry = @lots.entry_with(new) else @lots.entry_with(stem) else return :given_by_a_note(new)
  :number_in_register(entry)
}

// Each part has to be clear, and to have room for its letters in the new number.
fn Renumbering.check_parts(self, named: Named, new: Number) {
  proved require stands_for([named], @lots.all, [named.number])
  claim succeeds == every id, lot in @lots.all {
    if leads_to(@lots.all, named.number, id) {
      not is_given_twice(@lots.all, lot.number())
        and (lot.number() == named.number or new.letters.is_empty())
    }
  }

  for lot in named.lots {
    present = @lots.all[lot].number()
    if @lots.is_ambiguous(present) { fail Refusal.ambiguous_number(present) }
    if present != named.number and not new.letters.is_empty() {
      fail Refusal.already_divided(named.number)
    }
  }
}

// What each piece of the old numbers is to be called.
fn Renumbering.labels(self) -> Map<LotId, Label> {
  claim succeeds == lead_to_different_pieces(@lots.all, @old_numbers)
  claim if succeeds { are_labels(result, @lots.all, @named, @new_numbers) }

  var labels = Map<LotId, Label>()
  for at, each in @named {
    invariant are_labels(labels, @lots.all, @named[..at], @new_numbers)
    invariant lead_to_different_pieces(@lots.all, @old_numbers[..at])

    if each.lots.first_where(lot => labels.has(lot)) is some(lot) {
      fail Refusal.named_twice(@lots.all[lot].number())
    }

    new = @new_numbers[at]
    reuses_stem = @lots.has(new.stem())
    spec before = labels
    for done, lot in each.lots {
      invariant every id: LotId {
        if each.lots[..done].has(id) {
          labels.get(id) == label_for(@lots.all, id, each.number, new)
        } else {
          labels.get(id) == before.get(id)
        }
      }

      labels[lot] = Label { number: @next_number(lot, each.number, new), reuses_stem }
    }
  }

  labels
}

// A part of the old number keeps its letters.
fn Renumbering.next_number(self, lot: LotId, number: Number, new: Number) -> Number {
  present = @lots.all[lot].number()
  if present == number { new } else { new.with_letters(present.letters) }
}

spec fn are_labels(
  labels: Map<LotId, Label>,
  all: [Lot],
  named: [Named],
  new_numbers: [Number],
) -> Bool {
  named.size <= new_numbers.size
    and (every id, _ in labels {
      any each in named { each.lots.has(id) }
    })
    and every at, each in named {
      every id in each.lots {
        id < all.size and labels.get(id) == label_for(all, id, each.number, new_numbers[at])
      }
    }
}
