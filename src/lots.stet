// A lot is the fragments that one number was given to, by the register or by a division. Lots are
// never removed, so an old number can always be followed down to the present ones. A renumbering
// gives a lot a further number, or an earlier one again, and makes no new lot.
//
// A lot is present until it's divided. A present lot is what README.md and the comments call a
// piece, and pieces that have been mended together are one component.
import ./groups { has_no_repeats }
import ./notes { Part }
import ./numbers { Number }
import ./problems { Refusal }
import ./register { Count, Entry }

// A position in `Lots.all`.
pub type LotId = Size

// A number that a renumbering gave. It reuses its stem if the lot went back to it, with the whole
// find or alone. The plain number then led to the lot already, perhaps through a whole that the lot
// came from.
pub data Label { number: Number, reuses_stem: Bool }

pub data Lot {
  first_number: Number,
  labels: List<Label> = [],  // in order
  fragments: Count,
  entry: Size,  // the position of the register entry that its fragments came from
  parent: LotId? = none,
  // If it's been divided, its parts are the lots in first_part..parts_end.
  first_part: LotId = 0,
  parts_end: LotId = 0,
}

// The number that it bears now, or bore when it was divided.
pub fn Lot.number(self) -> read Number {
  if @labels.is_empty() { @first_number } else { @labels[@labels.size - 1].number }
}

pub fn Lot.is_present(self) -> Bool { @parts_end == 0 }

pub spec fn Lot.present_fragments(self) -> Int {
  if @parts_end == 0 { @fragments } else { 0 }
}

pub spec fn Lot.has_borne(self, number: Number) -> Bool {
  @first_number == number or any label in @labels { label.number == number }
}

// Whether the lot was given this number. What the register or a renumbering calls JE 5a is also
// part of JE 5, which stays with the lots that it was first given to.
pub spec fn Lot.answers_to(self, number: Number) -> Bool {
  @first_number == number
    or (@parent is none and number.is_stem_of(@first_number))
    or any label in @labels {
      label.number == number or (not label.reuses_stem and number.is_stem_of(label.number))
    }
}

pub spec fn is_given(all: [Lot], number: Number) -> Bool {
  any lot in all { lot.answers_to(number) }
}

// Whether one lot has just this number, and another answers to it as well.
pub spec fn is_given_twice(all: [Lot], number: Number) -> Bool {
  any id, lot in all {
    lot.number() == number
      and any other_id, other in all { other_id != id and other.answers_to(number) }
  }
}

// Whether `id` is a present lot that was given this number, or came from one that was.
pub spec fn leads_to(all: [Lot], number: Number, id: Int) -> Bool {
  0 <= id < all.size
    and all[id].is_present()
    and any given, lot in all { lot.answers_to(number) and descends(all, id, given) }
}

// Whether `id` is `ancestor` itself, or was divided from it in any number of steps.
pub spec fn descends(all: [Lot], id: Int, ancestor: Int) -> Bool {
  claim if result { ancestor <= id }
  decreases id

  if id == ancestor { return true }
  0 <= id < all.size and all[id].parent is some(up) and up < id and descends(all, up, ancestor)
}

// Whether this lot, which the number leads to, hasn't been renumbered since that was last given.
pub spec fn is_current(all: [Lot], number: Number, id: Int) -> Bool {
  0 <= id < all.size
    and all[id].number().has_same_stem(number)
    and (number.letters.is_empty() or is_cut_from(all, id, number))
}

// Whether the lot bears this number, or nothing but divisions part it from one that bore it last.
spec fn is_cut_from(all: [Lot], id: Int, number: Number) -> Bool {
  decreases id

  if id < 0 or id >= all.size { return false }
  if all[id].number() == number { return true }
  all[id].labels.is_empty()
    and all[id].parent is some(up)
    and up < id
    and is_cut_from(all, up, number)
}

pub type Lots {
  pub readonly all: List<Lot>,
  pub readonly registered: Int,  // the register's total of fragments
  // The lots that each number was given to. A number has several if it was entered twice, or if
  // the register or a renumbering lists its lettered parts.
  pub readonly by_number: Map<Number, List<LotId>>,
}
  // No fragment is lost or invented, either in total or from any one number.
  claim @all.sum(lot => lot.present_fragments()) == @registered
  claim every id, lot in @all {
    if not lot.is_present() {
      id < lot.first_part < lot.parts_end <= @all.size
        and @all[lot.first_part..lot.parts_end].sum(part => part.fragments) == lot.fragments
    }
  }
  // A lot and its parts agree that they belong together.
  claim every id, lot in @all {
    every part in lot.first_part..lot.parts_end { part < @all.size and @all[part].parent == id }
  }
  claim every id, lot in @all {
    if lot.parent is some(up) { up < id and @all[up].first_part <= id < @all[up].parts_end }
  }
  claim every lot in @all {
    if lot.parent is some(up) { lot.first_number.has_same_stem(@all[up].number()) }
  }
  // No number that was ever given is forgotten, or filed under a lot that wasn't given it.
  claim is_indexed(@all, @by_number)
  // A number with letters is never given before the plain one.
  claim every number, _ in @by_number { @by_number.has(number.stem()) }
  // Lots that share a number were all undivided at once, so none of them came from another.
  claim every _, ids in @by_number { were_present_together(@all, ids) }

spec fn were_present_together(all: [Lot], ids: [LotId]) -> Bool {
  every id in ids {
    id < all.size and every other in ids { all[id].is_present() or other < all[id].first_part }
  }
}

spec fn is_indexed(all: [Lot], by_number: Map<Number, List<LotId>>) -> Bool {
  (every id, lot in all {
    every number: Number {
      if lot.answers_to(number) { by_number.get(number) is some(ids) and ids.has(id) }
    }
  })
    and every number, ids in by_number {
      ids.size > 0
        and has_no_repeats(ids)
        and every id in ids { id < all.size and all[id].answers_to(number) }
    }
}

// Each entry's lot has the same position as the entry.
pub fn Lots.new(entries: [Entry]) -> Lots {
  claim result.registered == entries.sum(entry => entry.fragments)
  claim result.all.size == entries.size
  claim every at, entry in entries {
    result.all[at] == Lot { first_number: entry.number, fragments: entry.fragments, entry: at }
  }

  all = List.filled_by(entries.size, at => {
    Lot { first_number: entries[at].number, fragments: entries[at].fragments, entry: at }
  })

  var by_number = Map<Number, List<LotId>>()
  for id, lot in all {
    invariant is_indexed(all[..id], by_number)

    file_with_stem(edit by_number, lot.first_number, id)
  }

  Lots { all, registered: entries.sum(entry => entry.fragments), by_number }
}

fn file_under(edit by_number: Map<Number, List<LotId>>, number: Number, id: LotId) {
  by_number.get_or_insert(number, []).push(id)
}

fn file_with_stem(edit by_number: Map<Number, List<LotId>>, number: Number, id: LotId) {
  file_under(edit by_number, number, id)
  if not number.letters.is_empty() { file_under(edit by_number, number.stem(), id) }
}

// Whether `now` is `was` with this lot divided. The new lots go at the end.
pub spec fn is_division(was: [Lot], id: Int, parts: [Part], now: [Lot]) -> Bool {
  0 <= id < was.size
    and now.size == was.size + parts.size
    and (every at, lot in was {
      if at != id {
        now[at] == lot
      } else {
        now[at] == Lot { ..lot, first_part: now[at].first_part, parts_end: now[at].parts_end }
          and now[at].first_part == was.size
          and now[at].parts_end == now.size
      }
    })
    and every at, part in parts {
      lot = now[was.size + at]
      lot.fragments == part.fragments
        and lot.parent is some(up)
        and up == id
        and lot.entry == was[id].entry
        and lot.is_present()
        and lot.first_number.is_lettered(was[id].number(), part.letters)
        and lot.labels.is_empty()
    }
}

pub fn Lots.divide(edit self, id: LotId, parts: [Part]) {
  proved require id < @all.size and @all[id].is_present()
  proved require parts.sum(part => part.fragments) == @all[id].fragments
  proved require every part in parts {
    not @by_number.has(@all[id].number().with_letters(part.letters))
  }

  claim @registered == old @registered
  claim is_division(old @all, id, parts, @all)

  whole = copy @all[id]
  first_part = @all.size
  @all.append(parts.map(part => Lot {
    first_number: whole.number().with_letters(part.letters),
    fragments: part.fragments,
    entry: whole.entry,
    parent: id,
  }))

  @all[id] = Lot { ..whole, first_part, parts_end: @all.size }
  for part in first_part..@all.size {
    invariant is_indexed(@all[..part], @by_number)
    invariant every _, ids in @by_number { were_present_together(@all, ids) }
    invariant every number, ids in @by_number {
      (old @by_number).has(number) or every other in ids { other >= first_part }
    }

    file_under(edit @by_number, @all[part].first_number, part)
  }
}

// Whether this is `was` with this label added, and nothing else changed.
pub spec fn Lot.is_renumbered(self, was: Lot, label: Label) -> Bool {
  self == Lot { ..was, labels: @labels } and @labels == was.labels + [label]
}

// Whether no lot but this one was ever given this very number.
pub spec fn is_free_for(all: [Lot], number: Number, id: Int) -> Bool {
  every other, lot in all { other == id or not lot.answers_to(number) }
}

// Gives each of these present lots its new number.
pub fn Lots.renumber(edit self, labels: Map<LotId, Label>) {
  proved require every id, label in labels {
    id < @all.size
      and @all[id].is_present()
      and label.reuses_stem == @by_number.has(label.number.stem())
      and is_free_for(@all, label.number, id)
  }

  claim @registered == old @registered
  claim @all.size == (old @all).size
  claim every id, lot in old @all {
    if labels.get(id) is some(label) { @all[id].is_renumbered(lot, label) } else { @all[id] == lot }
  }

  for id, label in labels {
    invariant @all.size == (old @all).size and is_indexed(@all, @by_number)
    invariant every other, lot in old @all {
      if labels.get(other) is some(new) and not _rest.has(other) {
        @all[other].is_renumbered(lot, new)
      } else {
        @all[other] == lot
      }
    }

    invariant every given, ids in @by_number {
      if (old @by_number).has(given) {
        ids == (old @by_number)[given]
      } else {
        every other in ids { labels.has(other) and not _rest.has(other) }
      }
    }

    invariant every given, _ in old @by_number { @by_number.has(given) }
    invariant every given, _ in @by_number { @by_number.has(given.stem()) }

    @all[id].labels.push(label)
    if label.reuses_stem {
      @by_number.get_or_insert(label.number, []).push_unique(id)
    } else {
      file_with_stem(edit @by_number, label.number, id)
    }
  }
}

pub fn Lots.has(self, number: Number) -> Bool {
  claim result == is_given(@all, number)

  @by_number.has(number)
}

pub fn Lots.answers_to(self, id: LotId, number: Number) -> Bool {
  require id < @all.size
  claim result == @all[id].answers_to(number)

  @by_number.get(number) is some(ids) and ids.has(id)
}

pub fn Lots.is_free_for(self, number: Number, id: LotId) -> Bool {
  claim result == is_free_for(@all, number, id)

  ids = @by_number.get(number) else return true
  ids.all(other => other == id)
}

// A division or a renumbering has to use the latest number. `ids` are the lots that it leads to.
pub fn Lots.check_not_renumbered(self, number: Number, ids: [LotId]) {
  claim succeeds == every id in ids { is_current(@all, number, id) }

  for id in ids {
    if not @is_current(number, id) { fail Refusal.already_renumbered(number, @all[id].number()) }
  }
}

// Whether a number that leads to this lot was last given since the lot was last renumbered. Going
// back gives the plain number again, but only the letters that the pieces then take.
fn Lots.is_current(self, number: Number, id: LotId) -> Bool {
  require id < @all.size
  claim result == is_current(@all, number, id)

  if not @all[id].number().has_same_stem(number) { return false }
  if number.letters.is_empty() { return true }
  var at = id
  while @all[at].number() != number {
    if not @all[at].labels.is_empty() { return false }
    at = @all[at].parent else return false
  }

  true
}

// The lot that was first given this number, which has to be known.
fn Lots.first_given(self, number: Number) -> read Lot { @all[@by_number[number][0]] }

// Whether a number that's been given first came from a renumbering.
pub fn Lots.is_new_number(self, number: Number) -> Bool {
  first = @first_given(number).first_number
  first != number and first.stem() != number
}

// The position of the register's first entry with this number. A plain one may have any letters.
pub fn Lots.entry_with(self, number: Number) -> Size? {
  if not @has(number) or @is_new_number(number) { return none }
  first = @first_given(number)
  if first.parent is none { first.entry } else { none }
}

// Whether the register gives this number twice, or both as a whole and as lettered parts.
pub fn Lots.is_ambiguous(self, number: Number) -> Bool {
  claim result == is_given_twice(@all, number)

  ids = @by_number.get(number) else return false
  ids.size > 1 and ids.any(id => @all[id].number() == number)
}

// Returns the undivided lots that a number leads to today.
pub fn Lots.follow(self, number: Number) -> List<LotId> {
  claim every found in result { found < @all.size and @all[found].is_present() }

  // Every old number leads to all its present pieces, to nothing else, and to nothing twice.
  claim every id in 0..@all.size { result.has(id) == leads_to(@all, number, id) }
  claim has_no_repeats(result)

  ids = @by_number.get(number) else return []
  var found = List<LotId>()
  for at, id in ids {
    invariant every done in ids[..at] {
      every other, lot in @all {
        if lot.is_present() and descends(@all, other, done) { found.has(other) }
      }
    }

    invariant has_no_repeats(found)
    invariant every other in found {
      other < @all.size
        and @all[other].is_present()
        and any done in ids[..at] { descends(@all, other, done) }
    }

    prove every done in ids[..at] {
      every other in 0..@all.size {
        not (descends(@all, other, done) and descends(@all, other, id))
      }
    } by {
      peers_share_nothing(self, other, done, id)
    }

    found.append(@present(id))
  }

  found
}

// Unlike `follow`, this visits none of the number's other parts.
pub fn Lots.leads_to(self, number: Number, id: LotId) -> Bool {
  require id < @all.size, @all[id].is_present()
  claim result == leads_to(@all, number, id)

  ids = @by_number.get(number) else return false
  var at = id
  while not ids.has(at) {
    invariant every given in ids { descends(@all, id, given) == descends(@all, at, given) }

    at = @all[at].parent else return false
  }

  true
}

// Whether the number leads to the wanted lots, and to no others.
pub fn Lots.leads_just_to(self, number: Number, wanted: Set<LotId>) -> Bool {
  claim result == every id: LotId { wanted.has(id) == leads_to(@all, number, id) }

  // This comes first, so that a few pieces aren't compared with every part of a large bag.
  ids = @by_number.get(number) else return wanted.is_empty()
  ids.all(id => @is_within(id, wanted)) and Set.of(@follow(number)).has_all(wanted)
}

// Whether the wanted lots have all of this one's fragments.
fn Lots.is_within(self, id: LotId, wanted: Set<LotId>) -> Bool {
  require id < @all.size
  claim result == every other, lot in @all {
    if lot.is_present() and descends(@all, other, id) { wanted.has(other) }
  }

  prove every other in 0..@all.size {
    descends(@all, other, id)
      == (other == id
        or any part in @all[id].first_part..@all[id].parts_end { descends(@all, other, part) })
  } by {
    descends_by_a_part(self, other, id)
  }

  if @all[id].is_present() { return wanted.has(id) }
  for part in @all[id].first_part..@all[id].parts_end {
    invariant every done in @all[id].first_part..part {
      every other, lot in @all {
        if lot.is_present() and descends(@all, other, done) { wanted.has(other) }
      }
    }

    if not @is_within(part, wanted) { return false }
  }

  true
}

// Returns the undivided lots that hold this lot's fragments today.
pub fn Lots.present(self, id: LotId) -> List<LotId> {
  require id < @all.size
  claim every found in result { found < @all.size }
  claim every other, lot in @all {
    result.has(other) == (lot.is_present() and descends(@all, other, id))
  }

  claim has_no_repeats(result)
  claim result.sum(found => @all[found].fragments) == @all[id].fragments

  var family: List<LotId> = [id], found = List<LotId>(), done = 0
  while done < family.size {
    invariant every member in family { member < @all.size and descends(@all, member, id) }
    invariant has_no_repeats(family) and has_no_repeats(found)
    invariant every member in family {
      member >= id
        and (member == id or (@all[member].parent is some(up) and family[..done].has(up)))
    }

    invariant every other in found { family[..done].has(other) and @all[other].is_present() }
    invariant every member in family[..done] {
      if @all[member].is_present() { found.has(member) }
    }

    invariant every other, lot in @all {
      if lot.parent is some(up) and family[..done].has(up) { family.has(other) }
    }

    invariant found.sum(each => @all[each].fragments)
        + family[done..].sum(each => @all[each].fragments)
      == @all[id].fragments

    next = family[done]
    if @all[next].is_present() { found.push(next) } else { family.append(@parts_of(next)) }
    done += 1
  }

  prove every other in 0..@all.size {
    if descends(@all, other, id) { family.has(other) }
  } by {
    holds_descendants(@all, family, other, id)
  }

  found
}

fn Lots.parts_of(self, id: LotId) -> List<LotId> {
  proved require id < @all.size and not @all[id].is_present()
  claim every part in result { part < @all.size and @all[part].parent == id }
  claim every other, lot in @all {
    if lot.parent == id { result.has(other) }
  }

  claim has_no_repeats(result)
  claim result.sum(part => @all[part].fragments) == @all[id].fragments

  lot = @all[id]
  var parts = List<LotId>()
  for part in lot.first_part..lot.parts_end { parts.push(part) }

  parts
}

// A list that holds a lot, and the parts of each of its members, holds all that lot's descendants.
proof fn holds_descendants(all: [Lot], family: [LotId], id: Int, ancestor: LotId) {
  require family.has(ancestor)
  require every other, lot in all {
    if lot.parent is some(up) and family.has(up) { family.has(other) }
  }

  claim if descends(all, id, ancestor) {
    any member in family { member == id }
  }

  decreases id

  if 0 <= id < all.size and all[id].parent is some(up) and up < id {
    holds_descendants(all, family, up, ancestor)
  }
}

// Whatever was divided from a lot came from one of its parts.
proof fn descends_by_a_part(lots: Lots, id: Int, ancestor: LotId) {
  require 0 <= id < lots.all.size, ancestor < lots.all.size

  claim descends(lots.all, id, ancestor)
    == (id == ancestor or any part in lots.all[ancestor].first_part..lots.all[ancestor].parts_end {
      descends(lots.all, id, part)
    })

  decreases id

  if lots.all[id].parent is some(up) { descends_by_a_part(lots, up, ancestor) }
}

// No lot comes from two others that were present at the same time.
proof fn peers_share_nothing(lots: Lots, id: Int, a: LotId, b: LotId) {
  require a < lots.all.size, b < lots.all.size, a != b
  require lots.all[a].is_present() or b < lots.all[a].first_part
  require lots.all[b].is_present() or a < lots.all[b].first_part

  claim not (descends(lots.all, id, a) and descends(lots.all, id, b))
  decreases id

  comes_after_division(lots, a, b)
  comes_after_division(lots, b, a)
  if 0 <= id < lots.all.size and lots.all[id].parent is some(up) {
    peers_share_nothing(lots, up, a, b)
  }
}

proof fn comes_after_division(lots: Lots, id: Int, ancestor: LotId) {
  require ancestor < lots.all.size

  claim if id != ancestor and descends(lots.all, id, ancestor) {
    not lots.all[ancestor].is_present() and id >= lots.all[ancestor].first_part
  }

  decreases id

  if 0 <= id < lots.all.size and lots.all[id].parent is some(up) {
    comes_after_division(lots, up, ancestor)
  }
}

// A number that's clear, and whose lot hasn't been divided, leads to that lot alone.
pub proof fn leads_to_itself(lots: Lots, number: Number, id: Int, other: Int) {
  require 0 <= id < lots.all.size, lots.all[id].number() == number, lots.all[id].is_present()
  require not is_given_twice(lots.all, number)

  claim if leads_to(lots.all, number, other) { other == id }

  has_no_descendants(lots, id, other)
}

proof fn has_no_descendants(lots: Lots, id: Int, other: Int) {
  require 0 <= id < lots.all.size, lots.all[id].is_present()

  claim if descends(lots.all, other, id) { other == id }
  decreases other

  if 0 <= other < lots.all.size and lots.all[other].parent is some(up) {
    has_no_descendants(lots, id, up)
  }
}
