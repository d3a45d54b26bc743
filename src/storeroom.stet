// The storeroom on one day: its lots, the components and objects that they make up, and where each
// component is. A note takes it to the next state.
part renumbering, rules

import time { Date }
import ./groups { Groups }
import ./lots {
  Label, Lot, LotId, Lots, is_current, is_division, is_free_for, is_given, is_given_twice, leads_to,
  leads_to_itself,
}
import ./notes { Note, Part }
import ./numbers { Number }
import ./problems { Refusal, Warning }
import ./register { Entry, StorageBox }
import ./remarks

// The note that put something in its box, and the last day on which that can have happened. If
// several have named the box since it got there, it's the one whose date can be latest.
data Placing { row: Int, latest: Date }

// A thing that's stored and moved as one: a lot, or several that have been mended together.
data Component { box: StorageBox, placing: Placing? = none, mend_row: Int? = none }

// A number in a note, and the present lots that it stands for.
data Named { number: Number, lots: List<LotId> }

pub type Storeroom {
  pub readonly lots: Lots,
  pub readonly components: Groups,
  pub readonly objects: Groups,
  // By lot, but only the one at a component's leader is current. So a component has just one box.
  details: List<Component>,
}
  claim @details.size == @lots.all.size
  claim @components.leaders.size == @lots.all.size and @objects.leaders.size == @lots.all.size
  // No component is shared between two objects.
  claim nests(@components, @objects)

spec fn nests(components: Groups, objects: Groups) -> Bool {
  components.leaders.size == objects.leaders.size
    and every lot, leader in components.leaders { objects.leaders[lot] == objects.leaders[leader] }
}

pub fn Storeroom.new(entries: [Entry]) -> Storeroom {
  claim is_as_registered(entries, result)
  claim result.lots.registered == entries.sum(entry => entry.fragments)

  Storeroom {
    lots: Lots(entries),
    components: Groups(entries.size),
    objects: Groups(entries.size),
    details: entries.map(entry => Component { box: entry.box }),
  }
}

fn Storeroom.component_of(self, lot: LotId) -> read Component { @details[@components.leaders[lot]] }

pub fn Storeroom.box_of(self, lot: LotId) -> read StorageBox { @component_of(lot).box }

pub fn Storeroom.is_mended(self, lot: LotId) -> Bool { @component_of(lot).mend_row is not none }

// Applies the whole of a note, or fails with a Refusal.
pub fn Storeroom.apply(edit self, note: Note) -> List<Warning> {
  claim succeeds == can_follow(old self, note)
  claim takes_effect(old self, note, self)
  claim if fails { identical(self, old self) }
  claim @lots.registered == old @lots.registered

  // A possible join merges nothing.
  claim if note.action is :possible_join { identical(self, old self) }

  // Nor does a division or a move.
  claim if note.action is :divide(_) | :move(_, _) { keeps_objects(old @objects, @objects) }

  // Nor does a note that's in doubt, whatever its action.
  claim if remarks.has_doubt(note.remark) { keeps_objects(old @objects, @objects) }

  // A join or a mend between numbers that's in doubt changes nothing at all.
  claim if note.action is :join | :mend(_)
      and note.numbers.size > 1
      and remarks.has_doubt(note.remark) {
    identical(self, old self)
  }

  // Only a move or a mend changes where anything is.
  claim if note.action is not :move(_, _) | :mend(_) { keeps_boxes(old self, self) }

  // A renumbering changes no piece's count or box, nor what shares a component or an object.
  claim if note.action is :renumber(_) {
    @lots.all.size == (old @lots.all).size
      and (every id, lot in old @lots.all {
        @lots.all[id].present_fragments() == lot.present_fragments()
          and @lots.all[id].entry == lot.entry
      })
      and identical(self, Storeroom { ..old self, lots: @lots })
  }

  // A report of uncertain order changes nothing: the pieces go to the note's box all the same.
  claim if succeeds
      and result.any(warning => warning is :uncertain_move(_, _) | :uncertain_mend(_, _)) {
    match note.action {
      :move(_, to) | :mend(some(to)) => puts_in_box(old self, note.numbers, to, self)
      else => false
    }
  }

  named = @look_up(note.numbers)
  match note.action {
    :divide(parts) => @divide(named[0], parts)
    :move(from, to) => return @move(named, from, to, note)
    :mend(_) if note.is_doubted() => return [:doubted_mend]
    :mend(to) => return @mend(named, to, note)
    :join if note.is_doubted() => return [:doubted_join]
    :join => @join(named, note)
    :possible_join => {}
    :renumber(new_numbers) => renumber(edit @lots, named, new_numbers, note)
  }

  []
}

// Two lots that were there before are one object now only if they were then, and the reverse.
spec fn keeps_objects(was: Groups, now: Groups) -> Bool {
  every a in 0..was.leaders.size {
    every b in 0..was.leaders.size {
      (now.leaders[a] == now.leaders[b]) == (was.leaders[a] == was.leaders[b])
    }
  }
}

spec fn keeps_boxes(was: Storeroom, now: Storeroom) -> Bool {
  every lot, leader in was.components.leaders {
    now.components.leaders[lot] == leader and now.details[leader].box == was.details[leader].box
  }
}

// What counts as having placed this component, once the note has put it in `box`.
fn Component.placing_after(self, note: Note, box: StorageBox) -> Placing {
  if @box.key == box.key and @placing is some(earlier) and earlier.latest > note.date.last {
    return earlier
  }

  Placing { row: note.row, latest: note.date.last }
}

fn Storeroom.latest_placing(self, ids: [LotId]) -> Placing? {
  ids.filter_map(id => @component_of(id).placing).max_by(each => each.latest)
}

// Whether `named` has each number in turn, with all of its present lots and no others.
spec fn stands_for(named: [Named], all: [Lot], wanted: [Number]) -> Bool {
  named.size == wanted.size and every at, each in named {
    each.number == wanted[at]
      and (every lot in each.lots { leads_to(all, each.number, lot) })
      and every lot in 0..all.size {
        if leads_to(all, each.number, lot) { each.lots.has(lot) }
      }
  }
}

fn Storeroom.look_up(self, wanted: [Number]) -> List<Named> {
  claim succeeds == every number in wanted { is_clear(@lots.all, number) }
  claim if succeeds { stands_for(result, @lots.all, wanted) }

  unknown = wanted.filter(number => not @lots.has(number))
  if not unknown.is_empty() { fail Refusal.unknown_number(unknown) }
  if wanted.first_where(number => @lots.is_ambiguous(number)) is some(number) {
    fail Refusal.ambiguous_number(number)
  }

  wanted.map(number => Named { number, lots: @lots.follow(number) })
}

fn Storeroom.divide(edit self, named: Named, parts: [Part]) {
  proved require is_clear(@lots.all, named.number)
  proved require every lot in named.lots { leads_to(@lots.all, named.number, lot) }
  claim succeeds == can_divide(old self, named.number, parts)
  claim if fails { identical(self, old self) }
  claim @lots.registered == old @lots.registered
  claim keeps_objects(old @objects, @objects) and keeps_boxes(old self, self)
  claim if succeeds { follows_division(old self, named.number, parts, self) }

  Named { number, lots } = named
  id = lots[0]
  prove every at, lot in @lots.all {
    every other in lots {
      if lot.number() == number and lot.is_present() { at == other }
    }
  } by {
    leads_to_itself(@lots, number, at, other)
  }

  @lots.check_not_renumbered(number, lots)
  whole = @lots.all[id]
  if not whole.is_present() or whole.number() != number { fail Refusal.already_divided(number) }
  if @component_of(id).mend_row is some(row) { fail Refusal.divides_mended(number, row) }
  in_parts = parts.sum(part => i128(part.fragments))
  if in_parts != whole.fragments {
    fail Refusal.count_mismatch(number, whole.fragments, in_parts)
  }

  for part in parts {
    lettered = number.with_letters(part.letters)
    if @lots.has(lettered) { fail Refusal.letter_in_use(lettered) }
  }

  component = copy @component_of(id)
  first_part = @lots.all.size
  @lots.divide(id, parts)
  @details.grow_by(parts.size, component)
  @components.add(parts.size)
  @objects.add(parts.size)

  // A join was about the whole lot, so it holds for each of its parts.
  if not @objects.is_alone(id) {
    for part in first_part..@lots.all.size {
      invariant nests(@components, @objects) and keeps_objects(old @objects, @objects)
      invariant every other, leader in @objects.leaders {
        if other >= part or leader >= part { leader == other }
      }

      invariant every done in first_part..part { @objects.leaders[done] == @objects.leaders[id] }

      @objects.merge(id, part)
    }
  }

  prove splits(old self, id, parts, self)
}

fn Storeroom.join(edit self, named: [Named], note: Note) {
  proved require stands_for(named, @lots.all, note.numbers)
  claim if fails { identical(self, old self) }
  claim identical(@lots, old @lots)
  claim succeeds == each_is_together(@lots.all, old @objects, note.numbers)
  claim if succeeds { follows_join(old self, note.numbers, self) }

  for each in named {
    if not @objects.are_together(each.lots) { fail Refusal.parts_apart(each.number, :objects) }
  }

  first_lots = named.map(each => each.lots[0])
  proof first_lots_suffice(named, @lots.all, note.numbers, @objects, first_lots)
  @objects.merge_all(first_lots)
}

fn Storeroom.mend(edit self, named: [Named], to: StorageBox?, note: Note) -> List<Warning> {
  proved require stands_for(named, @lots.all, note.numbers)
  claim if fails { identical(self, old self) }
  claim identical(@lots, old @lots)
  claim succeeds
    == (each_is_together(@lots.all, old @components, note.numbers)
      and (to is not none or all_are_in_one_box(old self, note.numbers)))
  claim if succeeds { follows_mend(old self, note.numbers, to, self) }
  claim if succeeds and to is none { result.is_empty() }

  for each in named {
    if not @components.are_together(each.lots) {
      fail Refusal.parts_apart(each.number, :components)
    }
  }

  first_lots = named.map(each => each.lots[0])
  proof first_lots_suffice(named, @lots.all, note.numbers, @components, first_lots)
  proof first_lots_suffice(named, @lots.all, note.numbers, @objects, first_lots)
  mended = @mended_from(first_lots, to, note)
  warnings = named.filter_map(each => @warning_about_mend(each, try to, note.date.first))
  @objects.merge_all(first_lots)
  @components.merge_all(first_lots)
  @details[@components.leaders[first_lots[0]]] = mended
  warnings
}

// While each number's lots are in one group, the first of them can stand for the rest.
proof fn first_lots_suffice(
  named: [Named],
  all: [Lot],
  wanted: [Number],
  groups: Groups,
  first_lots: [LotId],
) {
  require stands_for(named, all, wanted),
    groups.leaders.size == all.size,
    first_lots.size == named.size
  require every at, each in named {
    each.lots.size > 0
      and first_lots[at] == each.lots[0]
      and every lot in each.lots { groups.leaders[lot] == groups.leaders[each.lots[0]] }
  }

  claim every lot in 0..all.size {
    touches(all, groups, wanted, lot) == groups.is_with(lot, first_lots)
  }
}

// With no box of its own, a mended component stays where all its pieces were.
fn Storeroom.mended_from(self, ids: [LotId], to: StorageBox?, note: Note) -> Component {
  if to is some(box) {
    placings = ids.map(id => @component_of(id).placing_after(note, box))
    return Component { box, placing: placings.max_by(each => each.latest), mend_row: note.row }
  }

  if not @share_a_box(ids) {
    fail Refusal.mend_has_no_box(Set.of(ids.map(id => copy @box_of(id).name)).keys())
  }

  Component { box: @box_of(ids[0]), placing: @latest_placing(ids), mend_row: note.row }
}

fn Storeroom.move(
  edit self,
  named: [Named],
  from: StorageBox?,
  to: StorageBox,
  note: Note,
) -> List<Warning> {
  proved require stands_for(named, @lots.all, note.numbers)
  claim if fails { identical(self, old self) }
  claim identical(self, Storeroom { ..old self, details: @details })
  claim succeeds == every number in note.numbers { are_in_one_box(old self, number, number) }
  claim if succeeds { follows_move(old self, note.numbers, to, self) }

  for each in named {
    if not @share_a_box(each.lots) { fail Refusal.parts_apart(each.number, :boxes) }
  }

  warnings = named.filter_map(each => @warning_about_move(each, from, to, note.date.first))
  moved = named.flat_map(each => each.lots)
  prove every lot in 0..@lots.all.size {
    touches(@lots.all, @components, note.numbers, lot) == @components.is_with(lot, moved)
  }

  for at, lot in moved {
    invariant every leader, component in @details {
      is_moved = any other in moved[..at] { @components.leaders[other] == leader }
      component.box == if is_moved { to } else { (old @details)[leader].box }
        and component.mend_row == (old @details)[leader].mend_row
    }

    edit component = @details[@components.leaders[lot]]
    component.placing = component.placing_after(note, to)
    component.box = to
  }

  warnings
}

fn Storeroom.share_a_box(self, ids: [LotId]) -> Bool {
  ids.all(id => @box_of(id).key == @box_of(ids[0]).key)
}

// A move is made in spite of a warning, since the latest note is the best evidence of where a thing
// is.
fn Storeroom.warning_about_move(
  self,
  named: Named,
  from: StorageBox?,
  to: StorageBox,
  earliest: Date,
) -> Warning? {
  recorded = @box_of(named.lots[0])
  if from is some(expected) {
    if expected.key == recorded.key { return none }
    return :not_in_box(named.number, expected.name, recorded.name)
  }

  :uncertain_move(named.number, try @rival_row(named, to, earliest))
}

// A mend that gives a box is weighed like a move that doesn't say where it started.
fn Storeroom.warning_about_mend(self, named: Named, to: StorageBox, earliest: Date) -> Warning? {
  :uncertain_mend(named.number, try @rival_row(named, to, earliest))
}

// The row of a note that put this number in a box other than `to`, perhaps as late as `earliest`.
fn Storeroom.rival_row(self, named: Named, to: StorageBox, earliest: Date) -> Int? {
  if to.key == @box_of(named.lots[0]).key { return none }
  other = try @latest_placing(named.lots)
  if other.latest >= earliest { other.row } else { none }
}
