// The storeroom on one day: its lots, the objects that they make up, and where each is.
// A note takes it to the next state.
import time { Date }
import ./groups { Groups }
import ./lots { LotId, Lots }
import ./notes { Note, Part }
import ./numbers { Number }
import ./problems { Doubt, Refusal }
import ./register { Entry, StorageBox }

// The note that put something in its box, and the last day on which that can have happened.
data Placing { row: Int, latest: Date }

data Place { box: StorageBox, placing: Placing? = none }

// A number in a note, and the present lots that it stands for.
data Named { number: Number, lots: List<LotId> }

pub type Storeroom { pub readonly lots: Lots, pub readonly objects: Groups, places: List<Place> }
  claim @places.size == @lots.all.size and @objects.leaders.size == @lots.all.size

pub fn Storeroom.new(entries: [Entry]) -> Storeroom {
  claim result.lots.registered == entries.sum(entry => entry.fragments)

  Storeroom {
    lots: Lots(entries),
    objects: Groups(entries.size),
    places: entries.map(entry => Place { box: entry.box }),
  }
}

pub fn Storeroom.box_of(self, lot: LotId) -> read StorageBox { @places[lot].box }

// Applies the whole of a note, or fails with a Refusal.
pub fn Storeroom.apply(edit self, note: Note) -> List<Doubt> {
  claim if fails { identical(self, old self) }
  claim @lots.registered == old @lots.registered

  // A possible join merges nothing.
  claim if note.action is :possible_join or note.is_doubted_join() { identical(self, old self) }

  named = @look_up(note.numbers)
  match note.action {
    :divide(parts) => @divide(named[0], parts)
    :move(from, to) =>
      return @move(named, from, Place { box: to, placing: placing(note) }, note.date.first)
    :join if note.is_doubted_join() => return [:doubted_join]
    :join => @join(named)
    :mend(_) | :possible_join => {}
  }

  []
}

fn placing(note: Note) -> Placing { Placing { row: note.row, latest: note.date.last } }

fn Storeroom.look_up(self, wanted: [Number]) -> List<Named> {
  unknown = wanted.filter(number => not @lots.by_number.has(number))
  if not unknown.is_empty() { fail Refusal.unknown_number(unknown) }
  if wanted.first_where(number => @lots.is_ambiguous(number)) is some(number) {
    fail Refusal.ambiguous_number(number)
  }

  wanted.map(number => Named { number, lots: @lots.follow(number) })
}

fn Storeroom.divide(edit self, named: Named, parts: [Part]) {
  claim if fails { identical(self, old self) }
  claim @lots.registered == old @lots.registered

  Named { number, lots } = named
  id = lots[0]
  whole = @lots.all[id]
  if not whole.is_present() or whole.number != number { fail Refusal.already_divided(number) }
  in_parts = parts.sum(part => i128(part.fragments))
  if in_parts != whole.fragments {
    fail Refusal.count_mismatch(number, whole.fragments, in_parts)
  }

  for part in parts {
    lettered = number.with_letters(part.letters)
    if @lots.by_number.has(lettered) { fail Refusal.letter_in_use(lettered) }
  }

  place = Place { box: @box_of(id) }
  first_part = @lots.all.size
  @lots.divide(id, parts)
  @places.grow_by(parts.size, place)
  @objects.add(parts.size)

  // A join was about the whole lot, so it holds for each of its parts.
  if not @objects.is_alone(id) {
    for part in first_part..@lots.all.size { @objects.merge(id, part) }
  }
}

fn Storeroom.join(edit self, named: [Named]) {
  claim if fails { identical(self, old self) }
  claim identical(@lots, old @lots)

  for each in named {
    if not @objects.are_together(each.lots) { fail Refusal.parts_apart(each.number, :objects) }
  }

  for each in named { @objects.merge(named[0].lots[0], each.lots[0]) }
}

fn Storeroom.move(
  edit self,
  named: [Named],
  from: StorageBox?,
  to: Place,
  earliest: Date,
) -> List<Doubt> {
  claim if fails { identical(self, old self) }
  claim identical(@lots, old @lots)

  for each in named {
    if not @share_a_box(each.lots) { fail Refusal.parts_apart(each.number, :boxes) }
  }

  doubts = named.filter_map(each => @doubt_about_move(each, from, to.box, earliest))
  for lot in named.flat_map(each => each.lots) { @places[lot] = to }
  doubts
}

fn Storeroom.share_a_box(self, ids: [LotId]) -> Bool {
  ids.all(id => @box_of(id).key == @box_of(ids[0]).key)
}

// A doubtful move is still made, since the latest note is the best evidence of where a thing is.
fn Storeroom.doubt_about_move(
  self,
  named: Named,
  from: StorageBox?,
  to: StorageBox,
  earliest: Date,
) -> Doubt? {
  recorded = @box_of(named.lots[0])
  if from is some(expected) {
    if expected.key == recorded.key { return none }
    return :not_in_box(named.number, expected.name, recorded.name)
  }

  if to.key == recorded.key { return none }
  for lot in named.lots {
    if @places[lot].placing is some(other) and other.latest >= earliest {
      return :uncertain_order(named.number, other.row)
    }
  }

  none
}
