// The tables that a collections system imports, and the finding list. Each field is a column.
import csv { Csv }
import ./history { Contradiction, History }
import ./lots { LotId, Lots }
import ./numbers { Number }
import ./register { Entry }

pub data Object is Csv {
  object: Text,
  components: Int,
  fragments: Int,
  boxes: Text,
  description: Text,
}

pub data Component is Csv {
  component: Text,
  object: Text,
  box: Text,
  fragments: Int,
  mended: Bool,
  numbers: Text,
  description: Text,
}

pub data Location is Csv { box: Text, components: Int, fragments: Int }

// Some of an old number's fragments, and where they are now.
pub data Finding is Csv {
  old_number: Text,
  register_row: Int,
  fragments: Int,
  present_number: Text,
  component: Text,
  object: Text,
  box: Text,
}

// One side of a possible join. The sides of a note share its row.
pub data PossibleJoin is Csv {
  note_row: Int,
  date: Text,
  number: Text,
  object: Text,
  is_one_object: Bool,  // whether firm joins have put all the sides in one object
  remark: Text,
}

pub data Records {
  objects: List<Object>,
  components: List<Component>,
  boxes: List<Location>,
  finding_list: List<Finding>,
  possible_joins: List<PossibleJoin>,
  contradictions: List<Contradiction>,
}

// The present lots of each component, object and box. Every list and map is in number order.
type Layout {
  entries: [Entry],
  history: read History,
  components: Map<LotId, List<LotId>>,
  objects: Map<LotId, List<LotId>>,
  boxes: Map<Text, List<LotId>>,
  ranks: List<Size>,           // by lot, its position in number order
  entered_twice: Set<Number>,  // found once, since asking takes longer the more entries there are
}

pub fn build(entries: [Entry], history: History) -> Records {
  claim result.contradictions == history.contradictions

  room = history.room
  all_numbers = sorted_by_text(room.lots.by_number.keys(), number => number.sort_key())
  present = all_numbers.flat_map(number => present_with_number(room.lots, number))
  var ranks = List.filled(room.lots.all.size, Size(0))
  for rank, lot in present { ranks[lot] = rank }
  layout = Layout {
    entries,
    history,
    components: present.group_by(lot => room.components.leaders[lot]),
    objects: present.group_by(lot => room.objects.leaders[lot]),
    boxes: present.group_by(lot => copy room.box_of(lot).key),
    ranks,
    entered_twice: Set.of(all_numbers.filter(number => room.lots.is_ambiguous(number))),
  }

  boxes = sorted_by_text(layout.boxes.keys(), key => numbers.natural_key(key))
  Records {
    objects: layout.objects.map((_, lots) => layout.object(lots)),
    components: layout.components.map((_, lots) => layout.component(lots)),
    boxes: boxes.map(key => layout.location(layout.boxes[key])),
    finding_list: all_numbers.flat_map(number => layout.findings(number)),
    possible_joins: layout.possible_joins(),
    contradictions: history.contradictions,
  }
}

// Works out each item's key only once.
fn sorted_by_text<T: Copy + Owned>(items: [T], key: fn(T) -> Text) -> List<T> {
  keys = items.map(key)
  var order = List.filled_by(items.size, at => at)
  order.sort_with((a, b) => keys[a] < keys[b])
  order.map(at => items[at])
}

fn present_with_number(lots: Lots, number: Number) -> List<LotId> {
  lots.by_number[number].filter(id => lots.all[id].is_present() and lots.all[id].number() == number)
}

fn Layout.object(self, lots: [LotId]) -> Object {
  Object {
    object: @name(lots[0]),
    components: @component_count(lots),
    fragments: @fragments(lots),
    boxes: distinct(lots.map(lot => @box_name(lot))),
    description: @description(lots),
  }
}

fn Layout.component(self, lots: [LotId]) -> Component {
  Component {
    component: @name(lots[0]),
    object: @object_name(lots[0]),
    box: @box_name(lots[0]),
    fragments: @fragments(lots),
    mended: @history.room.is_mended(lots[0]),
    numbers: distinct(lots.map(lot => @number(lot))),
    description: @description(lots),
  }
}

fn Layout.location(self, lots: [LotId]) -> Location {
  Location {
    box: @box_name(lots[0]),
    components: @component_count(lots),
    fragments: @fragments(lots),
  }
}

fn Layout.findings(self, number: Number) -> List<Finding> {
  @follow(number).map(lot => Finding {
    old_number: "{number}",
    register_row: @entry(lot).row,
    fragments: @fragments([lot]),
    present_number: @number(lot),
    component: @name(@components[@history.room.components.leaders[lot]][0]),
    object: @object_name(lot),
    box: @box_name(lot),
  })
}

fn Layout.possible_joins(self) -> List<PossibleJoin> {
  var sides = List<PossibleJoin>()
  for note in @history.possible_joins {
    is_one_object =
      @history.room.objects.are_together(note.numbers.flat_map(number => @follow(number)))
    for number in note.numbers {
      for object in Set.of(@follow(number).map(lot => @object_name(lot))) {
        sides.push(PossibleJoin {
          note_row: note.row,
          date: note.date.written,
          number: "{number}",
          object,
          is_one_object,
          remark: note.remark,
        })
      }
    }
  }

  sides
}

fn Layout.follow(self, number: Number) -> List<LotId> {
  @history.room.lots.follow(number).sorted_by(lot => @ranks[lot])
}

fn Layout.entry(self, lot: LotId) -> read Entry { @entries[@history.room.lots.all[lot].entry] }

fn Layout.number(self, lot: LotId) -> Text { "{@history.room.lots.all[lot].number()}" }

// A component or an object is named after its lowest number, so that correcting one note doesn't
// rename the rest. No number has brackets, so these names are unique.
fn Layout.name(self, lot: LotId) -> Text {
  if @entered_twice.has(@history.room.lots.all[lot].number()) {
    "{@number(lot)} (row {@entry(lot).row})"
  } else {
    @number(lot)
  }
}

fn Layout.object_name(self, lot: LotId) -> Text {
  @name(@objects[@history.room.objects.leaders[lot]][0])
}

// A box that's been spelled in several ways gets the spelling of its lowest number.
fn Layout.box_name(self, lot: LotId) -> Text {
  room = @history.room
  room.box_of(@boxes[room.box_of(lot).key][0]).name
}

fn Layout.fragments(self, lots: [LotId]) -> Int {
  lots.sum(lot => @history.room.lots.all[lot].fragments)
}

fn Layout.component_count(self, lots: [LotId]) -> Int {
  Set.of(lots.map(lot => @history.room.components.leaders[lot])).size
}

fn Layout.description(self, lots: [LotId]) -> Text {
  distinct(lots.map(lot => copy @entry(lot).description))
}

fn distinct(texts: [Text]) -> Text {
  Set.of(texts).filter(text => not text.is_empty()).keys().join("; ")
}
