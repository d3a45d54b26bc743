// The ways in which the register and its notes can contradict each other.
import ./numbers { Number }
import ./register { Entry }

const max_listed = 10

// Why a note was set aside. Such a note changes nothing.
pub type Refusal =
  | unknown_number(numbers: List<Number>)
  | divided_later(numbers: List<Number>)
  | renumbered_later(numbers: List<Number>)
  | ambiguous_number(number: Number)
  | already_divided(number: Number)
  | count_mismatch(number: Number, fragments: Int, in_parts: i128)
  | letter_in_use(number: Number)
  | parts_apart(number: Number, apart: Apart)
  | divides_mended(number: Number, mend_row: Int)
  | mend_has_no_box(boxes: List<Text>)
  | given_by_a_note(number: Number)
  | number_in_register(entry: Size)  // the position of the entry that has it
  | cannot_go_back(number: Number)
  | already_renumbered(number: Number, present: Number)
  | named_twice(present: Number)
  | doubted_renumbering

pub table Apart | words: Str {
  boxes         | "in different boxes"
  objects       | "in different objects"
  components    | "separate pieces"
}

// What's reported about a note that isn't set aside.
pub type Warning =
  | not_in_box(number: Number, expected: Text, recorded: Text)
  | uncertain_move(number: Number, other_row: Int)
  | uncertain_mend(number: Number, other_row: Int)
  | doubted_join
  | doubted_mend

// Returns the kind of contradiction, and a sentence about it.
pub fn Refusal.explain(self, entries: [Entry]) -> (Text, Text) {
  match self {
    :unknown_number(unknown) => ("unknown number", "Nothing had been numbered {listed(unknown)}.")
    :divided_later(early) =>
      ("too early", "This note comes before the division that made {listed(early)}.")
    :renumbered_later(early) =>
      ("too early", "This note comes before anything was numbered {listed(early)}.")
    :ambiguous_number(number) => (
      "ambiguous number",
      "{number} is in the register more than once, so it's not clear which is meant.",
    )
    :already_divided(number) => ("already divided", "{number} was already in lettered parts.")
    :count_mismatch(number, fragments, in_parts) => (
      "counts differ",
      "{number} has {fragments.with_noun("fragment", "fragments")}, but its parts add up to {in_parts}.",
    )
    :letter_in_use(number) => ("letter in use", "{number} had already been given to something.")
    :divides_mended(number, mend_row) => (
      "already mended",
      "{number} can't be divided, since row {mend_row} mended it into one piece.",
    )
    :mend_has_no_box(boxes) => (
      "mend has no box",
      "The pieces were in different boxes ({listed(boxes)}). Say in the to column where the mended piece went.",
    )
    :parts_apart(number, apart) =>
      ("parts apart", "The parts of {number} were {apart.words}. Name the parts that are meant.")
    :given_by_a_note(number) =>
      ("number in use", "{number.stem()} had already been given by an earlier note.")
    :number_in_register(at) => (
      "number in use",
      "{entries[at].number} is already in the register, in row {entries[at].row}. If that's the same find, it may be counted twice.",
    )
    :cannot_go_back(number) => (
      "number in use",
      "The find can't go back to {number}. By itself, a part can go back only to letters that it has borne, and doesn't bear now.",
    )
    :already_renumbered(number, present) => (
      "already renumbered",
      "{number} leads to a piece that had already been renumbered, and was by then {present}.",
    )
    :named_twice(present) => ("named twice", "Two of the old numbers lead to {present}.")
    :doubted_renumbering =>
      ("doubted renumbering", "The remark doubts this renumbering, so no number was changed.")
  }
}

pub fn Warning.outcome(self) -> Str {
  match self {
    :not_in_box(_, _, _) | :uncertain_move(_, _) | :uncertain_mend(_, _) => "applied"
    :doubted_join | :doubted_mend => "kept as possible"
  }
}

pub fn Warning.explain(self) -> (Text, Text) {
  match self {
    :not_in_box(number, expected, recorded) => (
      "not in that box",
      "{number} was moved from {expected}, but was last recorded in {recorded}.",
    )
    :doubted_join =>
      ("doubted join", "The remark doubts this join, so it's kept as a possible one.")
    :doubted_mend => (
      "doubted mend",
      "The remark doubts this mend, so it's kept as a possible join. Nothing was mended or moved.",
    )
    :uncertain_move(number, other_row) =>
      uncertain_order(number, other_row, "Fill in its from column to confirm that.")
    :uncertain_mend(number, other_row) => uncertain_order(
      number,
      other_row,
      "To confirm that, put a move with a from before the mend, and give it the mend's date and box.",
    )
  }
}

fn uncertain_order(number: Number, other_row: Int, advice: Str) -> (Text, Text) {
  (
    "uncertain order",
    "Row {other_row} puts {number} in another box, and the dates don't say which came last. This row was taken as the later. {advice}",
  )
}

pub fn listed<T: Shown>(items: [T]) -> Text {
  first = items.first_items(max_listed).map(item => "{item}").join(", ")
  if items.size > max_listed { "{first} and {items.size - max_listed} more" } else { first }
}
