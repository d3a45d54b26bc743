// Replays the notes over the register, from the earliest to the latest.
part bearer_proofs, harm_proofs, lineage_proofs

import csv { Csv }
import ./lots { Label, Lot, Lots, descends, is_free_for, is_given, leads_to, leads_to_itself }
import ./notes { Note }
import ./numbers { Number }
import ./problems { Refusal, Warning }
import ./register { Entry }
import ./storeroom {
  Storeroom, can_become, can_follow, is_as_registered, merges, successor, takes_effect, touches,
}

pub data Contradiction is Csv {
  sheet: Text,
  row: Int,
  date: Text,
  kind: Text,
  outcome: Text,
  detail: Text,
}

pub data History {
  room: Storeroom,
  possible_joins: List<Note>,
  contradictions: List<Contradiction>,  // the register's, and then the notes' in date order
  // For the claims: the storeroom before each note in date order, and after the last.
  stages: ProofOnly<List<Storeroom>>,
}

type Objection = refused(Refusal) | warned(Warning)

pub fn replay(entries: [Entry], all_notes: [Note]) -> History {
  // Whatever the notes say, the present lots hold just as many fragments as the register did.
  claim result.room.lots.all.sum(lot => lot.present_fragments())
    == entries.sum(entry => entry.fragments)

  // The storeroom starts as the register has it, and each note takes effect once, in date order.
  claim is_replay(entries, notes.in_date_order(all_notes), result.stages, result.room)

  // The notes that are reported as set aside are just those that couldn't be followed.
  claim every row: Int {
    result.contradictions.any(each => each.row == row and each.outcome == "set aside")
      == is_set_aside(notes.in_date_order(all_notes), result.stages, row)
  }

  var room = Storeroom(entries), possible_joins = List<Note>()
  var objections = List<(Int, Text, Objection)>()
  var stages: ProofOnly<List<Storeroom>> = proof_only([room])
  in_order = notes.in_date_order(all_notes)
  spec dated = in_order
  for at, note in take in_order {
    invariant is_replay(entries, dated[..at], stages, room)
    invariant every row: Int {
      objections.any(each => each.0 == row and each.2 is :refused(_))
        == is_set_aside(dated[..at], stages, row)
    }

    warnings = room.apply(note) catch refusal {
      stages = proof_only(stages + [room])
      objections.push((note.row, note.date.written, :refused(refusal)))
      continue
    }

    stages = proof_only(stages + [room])
    for warning in take warnings {
      objections.push((note.row, note.date.written, :warned(warning)))
    }

    if note.action is :possible_join or note.is_doubted() { possible_joins.push(note) }
  }

  contradictions = repeated_numbers(room.lots, entries) + objections.map(
    ((row, date, objection)) => about_note(row, date, objection, room.lots, entries)
  )
  History { room, possible_joins, contradictions, stages }
}

spec fn is_replay(
  entries: [Entry],
  in_order: [Note],
  stages: [Storeroom],
  last: Storeroom,
) -> Bool {
  stages.size == in_order.size + 1
    and is_as_registered(entries, stages[0])
    and (every at, note in in_order { takes_effect(stages[at], note, stages[at + 1]) })
    and identical(stages[in_order.size], last)
}

// Whether the note in this row couldn't be followed when its turn came.
spec fn is_set_aside(in_order: [Note], stages: [Storeroom], row: Int) -> Bool {
  any at, note in in_order {
    note.row == row and at < stages.size and not can_follow(stages[at], note)
  }
}

fn about_note(
  row: Int,
  date: Str,
  objection: Objection,
  lots: Lots,
  entries: [Entry],
) -> Contradiction {
  claim result.sheet == "notes" and result.row == row
  claim (result.outcome == "set aside") == (objection is :refused(_))

  ((kind, detail), outcome) = match objection {
    :refused(refusal) => (with_hindsight(refusal, lots).explain(entries), "set aside")
    :warned(warning) => (warning.explain(), warning.outcome())
  }

  Contradiction { sheet: "notes", row, date, kind, outcome, detail }
}

// A number that turns up after the note that named it points to a wrong date, and not to a wrong
// number. The storeroom couldn't know that when it refused the note.
fn with_hindsight(refusal: Refusal, lots: Lots) -> Refusal {
  :unknown_number(early) = refusal else return refusal
  if not early.all(number => lots.has(number)) { return refusal }
  if early.any(number => lots.is_new_number(number)) {
    :renumbered_later(early)
  } else {
    :divided_later(early)
  }
}

fn repeated_numbers(lots: Lots, entries: [Entry]) -> List<Contradiction> {
  claim every each in result { each.outcome == "all kept" }

  var found = List<Contradiction>()
  for number, ids in lots.by_number {
    if not lots.is_ambiguous(number) { continue }
    rows = Set.of(ids.map(id => entries[lots.all[id].entry].row)).keys()
    found.push(Contradiction {
      sheet: "register",
      row: rows[1],
      date: "",
      kind: "entered twice",
      outcome: "all kept",
      detail: "{number} is entered in rows {problems.listed(rows)}, so it may be counted twice.",
    })
  }

  found.sorted_by(contradiction => contradiction.row)
}
