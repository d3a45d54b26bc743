// Replays the notes over the register, from the earliest to the latest.
import csv { Csv }
import ./lots { Lots }
import ./notes { Note }
import ./problems { Doubt, Refusal }
import ./register { Entry }
import ./storeroom { Storeroom }

pub data Contradiction is Csv {
  sheet: Text,
  row: Int,
  date: Text,
  kind: Text,
  outcome: Text,
  detail: Text,
}

pub data History {
  room: Storeroom,
  possible_joins: List<Note>,
  contradictions: List<Contradiction>,  // the register's, and then the notes' in date order
}

type Objection = refused(Refusal) | doubted(Doubt)

pub fn replay(entries: [Entry], all_notes: [Note]) -> History {
  // Whatever the notes say, the present lots hold just as many fragments as the register did.
  claim result.room.lots.all.sum(lot => lot.present_fragments())
    == entries.sum(entry => entry.fragments)

  var room = Storeroom(entries), possible_joins = List<Note>()
  var objections = List<(Int, Text, Objection)>()
  for note in take notes.in_date_order(all_notes) {
    doubts = room.apply(note) catch refusal {
      objections.push((note.row, note.date.written, :refused(refusal)))
      continue
    }

    for doubt in take doubts {
      objections.push((note.row, note.date.written, :doubted(doubt)))
    }

    if note.action is :possible_join or note.is_doubted_join() { possible_joins.push(note) }
  }

  contradictions = repeated_numbers(room.lots, entries)
    + objections.map(((row, date, objection)) => about_note(row, date, objection, room.lots))
  History { room, possible_joins, contradictions }
}

fn about_note(row: Int, date: Str, objection: Objection, lots: Lots) -> Contradiction {
  ((kind, detail), outcome) = match objection {
    :refused(refusal) => (with_hindsight(refusal, lots), "set aside")
    :doubted(doubt) =>
      (doubt.explain(), if doubt is :doubted_join { "kept as possible" } else { "applied" })
  }

  Contradiction { sheet: "notes", row, date, kind, outcome, detail }
}

// A number that turns up later points to a wrong date, and not to a wrong number.
fn with_hindsight(refusal: Refusal, lots: Lots) -> (Text, Text) {
  if refusal is :unknown_number(unknown) and unknown.all(number => lots.has(number)) {
    return Refusal.numbered_later(unknown).explain()
  }

  refusal.explain()
}

fn repeated_numbers(lots: Lots, entries: [Entry]) -> List<Contradiction> {
  var found = List<Contradiction>()
  for number, ids in lots.by_number {
    if not lots.is_ambiguous(number) { continue }
    rows = Set.of(ids.map(id => entries[lots.all[id].entry].row)).keys()
    found.push(Contradiction {
      sheet: "register",
      row: rows[1],
      date: "",
      kind: "entered twice",
      outcome: "all kept",
      detail: "{number} is entered in rows {problems.listed(rows)}, so it may be counted twice.",
    })
  }

  found.sorted_by(contradiction => contradiction.row)
}
