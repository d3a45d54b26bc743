// Makes the two sheets from their rows, so that every test's rows have the same columns.
import ./notes { Note }
import ./register { Entry }

pub const example_register: Str = embed "../example/register.csv"
pub const example_notes: Str = embed "../example/notes.csv"

pub fn register_csv(rows: [Str]) -> Text { "number,fragments,box,description\n{rows.join("\n")}\n" }

// A row may leave off its last cells.
pub fn notes_csv(rows: [Str]) -> Text {
  "date,action,numbers,as,parts,from,to,remark\n{rows.join("\n")}\n"
}

pub fn entries_of(rows: [Str]) -> List<Entry> { register.parse(register_csv(rows)) }

pub fn notes_of(rows: [Str]) -> List<Note> { notes.parse(notes_csv(rows)) }
