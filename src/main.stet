// The command: reads the two sheets, remodels them, and saves the records.
import cli
import io
import system
import ./audit
import ./history
import ./notes
import ./output
import ./records { Records }
import ./register
import ./sheet

// Remodels a register of finds, and its dated notes, into objects, components and boxes.
// Exits with 1 if the records were written but there are contradictions, with 2 if an input can't
// be read, and with 3 if the records can't be written.
data Options {
  register: cli.File,  // a CSV file with the columns number, fragments, box and description
  // a CSV file with the columns date, action, numbers, as, parts, from, to and remark
  notes: cli.File?,
  out: cli.File,  // the folder for the records, which replace those of an earlier run
}

Options is cli.Cli {
  register as "REGISTER", notes as "NOTES", out as "-o --out FOLDER"
}

// No records are saved unless they've passed the audit.
claim before output.save(_, saved, _) { audit.passes(_, _, saved) returned true }
claim never uses files except [files.read, output.save]

const program = "remodel"

// Returns none after reporting why the file can't be read.
fn load<T: Owned>(file: cli.File, parse: fn(Str) -> List<T> fails sheet.Unreadable) -> List<T>? {
  text = io.read_text(file.path()) catch e {
    _ = report(2, "{e.unquoted()}")
    return none
  }

  parse(text) catch e {
    for mistake in e.mistakes {
      _ = report(2, "{file.path()}, row {mistake.row}: {mistake.message}")
    }

    return none
  }
}

fn report(exit_code: u8, message: Str) -> u8 {
  io.report(exit_code, "{system.unquoted_line("{program}: {message}")}")
}

fn summary(all: Records) -> Text {
  fragments = all.components.sum(component => component.fragments)
  [
    fragments.with_noun("fragment", "fragments"),
    all.objects.size.with_noun("object", "objects"),
    all.components.size.with_noun("component", "components"),
    all.boxes.size.with_noun("box", "boxes"),
    all.contradictions.size.with_noun("contradiction", "contradictions"),
  ].join(", ")
}

fn main() -> u8 {
  options = cli.read<Options>(program) catch e { return cli.report(e) }
  loaded_entries = load(options.register, register.parse)
  loaded_notes = if options.notes is some(file) {
    load(file, notes.parse)
  } else {
    List<notes.Note>()
  }

  (some(entries), some(all_notes)) = (loaded_entries, loaded_notes) else return 2

  numberings = audit.numberings_in(all_notes)
  all = records.build(entries, history.replay(entries, all_notes))
  if not audit.passes(entries, numberings, all) {
    panic("the records don't add up to the register")
  }

  folder = options.out.path()
  var inputs: List<Path> = [options.register.path()]
  if options.notes is some(file) { inputs.push(file.path()) }
  output.save(folder, all, inputs) catch e {
    return match e {
      output.NotOurs(other) => report(
        3,
        "{folder} holds {other.name}, which would be lost. Give the records a folder of their own.",
      )
      output.Edited(edited) => {
        for name in edited.names {
          _ = report(
            3,
            "{name} has been edited since it was written. Move it out of {folder} and run again.",
          )
        }

        3
      }
      else => report(3, "couldn't save the records in {folder}: {e}")
    }
  }

  Console.print(summary(all))
  if all.contradictions.is_empty() { 0 } else { 1 }
}
