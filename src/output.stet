// Writes the records as a folder of CSV files.
import csv { Csv }
import file_trees
import io
import system
import ./records { Records }

table Table {
  objects
  components
  boxes
  possible_joins
  finding_list
  contradictions
}

fn Table.file_name(self) -> Text { "{@name}.csv" }

fn Table.contents(self, all: Records) -> Text {
  match self {
    :objects => for_import(all.objects)
    :components => for_import(all.components)
    :boxes => for_import(all.boxes)
    :possible_joins => for_import(all.possible_joins)
    :finding_list => for_spreadsheet(all.finding_list)
    :contradictions => for_spreadsheet(all.contradictions, [:general, :general, :general])
  }
}

fn for_import<T: Csv>(rows: [T]) -> Text { encode(csv.Writer.for_programs(','), rows) }

// Without the byte-order mark, Excel garbles Arabic. Text that it would convert, such as the number
// 14-3-22, gets a ' before it, unless its column is listed as :general, as a date's is.
fn for_spreadsheet<T: Csv>(rows: [T], take columns: List<csv.ColumnFormat> = []) -> Text {
  "\u{feff}" + encode(csv.Writer.for_people(',', columns), rows)
}

fn encode<T: Csv>(take writer: csv.Writer, rows: [T]) -> Text {
  writer.write_header<T>()
  for row in rows {
    writer.write_record(row) catch _ { panic("each field is text, a count or a Bool") }
  }

  writer.take_text()
}

// Saving replaces the whole folder, so it may hold nothing but an earlier run's tables.
pub fn check_replaceable(folder: Path, inputs: [Path]) {
  entries = io.list(folder) catch io.Error { reason: :missing, .. } { return }
  for entry in entries {
    is_table = entry.stat.kind is :file and Table.all.any(each => each.file_name() == entry.name)
    if not is_table { fail NotOurs { name: entry.name } }
    for input in inputs {
      if io.is_same_file(input, "{folder}/{entry.name}") { fail NotOurs { name: entry.name } }
    }
  }
}

pub data NotOurs { name: Text }

// The folder holds all of the new tables or all of the old ones, even after a power cut.
pub fn save(folder: Path, all: Records) {
  options = system.TreeOptions {
    max_total_bytes: Size.largest(),
    mode: 0o666,
    replace_target: true,
  }

  file_trees.save_tree_with(folder, options, (edit tree) => {
    for each in Table.all {
      tree.add_file(each.file_name(), add => add(each.contents(all)))
    }
  })
}
