// Writes the records as a folder of CSV files.
import csv { Csv }
import file_trees
import io
import system
import xxh
import ./records { Records }

table Table {
  objects
  components
  boxes
  possible_joins
  finding_list
  contradictions
}

fn Table.file_name(self) -> Text { "{@name}.csv" }

fn Table.contents(self, all: Records) -> Text {
  match self {
    :objects => for_import(all.objects)
    :components => for_import(all.components)
    :boxes => for_import(all.boxes)
    :possible_joins => for_import(all.possible_joins)
    :finding_list => for_spreadsheet(all.finding_list)
    :contradictions => for_spreadsheet(all.contradictions, [:general, :general, :general])
  }
}

fn for_import<T: Csv>(rows: [T]) -> Text { encode(csv.Writer.for_programs(','), rows) }

// Without the byte-order mark, Excel garbles Arabic. Text that it would convert, such as the number
// 14-3-22, gets a ' before it, unless its column is listed as :general, as a date's is.
fn for_spreadsheet<T: Csv>(rows: [T], take columns: List<csv.ColumnFormat> = []) -> Text {
  "\u{feff}" + encode(csv.Writer.for_people(',', columns), rows)
}

fn encode<T: Csv>(take writer: csv.Writer, rows: [T]) -> Text {
  writer.write_header<T>()
  for row in rows {
    writer.write_record(row) catch _ { panic("each field is text, a count or a Bool") }
  }

  writer.take_text()
}

// Anyone's file may have a table's name, so each run leaves a list of just what it wrote.
const checksums_name = ".remodel-checksums"
const checksums_heading = "remodel replaces these files only while they have these checksums."

fn checksum_line(name: Str, checksum: u64) -> Text { "{name} {checksum.hex(16)}" }

pub data NotOurs { name: Text }

// Tables that a run wrote, but which no longer match their checksums.
pub data Edited { names: List<Text> }

// Returns the files in the folder, and fails if it holds one by a name that no run writes.
fn files_in(folder: Path) -> List<Text> {
  entries = io.list(folder) catch io.Error { reason: :missing, .. } { return [] }
  for entry in entries {
    is_known = entry.name == checksums_name or Table.all.any(each => each.file_name() == entry.name)
    if entry.stat.kind is not :file or not is_known { fail NotOurs { name: entry.name } }
  }

  entries.map(entry => entry.name)
}

// Saving replaces the whole folder, so it may hold nothing but what an earlier run wrote.
fn check_replaceable(folder: Path, inputs: [Path]) {
  names = files_in(folder)
  checksums = if names.has(checksums_name) { read_checksums(folder) } else { [] }
  var edited = List<Text>()
  for name in names {
    path: Path = "{folder}/{name}"
    if inputs.any(input => io.is_same_file(input, path)) { fail NotOurs { name } }
    if name == checksums_name { continue }
    if not checksums.any(line => line.cut(' ').0 == name) { fail NotOurs { name } }
    if not checksums.has(checksum_line(name, checksum_of(path))) { edited.push(name) }
  }

  if not edited.is_empty() { fail Edited { names: edited } }
}

fn read_checksums(folder: Path) -> List<Text> {
  lines = io.read("{folder}/{checksums_name}").utf8_lossy().lines().map(line => copy line)
  if lines.size != 1 + Table.all.size or lines[0] != checksums_heading {
    fail NotOurs { name: checksums_name }
  }

  lines
}

fn checksum_of(path: Path) -> u64 {
  var hash = xxh.Xxh64()
  io.open(path).read_with(chunk => hash.add(chunk))
  hash.digest()
}

// The folder holds all of the new tables or all of the old ones, even after a power cut.
pub fn save(folder: Path, all: Records, inputs: [Path]) {
  claim if succeeds { check_replaceable(folder: folder) returned _ }

  // After the swap the check would always pass, since the folder then holds only the new tables.
  claim before check_replaceable(_, _) { file_trees.save_tree_with never returned _ }
  claim never uses files except [
    files.read,
    file_trees.save_tree_with,
    file_trees.TreeWriter.add_file,
  ]

  options = system.TreeOptions {
    max_total_bytes: Size.largest(),
    mode: 0o666,
    replace_target: true,
  }

  // A folder that's plainly someone else's is refused before anything is written beside it.
  _ = files_in(folder)
  file_trees.save_tree_with(folder, options, (edit tree) => {
    var checksums = "{checksums_heading}\n"
    for each in Table.all {
      contents = each.contents(all)
      tree.add_file(each.file_name(), add => add(contents))
      checksums.add("{checksum_line(each.file_name(), xxh.xxh64(contents))}\n")
    }

    tree.add_file(checksums_name, add => add(checksums))

    // This is as near to the swap as it can be, and no other run can save meanwhile.
    check_replaceable(folder, inputs)
  })
}
