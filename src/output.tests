// How the command writes its tables, and that it loses nothing from the output folder.
import sim
import server/scenarios {
  CommandResult, check_all_or_nothing, check_concurrent, main_host, read_file, read_file_bytes,
  remove_file, run_command, write_file,
}
import ./fixtures { example_register, register_csv }
import ./main { lines, with_notes, with_tool, without_notes }

test "the sheets for people are marked as UTF-8, and the tables for import aren't" with scenarios {
  with_tool(() => {
    _ = run_command(with_notes)
    for (name, is_marked) in [
      ("finding_list", true),
      ("contradictions", true),
      ("objects", false),
    ] {
      expect read_file_bytes("records/{name}.csv")?.starts_with("\u{feff}") == is_marked
    }
  })
}

test "a spreadsheet can't turn an old number into a date, or a box into a formula" with scenarios {
  with_tool(() => {
    write_file("register.csv", register_csv(["14-3-22,1,=A1,Lid"]))
    expect run_command(without_notes).exit_code == 0
    expect lines("records/finding_list.csv")[1]
      == `"'14-3-22","2","1","'14-3-22","'14-3-22","'14-3-22","'=A1"`
    expect lines("records/components.csv")[1] == "14-3-22,14-3-22,=A1,1,false,14-3-22,Lid"
  })
}

test "a second run replaces the first, and leaves no stale contradiction" with scenarios {
  with_tool(() => {
    expect run_command(with_notes).exit_code == 1
    expect run_command(without_notes) == CommandResult {
      stdout: "60 fragments, 8 objects, 8 components, 4 boxes, 0 contradictions\n",
    }

    expect lines("records/contradictions.csv").size == 1
  })
}

fn would_lose(name: Str) -> CommandResult {
  CommandResult {
    exit_code: 3,
    stderr: "remodel: records holds {name}, which would be lost. Give the records a folder of their own.\n",
  }
}

fn was_edited(names: [Str]) -> CommandResult {
  messages = names.map(name => {
    "remodel: {name} has been edited since it was written. Move it out of records and run again.\n"
  })

  CommandResult { exit_code: 3, stderr: messages.join("") }
}

const table_names: [Str] = [
  "objects.csv", "components.csv", "boxes.csv", "possible_joins.csv", "finding_list.csv",
  "contradictions.csv",
]

test "someone else's file in the folder is never lost" with scenarios {
  name = each("letter.txt", "objects.csv/letter.txt")
  with_tool(() => {
    write_file("records/{name}", "Dear Dr. Hassan")
    expect run_command(with_notes) == would_lose(name.cut('/').0)
    expect read_file("records/{name}") == "Dear Dr. Hassan"
  })
}

test "a letter in the folder is kept by a run with no notes" with scenarios {
  with_tool(() => {
    write_file("register.csv", register_csv(["JE 1,1,Box 1,Statue"]))
    write_file("records/letter.txt", "About the statue\n")
    expect run_command(without_notes) == would_lose("letter.txt")
    expect read_file("records/letter.txt") == "About the statue\n"
  })
}

test "someone else's file is kept, even if it has the name of one of ours" with scenarios {
  name = each("objects.csv", ".remodel-checksums")
  text = each(
    "my own",
    "",
    "object,components,fragments,boxes,description\r\n",
    "as\nmany\nlines\nas\nthe\nchecksums\nhave\n",
  )

  with_tool(() => {
    write_file("records/{name}", text)
    expect run_command(with_notes) == would_lose(name)
    expect read_file("records/{name}") == text
  })
}

test "a file that's been edited since it was written is kept" with scenarios {
  name = if each(true, false) { each(table_names) } else { ".remodel-checksums" }
  with_tool(() => {
    expect run_command(with_notes).exit_code == 1
    edited = "{read_file("records/{name}") else ""}Ask Dr. Hassan\n"
    write_file("records/{name}", edited)
    expect run_command(with_notes)
      == if table_names.has(name) { was_edited([name]) } else { would_lose(name) }
    expect read_file("records/{name}") == edited
  })
}

test "a table that's been ticked off is refused as edited" with scenarios {
  with_tool(() => {
    expect run_command(with_notes).exit_code == 1
    write_file("records/contradictions.csv", "sheet,row,date,kind,outcome,detail,done\n")
    expect run_command(with_notes) == was_edited(["contradictions.csv"])
  })
}

test "just the edited tables are named, and moving them out lets the run go on" with scenarios {
  edited = table_names.filter(_ => each(false, true)).sorted()
  with_tool(() => {
    expect run_command(with_notes).exit_code == 1
    for name in edited { write_file("records/{name}", "done") }
    if not edited.is_empty() { expect run_command(with_notes) == was_edited(edited) }
    for name in edited { remove_file("records/{name}") }
    expect run_command(with_notes).exit_code == 1
  })
}

test "a table with no checksum isn't said to be edited" with scenarios {
  with_tool(() => {
    expect run_command(with_notes).exit_code == 1
    checksums = lines("records/.remodel-checksums").join("\n")
    write_file("records/.remodel-checksums", checksums.replace("boxes.csv", "boxes.csv.old"))
    expect run_command(with_notes) == would_lose("boxes.csv")
    remove_file("records/.remodel-checksums")
    expect run_command(with_notes) == would_lose("boxes.csv")
  })
}

// Whether the last of the new files has been begun, in the folder that will be swapped in.
fn is_last_file_begun() -> Bool {
  var copies = 0
  main_host().edit_disk(disk => {
    copies = disk.files.count((path, _) => path.ends_with(".remodel-checksums"))
  })

  copies > 1
}

test "a file that arrives while the tables are being written is kept" with scenarios {
  name = each("letter.txt", "objects.csv")
  operation = each(1..=60)
  with_tool(() => {
    expect run_command(with_notes).exit_code == 1
    (outcome, was_put) = sim.pause_at_file_operation(
      operation,
      1m,
      () => run_command(without_notes),
      _ => {
        if is_last_file_begun() { return false }
        write_file("records/{name}", "Dear Dr. Hassan")
        true
      },
    )

    if operation == 1 { expect was_put == true }
    if operation == 60 { expect was_put == false }  // So no operation was left out.
    if was_put == true {
      expect outcome == if table_names.has(name) { was_edited([name]) } else { would_lose(name) }
      expect read_file("records/{name}") == "Dear Dr. Hassan"
    }
  })
}

test "a table that's been taken away is written again" with scenarios {
  name = each(table_names)
  with_tool(() => {
    expect run_command(with_notes).exit_code == 1
    written = lines("records/{name}")
    remove_file("records/{name}")
    expect run_command(with_notes).exit_code == 1
    expect lines("records/{name}") == written
  })
}

test "an input is never replaced, even if it has a table's name" with scenarios {
  with_tool(() => {
    write_file("records/objects.csv", example_register)
    expect run_command("records/objects.csv -o records").exit_code == 3
    expect read_file_bytes("records/objects.csv") is some(kept) and kept == example_register.bytes
  })
}

test "whatever fails, the folder has the old records or the new ones" with scenarios {
  with_tool(() => {
    expect run_command(with_notes).exit_code == 1
    check_all_or_nothing(without_notes)
  })
}

test "two runs at once act as if one ran after the other" with scenarios {
  with_tool(() => check_concurrent(with_notes, without_notes, busy: ["busy"]))
}
