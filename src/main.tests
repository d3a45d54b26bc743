// These tests run the real main on a simulated machine.
import sim
import server/scenarios {
  CommandResult, check_all_or_nothing, check_concurrent, main_host, read_file, read_file_bytes,
  remove_file, run_command, write_file,
}
import ./fixtures { example_notes, example_register, notes_csv, register_csv }

fn with_tool(scene: fn()) {
  files = [("register.csv", example_register.bytes), ("notes.csv", example_notes.bytes)]
  scenarios.run(main, autostart: false, files: files, scene)
}

fn lines(path: Str) -> List<Text> {
  (read_file(path) else panic("{path} is missing")).lines().map(line => copy line)
}

const with_notes = "register.csv notes.csv --out records"
const without_notes = "register.csv --out records"

test "the example is remodeled" with scenarios {
  with_tool(() => {
    expect run_command(with_notes) == CommandResult {
      exit_code: 1,
      stdout: "60 fragments, 8 objects, 9 components, 5 boxes, 1 contradiction\n",
    }

    expect lines("records/objects.csv").first_items(3) == [
      "object,components,fragments,boxes,description",
      `JE 1201,2,2,Bay 1; Box 30,"Seated statue, headless; Granite head"`,
      "JE 1202a,1,15,Box 15,Bag of pottery fragments; Rim of a painted jar",
    ]
    expect lines("records/components.csv").first_items(3) == [
      "component,object,box,fragments,mended,numbers,description",
      `JE 1201,JE 1201,Bay 1,1,false,JE 1201,"Seated statue, headless"`,
      "JE 1202a,JE 1202a,Box 15,15,true,JE 1202a; JE 1206,Bag of pottery fragments; Rim of a painted jar",
    ]
    expect lines("records/boxes.csv") == [
      "box,components,fragments", "Bay 1,1,1", "Box 7,3,40", "Box 9,3,3", "Box 15,1,15",
      "Box 30,1,1",
    ]
    expect lines("records/possible_joins.csv") == [
      "note_row,date,number,object,is_one_object,remark",
      "6,1960-01-14,JE 1202c,JE 1202c,false,same paint",
      "6,1960-01-14,JE 1206,JE 1202a,false,same paint",
    ]
    expect lines("records/finding_list.csv").first_items(5) == [
      "old_number,register_row,fragments,present_number,component,object,box",
      "JE 1201,2,1,JE 1201,JE 1201,JE 1201,Bay 1",
      "JE 1202,3,12,JE 1202a,JE 1202a,JE 1202a,Box 15",
      "JE 1202,3,27,JE 1202b,JE 1202b,JE 1202b,Box 7",
      "JE 1202,3,1,JE 1202c,JE 1202c,JE 1202c,Box 7",
    ]
    expect lines("records/contradictions.csv") == [
      "sheet,row,date,kind,outcome,detail",
      `notes,7,1972-03-02,counts differ,set aside,"JE 1207 has 12 fragments, but its parts add up to 11."`,
    ]
  })
}

test "the sheets for people are marked as UTF-8, and the tables for import aren't" with scenarios {
  with_tool(() => {
    _ = run_command(with_notes)
    for (name, is_marked) in [
      ("finding_list", true),
      ("contradictions", true),
      ("objects", false),
    ] {
      expect read_file_bytes("records/{name}.csv")?.starts_with("\u{feff}") == is_marked
    }
  })
}

test "a spreadsheet can't turn an old number into a date, or a box into a formula" with scenarios {
  with_tool(() => {
    write_file("register.csv", register_csv(["14-3-22,1,=A1,Lid"]))
    expect run_command(without_notes).exit_code == 0
    expect lines("records/finding_list.csv")[1]
      == `"'14-3-22","2","1","'14-3-22","'14-3-22","'14-3-22","'=A1"`
    expect lines("records/components.csv")[1] == "14-3-22,14-3-22,=A1,1,false,14-3-22,Lid"
  })
}

test "a second run replaces the first, and leaves no stale contradiction" with scenarios {
  with_tool(() => {
    expect run_command(with_notes).exit_code == 1
    expect run_command(without_notes) == CommandResult {
      stdout: "60 fragments, 8 objects, 8 components, 4 boxes, 0 contradictions\n",
    }

    expect lines("records/contradictions.csv").size == 1
  })
}

test "mistakes in both sheets are reported, and nothing is written" with scenarios {
  with_tool(() => {
    write_file("register.csv", register_csv(["JE 1,,A,"]))
    write_file("notes.csv", notes_csv(["1930,join,JE 1"]))
    expect run_command(with_notes) == CommandResult {
      exit_code: 2,
      stderr: """
        remodel: register.csv, row 2: the fragments column is blank
        remodel: notes.csv, row 2: a join needs at least two numbers

        """,
    }

    expect read_file("records/objects.csv") is none
    expect run_command("lost.csv -o records")
      == CommandResult { exit_code: 2, stderr: "remodel: lost.csv: no such file or folder\n" }
  })
}

test "someone else's file in the folder is never lost" with scenarios {
  name = each("letter.txt", "objects.csv/letter.txt")
  with_tool(() => {
    write_file("records/{name}", "Dear Dr. Hassan")
    expect run_command(with_notes) == would_lose(name.cut('/').0)
    expect read_file("records/{name}") == "Dear Dr. Hassan"
  })
}

fn would_lose(name: Str) -> CommandResult {
  CommandResult {
    exit_code: 3,
    stderr: "remodel: records holds {name}, which would be lost. Give the records a folder of their own.\n",
  }
}

const table_names: [Str] = [
  "objects.csv", "components.csv", "boxes.csv", "possible_joins.csv", "finding_list.csv",
  "contradictions.csv",
]

test "someone else's file is kept, even if it has the name of one of ours" with scenarios {
  name = each("objects.csv", ".remodel-checksums")
  text = each(
    "my own",
    "",
    "object,components,fragments,boxes,description\r\n",
    "as\nmany\nlines\nas\nthe\nchecksums\nhave\n",
  )

  with_tool(() => {
    write_file("records/{name}", text)
    expect run_command(with_notes) == would_lose(name)
    expect read_file("records/{name}") == text
  })
}

test "a file that's been edited since it was written is kept" with scenarios {
  name = if each(true, false) { each(table_names) } else { ".remodel-checksums" }
  with_tool(() => {
    expect run_command(with_notes).exit_code == 1
    edited = "{read_file("records/{name}") else ""}Ask Dr. Hassan\n"
    write_file("records/{name}", edited)
    expect run_command(with_notes)
      == if table_names.has(name) { was_edited([name]) } else { would_lose(name) }
    expect read_file("records/{name}") == edited
  })
}

fn was_edited(names: [Str]) -> CommandResult {
  messages = names.map(name => {
    "remodel: {name} has been edited since it was written. Move it out of records and run again.\n"
  })

  CommandResult { exit_code: 3, stderr: messages.join("") }
}

test "a table that's been ticked off is refused as edited" with scenarios {
  with_tool(() => {
    expect run_command(with_notes).exit_code == 1
    write_file("records/contradictions.csv", "sheet,row,date,kind,outcome,detail,done\n")
    expect run_command(with_notes) == was_edited(["contradictions.csv"])
  })
}

test "just the edited tables are named, and moving them out lets the run go on" with scenarios {
  edited = table_names.filter(_ => each(false, true)).sorted()
  with_tool(() => {
    expect run_command(with_notes).exit_code == 1
    for name in edited { write_file("records/{name}", "done") }
    if not edited.is_empty() { expect run_command(with_notes) == was_edited(edited) }
    for name in edited { remove_file("records/{name}") }
    expect run_command(with_notes).exit_code == 1
  })
}

test "a table with no checksum isn't said to be edited" with scenarios {
  with_tool(() => {
    expect run_command(with_notes).exit_code == 1
    checksums = lines("records/.remodel-checksums").join("\n")
    write_file("records/.remodel-checksums", checksums.replace("boxes.csv", "boxes.csv.old"))
    expect run_command(with_notes) == would_lose("boxes.csv")
    remove_file("records/.remodel-checksums")
    expect run_command(with_notes) == would_lose("boxes.csv")
  })
}

// Whether the last of the new files has been begun, in the folder that will be swapped in.
fn is_last_file_begun() -> Bool {
  var copies = 0
  main_host().edit_disk(disk => {
    copies = disk.files.count((path, _) => path.ends_with(".remodel-checksums"))
  })

  copies > 1
}

test "a file that arrives while the tables are being written is kept" with scenarios {
  name = each("letter.txt", "objects.csv")
  operation = each(1..=60)
  with_tool(() => {
    expect run_command(with_notes).exit_code == 1
    (outcome, was_put) = sim.pause_at_file_operation(
      operation,
      1m,
      () => run_command(without_notes),
      _ => {
        if is_last_file_begun() { return false }
        write_file("records/{name}", "Dear Dr. Hassan")
        true
      },
    )

    if operation == 1 { expect was_put == true }
    if operation == 60 { expect was_put == false }  // So no operation was left out.
    if was_put == true {
      expect outcome == if table_names.has(name) { was_edited([name]) } else { would_lose(name) }
      expect read_file("records/{name}") == "Dear Dr. Hassan"
    }
  })
}

test "a table that's been taken away is written again" with scenarios {
  name = each(table_names)
  with_tool(() => {
    expect run_command(with_notes).exit_code == 1
    written = lines("records/{name}")
    remove_file("records/{name}")
    expect run_command(with_notes).exit_code == 1
    expect lines("records/{name}") == written
  })
}

test "an input is never replaced, even if it has a table's name" with scenarios {
  with_tool(() => {
    write_file("records/objects.csv", example_register)
    expect run_command("records/objects.csv -o records").exit_code == 3
    expect read_file_bytes("records/objects.csv") is some(kept) and kept == example_register.bytes
  })
}

test "whatever fails, the folder has the old records or the new ones" with scenarios {
  with_tool(() => {
    expect run_command(with_notes).exit_code == 1
    check_all_or_nothing(without_notes)
  })
}

test "two runs at once act as if one ran after the other" with scenarios {
  with_tool(() => check_concurrent(with_notes, without_notes, busy: ["busy"]))
}

// Runs the command on two sheets, which are given without their headings.
fn run_on(register_rows: [Str], note_rows: [Str]) -> CommandResult {
  write_file("register.csv", register_csv(register_rows))
  write_file("notes.csv", notes_csv(note_rows))
  run_command(with_notes)
}

const rim_and_base: [Str] = ["JE 1,3,Box 1,Rim", "JE 2,2,Box 1,Base"]

test "a mend whose remark doubts it is kept as a possible join" with scenarios {
  with_tool(() => {
    outcome = run_on(rim_and_base + ["JE 3,1,Box 2,Handle"], [
      "1932,mend,JE 1 + JE 2,,,,,possibly?",
      "1933,mend,JE 2 + JE 3,,,,Box 9,may fit",
    ])
    expect outcome == CommandResult {
      exit_code: 1,
      stdout: "6 fragments, 3 objects, 3 components, 2 boxes, 2 contradictions\n",
    }

    expect lines("records/components.csv")[1..] == [
      "JE 1,JE 1,Box 1,3,false,JE 1,Rim",
      "JE 2,JE 2,Box 1,2,false,JE 2,Base",
      "JE 3,JE 3,Box 2,1,false,JE 3,Handle",
    ]
    expect lines("records/possible_joins.csv")[1..] == [
      "2,1932,JE 1,JE 1,false,possibly?",
      "2,1932,JE 2,JE 2,false,possibly?",
      "3,1933,JE 2,JE 2,false,may fit",
      "3,1933,JE 3,JE 3,false,may fit",
    ]
    expect lines("records/contradictions.csv")[1]
      == `notes,2,1932,doubted mend,kept as possible,"The remark doubts this mend, so it's kept as a possible join. Nothing was mended or moved."`
  })
}

test "a mend of one number is made whatever its remark" with scenarios {
  with_tool(() => {
    expect run_on(rim_and_base, ["1932,mend,JE 1,,,,Box 2,the glue is probably shellac"])
      == CommandResult {
        stdout: "5 fragments, 2 objects, 2 components, 2 boxes, 0 contradictions\n",
      }

    expect lines("records/components.csv")[1] == "JE 1,JE 1,Box 2,3,true,JE 1,Rim"
  })
}

test "a mend into another box is reported if a move may have come after it" with scenarios {
  with_tool(() => {
    moved = "1930,move,JE 1,,,,Box 2,"
    mended = "1930-05,mend,JE 1 + JE 2,,,,Box 3,"
    expect run_on(rim_and_base, [moved, mended]) == CommandResult {
      exit_code: 1,
      stdout: "5 fragments, 1 object, 1 component, 1 box, 1 contradiction\n",
    }

    expect lines("records/boxes.csv")[1..] == ["Box 3,1,5"]
    expect lines("records/contradictions.csv")[1]
      == `notes,3,1930-05,uncertain order,applied,"Row 2 puts JE 1 in another box, and the dates don't say which came last. This row was taken as the later. To confirm that, put a move with a from before the mend, and give it the mend's date and box."`

    // Doing as the report says confirms the order.
    expect run_on(rim_and_base, [moved, "1930-05,move,JE 1,,,Box 2,Box 3,", mended])
      == CommandResult { stdout: "5 fragments, 1 object, 1 component, 1 box, 0 contradictions\n" }
  })
}

test "a move to the same box doesn't hide an earlier one that may have come last" with scenarios {
  with_tool(() => {
    moves = [
      "1930,move,JE 1,,,,Box 2,",
      "1930-02,move,JE 1,,,,Box 2,",
      "1930-05,move,JE 1,,,,Box 3,",
    ]
    expect run_on(rim_and_base, moves) == CommandResult {
      exit_code: 1,
      stdout: "5 fragments, 2 objects, 2 components, 2 boxes, 1 contradiction\n",
    }

    expect lines("records/contradictions.csv")[1]
      .starts_with(`notes,4,1930-05,uncertain order,applied,"Row 2 puts JE 1 in another box`)
  })
}

test "a division that gives a letter twice is refused" with scenarios {
  with_tool(() => {
    expect run_on(["JE 1,5,Box 1,Sherds"], ["1932,divide,JE 1,,b=2; a-c=1,,,"]) == CommandResult {
      exit_code: 2,
      stderr: "remodel: notes.csv, row 2: part b is listed twice\n",
    }
  })
}

test "a contradiction of any outcome gives exit 1, even if it's the only one" with scenarios {
  (entry, note, outcome) = each(
    ("JE 1,1,Box 1,Lid", "", "entered twice,all kept"),
    ("", "1930,move,JE 9,,,,Box 2,", "unknown number,set aside"),
    ("", "1930,move,JE 1,,,Box 9,Box 2,", "not in that box,applied"),
    ("", "1930,join,JE 1-2,,,,,maybe", "doubted join,kept as possible"),
    ("", "1930,mend,JE 1-2,,,,,maybe", "doubted mend,kept as possible"),
  )

  with_tool(() => {
    expect run_on(rim_and_base + [entry], [note]).exit_code == 1
    expect lines("records/contradictions.csv") is [_, only] and only.contains(outcome)
  })
}

test "a join that was fitted in May is made, and one that may belong isn't" with scenarios {
  with_tool(() => {
    joins = ["2005,join,JE 1 + JE 2,,,,,fitted May 2005", "2006,join,JE 2 + JE 3,,,,,may belong"]
    expect run_on(["JE 1-3,1,Box 1,Sherd"], joins) == CommandResult {
      exit_code: 1,
      stdout: "3 fragments, 2 objects, 3 components, 1 box, 1 contradiction\n",
    }
  })
}

// Two cells of each of a table's rows that begin with `start`. No cell up to them may be quoted.
fn cells(table_name: Str, start: Str, first: Int, second: Int) -> List<Text> {
  lines("records/{table_name}.csv")[1..].filter(line => line.starts_with(start)).map(line => {
    row = line.split(',').list()
    "{row[first]}: {row[second]}"
  })
}

// Old numbers, each with a present number that it leads to.
fn found_under(start: Str) -> List<Text> { cells("finding_list", start, 0, 3) }

// Each contradiction's row and kind.
fn kinds() -> List<Text> { cells("contradictions", "", 1, 3) }

test "a find is followed through a chain of numbers, and notes may use any of them" with scenarios {
  with_tool(() => {
    entries = ["TR 7,1,Box 30,Granite head", "JE 1201,1,Bay 1,Headless statue"]
    outcome = run_on(entries, [
      "1934,renumber,JE 5000,CG 42,,,,catalogued",
      "1925,renumber,TR 7,JE 5000,,,,",
      "1948,join,CG 42 + JE 1201,,,,,",
      "1950,move,TR 7,,,Box 30,Box 31,",
      "1951,move,JE 5000,,,Box 31,Bay 1,",
    ])
    expect outcome
      == CommandResult { stdout: "2 fragments, 1 object, 2 components, 1 box, 0 contradictions\n" }
    expect lines("records/finding_list.csv")[1..] == [
      "CG 42,2,1,CG 42,CG 42,CG 42,Bay 1",
      "JE 1201,3,1,JE 1201,JE 1201,CG 42,Bay 1",
      "JE 5000,2,1,CG 42,CG 42,CG 42,Bay 1",
      "TR 7,2,1,CG 42,CG 42,CG 42,Bay 1",
    ]
    expect lines("records/objects.csv")[1..] == ["CG 42,2,2,Bay 1,Granite head; Headless statue"]
  })
}

test "lists and ranges pair off, and a later division letters only the new number" with scenarios {
  with_tool(() => {
    entries = ["TR 1,5,Box 1,Sherds", "TR 2,3,Box 1,Beads", "TR 3,2,Box 1,Flints"]
    outcome = run_on(entries, [
      "1925,renumber,TR 3 + TR 1-2,JE 12 + JE 10-11,,,,",
      "1930,divide,JE 10,,a=4; b=1,,,",
      "1931,divide,JE 12,,a-b=1,,,",
      "1932,move,TR 1,,,Box 1,Box 2,",
      "1933,move,JE 10b,,,Box 2,Box 3,",
    ])
    expect outcome == CommandResult {
      stdout: "10 fragments, 5 objects, 5 components, 3 boxes, 0 contradictions\n",
    }

    expect found_under("TR ")
      == ["TR 1: JE 10a", "TR 1: JE 10b", "TR 2: JE 11", "TR 3: JE 12a", "TR 3: JE 12b"]
  })
}

test "a number that's in parts is renumbered part by part" with scenarios {
  with_tool(() => {
    entries = ["JE 5,10,Box 1,Sherds", "JE 6,1,Box 2,Rim"]
    outcome = run_on(entries, [
      "1930,divide,JE 5,,a=4; b=6,,,",
      "1931,divide,JE 5b,,d=5; e=1,,,",
      "1932,move,JE 5e,,,Box 1,Box 2,",
      "1933,renumber,JE 5,CG 9,,,,",
      "1934,mend,CG 9e + JE 6,,,,,",
      "1935,join,CG 9a + JE 5d,,,,,",
      "1936,move,CG 9b,,,,Box 3,",
    ])
    expect outcome == CommandResult {
      exit_code: 1,
      stdout: "11 fragments, 2 objects, 3 components, 2 boxes, 1 contradiction\n",
    }

    expect found_under("CG 9,") == ["CG 9: CG 9a", "CG 9: CG 9d", "CG 9: CG 9e"]
    expect found_under("JE 5b") == ["JE 5b: CG 9d", "JE 5b: CG 9e"]
    expect kinds() == ["8: unknown number"]
  })
}

test "new numbers may have letters, which joins nothing" with scenarios {
  with_tool(() => {
    entries = ["TR 1,1,Box 1,Lid", "TR 2,1,Box 1,Jar", "TR 3,1,Box 2,Stand"]
    outcome = run_on(entries, [
      "1925,renumber,TR 1 + TR 2,JE 9a-b,,,,",
      "1926,renumber,TR 3,JE 9c,,,,",
      "1927,renumber,JE 9,CG 4,,,,",
      "1930,move,JE 9,,,Box 1,Box 3,",
      "1931,move,CG 4b,,,Box 3,Box 4,",
    ])
    expect outcome == CommandResult {
      exit_code: 1,
      stdout: "3 fragments, 3 objects, 3 components, 3 boxes, 1 contradiction\n",
    }

    expect found_under("JE 9,") == ["JE 9: CG 4a", "JE 9: CG 4b"]
    expect kinds() == ["3: number in use"]
  })
}

test "a renumbering to a number in the register is set aside whole" with scenarios {
  with_tool(() => {
    entries = ["TR 1-3,1,Box 1,Shabti", "JE 11,1,Box 1,Shabti"]
    outcome = run_on(entries, [
      "1925,renumber,TR 1-2,JE 10-11,,,,",
      "1926,move,JE 10,,,,Box 2,",
      "1927,renumber,TR 3,JE 12,,,,",
      "1928,renumber,TR 1,TR 3,,,,",
      "1929,join,TR 3 + TR 1,,,,,",
    ])
    expect outcome == CommandResult {
      exit_code: 1,
      stdout: "4 fragments, 3 objects, 4 components, 1 box, 3 contradictions\n",
    }

    expect found_under("TR ") == ["TR 1: TR 1", "TR 2: TR 2", "TR 3: JE 12"]
    expect kinds() == ["2: number in use", "3: unknown number", "5: number in use"]
  })
}

test "each reason to set a renumbering aside has its kind" with scenarios {
  with_tool(() => {
    entries = [
      "TR 1,4,Box 1,Sherds",
      "JE 5a-b,1,Box 1,Sandal",
      "JE 6a,1,Box 1,Bead",
      "JE 6a,1,Box 1,Bead",
    ]
    outcome = run_on(entries, [
      "1920,move,JE 9,,,,Box 2,",
      "1925,renumber,TR 1,JE 9,,,,",
      "1926,renumber,TR 1,CG 1,,,,",
      "1927,divide,TR 1,,a-b=2,,,",
      "1928,renumber,JE 5,CG 2a,,,,",
      "1929,renumber,JE 5 + JE 5a,CG 3-4,,,,",
      "1930,renumber,JE 6,CG 5,,,,",
      "1931,renumber,JE 9,CG 6,,,,probably the same",
    ])
    expect outcome == CommandResult {
      exit_code: 1,
      stdout: "8 fragments, 5 objects, 5 components, 1 box, 8 contradictions\n",
    }

    expect kinds() == [
      "5: entered twice",
      "2: too early",
      "4: already renumbered",
      "5: already renumbered",
      "6: already divided",
      "7: named twice",
      "8: ambiguous number",
      "9: doubted renumbering",
    ]
  })
}

test "mends, joins and the notes that placed a piece carry over to its new number" with scenarios {
  with_tool(() => {
    entries = ["TR 1-4,2,Box 1,Sherds"]
    outcome = run_on(entries, [
      "1920,mend,TR 1,,,,,",
      "1921,join,TR 2 + TR 3,,,,,",
      "1930,move,TR 4,,,,Box 2,",
      "1930-02,renumber,TR 1-4,JE 1-4,,,,",
      "1930-05,move,JE 4,,,,Box 3,",
      "1931,divide,JE 1,,a-b=1,,,",
      "1932,divide,JE 2,,a-b=1,,,",
    ])
    expect outcome == CommandResult {
      exit_code: 1,
      stdout: "8 fragments, 3 objects, 5 components, 2 boxes, 2 contradictions\n",
    }

    expect kinds() == ["6: uncertain order", "7: already mended"]
  })
}

test "a renumbering whose lists differ in length is refused" with scenarios {
  with_tool(() => {
    entries = ["TR 1-4,1,Box 1,Shabti"]
    outcome = run_on(entries, ["1925,renumber,TR 4,JE 9,,,,", "1926,renumber,TR 1-3,JE 10-11,,,,"])
    expect outcome == CommandResult {
      exit_code: 2,
      stderr: "remodel: notes.csv, row 3: the numbers column lists 3, but the as column lists 2\n",
    }

    expect read_file("records/objects.csv") is none
  })
}

test "a find goes back to its first number, and the cancelled one still leads to it"
    with scenarios {
  with_tool(() => {
    entries = ["TR 5,10,Box 1,Sherds", "TR 6,1,Box 2,Rim"]
    outcome = run_on(entries, [
      "1925,renumber,TR 5,JE 9,,,,",
      "1926,renumber,JE 9,TR 5,,,,JE number cancelled",
      "1927,move,JE 9,,,Box 1,Box 2,",
    ])
    expect outcome == CommandResult {
      stdout: "11 fragments, 2 objects, 2 components, 1 box, 0 contradictions\n",
    }

    expect lines("records/finding_list.csv")[1..] == [
      "JE 9,2,10,TR 5,TR 5,TR 5,Box 2",
      "TR 5,2,10,TR 5,TR 5,TR 5,Box 2",
      "TR 6,3,1,TR 6,TR 6,TR 6,Box 2",
    ]
  })
}

test "once it's back, a find is divided under that number and not the cancelled one"
    with scenarios {
  with_tool(() => {
    entries = ["TR 5,10,Box 1,Sherds", "TR 6,1,Box 2,Rim"]
    outcome = run_on(entries, [
      "1925,renumber,TR 5,JE 9,,,,",
      "1926,renumber,JE 9,TR 5,,,,",
      "1927,divide,JE 9,,a-b=5,,,",
      "1928,divide,TR 5,,a=2; b=3; c=5,,,",
      "1929,move,JE 9,,,Box 1,Box 2,",
    ])
    expect outcome == CommandResult {
      exit_code: 1,
      stdout: "11 fragments, 4 objects, 4 components, 1 box, 1 contradiction\n",
    }

    expect found_under("JE 9") == ["JE 9: TR 5a", "JE 9: TR 5b", "JE 9: TR 5c"]
    expect kinds() == ["4: already renumbered"]
  })
}

test "a number that's in parts goes back part by part" with scenarios {
  with_tool(() => {
    entries = ["TR 5,10,Box 1,Sherds", "TR 6,1,Box 2,Rim"]
    outcome = run_on(entries, [
      "1925,renumber,TR 5,JE 9,,,,",
      "1926,divide,JE 9,,a=4; b=6,,,",
      "1927,move,JE 9b,,,Box 1,Box 2,",
      "1928,renumber,JE 9,TR 5,,,,",
      "1929,mend,TR 5b + TR 6,,,,,",
      "1930,divide,TR 5a,,c=1; d=3,,,",
      "1931,move,JE 9a,,,Box 1,Box 3,",
    ])
    expect outcome == CommandResult {
      stdout: "11 fragments, 3 objects, 3 components, 2 boxes, 0 contradictions\n",
    }

    expect found_under("TR 5,") == ["TR 5: TR 5b", "TR 5: TR 5c", "TR 5: TR 5d"]
    expect found_under("JE 9a") == ["JE 9a: TR 5c", "JE 9a: TR 5d"]
  })
}

test "a range goes back past several numbers, and then to a cancelled one" with scenarios {
  with_tool(() => {
    entries = ["TR 1-3,2,Box 1,Beads"]
    outcome = run_on(entries, [
      "1925,renumber,TR 1-3,JE 10-12,,,,",
      "1926,renumber,JE 10-12,CG 20-22,,,,",
      "1927,renumber,CG 20-22,TR 1-3,,,,",
      "1928,renumber,TR 1-2,JE 10-11,,,,",
      "1929,renumber,JE 10 + TR 3,TR 1 + JE 40,,,,",
      "1930,divide,JE 11,,a-b=1,,,",
      "1931,divide,JE 40,,a-b=1,,,",
      "1932,join,CG 20 + JE 11a,,,,,",
    ])
    expect outcome
      == CommandResult { stdout: "6 fragments, 4 objects, 5 components, 1 box, 0 contradictions\n" }

    expect found_under("CG ")
      == ["CG 20: TR 1", "CG 21: JE 11a", "CG 21: JE 11b", "CG 22: JE 40a", "CG 22: JE 40b"]
  })
}

test "finds go back to a number that's written with letters" with scenarios {
  with_tool(() => {
    entries = ["TR 1,1,Box 1,Lid", "TR 2,4,Box 1,Jar"]
    outcome = run_on(entries, [
      "1925,renumber,TR 1 + TR 2,JE 9a-b,,,,",
      "1926,renumber,JE 9a-b,TR 1-2,,,,",
      "1927,renumber,TR 1-2,JE 9a-b,,,,",
      "1928,divide,JE 9b,,c=1; d=3,,,",
      "1929,move,TR 2,,,Box 1,Box 2,",
    ])
    expect outcome == CommandResult {
      stdout: "5 fragments, 3 objects, 3 components, 2 boxes, 0 contradictions\n",
    }

    expect found_under("JE 9,") == ["JE 9: JE 9a", "JE 9: JE 9c", "JE 9: JE 9d"]
    expect found_under("TR ") == ["TR 1: JE 9a", "TR 2: JE 9c", "TR 2: JE 9d"]
  })
}

test "a part can take back its own letters, but not its bag's old number" with scenarios {
  with_tool(() => {
    entries = ["TR 5,10,Box 1,Sherds", "JE 7a-b,2,Box 1,Sandal"]
    outcome = run_on(entries, [
      "1925,renumber,TR 5,JE 9,,,,",
      "1926,divide,JE 9,,a=4; b=6,,,",
      "1927,renumber,JE 9a,TR 5,,,,",
      "1928,renumber,JE 7a,CG 1,,,,",
      "1929,renumber,CG 1,JE 7a,,,,",
      "1930,renumber,CG 1,CG 1,,,,",
      "1931,divide,CG 1,,a-b=1,,,",
    ])
    expect outcome == CommandResult {
      exit_code: 1,
      stdout: "14 fragments, 4 objects, 4 components, 1 box, 3 contradictions\n",
    }

    expect kinds() == ["4: number in use", "7: already renumbered", "8: already renumbered"]
    expect found_under("CG 1") == ["CG 1: JE 7a"]
  })
}

test "a note that goes back is set aside whole" with scenarios {
  with_tool(() => {
    entries = ["TR 1-3,2,Box 1,Beads"]
    outcome = run_on(entries, [
      "1925,renumber,TR 1-3,JE 10-12,,,,",
      "1926,renumber,JE 10 + JE 11,TR 1 + TR 3,,,,",
      "1927,renumber,JE 11,TR 2,,,,cancelled?",
      "1928,renumber,JE 12,TR 3,,,,",
      "1929,divide,JE 10,,a-b=1,,,",
      "1930,divide,JE 11,,a-b=1,,,",
      "1931,divide,TR 3,,a-b=1,,,",
    ])
    expect outcome == CommandResult {
      exit_code: 1,
      stdout: "6 fragments, 6 objects, 6 components, 1 box, 2 contradictions\n",
    }

    expect found_under("TR 1") == ["TR 1: JE 10a", "TR 1: JE 10b"]
    expect kinds() == ["3: number in use", "4: doubted renumbering"]
  })
}

fn refused(sheet_name: Str, row: Int, message: Str) -> CommandResult {
  CommandResult { exit_code: 2, stderr: "remodel: {sheet_name}.csv, row {row}: {message}\n" }
}

const no_ditto = "a cell begins with a line break or a separator. A quotation mark can't stand for ditto, so write the cell out"

test "a ditto mark that would hide a find is refused" with scenarios {
  with_tool(() => {
    expect run_on(["JE 1,1,Box 1,Sherd", `JE 2,1,Box 1,"`, `JE 3,1,Box 1,"`], [])
      == refused("register", 3, no_ditto)
    expect read_file("records/objects.csv") is none
  })
}

test "a ditto mark that would hide a move is refused" with scenarios {
  with_tool(() => {
    outcome = run_on(
      ["JE 1-3,1,Box 1,Sherd"],
      ["1932,move,JE 1,,,Box 1,Box 2,", `1932,move,JE 2,,,",Box 2,`, `1932,move,JE 3,,,",Box 2,`],
    )
    expect outcome == refused("notes", 3, no_ditto)
  })
}

fn not_parts(written: Str) -> Text {
  "\"{written}\" goes past az, or may be in Roman numerals. Enter those parts a row each"
}

test "a range of Roman numerals in the register is refused" with scenarios {
  with_tool(() => {
    expect run_on(["JE 5 i-iv,1,Box 1,Beads"], []) == refused("register", 2, not_parts("JE 5 i-iv"))
    expect run_on(["JE 4a-c,1,Box 1,Beads", "JE 5 I-V,1,Box 1,Beads"], [])
      == refused("register", 3, not_parts("JE 5 I-V"))
  })
}

test "other ranges of letters, single numerals and the notes' ranges are read" with scenarios {
  with_tool(() => {
    entries = [
      "JE 5a-az,1,Box 1,\"Beads,\nblue, green, red, and white\"",
      "JE 6i-k,2,Box 1,Sherds",
      "JE 7 iv,1,Box 1,Lid",
      "JE 8,54,Box 1,Flints",
    ]
    outcome = run_on(entries, ["1932,divide,JE 8,,a-bb=1,,,", "1933,move,JE 5 i-v,,,Box 1,Box 2,"])
    expect outcome == CommandResult {
      stdout: "113 fragments, 110 objects, 110 components, 2 boxes, 0 contradictions\n",
    }
  })
}

test "May is doubt unless a year follows it, with or without a day" with scenarios {
  with_tool(() => {
    outcome = run_on(
      ["JE 1-14,1,Box 1,Sherd"],
      [
        "1960,join,JE 1-2,,,,,may 2 be the lid of 1",
        "1960,join,JE 3-4,,,,,may 1202 be the rest",
        "1960,join,JE 5-6,,,,,seen May 17",
        `1960,mend,JE 7-8,,,,,"fitted May 5, 1941"`,
        "1960,mend,JE 9-10,,,,,glued 17-May-1932",
        "1960,mend,JE 11-12,,,,,May ١٩٣٢",
        "1960,mend,JE 13-14,,,,,May 3rd 1950",
      ],
    )
    expect kinds() == ["2: doubted join", "3: doubted join", "4: doubted join"]
    expect outcome == CommandResult {
      exit_code: 1,
      stdout: "14 fragments, 10 objects, 10 components, 1 box, 3 contradictions\n",
    }
  })
}

test "a word of doubt is seen in pasted text" with scenarios {
  with_tool(() => {
    outcome = run_on(
      ["JE 1-12,1,Box 1,Sherd"],
      [
        "1932,join,JE 1-2,,,,,pos\u{200b}sibly",
        "1932,join,JE 3-4,,,,,\u{6cc}بدو",
        "1932,join,JE 5-6,,,,,يح\u{200c}تمل",
        "1932,join,JE 7-8,,,,,مم\u{6a9}ن",
        "1932,join,JE 9-10,,,,,fits\u{200b}perhaps",
        "1932,mend,JE 11-12,,,,,the break mat\u{200b}ches",
      ],
    )
    expect outcome == CommandResult {
      exit_code: 1,
      stdout: "12 fragments, 11 objects, 11 components, 1 box, 5 contradictions\n",
    }

    expect kinds() == List.filled_by(5, at => "{at + 2}: doubted join")
  })
}

test "parts go back one at a time, and are then divided and renumbered" with scenarios {
  with_tool(() => {
    outcome = run_on(
      ["JE 5a-c,2,Box 1,Sherds"],
      [
        "1925,renumber,JE 5a-b,CG 9-10,,,,",
        "1926,renumber,CG 9,JE 5b,,,,",
        "1927,renumber,CG 9,JE 5a,,,,",
        "1928,renumber,JE 5,TR 1,,,,",
        "1929,divide,JE 5a,,d-e=1,,,",
        "1930,renumber,CG 10,JE 5b,,,,",
        "1931,renumber,JE 5,TR 2,,,,",
        "1932,move,TR 2d,,,Box 1,Box 2,",
        "1933,move,CG 10,,,Box 1,Box 3,",
      ],
    )
    expect outcome == CommandResult {
      exit_code: 1,
      stdout: "6 fragments, 4 objects, 4 components, 3 boxes, 2 contradictions\n",
    }

    expect kinds() == ["3: number in use", "5: already renumbered"]
    expect found_under("CG ") == ["CG 9: TR 2d", "CG 9: TR 2e", "CG 10: TR 2b"]
  })
}

test "a find that can't go back isn't said to be counted twice" with scenarios {
  with_tool(() => {
    _ = run_on(
      ["JE 5a-c,2,Box 1,Sherds"],
      ["1925,renumber,JE 5a,CG 9,,,,", "1926,renumber,CG 9,JE 5b,,,,"],
    )
    expect lines("records/contradictions.csv")[1..] == [
      `notes,3,1926,number in use,set aside,"The find can't go back to JE 5b. By itself, a part can go back only to letters that it has borne, and doesn't bear now."`,
    ]
  })
}
