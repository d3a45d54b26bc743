// These tests run the real main on a simulated machine. So do those in output.tests, remarks.tests,
// renumbering.tests and going_back.tests, which share the helpers below.
import server/scenarios { CommandResult, read_file, run_command, write_file }
import ./fixtures { example_notes, example_register, notes_csv, register_csv }

pub fn with_tool(scene: fn()) {
  files = [("register.csv", example_register.bytes), ("notes.csv", example_notes.bytes)]
  scenarios.run(main, autostart: false, files: files, scene)
}

pub const with_notes = "register.csv notes.csv --out records"
pub const without_notes = "register.csv --out records"

// Runs the command on two sheets, which are given without their headings.
pub fn run_on(register_rows: [Str], note_rows: [Str]) -> CommandResult {
  write_file("register.csv", register_csv(register_rows))
  write_file("notes.csv", notes_csv(note_rows))
  run_command(with_notes)
}

pub fn lines(path: Str) -> List<Text> {
  (read_file(path) else panic("{path} is missing")).lines().map(line => copy line)
}

// Two cells of each of a table's rows that begin with `start`. No cell up to them may be quoted.
fn cells(table_name: Str, start: Str, first: Int, second: Int) -> List<Text> {
  lines("records/{table_name}.csv")[1..].filter(line => line.starts_with(start)).map(line => {
    row = line.split(',').list()
    "{row[first]}: {row[second]}"
  })
}

// Old numbers, each with a present number that it leads to.
pub fn found_under(start: Str) -> List<Text> { cells("finding_list", start, 0, 3) }

// Each contradiction's row and kind.
pub fn kinds() -> List<Text> { cells("contradictions", "", 1, 3) }

pub fn refused(sheet_name: Str, row: Int, message: Str) -> CommandResult {
  CommandResult { exit_code: 2, stderr: "remodel: {sheet_name}.csv, row {row}: {message}\n" }
}

pub const rim_and_base: [Str] = ["JE 1,3,Box 1,Rim", "JE 2,2,Box 1,Base"]

test "the example is remodeled" with scenarios {
  with_tool(() => {
    expect run_command(with_notes) == CommandResult {
      exit_code: 1,
      stdout: "60 fragments, 8 objects, 9 components, 5 boxes, 1 contradiction\n",
    }

    expect lines("records/objects.csv").first_items(3) == [
      "object,components,fragments,boxes,description",
      `JE 1201,2,2,Bay 1; Box 30,"Seated statue, headless; Granite head"`,
      "JE 1202a,1,15,Box 15,Bag of pottery fragments; Rim of a painted jar",
    ]
    expect lines("records/components.csv").first_items(3) == [
      "component,object,box,fragments,mended,numbers,description",
      `JE 1201,JE 1201,Bay 1,1,false,JE 1201,"Seated statue, headless"`,
      "JE 1202a,JE 1202a,Box 15,15,true,JE 1202a; JE 1206,Bag of pottery fragments; Rim of a painted jar",
    ]
    expect lines("records/boxes.csv") == [
      "box,components,fragments", "Bay 1,1,1", "Box 7,3,40", "Box 9,3,3", "Box 15,1,15",
      "Box 30,1,1",
    ]
    expect lines("records/possible_joins.csv") == [
      "note_row,date,number,object,is_one_object,remark",
      "6,1960-01-14,JE 1202c,JE 1202c,false,same paint",
      "6,1960-01-14,JE 1206,JE 1202a,false,same paint",
    ]
    expect lines("records/finding_list.csv").first_items(5) == [
      "old_number,register_row,fragments,present_number,component,object,box",
      "JE 1201,2,1,JE 1201,JE 1201,JE 1201,Bay 1",
      "JE 1202,3,12,JE 1202a,JE 1202a,JE 1202a,Box 15",
      "JE 1202,3,27,JE 1202b,JE 1202b,JE 1202b,Box 7",
      "JE 1202,3,1,JE 1202c,JE 1202c,JE 1202c,Box 7",
    ]
    expect lines("records/contradictions.csv") == [
      "sheet,row,date,kind,outcome,detail",
      `notes,7,1972-03-02,counts differ,set aside,"JE 1207 has 12 fragments, but its parts add up to 11."`,
    ]
  })
}

test "a contradiction of any outcome gives exit 1, even if it's the only one" with scenarios {
  (entry, note, outcome) = each(
    ("JE 1,1,Box 1,Lid", "", "entered twice,all kept"),
    ("", "1930,move,JE 9,,,,Box 2,", "unknown number,set aside"),
    ("", "1930,move,JE 1,,,Box 9,Box 2,", "not in that box,applied"),
    ("", "1930,join,JE 1-2,,,,,maybe", "doubted join,kept as possible"),
    ("", "1930,mend,JE 1-2,,,,,maybe", "doubted mend,kept as possible"),
  )

  with_tool(() => {
    expect run_on(rim_and_base + [entry], [note]).exit_code == 1
    expect lines("records/contradictions.csv") is [_, only] and only.contains(outcome)
  })
}

test "a possible join lists each object on each of its sides" with scenarios {
  with_tool(() => {
    entries = ["JE 1,4,Box 1,Sherds", "JE 2,1,Box 2,Jar", "JE 3,1,Box 3,Lid"]
    outcome = run_on(entries, [
      "1930,divide,JE 1,,a=1; b=3,,,",
      "1931,possible join,JE 1 + JE 2,,,,,same fabric",
      "1932,join?,JE 2 + JE 3,,,,,",
    ])
    expect outcome == CommandResult {
      stdout: "6 fragments, 4 objects, 4 components, 3 boxes, 0 contradictions\n",
    }

    expect cells("possible_joins", "", 0, 3)
      == ["3: JE 1a", "3: JE 1b", "3: JE 2", "4: JE 2", "4: JE 3"]
  })
}

test "faulty divisions, mends and moves each have their kind of report" with scenarios {
  with_tool(() => {
    entries = ["JE 1,10,Box 1,Sherds", "JE 2,1,Box 2,Jar"]
    outcome = run_on(entries, [
      "1930,divide,JE 1,,a=4; b=5,,,",
      "1931,divide,JE 1,,a=4; b=6,,,",
      "1932,divide,JE 1b,,a=1; c=5,,,",
      "1933,mend,JE 1a + JE 2,,,,,",
      "1934,move,JE 1b,,,Box 9,Box 3,",
      "1935,move,JE 1,,,,Box 4,",
    ])
    expect outcome == CommandResult {
      exit_code: 1,
      stdout: "11 fragments, 3 objects, 3 components, 3 boxes, 5 contradictions\n",
    }

    expect kinds() == [
      "2: counts differ", "4: letter in use", "5: mend has no box", "6: not in that box",
      "7: parts apart",
    ]
  })
}

test "a bag's parts are one object only if the bag had been joined" with scenarios {
  with_tool(() => {
    entries = [
      "JE 1,4,Box 1,Sherds",
      "JE 2,1,Box 2,Bowl",
      "JE 3,2,Box 1,Sherds",
      "JE 4-5,1,Box 3,Jar",
    ]
    outcome = run_on(entries, [
      "1930,join,JE 1 + JE 2,,,,,",
      "1931,divide,JE 1,,a=1; b=3,,,",
      "1932,divide,JE 3,,a-b=1,,,",
      "1933,mend,JE 3a + JE 4,,,,Box 3,",
      "1933,mend,JE 3b + JE 5,,,,Box 4,",
    ])
    expect outcome == CommandResult {
      stdout: "9 fragments, 3 objects, 5 components, 4 boxes, 0 contradictions\n",
    }
  })
}

test "a mend into another box is reported if a move may have come after it" with scenarios {
  with_tool(() => {
    moved = "1930,move,JE 1,,,,Box 2,"
    mended = "1930-05,mend,JE 1 + JE 2,,,,Box 3,"
    expect run_on(rim_and_base, [moved, mended]) == CommandResult {
      exit_code: 1,
      stdout: "5 fragments, 1 object, 1 component, 1 box, 1 contradiction\n",
    }

    expect lines("records/boxes.csv")[1..] == ["Box 3,1,5"]
    expect lines("records/contradictions.csv")[1]
      == `notes,3,1930-05,uncertain order,applied,"Row 2 puts JE 1 in another box, and the dates don't say which came last. This row was taken as the later. To confirm that, put a move with a from before the mend, and give it the mend's date and box."`

    // Doing as the report says confirms the order.
    expect run_on(rim_and_base, [moved, "1930-05,move,JE 1,,,Box 2,Box 3,", mended])
      == CommandResult { stdout: "5 fragments, 1 object, 1 component, 1 box, 0 contradictions\n" }
  })
}

test "a move to the same box doesn't hide an earlier one that may have come last" with scenarios {
  with_tool(() => {
    moves = [
      "1930,move,JE 1,,,,Box 2,",
      "1930-02,move,JE 1,,,,Box 2,",
      "1930-05,move,JE 1,,,,Box 3,",
    ]
    expect run_on(rim_and_base, moves) == CommandResult {
      exit_code: 1,
      stdout: "5 fragments, 2 objects, 2 components, 2 boxes, 1 contradiction\n",
    }

    expect lines("records/contradictions.csv")[1]
      .starts_with(`notes,4,1930-05,uncertain order,applied,"Row 2 puts JE 1 in another box`)
  })
}

test "a spreadsheet's export is read, however it spells numbers and boxes" with scenarios {
  with_tool(() => {
    write_file(
      "register.csv",
      """
        \u{feff}Site;Number;Box;Fragments;Description
        Giza;je 1209-11;Box3;٤;Sherds, red
        Giza;JE 045;BOX 3;1;Lid
        Giza;JE 45;Box 30;1;Jar

        """,
    )
    expect run_command(without_notes) == CommandResult {
      stdout: "14 fragments, 5 objects, 5 components, 2 boxes, 0 contradictions\n",
    }
  })
}

test "mistakes in both sheets are reported, and nothing is written" with scenarios {
  with_tool(() => {
    write_file("register.csv", register_csv(["JE 1,,A,"]))
    write_file("notes.csv", notes_csv(["1930,join,JE 1"]))
    expect run_command(with_notes) == CommandResult {
      exit_code: 2,
      stderr: """
        remodel: register.csv, row 2: the fragments column is blank
        remodel: notes.csv, row 2: a join needs at least two numbers

        """,
    }

    expect read_file("records/objects.csv") is none
    expect run_command("lost.csv -o records")
      == CommandResult { exit_code: 2, stderr: "remodel: lost.csv: no such file or folder\n" }
  })
}

test "a division that gives a letter twice is refused" with scenarios {
  with_tool(() => {
    expect run_on(["JE 1,5,Box 1,Sherds"], ["1932,divide,JE 1,,b=2; a-c=1,,,"]) == CommandResult {
      exit_code: 2,
      stderr: "remodel: notes.csv, row 2: part b is listed twice\n",
    }
  })
}

const no_ditto = "a cell begins with a line break or a separator. A quotation mark can't stand for ditto, so write the cell out"

test "a ditto mark that would hide a find is refused" with scenarios {
  with_tool(() => {
    expect run_on(["JE 1,1,Box 1,Sherd", `JE 2,1,Box 1,"`, `JE 3,1,Box 1,"`], [])
      == refused("register", 3, no_ditto)
    expect read_file("records/objects.csv") is none
  })
}

test "a ditto mark that would hide a move is refused" with scenarios {
  with_tool(() => {
    outcome = run_on(
      ["JE 1-3,1,Box 1,Sherd"],
      ["1932,move,JE 1,,,Box 1,Box 2,", `1932,move,JE 2,,,",Box 2,`, `1932,move,JE 3,,,",Box 2,`],
    )
    expect outcome == refused("notes", 3, no_ditto)
  })
}

fn not_parts(written: Str) -> Text {
  "\"{written}\" goes past az, or may be in Roman numerals. Enter those parts a row each"
}

test "a range of Roman numerals in the register is refused" with scenarios {
  with_tool(() => {
    expect run_on(["JE 5 i-iv,1,Box 1,Beads"], []) == refused("register", 2, not_parts("JE 5 i-iv"))
    expect run_on(["JE 4a-c,1,Box 1,Beads", "JE 5 I-V,1,Box 1,Beads"], [])
      == refused("register", 3, not_parts("JE 5 I-V"))
  })
}

test "other ranges of letters, single numerals and the notes' ranges are read" with scenarios {
  with_tool(() => {
    entries = [
      "JE 5a-az,1,Box 1,\"Beads,\nblue, green, red, and white\"",
      "JE 6i-k,2,Box 1,Sherds",
      "JE 7 iv,1,Box 1,Lid",
      "JE 8,54,Box 1,Flints",
    ]
    outcome = run_on(entries, ["1932,divide,JE 8,,a-bb=1,,,", "1933,move,JE 5 i-v,,,Box 1,Box 2,"])
    expect outcome == CommandResult {
      stdout: "113 fragments, 110 objects, 110 components, 2 boxes, 0 contradictions\n",
    }
  })
}
