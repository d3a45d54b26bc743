// The command on finds that are given new numbers. going_back.tests has those that take old ones.
import server/scenarios { CommandResult, read_file }
import ./main { found_under, kinds, lines, refused, run_on, with_tool }

test "a find is followed through a chain of numbers, and notes may use any of them" with scenarios {
  with_tool(() => {
    entries = ["TR 7,1,Box 30,Granite head", "JE 1201,1,Bay 1,Headless statue"]
    outcome = run_on(entries, [
      "1934,renumber,JE 5000,CG 42,,,,catalogued",
      "1925,renumber,TR 7,JE 5000,,,,",
      "1948,join,CG 42 + JE 1201,,,,,",
      "1950,move,TR 7,,,Box 30,Box 31,",
      "1951,move,JE 5000,,,Box 31,Bay 1,",
    ])
    expect outcome
      == CommandResult { stdout: "2 fragments, 1 object, 2 components, 1 box, 0 contradictions\n" }
    expect lines("records/finding_list.csv")[1..] == [
      "CG 42,2,1,CG 42,CG 42,CG 42,Bay 1",
      "JE 1201,3,1,JE 1201,JE 1201,CG 42,Bay 1",
      "JE 5000,2,1,CG 42,CG 42,CG 42,Bay 1",
      "TR 7,2,1,CG 42,CG 42,CG 42,Bay 1",
    ]
    expect lines("records/objects.csv")[1..] == ["CG 42,2,2,Bay 1,Granite head; Headless statue"]
  })
}

test "lists and ranges pair off, and a later division letters only the new number" with scenarios {
  with_tool(() => {
    entries = ["TR 1,5,Box 1,Sherds", "TR 2,3,Box 1,Beads", "TR 3,2,Box 1,Flints"]
    outcome = run_on(entries, [
      "1925,renumber,TR 3 + TR 1-2,JE 12 + JE 10-11,,,,",
      "1930,divide,JE 10,,a=4; b=1,,,",
      "1931,divide,JE 12,,a-b=1,,,",
      "1932,move,TR 1,,,Box 1,Box 2,",
      "1933,move,JE 10b,,,Box 2,Box 3,",
    ])
    expect outcome == CommandResult {
      stdout: "10 fragments, 5 objects, 5 components, 3 boxes, 0 contradictions\n",
    }

    expect found_under("TR ")
      == ["TR 1: JE 10a", "TR 1: JE 10b", "TR 2: JE 11", "TR 3: JE 12a", "TR 3: JE 12b"]
  })
}

test "a number that's in parts is renumbered part by part" with scenarios {
  with_tool(() => {
    entries = ["JE 5,10,Box 1,Sherds", "JE 6,1,Box 2,Rim"]
    outcome = run_on(entries, [
      "1930,divide,JE 5,,a=4; b=6,,,",
      "1931,divide,JE 5b,,d=5; e=1,,,",
      "1932,move,JE 5e,,,Box 1,Box 2,",
      "1933,renumber,JE 5,CG 9,,,,",
      "1934,mend,CG 9e + JE 6,,,,,",
      "1935,join,CG 9a + JE 5d,,,,,",
      "1936,move,CG 9b,,,,Box 3,",
    ])
    expect outcome == CommandResult {
      exit_code: 1,
      stdout: "11 fragments, 2 objects, 3 components, 2 boxes, 1 contradiction\n",
    }

    expect found_under("CG 9,") == ["CG 9: CG 9a", "CG 9: CG 9d", "CG 9: CG 9e"]
    expect found_under("JE 5b") == ["JE 5b: CG 9d", "JE 5b: CG 9e"]
    expect kinds() == ["8: unknown number"]
  })
}

test "new numbers may have letters, which joins nothing" with scenarios {
  with_tool(() => {
    entries = ["TR 1,1,Box 1,Lid", "TR 2,1,Box 1,Jar", "TR 3,1,Box 2,Stand"]
    outcome = run_on(entries, [
      "1925,renumber,TR 1 + TR 2,JE 9a-b,,,,",
      "1926,renumber,TR 3,JE 9c,,,,",
      "1927,renumber,JE 9,CG 4,,,,",
      "1930,move,JE 9,,,Box 1,Box 3,",
      "1931,move,CG 4b,,,Box 3,Box 4,",
    ])
    expect outcome == CommandResult {
      exit_code: 1,
      stdout: "3 fragments, 3 objects, 3 components, 3 boxes, 1 contradiction\n",
    }

    expect found_under("JE 9,") == ["JE 9: CG 4a", "JE 9: CG 4b"]
    expect kinds() == ["3: number in use"]
  })
}

test "a renumbering to a number in the register is set aside whole" with scenarios {
  with_tool(() => {
    entries = ["TR 1-3,1,Box 1,Shabti", "JE 11,1,Box 1,Shabti"]
    outcome = run_on(entries, [
      "1925,renumber,TR 1-2,JE 10-11,,,,",
      "1926,move,JE 10,,,,Box 2,",
      "1927,renumber,TR 3,JE 12,,,,",
      "1928,renumber,TR 1,TR 3,,,,",
      "1929,join,TR 3 + TR 1,,,,,",
    ])
    expect outcome == CommandResult {
      exit_code: 1,
      stdout: "4 fragments, 3 objects, 4 components, 1 box, 3 contradictions\n",
    }

    expect found_under("TR ") == ["TR 1: TR 1", "TR 2: TR 2", "TR 3: JE 12"]
    expect kinds() == ["2: number in use", "3: unknown number", "5: number in use"]
  })
}

test "each reason to set a renumbering aside has its kind" with scenarios {
  with_tool(() => {
    entries = [
      "TR 1,4,Box 1,Sherds",
      "JE 5a-b,1,Box 1,Sandal",
      "JE 6a,1,Box 1,Bead",
      "JE 6a,1,Box 1,Bead",
    ]
    outcome = run_on(entries, [
      "1920,move,JE 9,,,,Box 2,",
      "1925,renumber,TR 1,JE 9,,,,",
      "1926,renumber,TR 1,CG 1,,,,",
      "1927,divide,TR 1,,a-b=2,,,",
      "1928,renumber,JE 5,CG 2a,,,,",
      "1929,renumber,JE 5 + JE 5a,CG 3-4,,,,",
      "1930,renumber,JE 6,CG 5,,,,",
      "1931,renumber,JE 9,CG 6,,,,probably the same",
    ])
    expect outcome == CommandResult {
      exit_code: 1,
      stdout: "8 fragments, 5 objects, 5 components, 1 box, 8 contradictions\n",
    }

    expect kinds() == [
      "5: entered twice",
      "2: too early",
      "4: already renumbered",
      "5: already renumbered",
      "6: already divided",
      "7: named twice",
      "8: ambiguous number",
      "9: doubted renumbering",
    ]
  })
}

test "mends, joins and the notes that placed a piece carry over to its new number" with scenarios {
  with_tool(() => {
    entries = ["TR 1-4,2,Box 1,Sherds"]
    outcome = run_on(entries, [
      "1920,mend,TR 1,,,,,",
      "1921,join,TR 2 + TR 3,,,,,",
      "1930,move,TR 4,,,,Box 2,",
      "1930-02,renumber,TR 1-4,JE 1-4,,,,",
      "1930-05,move,JE 4,,,,Box 3,",
      "1931,divide,JE 1,,a-b=1,,,",
      "1932,divide,JE 2,,a-b=1,,,",
    ])
    expect outcome == CommandResult {
      exit_code: 1,
      stdout: "8 fragments, 3 objects, 5 components, 2 boxes, 2 contradictions\n",
    }

    expect kinds() == ["6: uncertain order", "7: already mended"]
  })
}

test "a renumbering whose lists differ in length is refused" with scenarios {
  with_tool(() => {
    entries = ["TR 1-4,1,Box 1,Shabti"]
    outcome = run_on(entries, ["1925,renumber,TR 4,JE 9,,,,", "1926,renumber,TR 1-3,JE 10-11,,,,"])
    expect outcome == CommandResult {
      exit_code: 2,
      stderr: "remodel: notes.csv, row 3: the numbers column lists 3, but the as column lists 2\n",
    }

    expect read_file("records/objects.csv") is none
  })
}

test "a renumbering that gives a number and its own part is refused" with scenarios {
  with_tool(() => {
    expect run_on(["TR 1-2,1,Box 1,Shabti"], ["1925,renumber,TR 1-2,JE 9 + JE 9b,,,,"])
      == refused("notes", 2, "the as column has both JE 9 and its part JE 9b")
  })
}
