// The command on finds that go back to an earlier number, either whole or a piece at a time.
import server/scenarios { CommandResult }
import ./main { found_under, kinds, lines, run_on, with_tool }

test "a find goes back to its first number, and the cancelled one still leads to it"
    with scenarios {
  with_tool(() => {
    entries = ["TR 5,10,Box 1,Sherds", "TR 6,1,Box 2,Rim"]
    outcome = run_on(entries, [
      "1925,renumber,TR 5,JE 9,,,,",
      "1926,renumber,JE 9,TR 5,,,,JE number cancelled",
      "1927,move,JE 9,,,Box 1,Box 2,",
    ])
    expect outcome == CommandResult {
      stdout: "11 fragments, 2 objects, 2 components, 1 box, 0 contradictions\n",
    }

    expect lines("records/finding_list.csv")[1..] == [
      "JE 9,2,10,TR 5,TR 5,TR 5,Box 2",
      "TR 5,2,10,TR 5,TR 5,TR 5,Box 2",
      "TR 6,3,1,TR 6,TR 6,TR 6,Box 2",
    ]
  })
}

test "once it's back, a find is divided under that number and not the cancelled one"
    with scenarios {
  with_tool(() => {
    entries = ["TR 5,10,Box 1,Sherds", "TR 6,1,Box 2,Rim"]
    outcome = run_on(entries, [
      "1925,renumber,TR 5,JE 9,,,,",
      "1926,renumber,JE 9,TR 5,,,,",
      "1927,divide,JE 9,,a-b=5,,,",
      "1928,divide,TR 5,,a=2; b=3; c=5,,,",
      "1929,move,JE 9,,,Box 1,Box 2,",
    ])
    expect outcome == CommandResult {
      exit_code: 1,
      stdout: "11 fragments, 4 objects, 4 components, 1 box, 1 contradiction\n",
    }

    expect found_under("JE 9") == ["JE 9: TR 5a", "JE 9: TR 5b", "JE 9: TR 5c"]
    expect kinds() == ["4: already renumbered"]
  })
}

test "a number that's in parts goes back part by part" with scenarios {
  with_tool(() => {
    entries = ["TR 5,10,Box 1,Sherds", "TR 6,1,Box 2,Rim"]
    outcome = run_on(entries, [
      "1925,renumber,TR 5,JE 9,,,,",
      "1926,divide,JE 9,,a=4; b=6,,,",
      "1927,move,JE 9b,,,Box 1,Box 2,",
      "1928,renumber,JE 9,TR 5,,,,",
      "1929,mend,TR 5b + TR 6,,,,,",
      "1930,divide,TR 5a,,c=1; d=3,,,",
      "1931,move,JE 9a,,,Box 1,Box 3,",
    ])
    expect outcome == CommandResult {
      stdout: "11 fragments, 3 objects, 3 components, 2 boxes, 0 contradictions\n",
    }

    expect found_under("TR 5,") == ["TR 5: TR 5b", "TR 5: TR 5c", "TR 5: TR 5d"]
    expect found_under("JE 9a") == ["JE 9a: TR 5c", "JE 9a: TR 5d"]
  })
}

test "a range goes back past several numbers, and then to a cancelled one" with scenarios {
  with_tool(() => {
    entries = ["TR 1-3,2,Box 1,Beads"]
    outcome = run_on(entries, [
      "1925,renumber,TR 1-3,JE 10-12,,,,",
      "1926,renumber,JE 10-12,CG 20-22,,,,",
      "1927,renumber,CG 20-22,TR 1-3,,,,",
      "1928,renumber,TR 1-2,JE 10-11,,,,",
      "1929,renumber,JE 10 + TR 3,TR 1 + JE 40,,,,",
      "1930,divide,JE 11,,a-b=1,,,",
      "1931,divide,JE 40,,a-b=1,,,",
      "1932,join,CG 20 + JE 11a,,,,,",
    ])
    expect outcome
      == CommandResult { stdout: "6 fragments, 4 objects, 5 components, 1 box, 0 contradictions\n" }

    expect found_under("CG ")
      == ["CG 20: TR 1", "CG 21: JE 11a", "CG 21: JE 11b", "CG 22: JE 40a", "CG 22: JE 40b"]
  })
}

test "finds go back to a number that's written with letters" with scenarios {
  with_tool(() => {
    entries = ["TR 1,1,Box 1,Lid", "TR 2,4,Box 1,Jar"]
    outcome = run_on(entries, [
      "1925,renumber,TR 1 + TR 2,JE 9a-b,,,,",
      "1926,renumber,JE 9a-b,TR 1-2,,,,",
      "1927,renumber,TR 1-2,JE 9a-b,,,,",
      "1928,divide,JE 9b,,c=1; d=3,,,",
      "1929,move,TR 2,,,Box 1,Box 2,",
    ])
    expect outcome == CommandResult {
      stdout: "5 fragments, 3 objects, 3 components, 2 boxes, 0 contradictions\n",
    }

    expect found_under("JE 9,") == ["JE 9: JE 9a", "JE 9: JE 9c", "JE 9: JE 9d"]
    expect found_under("TR ") == ["TR 1: JE 9a", "TR 2: JE 9c", "TR 2: JE 9d"]
  })
}

test "a part can take back its own letters, but not its bag's old number" with scenarios {
  with_tool(() => {
    entries = ["TR 5,10,Box 1,Sherds", "JE 7a-b,2,Box 1,Sandal"]
    outcome = run_on(entries, [
      "1925,renumber,TR 5,JE 9,,,,",
      "1926,divide,JE 9,,a=4; b=6,,,",
      "1927,renumber,JE 9a,TR 5,,,,",
      "1928,renumber,JE 7a,CG 1,,,,",
      "1929,renumber,CG 1,JE 7a,,,,",
      "1930,renumber,CG 1,CG 1,,,,",
      "1931,divide,CG 1,,a-b=1,,,",
    ])
    expect outcome == CommandResult {
      exit_code: 1,
      stdout: "14 fragments, 4 objects, 4 components, 1 box, 3 contradictions\n",
    }

    expect kinds() == ["4: number in use", "7: already renumbered", "8: already renumbered"]
    expect found_under("CG 1") == ["CG 1: JE 7a"]
  })
}

test "a note that goes back is set aside whole" with scenarios {
  with_tool(() => {
    entries = ["TR 1-3,2,Box 1,Beads"]
    outcome = run_on(entries, [
      "1925,renumber,TR 1-3,JE 10-12,,,,",
      "1926,renumber,JE 10 + JE 11,TR 1 + TR 3,,,,",
      "1927,renumber,JE 11,TR 2,,,,cancelled?",
      "1928,renumber,JE 12,TR 3,,,,",
      "1929,divide,JE 10,,a-b=1,,,",
      "1930,divide,JE 11,,a-b=1,,,",
      "1931,divide,TR 3,,a-b=1,,,",
    ])
    expect outcome == CommandResult {
      exit_code: 1,
      stdout: "6 fragments, 6 objects, 6 components, 1 box, 2 contradictions\n",
    }

    expect found_under("TR 1") == ["TR 1: JE 10a", "TR 1: JE 10b"]
    expect kinds() == ["3: number in use", "4: doubted renumbering"]
  })
}

test "parts go back one at a time, and are then divided and renumbered" with scenarios {
  with_tool(() => {
    outcome = run_on(
      ["JE 5a-c,2,Box 1,Sherds"],
      [
        "1925,renumber,JE 5a-b,CG 9-10,,,,",
        "1926,renumber,CG 9,JE 5b,,,,",
        "1927,renumber,CG 9,JE 5a,,,,",
        "1928,renumber,JE 5,TR 1,,,,",
        "1929,divide,JE 5a,,d-e=1,,,",
        "1930,renumber,CG 10,JE 5b,,,,",
        "1931,renumber,JE 5,TR 2,,,,",
        "1932,move,TR 2d,,,Box 1,Box 2,",
        "1933,move,CG 10,,,Box 1,Box 3,",
      ],
    )
    expect outcome == CommandResult {
      exit_code: 1,
      stdout: "6 fragments, 4 objects, 4 components, 3 boxes, 2 contradictions\n",
    }

    expect kinds() == ["3: number in use", "5: already renumbered"]
    expect found_under("CG ") == ["CG 9: TR 2d", "CG 9: TR 2e", "CG 10: TR 2b"]
  })
}

test "a find that can't go back isn't said to be counted twice" with scenarios {
  with_tool(() => {
    _ = run_on(
      ["JE 5a-c,2,Box 1,Sherds"],
      ["1925,renumber,JE 5a,CG 9,,,,", "1926,renumber,CG 9,JE 5b,,,,"],
    )
    expect lines("records/contradictions.csv")[1..] == [
      `notes,3,1926,number in use,set aside,"The find can't go back to JE 5b. By itself, a part can go back only to letters that it has borne, and doesn't bear now."`,
    ]
  })
}

test "a report of a number in use says whose number it is" with scenarios {
  with_tool(() => {
    entries = ["JE 5a-b,1,Box 1,Sandal", "JE 6,1,Box 1,Bead", "JE 7,1,Box 1,Scarab"]
    outcome = run_on(entries, [
      "1925,renumber,JE 5a,CG 9,,,,",
      "1926,renumber,CG 9,JE 5,,,,",
      "1927,renumber,JE 6,JE 7,,,,",
      "1928,renumber,JE 6,CG 9,,,,",
    ])
    expect outcome == CommandResult {
      exit_code: 1,
      stdout: "4 fragments, 4 objects, 4 components, 1 box, 3 contradictions\n",
    }

    expect lines("records/contradictions.csv")[1..] == [
      `notes,3,1926,number in use,set aside,"The find can't go back to JE 5. By itself, a part can go back only to letters that it has borne, and doesn't bear now."`,
      `notes,4,1927,number in use,set aside,"JE 7 is already in the register, in row 4. If that's the same find, it may be counted twice."`,
      "notes,5,1928,number in use,set aside,CG 9 had already been given by an earlier note.",
    ]
  })
}
