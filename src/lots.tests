import ./fixtures { entries_of }

fn part(letters: Str, fragments: Count) -> Part { Part { letters, fragments } }

fn number(written: Str) -> Number { numbers.expand(written)[0] }

fn shown(lots: Lots, written: Str) -> List<Text> {
  lots.follow(number(written)).map(id => "{lots.all[id].number()}={lots.all[id].fragments}")
}

test "a number is followed through two divisions" {
  var lots = Lots(entries_of(["JE 1-2,40,A"]))
  lots.divide(0, [part("a", 10), part("b", 30)])
  lots.divide(2, [part("c", 9), part("d", 1)])
  expect shown(lots, "JE 1") == ["JE 1b=30", "JE 1c=9", "JE 1d=1"]
  expect shown(lots, "JE 1a") == ["JE 1c=9", "JE 1d=1"]
  expect shown(lots, "JE 2") == ["JE 2=40"]
  expect shown(lots, "JE 3") == []
}

test "a number leads to the lettered parts that the register lists" {
  lots = Lots(entries_of(["JE 1a-b,2,A"]))
  expect shown(lots, "JE 1") == ["JE 1a=2", "JE 1b=2"]
  expect not lots.is_ambiguous(number("JE 1"))
}

test "a number that's entered twice leads to both finds" {
  lots = Lots(entries_of(["JE 1,2,A", "JE 1,3,A", "JE 2a,4,A", "JE 2,5,A"]))
  expect shown(lots, "JE 1") == ["JE 1=2", "JE 1=3"]
  expect shown(lots, "JE 2") == ["JE 2a=4", "JE 2=5"]
  expect lots.is_ambiguous(number(each("JE 1", "JE 2")))
  expect not lots.is_ambiguous(number("JE 2a"))
}

fn labels(pairs: [(LotId, Str)], reuses_stem: Bool = false) -> Map<LotId, Label> {
  Map.of(pairs, ((lot, written)) => (lot, Label { number: number(written), reuses_stem }))
}

test "each number in a chain leads to the parts of the last" {
  var lots = Lots(entries_of(["TR 5,3,A"]))
  lots.renumber(labels([(0, "JE 9")]))
  lots.renumber(labels([(0, "CG 2")]))
  lots.divide(0, [part("a", 1), part("b", 2)])
  expect shown(lots, each("TR 5", "JE 9", "CG 2")) == ["CG 2a=1", "CG 2b=2"]
  expect not lots.has(number(each("TR 5a", "JE 9a")))
}

test "a plain number leads to the lettered ones that a renumbering gave" {
  var lots = Lots(entries_of(["TR 1-2,3,A"]))
  lots.divide(0, [part("a", 1), part("b", 2)])
  lots.renumber(labels([(1, "JE 9a"), (3, "JE 9b")]))
  expect shown(lots, "JE 9") == ["JE 9a=3", "JE 9b=2"]
  expect shown(lots, "TR 1") == ["TR 1a=1", "JE 9b=2"]
  expect not lots.is_ambiguous(number("JE 9"))
}

test "a number that's given again leads to each piece once" {
  var lots = Lots(entries_of(["TR 5,3,A"]))
  lots.renumber(labels([(0, "JE 9")]))
  lots.renumber(labels([(0, "TR 5")], reuses_stem: true))
  expect shown(lots, each("TR 5", "JE 9")) == ["TR 5=3"]

  lots.divide(0, [part("a", 1), part("b", 2)])
  lots.renumber(labels([(1, "JE 9a"), (2, "JE 9b")], reuses_stem: true))
  lots.renumber(labels([(1, "TR 5a"), (2, "TR 5b")], reuses_stem: true))
  for series in ["TR 5", "JE 9"] {
    expect shown(lots, series) == ["TR 5a=1", "TR 5b=2"] and not lots.is_ambiguous(number(series))
    expect shown(lots, "{series}a") == ["TR 5a=1"]
  }
}

test "letters that a find came back with are a renumbering's, and not the register's" {
  var lots = Lots(entries_of(["JE 9a,1,A"]))
  lots.renumber(labels([(0, "TR 1")]))
  lots.renumber(labels([(0, "JE 9c")], reuses_stem: true))
  expect lots.is_new_number(number("JE 9c"))
  expect not lots.is_new_number(number(each("JE 9", "JE 9a")))
}
