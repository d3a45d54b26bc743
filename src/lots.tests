fn part(letters: Str, fragments: Count) -> Part { Part { letters, fragments } }

fn shown(lots: Lots, id: LotId) -> List<Text> {
  lots.present(id).map(found => "{lots.all[found].number}={lots.all[found].fragments}")
}

test "a number is followed through two divisions" {
  var lots = Lots(register.parse("number,fragments,box,description\nJE 1-2,40,A,Sherds"))
  lots.divide(0, [part("a", 10), part("b", 30)])
  lots.divide(2, [part("c", 9), part("d", 1)])
  expect shown(lots, 0) == ["JE 1b=30", "JE 1c=9", "JE 1d=1"]
  expect shown(lots, 2) == ["JE 1c=9", "JE 1d=1"]
  expect shown(lots, 1) == ["JE 2=40"]
}
