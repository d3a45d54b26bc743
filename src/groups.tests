test "merging joins whole groups, and no others" {
  var groups = Groups(4)
  groups.add(1)
  for (a, b) in [(0, 1), (2, 3), (1, 0)] { groups.merge(a, b) }
  expect groups.are_together([0, 1]) and not groups.are_together([0, 1, 2])
  groups.merge(1, 3)
  expect groups.are_together([0, 1, 2, 3])
  expect groups.is_alone(4) and not groups.is_alone(each(0..4))
}
