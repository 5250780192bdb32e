import ./samples

test "lists shrink in place, and are inverted as they then stand" {
  var lists = samples.lists_of([[3, 0, 1], [1, 2, 3], []])
  lists.retain(0, item => item != 0)
  expect lists.nested() == [[3, 1], [1, 2, 3], []]
  expect lists.inverted(5).nested() == [[], [0, 1], [1], [0, 1], []]
}

test "a list is split into the next one, and whole lists are removed" {
  var lists = samples.lists_of([[1, 2, 3, 4], [5]])
  lists.split(0, item => item % 2 == 0)
  lists.retain_lists(list => list != 1)
  expect lists.nested() == [[1, 3], [2, 4]]
  lists.shrink_to_fit()
  expect lists.nested() == [[1, 3], [2, 4]] and lists.items.size == 4
}
