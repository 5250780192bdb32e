test "lists shrink in place, and are inverted as they then stand" {
  var lists = Lists.new()
  for items in [[u32(3), 0, 1], [1, 2, 3]] { lists.push(items) }
  lists.push([])
  lists.retain(0, item => item != 0)
  expect lists.nested() == [[3, 1], [1, 2, 3], []]
  expect lists.inverted(5).nested() == [[], [0, 1], [1], [0, 1], []]
}
