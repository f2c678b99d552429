test "the first of each kind is kept, in order, with the number left out" {
  expect groups_of([21, 10, 22, 30, 23, 11], number => number / 10) == [
    Group { first: 0, left_out: 2 },
    Group { first: 1, left_out: 1 },
    Group { first: 3, left_out: 0 },
  ]
}

test "each item is kept or counted, and only once" (items: List<u8>) {
  groups = groups_of(items, item => item % 5)
  expect groups.sum(group => 1 + group.left_out) == items.size
}
