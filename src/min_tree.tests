fn expect_each_range(tree: MinTree, plain: [Size?]) {
  for end in 0..=plain.size {
    for first in 0..=end {
      expect tree.least(first, end) == plain[first..end].filter_map(number => number).min()
    }
  }
}

test "every range has the least that a plain list has" (start: List<u8>, changes: List<(u8, u8?)>) {
  numbers = start.first_items(20).map(number => Size(number))
  var tree = MinTree.new(numbers)
  var plain: List<Size?> = numbers.map(number => some(number))
  expect_each_range(tree, plain)
  if plain.is_empty() { return }

  for (choice, change) in changes {
    (place, number) = (Int(choice) % plain.size, change.map(value => Size(value)))
    tree.set(place, number)
    plain[place] = number
    expect_each_range(tree, plain)
  }
}
