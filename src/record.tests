const everyone = Span { id: 0, end: 5 }
const ship = Span { id: 1, end: 4 }
const books = Span { id: 2, end: 3 }
const toys = Span { id: 3, end: 4 }
const outsider = Span { id: 4, end: 5 }

test "a child's version reaches its sibling, and then outsiders, as it's passed up" {
  var record = Record.new(everyone, "old")
  record.write(books, "new")
  expect not record.allows(toys, :reading) and not record.allows(ship, :reading)
  expect record.blockers(toys, :reading) == [books]

  expect record.pass_up(books, ship)
  expect record.allows(toys, :writing) and record.newest().value == "new"
  expect record.blockers(outsider, :reading) == [ship]

  expect record.pass_up(ship, everyone)
  expect record.read(outsider) == "new" and record.versions.size == 1
}

test "a release brings back the ancestor's version, and leaves its lock" {
  var record = Record.new(everyone, none)
  record.write(ship, "ship's")
  record.write(books, "first")
  record.write(books, "second")
  record.release(books)
  expect record.read(toys) == "ship's" and not record.allows(outsider, :reading)
}

test "readers share a key, and keep out writers who aren't descendants of them all" {
  var record = Record.new(everyone, "old")
  _ = record.read(books)
  _ = record.read(toys)
  expect record.allows(outsider, :reading) and record.heir(:writing) is none
  expect record.blockers(toys, :writing) == [books]

  expect not record.pass_up(books, ship)
  expect record.heir(:writing) == toys

  record.release(toys)
  expect record.heir(:writing) == ship and record.blockers(outsider, :writing) == [ship]
}
