import ./family { Draft, arrange }

const ship = 1
const books = 2
const scan = 3
const toys = 4
const outsider = 5

const duty = 0
const status = 1

// All are open, and only `toys` is an optional child.
fn consignment() -> Engine {
  members = arrange([
    Draft { parent: world, is_required: false },
    Draft { parent: world, is_required: false },
    Draft { parent: ship, is_required: true },
    Draft { parent: books, is_required: true },
    Draft { parent: ship, is_required: false },
    Draft { parent: world, is_required: false },
  ])
  var engine = Engine.new(members, ["0", none])
  for tx in ship..=outsider { engine.begin(tx) }
  engine
}

fn Engine.readers_of(self, key: KeyId) -> List<Int> {
  [ship, books, scan, toys, outsider].filter(
    tx => @family.is_open(tx) and @allows(tx, Request { key, mode: :reading })
  )
}

test "a write is seen more widely with each commit, and published by the root's" {
  var engine = consignment()
  engine.write(scan, duty, "30")
  expect engine.read(scan, status) is none and engine.readers_of(duty) == [scan]
  expect engine.commit(scan) == Ending { freed: [duty, status] }
  expect engine.readers_of(duty) == [books]
  expect engine.commit(books).published.is_empty() and engine.readers_of(duty) == [ship, toys]
  expect engine.read(toys, duty) == "30"
  _ = engine.commit(toys)
  expect engine.commit(ship).published == [Write { key: duty, value: "30" }]
  expect engine.read(outsider, duty) == "30"
}

test "an abort removes the work of open and committed descendants" (is_committed: Bool) {
  var engine = consignment()
  engine.write(ship, duty, "10")
  engine.write(books, duty, "20")
  engine.write(scan, duty, "30")
  engine.write(scan, status, "seen")
  if is_committed { _ = engine.commit(scan) }
  _ = engine.abort(books)
  expect engine.read(toys, duty) == "10" and engine.read(outsider, status) is none
}

test "a commit drops an optional child that's still open" {
  var engine = consignment()
  engine.write(ship, duty, "10")
  engine.write(toys, duty, "99")
  engine.write(toys, status, "half done")
  _ = engine.commit(scan)
  _ = engine.commit(books)
  ending = engine.commit(ship)
  expect ending.dropped == [toys] and ending.published == [Write { key: duty, value: "10" }]
  expect engine.read(outsider, duty) == "10" and engine.read(outsider, status) is none
}

test "a child can fail and leave its parent its read locks, but not its open child's" {
  var engine = consignment()
  _ = engine.read(books, duty)
  engine.write(books, duty, "20")
  _ = engine.read(scan, status)
  _ = engine.abort_keeping_reads(books)
  expect engine.blockers(outsider, Request { key: duty, mode: :writing }).map(tx => tx.id) == [ship]
  expect engine.read(outsider, duty) == "0"
  expect engine.allows(outsider, Request { key: status, mode: :writing })
}

test "a setback removes a family's work and passes on nothing, so the work can be done again" {
  var engine = consignment()
  engine.write(ship, duty, "10")
  _ = engine.read(books, status)
  engine.write(scan, duty, "30")
  if each(true, false) { _ = engine.commit(scan) }
  expect engine.set_back(books).freed.sorted() == [duty, status]
  expect engine.allows(outsider, Request { key: status, mode: :writing })
  engine.begin(scan)
  expect engine.read(scan, duty) == "10"
}
