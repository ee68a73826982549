const ship = 1
const books = 2
const scan = 3
const toys = 4

// A root with a required child, which has a child of its own, and an optional child. All are open.
fn consignment() -> Family {
  var family = Family.new(arrange([
    Draft { parent: world, is_required: false },
    Draft { parent: world, is_required: false },
    Draft { parent: ship, is_required: true },
    Draft { parent: books, is_required: true },
    Draft { parent: ship, is_required: false },
  ]))
  for id in ship..=toys { family.begin(id) }
  family
}

test "a span contains its transaction's descendants, and nobody else" (choices: List<u8>) {
  var drafts: List<Draft> = [Draft { parent: 0, is_required: false }]
  for choice in choices.first_items(40) {
    drafts.push(Draft { parent: Int(choice) % drafts.size, is_required: true })
  }

  members = arrange(drafts)
  expect members.map(member => member.span.id).sorted() == List.filled_by(drafts.size, at => at)
  for at, member in members {
    expect member.parent == members[drafts[at].parent].span.id
    var line: List<Int> = [at]
    while line[line.size - 1] != 0 { line.push(drafts[line[line.size - 1]].parent) }
    for other_at, other in members {
      expect other.span.contains(member.span) == line.has(other_at)
    }
  }
}

test "a parent awaits its required children until they commit" {
  var family = consignment()
  expect family.awaited_count(ship) == 1 and family.awaited_count(books) == 1
  family.commit(scan)
  family.commit(books)
  expect family.awaited_count(ship) == 0 and family.is_open(toys)
}

test "a failed child stands in its parent's way only if it's required" {
  var family = consignment()
  family.abort(toys)
  expect family.failed_child(ship) is none
  family.abort(books)
  expect family.failed_child(ship) == books and family.awaited_count(ship) == 1
}

test "an abort discards descendants, even those that had committed" {
  var family = consignment()
  family.commit(scan)
  family.abort(books)
  expect [ship, books, scan, toys].map(id => family.state(id))
    == [:open, :failed, :discarded, :open]
}

test "a setback leaves its transaction open, and its descendants as if they had never begun" {
  var family = consignment()
  if each(true, false) { family.commit(scan) } else { family.abort(scan) }
  family.set_back(books)
  expect [ship, books, scan, toys].map(id => family.state(id)) == [:open, :open, :planned, :open]
  expect family.awaited_count(books) == 0 and family.failed_child(books) is none
  expect family.awaited_count(ship) == 1 and not family.is_doomed(ship)
}

test "a setback doesn't undo a failure outside its family" {
  var family = Family.new(arrange([
    Draft { parent: world, is_required: false },
    Draft { parent: world, is_required: false },
    Draft { parent: ship, is_required: true },
    Draft { parent: books, is_required: true },
    Draft { parent: ship, is_required: true },
  ]))
  for id in ship..=toys { family.begin(id) }
  family.abort(scan)
  family.abort(toys)
  family.set_back(books)
  expect family.is_doomed(ship) and family.failed_child(ship) == toys
  family.set_back(ship)
  expect not family.is_doomed(ship)
}
