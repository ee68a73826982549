import ./script as scripts

// Returns each step's line and outcome, in the order that they happen.
fn outcomes(source: Str) -> List<(Int, Outcome)> {
  script = scripts.parse(source)
  var run = Run.new(script, List<Text?>.filled(script.keys.size, none))
  var found = List<(Int, Outcome)>()
  while run.advance() is some(events) {
    for event in events {
      if event is :step(at, outcome) { found.push((script.steps[at].line, outcome)) }
    }
  }

  found
}

test "a step waits for a lock, and its transaction's later steps wait behind it" {
  expect outcomes("begin a\nbegin b\nadd a k 1\nadd b k 2\ncommit b\ncommit a")[2..]
    == [(3, :value("1")), (4, :waits(:holder(1))), (6, :done), (4, :value("3")), (5, :done)]
}

test "a commit waits for a required child, and fails if the child does" {
  start = "begin a\nbegin a/b\ncommit a\n"
  waits = (3, Outcome.waits(:required_children(1)))
  expect outcomes("{start}commit a/b")[2..] == [waits, (4, :done), (3, :done)]
  expect outcomes("{start}abort a/b")[2..]
    == [waits, (4, :failed(:aborted)), (3, :failed(:child_failed(2)))]
}

test "an abort doesn't wait behind its transaction's step" {
  expect outcomes("begin a\nbegin b\nwrite a k 1\nread b k\nabort b\ncommit a")[3..]
    == [(4, :waits(:holder(1))), (5, :failed(:aborted)), (4, :skipped), (6, :done)]
}

test "a step that's still waiting when the script ends never runs" {
  expect outcomes("begin a\nbegin b\nwrite a k 1\nwrite b k 2\ncommit b")[3..]
    == [(4, :waits(:holder(1))), (4, :skipped), (5, :skipped)]
}
