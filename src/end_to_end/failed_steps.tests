// A child that fails at a step leaves its read locks with its parent.
import server/scenarios { run_command }
import ../main { expect_transcript, run_lines, with_tool }

test "a sum that can't be made fails its transaction" with scenarios {
  expect_transcript(printed: """
    1: begin a -> ok
    2: add a n 9223372036854775807 -> "9223372036854775807"
    3: add a n 1 -> failed: n would overflow
    4: begin b -> ok
    5: write b n many -> ok
    6: add b n 1 -> failed: n isn't a 64-bit whole number

    Outcome
      a: failed, as n would overflow
      b: failed, as n isn't a 64-bit whole number
    """)
}

// Each root takes its key if a check finds that the other's is free. Returns what's then stored.
fn take_unless_taken(first_steps: [Str]) -> Text {
  _ = run_lines(["begin s", "write s x free", "write s y free", "commit s"])
  _ = run_lines(
    ["begin a", "begin b"] + first_steps + [
      "begin a/o optional",
      "begin b/o optional",
      "check a/o x taken",
      "check b/o y taken",
      "begin a/r replaces a/o",
      "begin b/r replaces b/o",
      "write a/r y taken",
      "write b/r x taken",
      "commit a/r",
      "commit b/r",
      "commit a",
      "commit b",
    ]
  )
  run_command("show db").stdout
}

test "what a failed check saw stays true, whether or not its parent has read it" with scenarios {
  with_tool(() => {
    expect take_unless_taken([]) == "x free\ny taken\n"
    expect take_unless_taken(["read a x", "read b y"]) == "x free\ny taken\n"
  })
}

test "two roots can't each take what the other's check ruled out" with scenarios {
  expect_transcript(printed: """
    1: begin a -> ok
    2: begin b -> ok
    3: begin a/o optional -> ok
    4: begin b/o optional -> ok
    5: check a/o x taken -> failed: a check of x found no value
    6: check b/o y taken -> failed: a check of y found no value
    7: begin a/r replaces a/o -> ok
    8: begin b/r replaces b/o -> ok
    9: write a/r y taken -> waits for b
    10: write b/r x taken -> waits for a
    deadlock: b/r wants x from a; a/r wants y from b
    b failed: it lost a deadlock
    9: write a/r y taken -> ok
    10: write b/r x taken -> skipped
    11: commit a/r -> passed to a
    12: commit b/r -> skipped
    13: commit a -> saved
    14: commit b -> skipped

    Outcome
      a: committed
        o (optional): failed, as a check of x found no value
        r (replaces o): committed
      b: failed, as it lost a deadlock
        o (optional): failed, as a check of y found no value
        r (replaces o): discarded with its parent
    """)
}

test "a failed commit passes on its own and its children's read locks, and no write lock"
    with scenarios {
  expect_transcript(printed: """
    1: begin a -> ok
    2: begin b -> ok
    3: begin c -> ok
    4: begin a/o optional -> ok
    5: add a/o duty 5 -> "5"
    6: write a/o note held -> ok
    7: begin a/o/c -> ok
    8: check a/o/c hold yes -> failed: a check of hold found no value
    9: commit a/o -> failed: its required child a/o/c failed
    10: write b hold yes -> waits for a
    11: write c note seen -> ok
    12: read c duty -> no value
    13: add c duty 1 -> waits for a
    14: begin a/r replaces a/o -> ok
    15: write a/r hold no -> ok
    16: commit a/r -> passed to a
    17: commit a -> saved
    10: write b hold yes -> ok
    13: add c duty 1 -> "1"
    18: commit b -> saved
    19: commit c -> saved

    Outcome
      a: committed
        o (optional): failed, as its required child a/o/c failed
          c: failed, as a check of hold found no value
        r (replaces o): committed
      b: committed
      c: committed
    """)
}

test "a failed check's lock can close a cycle" with scenarios {
  expect_transcript(printed: """
    1: begin a -> ok
    2: begin b -> ok
    3: begin c -> ok
    4: begin a/w -> ok
    5: begin a/o optional -> ok
    6: read c x -> no value
    7: write b y 1 -> ok
    8: write b x 1 -> waits for c
    9: read a/w y -> waits for b
    10: check a/o x 1 -> failed: a check of x found no value
    deadlock: a/w wants y from b; b wants x from a
    b failed: it lost a deadlock
    8: write b x 1 -> skipped
    9: read a/w y -> no value
    11: commit a/w -> passed to a
    12: commit a -> saved
    13: commit b -> skipped
    14: commit c -> saved

    Outcome
      a: committed
        w: committed
        o (optional): failed, as a check of x found no value
      b: failed, as it lost a deadlock
      c: committed
    """)
}

test "a failed add passes on a read lock, and an abort passes on nothing" with scenarios {
  expect_transcript(printed: """
    1: begin s -> ok
    2: write s quota closed -> ok
    3: commit s -> saved
    4: begin a -> ok
    5: begin b -> ok
    6: begin a/o optional -> ok
    7: begin a/p optional -> ok
    8: read a/o x -> no value
    9: abort a/o -> ok
    10: add a/p quota -1 -> failed: quota isn't a 64-bit whole number
    11: write b x 1 -> ok
    12: read b quota -> "closed"
    13: write b quota 9 -> waits for a
    15: commit a -> saved
    13: write b quota 9 -> ok
    14: commit b -> saved

    Outcome
      s: committed
      a: committed
        o (optional): failed, as the script aborted it
        p (optional): failed, as quota isn't a 64-bit whole number
      b: committed
    """)
}

test "a failed check's lock is lost if the parent that has it loses a deadlock" with scenarios {
  expect_transcript(printed: """
    1: begin a -> ok
    2: begin b -> ok
    3: begin a/o optional -> ok
    4: begin a/o/c -> ok
    5: check a/o/c x 1 -> failed: a check of x found no value
    6: write b y 1 -> ok
    7: read a/o y -> waits for b
    8: write b x 1 -> waits for a/o
    deadlock: b wants x from a/o; a/o wants y from b
    a/o failed: it lost a deadlock
    7: read a/o y -> skipped
    8: write b x 1 -> ok
    9: commit a/o -> skipped
    10: commit b -> saved
    11: commit a -> saved

    Outcome
      a: committed
        o (optional): failed, as it lost a deadlock
          c: failed, as a check of x found no value
      b: committed
    """)
}
