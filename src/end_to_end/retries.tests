// Who is set back for a deadlock, and when they start again.
import random
import server/scenarios { run_command }
import ../main { expect_stored, expect_transcript, run_lines, with_tool }
import ../random_scripts

test "parcels of one consignment are set back, and not their root" with scenarios {
  expect_transcript(options: "--retries 1", printed: """
    1: begin s -> ok
    2: begin s/p -> ok
    3: begin s/q -> ok
    4: write s note open -> ok
    5: read s/p duty -> no value
    6: read s/q duty -> no value
    7: add s/p duty 30 -> waits for s/q
    8: add s/q duty 12 -> waits for s/p
    deadlock: s/q wants duty from s/p; s/p wants duty from s/q
    s/q is set back
    7: add s/p duty 30 -> "30"
    10: commit s -> waits for 2 required children
    11: commit s/p -> passed to s
    s/q starts again
    6: read s/q duty -> "30"
    8: add s/q duty 12 -> "42"
    9: commit s/q -> passed to s
    10: commit s -> saved

    Outcome
      s: committed
        p: committed
        q (set back 1 time): committed
    """)
}

test "a rival with no retry left is passed over" with scenarios {
  expect_transcript(options: "--retries 1", printed: """
    1: begin a -> ok
    2: begin b -> ok
    3: begin c -> ok
    4: write a x 1 -> ok
    5: write c y 1 -> ok
    6: read a y -> waits for c
    7: read c x -> waits for a
    deadlock: c wants x from a; a wants y from c
    c is set back
    6: read a y -> no value
    8: write b z 1 -> ok
    10: commit a -> saved
    c starts again
    5: write c y 1 -> ok
    7: read c x -> "1"
    9: read c z -> waits for b
    12: read b y -> waits for c
    deadlock: b wants y from c; c wants z from b
    b is set back
    9: read c z -> no value
    11: commit c -> saved
    b starts again
    8: write b z 1 -> ok
    12: read b y -> "1"
    13: commit b -> saved

    Outcome
      a: committed
      b (set back 1 time): committed
      c (set back 1 time): committed
    """)
}

test "once no rival has a retry left, a deadlock has a victim" with scenarios {
  expect_transcript(options: "--retries 1", printed: """
    1: begin a -> ok
    2: begin b -> ok
    3: begin c -> ok
    4: write a x 1 -> ok
    5: write b y 1 -> ok
    6: write c z 1 -> ok
    7: read a y -> waits for b
    8: read b x -> waits for a
    deadlock: b wants x from a; a wants y from b
    b is set back
    7: read a y -> no value
    9: read a z -> waits for c
    10: read c x -> waits for a
    deadlock: c wants x from a; a wants z from c
    c is set back
    9: read a z -> no value
    13: commit a -> saved
    b starts again
    5: write b y 1 -> ok
    8: read b x -> "1"
    11: begin b/p -> ok
    14: commit b -> waits for 1 required child
    c starts again
    6: write c z 1 -> ok
    10: read c x -> "1"
    12: begin c/p -> ok
    15: commit c -> waits for 1 required child
    16: read b/p z -> waits for c
    17: read c/p y -> waits for b
    deadlock: c/p wants y from b; b/p wants z from c
    c failed: it lost a deadlock
    15: commit c -> skipped
    16: read b/p z -> no value
    17: read c/p y -> skipped
    18: commit b/p -> passed to b
    14: commit b -> saved
    19: commit c/p -> skipped

    Outcome
      a: committed
      b (set back 1 time): committed
        p: committed
      c (set back 1 time): failed, as it lost a deadlock
        p: discarded with its parent
    """)
}

test "a root can be set back a thousand times, and then it's its rival's turn" with scenarios {
  // Each rival holds a key that b needs, and then wants b's.
  rivals = List.filled_by(1001, n => "begin a{n}\nwrite a{n} k{n} 1").join("\n")
  needs = List.filled_by(1001, n => "read b k{n}").join("\n")
  clashes = List.filled_by(1001, n => "read a{n} duty\ncommit a{n}").join("\n")
  source = "{rivals}\nbegin b\nadd b duty 7\n{needs}\ncommit b\n{clashes}"
  with_tool(() => {
    expect run_command("run --retries 1000 db -", input: source).stdout.lines().last_items(3) == [
      "  a999: committed",
      "  a1000 (set back 1 time): committed",
      "  b (set back 1000 times): committed",
    ]
    expect run_command("show db").stdout.starts_with("duty 7\n")
  })
}

test "a root that's set back starts again on the line of its commit" with scenarios {
  expect_transcript(options: "--retries 3", printed: """
    1: begin a -> ok
    2: begin b -> ok
    3: begin a/o optional -> ok
    4: add a/o duty 5 -> "5"
    5: add b quota -1 -> "-1"
    6: add b duty 7 -> waits for a/o
    7: add a/o quota -1 -> waits for b
    deadlock: a/o wants quota from b; b wants duty from a/o
    b is set back
    7: add a/o quota -1 -> "-1"
    8: commit a/o -> passed to a
    10: begin c -> ok
    11: add c duty 100 -> waits for a
    12: commit a -> saved
    b starts again
    5: add b quota -1 -> "-2"
    6: add b duty 7 -> "12"
    9: commit b -> saved
    11: add c duty 100 -> "112"
    13: commit c -> saved

    Outcome
      a: committed
        o (optional): committed
      b (set back 1 time): committed
      c: committed
    """)
}

test "starting again waits for every other rival to commit or fail" with scenarios {
  expect_transcript(options: "--retries 2", printed: """
    1: begin a -> ok
    2: begin b -> ok
    3: begin c -> ok
    4: write a x 1 -> ok
    5: write b y 1 -> ok
    6: write c z 1 -> ok
    7: read a y -> waits for b
    8: read b z -> waits for c
    9: read c x -> waits for a
    deadlock: c wants x from a; a wants y from b; b wants z from c
    c is set back
    8: read b z -> no value
    11: commit b -> saved
    7: read a y -> "1"
    12: abort a -> ok
    c starts again
    6: write c z 1 -> ok
    9: read c x -> no value
    10: commit c -> saved

    Outcome
      a: failed, as the script aborted it
      b: committed
      c (set back 1 time): committed
    """)
}

test "a second try reads afresh, and may need no replacement" with scenarios {
  expect_transcript(options: "--retries 1", printed: """
    1: begin a -> ok
    2: begin b -> ok
    3: write a fee 2 -> ok
    4: begin b/x optional -> ok
    5: check b/x trusted yes -> failed: a check of trusted found no value
    6: commit b/x -> skipped
    7: begin b/h replaces b/x -> ok
    8: write b/h route searched -> ok
    9: commit b/h -> passed to b
    10: write a trusted yes -> waits for b
    11: add b fee 1 -> waits for a
    deadlock: b wants fee from a; a wants trusted from b
    b is set back
    10: write a trusted yes -> ok
    12: commit a -> saved
    b starts again
    4: begin b/x optional -> ok
    5: check b/x trusted yes -> ok
    6: commit b/x -> passed to b
    7: begin b/h replaces b/x -> not needed
    8: write b/h route searched -> skipped
    9: commit b/h -> skipped
    11: add b fee 1 -> "3"
    13: commit b -> saved

    Outcome
      a: committed
      b (set back 1 time): committed
        x (optional): committed
        h (replaces x): never began
    """)
}

test "a replacement waits for an original that's set back" with scenarios {
  expect_transcript(options: "--retries 1", printed: """
    1: begin s -> ok
    2: begin s/p -> ok
    3: begin s/o optional -> ok
    4: write s/p x 1 -> ok
    5: write s/o y 1 -> ok
    6: read s/p y -> waits for s/o
    7: read s/o x -> waits for s/p
    deadlock: s/o wants x from s/p; s/p wants y from s/o
    s/o is set back
    6: read s/p y -> no value
    8: begin s/r replaces s/o -> waits for s/o
    10: commit s/p -> passed to s
    s/o starts again
    5: write s/o y 1 -> ok
    7: read s/o x -> "1"
    9: commit s/o -> passed to s
    8: begin s/r replaces s/o -> not needed
    11: commit s/r -> skipped
    12: commit s -> saved

    Outcome
      s: committed
        p: committed
        o (optional, set back 1 time): committed
        r (replaces o): never began
    """)
}

test "an abort before starting again skips even the steps that had run" with scenarios {
  expect_transcript(options: "--retries 1000", printed: """
    1: begin a -> ok
    2: begin b -> ok
    3: begin b/p -> ok
    4: write b/p y 1 -> ok
    5: commit b/p -> passed to b
    6: write a x 1 -> ok
    7: read a y -> waits for b
    8: read b x -> waits for a
    deadlock: b wants x from a; a wants y from b
    b is set back
    7: read a y -> no value
    9: abort b -> ok
    3: begin b/p -> skipped
    4: write b/p y 1 -> skipped
    5: commit b/p -> skipped
    8: read b x -> skipped
    10: commit a -> saved

    Outcome
      a: committed
      b (set back 1 time): failed, as the script aborted it
        p: never began
    """)
}

test "a parent's commit discards an optional child that's set back" with scenarios {
  expect_transcript(options: "--retries 1", printed: """
    1: begin s -> ok
    2: begin s/p optional -> ok
    3: begin s/o optional -> ok
    4: write s/p x 1 -> ok
    5: write s/o y 1 -> ok
    6: read s/p y -> waits for s/o
    7: read s/o x -> waits for s/p
    deadlock: s/o wants x from s/p; s/p wants y from s/o
    s/o is set back
    6: read s/p y -> no value
    9: commit s -> saved
    s/p failed: it was still open when its parent committed
    s/o failed: it was still open when its parent committed
    5: write s/o y 1 -> skipped
    7: read s/o x -> skipped
    8: commit s/o -> skipped

    Outcome
      s: committed
        p (optional): failed, as it was still open when its parent committed
        o (optional, set back 1 time): failed, as it was still open when its parent committed
    """)
}

test "a rival that's never ended is given up if it's optional, and the other starts again"
    with scenarios {
  expect_transcript(options: "--retries 1", printed: """
    1: begin s -> ok
    2: begin s/o optional -> ok
    3: begin s/p -> ok
    4: write s/o x 1 -> ok
    5: write s/p y 1 -> ok
    6: read s/o y -> waits for s/p
    7: read s/p x -> waits for s/o
    deadlock: s/p wants x from s/o; s/o wants y from s/p
    s/p is set back
    6: read s/o y -> no value
    9: commit s -> waits for 1 required child
    s/o failed: it was still open when the script ended
    s/p starts again
    5: write s/p y 1 -> ok
    7: read s/p x -> no value
    8: commit s/p -> passed to s
    9: commit s -> saved

    Outcome
      s: committed
        o (optional): failed, as it was still open when the script ended
        p (set back 1 time): committed
    """)
}

test "a root that's set back is lost with a rival root that's never ended" with scenarios {
  expect_transcript(options: "--retries 1", printed: """
    1: begin a -> ok
    2: begin b -> ok
    3: begin b/o optional -> ok
    4: write a x 1 -> ok
    5: write b/o y 1 -> ok
    6: read a y -> waits for b/o
    7: read b/o x -> waits for a
    deadlock: b/o wants x from a; a wants y from b/o
    b is set back
    6: read a y -> no value
    a failed: it was still open when the script ended
    b failed: it was still open when the script ended
    3: begin b/o optional -> skipped
    5: write b/o y 1 -> skipped
    7: read b/o x -> skipped
    8: commit b/o -> skipped
    9: commit b -> skipped

    Outcome
      a: failed, as it was still open when the script ended
      b (set back 1 time): failed, as it was still open when the script ended
        o (optional): never began
    """)
}

// This needs no model: each consignment's duties are counted from its lines.
test "a saved consignment adds each duty once, and with enough retries all are saved" (seed: u32)
    with scenarios {
  set_time_limit(120s)
  var rng = random.new(seed), totals = Map<Text, Int>()
  with_tool(() => {
    for retries in [1, 1000] {
      lines = random_scripts.generate_sound(edit rng)
      printed = run_lines([random_scripts.source(lines)], "--retries {retries}")
      if retries == 1000 { expect not printed.contains("failed") }
      for line in lines {
        :add(key, amount) = line.verb else continue
        saves = printed.count(": commit {line.actor.cut('/').0} -> saved")
        expect saves == 1 or (saves == 0 and retries == 1)
        if saves == 1 { totals.get_or_insert(key, 0) += amount }
      }

      expect_stored(Map.of_pairs(totals.map((key, total) => (copy key, "{total}"))))
    }
  })
}
