// A total waits for its descendants' earlier changes, and for no others.
import random
import server/scenarios
import ../main { expect_transcript, run_lines, with_tool }
import ../model { is_within }
import ../random_scripts

test "a total waits for its own parcel, which an audit is holding up" with scenarios {
  expect_transcript(printed: """
    1: begin a -> ok
    2: total a d: -> "0"
    3: begin s -> ok
    4: begin s/p -> ok
    5: add s/p d:s:p 30 -> waits for a
    7: total s d:s: -> waits for s/p
    9: commit a -> saved
    5: add s/p d:s:p 30 -> "30"
    6: commit s/p -> passed to s
    7: total s d:s: -> "30"
    8: commit s -> saved

    Outcome
      a: committed
      s: committed
        p: committed
    """)
}

test "a total names the child with the earliest change, which may not have begun" with scenarios {
  expect_transcript(printed: """
    1: begin t -> ok
    2: write t rate 2 -> ok
    3: begin s -> ok
    4: begin s/q -> ok
    5: begin s/p -> ok
    6: read s/p rate -> waits for t
    10: read s/q rate -> waits for t
    13: total s d: -> waits for s/p
    15: commit t -> saved
    6: read s/p rate -> "2"
    7: begin s/p/x -> ok
    8: add s/p/x d:p 30 -> "30"
    9: commit s/p/x -> passed to s/p
    10: read s/q rate -> "2"
    11: write s/q d:q 12 -> ok
    12: commit s/q -> passed to s
    13: total s d: -> waits for s/p
    16: commit s/p -> passed to s
    13: total s d: -> "42"
    14: commit s -> saved

    Outcome
      t: committed
      s: committed
        q: committed
        p: committed
          x: committed
    """)
}

test "a total waits for a change that's to be taken again" with scenarios {
  expect_transcript(options: "--retries 1", printed: """
    1: begin s -> ok
    2: begin s/p -> ok
    3: begin s/q -> ok
    4: read s/p quota -> no value
    5: read s/q quota -> no value
    6: add s/p quota -1 -> waits for s/q
    7: add s/q quota -1 -> waits for s/p
    deadlock: s/q wants quota from s/p; s/p wants quota from s/q
    s/q is set back
    6: add s/p quota -1 -> "-1"
    10: total s d: -> waits for s/q
    12: commit s/p -> passed to s
    s/q starts again
    5: read s/q quota -> "-1"
    7: add s/q quota -1 -> "-2"
    8: add s/q d:q 12 -> "12"
    9: commit s/q -> passed to s
    10: total s d: -> "12"
    11: commit s -> saved

    Outcome
      s: committed
        p: committed
        q (set back 1 time): committed
    """)
}

test "a total that has waited for a lock looks again for its descendants' changes" with scenarios {
  expect_transcript(options: "--retries 1", printed: """
    1: begin s -> ok
    2: begin s/p -> ok
    3: begin s/q -> ok
    4: add s/q d:q 12 -> "12"
    5: write s/p x 1 -> ok
    6: total s d: -> waits for s/q
    7: read s/p d:q -> waits for s/q
    8: read s/q x -> waits for s/p
    deadlock: s/q wants x from s/p; s/p wants d:q from s/q
    s/q is set back
    6: total s d: -> waits for s/q
    7: read s/p d:q -> no value
    9: commit s/p -> passed to s
    s/q starts again
    4: add s/q d:q 12 -> "12"
    6: total s d: -> waits for s/q
    8: read s/q x -> "1"
    10: commit s/q -> passed to s
    6: total s d: -> "12"
    11: commit s -> saved

    Outcome
      s: committed
        p: committed
        q (set back 1 time): committed
    """)
}

test "a total waits for optional children, until their changes are taken or skipped"
    with scenarios {
  expect_transcript(printed: """
    1: begin z -> ok
    2: write z d:1 5 -> ok
    3: write z d:2 7 -> ok
    4: commit z -> saved
    5: begin a -> ok
    6: total a d: -> "12"
    7: begin s -> ok
    8: begin s/o optional -> ok
    9: begin s/p optional -> ok
    10: add s/o d:3 100 -> waits for a
    11: delete s/p d:1 -> waits for a
    13: total s d: -> waits for s/o
    15: abort s/o -> ok
    10: add s/o d:3 100 -> skipped
    16: commit a -> saved
    11: delete s/p d:1 -> ok
    12: commit s/p -> passed to s
    13: total s d: -> "7"
    14: commit s -> saved

    Outcome
      z: committed
      a: committed
      s: committed
        o (optional): failed, as the script aborted it
        p (optional): committed
    """)
}

test "an audit costs an optional parcel its duty, unless its root totals it" with scenarios {
  expect_transcript(shown: "d:t:p 12\nk 1\n", printed: """
    1: begin a -> ok
    2: total a d: -> "0"
    3: begin s -> ok
    4: begin s/p optional -> ok
    5: add s/p d:s:p 30 -> waits for a
    7: commit s -> saved
    s/p failed: it was still open when its parent committed
    5: add s/p d:s:p 30 -> skipped
    6: commit s/p -> skipped
    8: begin t -> ok
    9: begin t/p optional -> ok
    10: add t/p d:t:p 12 -> waits for a
    12: total t d:t: -> waits for t/p
    14: commit a -> saved
    10: add t/p d:t:p 12 -> "12"
    11: commit t/p -> passed to t
    12: total t d:t: -> "12"
    13: commit t -> saved

    Outcome
      a: committed
      s: committed
        p (optional): failed, as it was still open when its parent committed
      t: committed
        p (optional): committed
    """)
}

test "a total is lost if an unended root holds up the change that it waits for" with scenarios {
  expect_transcript(printed: """
    1: begin t -> ok
    2: write t d:1 1 -> ok
    3: begin s -> ok
    4: begin s/o optional -> ok
    5: read s/o d:1 -> waits for t
    8: total s e: -> waits for s/o
    t failed: it was still open when the script ended
    s failed: it was still open when the script ended
    5: read s/o d:1 -> skipped
    6: write s/o e:1 1 -> skipped
    7: commit s/o -> skipped
    8: total s e: -> skipped
    9: commit s -> skipped

    Outcome
      t: failed, as it was still open when the script ended
      s: failed, as it was still open when the script ended
        o (optional): discarded with its parent
    """)
}

test "a total doesn't wait for a read, a later change or one under another prefix" with scenarios {
  expect_transcript(printed: """
    1: begin t -> ok
    2: write t rate 2 -> ok
    3: begin s -> ok
    4: begin s/p -> ok
    5: begin s/o optional -> ok
    6: read s/p rate -> waits for t
    7: read s/o rate -> waits for t
    11: read s e -> no value
    12: total s d: -> "0"
    15: commit s -> waits for 1 required child
    16: commit t -> saved
    6: read s/p rate -> "2"
    7: read s/o rate -> "2"
    8: read s/o d:o -> no value
    9: add s/o fee 1 -> "1"
    10: add s/p e 4 -> "4"
    13: add s/p d:p 30 -> "30"
    14: commit s/p -> passed to s
    15: commit s -> saved
    s/o failed: it was still open when its parent committed
    17: commit s/o -> skipped

    Outcome
      t: committed
      s: committed
        p: committed
        o (optional): failed, as it was still open when its parent committed
    """)
}

// This needs no model. Each transaction's duties are under its name, and it totals that name just
// before its commit. So whatever holds its parcels up, it has to find all that they add.
test "a total is the sum of the duties that its family's earlier lines add" (seed: u32)
    with scenarios {
  set_time_limit(120s)
  var rng = random.new(seed)
  with_tool(() => {
    for retries in [0, 1, 1000] {
      var steps = List<Text>(), owed = Map<Text, Int>(), ended = List<Text>()
      for line in random_scripts.generate_sound(edit rng) {
        steps.append(match line.verb {
          :read("k0") => ["total {line.actor} {retries}:"]  // An audit, which holds up new duties.
          :add(_, amount) if not ended.any(name => is_within(line.actor, name)) => {
            owed.get_or_insert(line.actor, 0) += amount
            [line.text(), "add {line.actor} {retries}:{line.actor}/ {amount}"]
          }
          :commit => {
            ended.push(line.actor)
            ["total {line.actor} {retries}:{line.actor}/", line.text()]
          }
          else => [line.text()]
        })
      }

      var totaled = Set<Text>()
      for line in run_lines([steps.join("\n")], "--retries {retries}").lines() {
        [_, "total", name, prefix, "->", result] = line.words().list() else continue
        if result == "skipped" or not prefix.ends_with("/") { continue }
        amounts = owed.map((other, amount) => if is_within(other, name) { amount } else { 0 })
        expect result == "\"{amounts.sum()}\""
        totaled.add(name)
      }

      if retries == 1000 { expect totaled == Set.of(ended) }
    }
  })
}
