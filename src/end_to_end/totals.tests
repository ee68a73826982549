// Which keys a total counts and locks, and when it fails.
import random
import server/scenarios { CommandResult, run_command }
import ../main { expect_transcript, run_lines, with_tool }
import ../model { is_below, is_within }
import ../random_scripts

// Returns a script that stores these duties for parcels 9 and 10, among others.
fn duties(nine: Int, ten: Int) -> Text {
  """
    begin s
    write s duty:s:9 {nine}
    write s duty:s:10 {ten}
    write s duty:t -5
    write s duty 100
    commit s
    """
}

const last_duties = "duty 100\nduty:s:10 18\nduty:s:9 27\nduty:t -5\n"

test "a total adds up the keys under its prefix, and one that equals it" with scenarios {
  expect_transcript(printed: """
    1: begin s -> ok
    2: begin s/p -> ok
    3: begin s/q -> ok
    4: total s fee: -> "0"
    5: add s/p duty:s:9 30 -> "30"
    6: add s/q duty:s:10 12 -> "12"
    7: write s/q duty:t -5 -> ok
    8: write s/p duty 100 -> ok
    9: commit s/q -> passed to s
    10: commit s/p -> passed to s
    11: total s duty:s: -> "42"
    12: total s duty: -> "37"
    13: total s duty -> "137"
    14: commit s -> saved

    Outcome
      s: committed
        p: committed
        q: committed
    """)
}

test "a total counts stored keys that the script never names, as its transaction sees them"
    with scenarios {
  expect_transcript(earlier: duties(30, 12), printed: """
    1: begin a -> ok
    2: total a duty: -> "37"
    3: write a duty:s:9 +040 -> ok
    4: begin a/o optional -> ok
    5: add a/o duty:s:9 1000 -> "1040"
    6: total a/o duty: -> "1047"
    7: abort a/o -> ok
    8: begin a/c -> ok
    9: delete a/c duty:t -> ok
    10: total a/c duty: -> "52"
    11: commit a/c -> passed to a
    12: abort a -> ok
    13: begin b -> ok
    14: total b duty: -> "37"
    15: commit b -> saved

    Outcome
      a: failed, as the script aborted it
        o (optional): failed, as the script aborted it
        c: discarded with its parent
      b: committed
    """)
}

test "a total with more than a prefix is a mistake, and none of the script runs" with scenarios {
  source = "begin a\nwrite a duty 0\ncommit a\nbegin b\ntotal b duty: 40\ncommit b\n"
  with_tool(() => {
    _ = run_lines([duties(27, 18)])
    stderr = "clearance: line 5: expected total NAME PREFIX\n"
    expect run_command("run db -", input: source) == CommandResult { exit_code: 2, stderr }
    expect run_command("show db") == CommandResult { stdout: last_duties }
  })
}

test "a total fails at the first value that isn't a number" with scenarios {
  expect_transcript(printed: """
    1: begin z -> ok
    2: write z fee:1 7 -> ok
    3: write z fee:2 waived -> ok
    4: write z fee:3 unknown -> ok
    5: commit z -> saved
    6: begin s -> ok
    7: begin s/o optional -> ok
    8: total s/o fee: -> failed: fee:2 isn't a 64-bit whole number
    9: commit s/o -> skipped
    10: begin s/h replaces s/o -> ok
    11: write s/h note add up by hand -> ok
    12: commit s/h -> passed to s
    13: commit s -> saved

    Outcome
      z: committed
      s: committed
        o (optional): failed, as fee:2 isn't a 64-bit whole number
        h (replaces o): committed
    """)
}

test "a total fails if its running sum overflows" with scenarios {
  expect_transcript(printed: """
    1: begin a -> ok
    2: write a n:1 9223372036854775806 -> ok
    3: write a n:2 1 -> ok
    4: total a n: -> "9223372036854775807"
    5: write a n:3 1 -> ok
    6: write a n:4 -9 -> ok
    7: total a n: -> failed: the total of n: would overflow
    8: commit a -> skipped

    Outcome
      a: failed, as the total of n: would overflow
    """)
}

test "a total waits for each key in the order of their bytes, and keeps its locks" with scenarios {
  expect_transcript(earlier: duties(30, 12), printed: """
    1: begin a -> ok
    2: begin b -> ok
    3: begin audit -> ok
    4: begin c -> ok
    5: add a duty:s:9 1 -> "31"
    6: add b duty:s:10 500 -> "512"
    7: total audit duty:s: -> waits for b
    8: abort b -> ok
    7: total audit duty:s: -> waits for a
    9: commit a -> saved
    7: total audit duty:s: -> "43"
    10: read c duty:s:10 -> "12"
    11: add c duty:s:10 2 -> waits for audit
    13: commit audit -> saved
    11: add c duty:s:10 2 -> "14"
    12: commit c -> saved

    Outcome
      a: committed
      b: failed, as the script aborted it
      audit: committed
      c: committed
    """)
}

test "a total that's waiting holds up a correction to a key that it has passed" with scenarios {
  expect_transcript(printed: """
    1: begin z -> ok
    2: write z duty:0 1 -> ok
    3: commit z -> saved
    4: begin r0 -> ok
    5: read r0 rate -> no value
    6: begin s -> ok
    7: add s duty:z 1 -> "1"
    8: write s rate 2 -> waits for r0
    10: begin a0 -> ok
    11: total a0 duty: -> waits for s
    13: begin t0 -> ok
    14: add t0 duty:0 1 -> waits for a0
    16: commit r0 -> saved
    8: write s rate 2 -> ok
    9: commit s -> saved
    11: total a0 duty: -> "2"
    12: commit a0 -> saved
    14: add t0 duty:0 1 -> "2"
    15: commit t0 -> saved

    Outcome
      z: committed
      r0: committed
      s: committed
      a0: committed
      t0: committed
    """)
}

test "a total waits for new keys, and holds none up until it has added" with scenarios {
  expect_transcript(printed: """
    1: begin a -> ok
    2: begin b -> ok
    3: begin audit -> ok
    4: add a n:2 30 -> "30"
    5: total audit n: -> waits for a
    6: add b n:1 12 -> "12"
    7: commit a -> saved
    5: total audit n: -> waits for b
    8: commit b -> saved
    5: total audit n: -> "42"
    9: commit audit -> saved

    Outcome
      a: committed
      b: committed
      audit: committed
    """)
}

test "a total waits again for a key that its own child has written since" with scenarios {
  expect_transcript(printed: """
    1: begin a -> ok
    2: begin a/p optional -> ok
    3: begin b -> ok
    4: write a n:1 1 -> ok
    5: write b n:2 10 -> ok
    6: total a n: -> waits for b
    7: write a/p n:1 500 -> ok
    8: commit b -> saved
    6: total a n: -> waits for a/p
    9: abort a/p -> ok
    6: total a n: -> "11"
    10: commit a -> saved

    Outcome
      a: committed
        p (optional): failed, as the script aborted it
      b: committed
    """)
}

test "two roots can't each add a key that the other's total left out" with scenarios {
  expect_transcript(printed: """
    1: begin a -> ok
    2: begin b -> ok
    3: total a n: -> "0"
    4: total b n: -> "0"
    5: write a n:1 1 -> waits for b
    6: write b n:2 1 -> waits for a
    deadlock: b wants n:2 from a; a wants n:1 from b
    b failed: it lost a deadlock
    5: write a n:1 1 -> ok
    6: write b n:2 1 -> skipped
    7: commit a -> saved
    8: commit b -> skipped

    Outcome
      a: committed
      b: failed, as it lost a deadlock
    """)
}

test "a failed total leaves all its locks with the parent" with scenarios {
  expect_transcript(printed: """
    1: begin a -> ok
    2: begin a/o optional -> ok
    3: begin b -> ok
    4: write a/o n:1 9223372036854775807 -> ok
    5: write a/o n:3 1 -> ok
    6: total a/o n: -> failed: the total of n: would overflow
    7: write b n:2 -1 -> waits for a
    9: commit a -> saved
    7: write b n:2 -1 -> ok
    8: commit b -> saved

    Outcome
      a: committed
        o (optional): failed, as the total of n: would overflow
      b: committed
    """)
}

test "a total that's set back counts each key once" with scenarios {
  expect_transcript(
    options: "--retries 1",
    earlier: duties(31, 14),
    shown: last_duties,
    printed: """
      1: begin a -> ok
      2: begin audit -> ok
      3: add a duty:s:9 -4 -> "27"
      4: total audit duty:s: -> waits for a
      5: add a duty:s:10 4 -> waits for audit
      deadlock: a wants duty:s:10 from audit; audit wants duty:s:9 from a
      audit is set back
      5: add a duty:s:10 4 -> "18"
      7: commit a -> saved
      audit starts again
      4: total audit duty:s: -> "45"
      6: commit audit -> saved

      Outcome
        a: committed
        audit (set back 1 time): committed
      """,
  )
}

// Expects each total to be 42, plus any amount that an ancestor has added and has yet to take away.
// Returns how many there were.
fn check_sums(printed: Str) -> Int {
  var half_moved = Map<Text, Int>(), count = 0
  for line in printed.lines() {
    match line.words().list() {
      [name, "is", "set", "back"] => half_moved.retain((other, _) => not is_within(other, name))
      [_, "add", name, _, change, "->", result] if result != "skipped" =>
        half_moved.get_or_insert(name, 0) += change.to_int() else panic("it's an amount")
      [_, "total", name, _, "->", result] if result != "skipped" => {
        extra = half_moved.map((other, amount) => if is_below(name, other) { amount } else { 0 })
        expect result == "\"{42 + extra.sum()}\""
        count += 1
      }
      else => {}
    }
  }

  count
}

// This needs no model. Each `add` is followed by its opposite, often on a new key, so a total that
// counted a key twice, missed one or saw unfinished work wouldn't find the 42 that was stored.
test "while duties are only moved between keys, a total finds what was stored" (seed: u32)
    with scenarios {
  set_time_limit(120s)
  var rng = random.new(seed)
  with_tool(() => {
    _ = run_lines([duties(30, 12)])
    for retries in [0, 1, 1000] {
      var steps = List<Text>()
      for line in random_scripts.generate_sound(edit rng) {
        match line.verb {
          :read(_) => steps.push("total {line.actor} duty:s:")
          :add(_, amount) => for change in [amount, -amount] {
            steps.push("add {line.actor} duty:s:{rng.below(60)} {change}")
          }
          else => steps.push(line.text())
        }
      }

      printed = run_lines([steps.join("\n")], "--retries {retries}")
      sums = check_sums(printed)
      if retries == 1000 {
        expect sums >= steps.count(step => step.starts_with("total"))
        expect not printed.contains("failed")
      }
    }
  })
}
