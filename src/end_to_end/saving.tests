// What's in the store after a run, even one that crashed or ran beside another.
import random
import server/scenarios { CommandResult, check_all_or_nothing, check_concurrent, run_command }
import ../main { batch_bytes, expect_stored, run_lines, with_small_sizes, with_tool }
import ../model { Model }
import ../random_scripts

test "only what roots commit is there for the next run" with scenarios {
  with_tool(() => {
    _ = run_lines([
      "begin a",
      "write a z last",
      "write a gone soon",
      "write a b two words",
      "commit a",
    ])
    _ = run_lines([
      "begin kept",
      "begin kept/child",
      "delete kept/child gone",
      "commit kept/child",
      "commit kept",
      "begin open",
      "begin open/child",
      "write open/child c 1",
      "commit open/child",
      "begin aborted",
      "write aborted z changed",
      "abort aborted",
    ])
    expect run_command("show db") == CommandResult { stdout: "b two words\nz last\n" }
    expect run_lines(["begin a", "read a z"]).contains(`read a z -> "last"`)
  })
}

// Has the model take the steps that were printed, and expects the same values and the same saves.
fn follow_transcript(edit plain: Model, printed: Str) {
  for line in printed.lines() {
    if line.strip_suffix(" failed: it lost a deadlock") is some(victim) { plain.abort(victim) }
    if line.strip_suffix(" is set back") is some(name) { plain.set_back(name, []) }
    if line.strip_suffix(" starts again") is some(name) { plain.start_again(name) }
    if line.ends_with("when the script ended") { plain.abort(line.cut(' ').0) }
    (step, some(outcome)) = line.cut_text(" -> ") else continue
    number = step.cut(':').0.to_int() else panic("a step's line is numbered")
    expected = plain.take_step(number - 1)
    expect (outcome == "saved") == (expected is :published)
    if expected is :value(value) {
      expect outcome == if value is some(text) { "\"{text}\"" } else { "no value" }
    }
  }

  expect plain.finished.size == plain.lines.size
}

test "random scripts, run one after another, leave what the model does" (seed: u32) with scenarios {
  set_time_limit(120s)
  var rng = random.new(seed), stored = Map<Text, Text>()
  with_small_sizes(() => {
    for turn, retries in [0, 0, 0, 1, 3, 0, 0, 0, 2] {
      lines = if turn < 7 {
        random_scripts.generate(edit rng)
      } else {
        random_scripts.with_totals(edit rng, random_scripts.generate)
      }

      var plain = Model.new(lines, stored, retries)
      printed = run_lines([random_scripts.source(lines)], "--retries {retries}")
      follow_transcript(edit plain, printed)
      stored = plain.committed_values()
      expect_stored(stored)
    }
  })
}

test "two commands at once act as if one ran after the other" with scenarios {
  commands = ["run db one.txt", "show db"]
  (first, second) = (commands[each(0..2)], commands[each(0..2)])
  with_tool(() => {
    expect run_command("run db one.txt").exit_code == 0
    check_concurrent(first, second, reads: ["show db"])
  })
}

test "whatever fails, a root is saved whole or not at all" with scenarios {
  source = "begin a\nbegin a/b\nwrite a/b x 1\ncommit a/b\ndelete a k\nwrite a y 2\ncommit a"
  with_tool(() => {
    expect run_command("run db one.txt").exit_code == 0
    check_all_or_nothing("run db -", input: source, reads: ["show db"])
  })
}

test "whatever fails, a new store keeps every root that was reported as saved" with scenarios {
  set_time_limit(120s)
  padding = ".".repeat(batch_bytes)  // Each root is then in a batch of its own.
  source = [1, 2, 3]
    .map(n => "begin t{n}\nadd t{n} x 1\nread t{n} {padding}\nadd t{n} y 1\ncommit t{n}\n")
    .join("")
  with_tool(() => {
    printed = simulate(() => run_command("run db -", input: source)).stdout
    scenarios.power_loss()
    _ = run_lines([])
    states = ["", "x 1\ny 1\n", "x 2\ny 2\n", "x 3\ny 3\n"]
    expect states[printed.count("-> saved")..].has(run_command("show db").stdout)
  })
}
