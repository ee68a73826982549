// A checkpoint takes the place of the log, and loses nothing.
import server/scenarios { CommandResult, check_all_or_nothing, run_command }
import ../main { run_lines, with_small_sizes, with_tool }

// Only a checkpoint takes an overwritten value out of the log.
fn log_has(text: Str) -> Bool {
  ["db/log.0", "db/log.1"].any(path => scenarios.read_file_bytes(path)?.contains(text) == true)
}

test "a checkpoint comes by itself, once the log has grown by 4 MiB" with scenarios {
  with_tool(() => {
    _ = run_lines(["begin a", "write a k early", "commit a", "begin b", "delete b k", "commit b"])
    expect log_has("early")
    _ = run_lines(["begin a", "write a long {".".repeat(4 * 1024 * 1024)}", "commit a"])
    expect not log_has("early")
  })
}

// Root n moves the one token to a key of its own, beside work that must never be saved.
fn token_moves(first: Int, last: Int) -> Text {
  var source = "begin open\nwrite open unsaved 1\n"
  for n in first..=last {
    source.add("begin t{n}\nbegin t{n}/kept\nbegin t{n}/lost optional\n")
    source.add("write t{n}/lost unsaved{n} 1\ndelete t{n} at{n - 1}\n")
    source.add("write t{n}/kept at{n} token{n}\nadd t{n} moves 1\n")
    source.add("commit t{n}/kept\ncommit t{n}\n")
  }

  source
}

fn after_moves(count: Int) -> Text { "at{count} token{count}\nmoves {count}\n" }

test "whatever fails among checkpoints, the store has the first few roots" with scenarios {
  set_time_limit(120s)
  with_small_sizes(() => {
    _ = run_lines([token_moves(1, 1)])
    result = simulate(() => run_command("run db -", input: token_moves(2, 6)))
    reported = 1 + result.stdout.count("-> saved")
    if result.exit_code == 0 and result.stderr == "" {
      expect reported == 6 and not log_has("token3")
    }

    scenarios.power_loss()
    shown = run_command("show db").stdout
    kept = [reported, reported + 1].first_where(count => shown == after_moves(count))
      else panic("{reported} roots were reported, and the store has {shown}")

    // The store can be used again, and builds on just what was shown.
    _ = run_lines([token_moves(kept + 1, kept + 3)])
    scenarios.power_loss()
    expect run_command("show db") == CommandResult { stdout: after_moves(kept + 3) }
  })
}

// Runs `scene` with a script whose save brings a checkpoint that's too long for one record.
fn before_long_checkpoint(scene: fn(Str)) {
  writes = List.filled_by(1001, n => "write a {n} 1").join("\n")
  with_small_sizes(() => {
    _ = run_lines(["begin a", writes, "write a gone soon", "commit a"])
    scene("begin b\ndelete b gone\nwrite b long {".".repeat(20_000)}\ncommit b")
  })
}

test "a long checkpoint takes the place of the log" with scenarios {
  before_long_checkpoint(source => {
    _ = run_lines([source])
    expect not log_has("soon") and run_command("show db").stdout.count("\n") == 1002
  })
}

test "whatever fails in a long checkpoint, or in recovery, no key is lost" with scenarios {
  set_time_limit(120s)

  // A second try is a second save, so it leaves other bytes for the same values.
  files: List<Text> = ["db/log.0", "db/log.1", "db/last_save"]
  before_long_checkpoint(source => {
    check_all_or_nothing("run db -", input: source, reads: ["show db"], ignored_files: files)
  })
}
