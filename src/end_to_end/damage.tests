// A store whose files are damaged, or whose folder is swapped during a run.
import io
import sim
import server/scenarios { CommandResult, run_command }
import ../main { one_root, run_lines, with_small_sizes, with_tool }

test "damage to an earlier commit is reported, and not passed over" with scenarios {
  with_tool(() => {
    _ = run_lines(["begin a", "write a k precious", "commit a"])
    _ = run_lines(["begin a", "write a later 1", "commit a"])
    for path in ["db/log.0", "db/log.1"] {
      saved = scenarios.read_file_bytes(path) else panic("the log has two files")
      scenarios.write_file(path, saved.replace("precious", "previous"))
    }

    for command in ["show db", "run db one.txt"] {
      result = run_command(command)
      expect result.exit_code == 1 and result.stdout == "" and result.stderr.contains("damaged")
    }
  })
}

test "a log that has lost its end is refused, until its note is removed" with scenarios {
  with_tool(() => {
    for key in ["a", "b", "c"] { _ = run_lines(["begin t", "write t {key} 1", "commit t"]) }
    log = scenarios.read_file_bytes("db/log.0") else panic("the log is there")
    scenarios.write_file("db/log.0", log[..64])

    for command in ["show db", "run db one.txt", "run db one.txt", "show db"] {
      result = run_command(command)
      expect result.exit_code == 1 and result.stdout == ""
      expect result.stderr.contains("the log is damaged: it ends at save 1 of 3")
    }

    scenarios.remove_file("db/last_save")
    expect run_command("show db") == CommandResult { stdout: "a 1\n" }
  })
}

// Moves the store `db` aside to `old`, and puts `backup` in its place.
fn restore_backup() {
  io.rename("db", "old")
  io.rename("backup", "db")
}

// Returns how many roots have added to the store's count. It has to be readable.
fn count_in(folder: Str) -> Int {
  shown = run_command("show {folder}")
  expect shown.stderr == ""
  shown.stdout.trim().trim_prefix("k ").to_int() else panic("the store has just the count")
}

test "whenever a store is swapped for a backup, a run only changes one of them" with scenarios {
  set_time_limit(120s)
  most_operations = 170
  (in_store, in_backup) = each((3, 1), (1, 3))
  operation = each(1..=most_operations)
  with_small_sizes(() => {
    for _ in 0..in_store { _ = run_lines([one_root]) }
    for _ in 0..in_backup { _ = run_command("run backup -", input: one_root) }
    (result, swapped) = sim.pause_at_file_operation(
      operation,
      1m,
      () => run_command("run db -", input: "{one_root}begin b\nadd b k 1\ncommit b"),
      _ => restore_backup(),
    )

    if operation == most_operations { expect swapped is none }  // So none was left out.
    if swapped is none { restore_backup() }

    (to_store, to_backup) = (count_in("old") - in_store, count_in("db") - in_backup)
    reported = result.stdout.count("-> saved")
    expect min(to_store, to_backup) == 0 and reported <= to_store + to_backup <= reported + 1
    expect result.exit_code == if reported == 2 { 0 } else { 1 }
  })
}
