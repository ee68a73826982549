// Arguments, mistakes in a script, and exit codes.
import server/scenarios { CommandResult, run_command, start_command }
import ../main { expect_transcript, one_root, run_lines, with_tool }

test "a script that can't be read exits with 2, and none of it runs" with scenarios {
  with_tool(() => {
    expect run_command("run db x")
      == CommandResult { exit_code: 2, stderr: "clearance: \"x\": no such file or folder\n" }
    expect run_command("run db -", input: "begin a\nadd a k 1\ncommit a\nsail a")
      == CommandResult { exit_code: 2, stderr: "clearance: line 4: there's no step called sail\n" }
    expect run_command("show db").exit_code == 1
  })
}

test "a script may have CRLF, comments, blank lines and blanks around a step" with scenarios {
  lines = [
    "# Two inspections replace one.",
    "",
    "begin s",
    "write s n -9223372036854775808",
    "begin s/o optional",
    "add s/o n -1",
    "begin s/d optional replaces s/o",
    "begin s/h replaces s/o",
    "  write s/h note held at #4 ",
    "commit s/h",
    "read s/d note",
    "commit s/d",
    "commit s",
    "",
  ]
  printed = """
    3: begin s -> ok
    4: write s n -9223372036854775808 -> ok
    5: begin s/o optional -> ok
    6: add s/o n -1 -> failed: n would overflow
    7: begin s/d optional replaces s/o -> ok
    8: begin s/h replaces s/o -> ok
    9: write s/h note held at #4 -> ok
    10: commit s/h -> passed to s
    11: read s/d note -> "held at #4"
    12: commit s/d -> passed to s
    13: commit s -> saved

    Outcome
      s: committed
        o (optional): failed, as n would overflow
        d (optional, replaces o): committed
        h (replaces o): committed
    """
  with_tool(() => {
    scenarios.write_file("day.txt", lines.join("\r\n"))
    result = run_command("run db day.txt")
    expect result.exit_code == 0 and result.stdout == "{printed}\n"
  })
}

test "a carriage return inside a line is a mistake, and none of the script runs" with scenarios {
  (source, line) = each(
    ("begin a\r\n# duty\rwrite a x 1\r\ncommit a\r\n", 2),
    ("# duty\rbegin a\rwrite a x 1\rcommit a\r", 1),
    ("begin a\nwrite a x 1\rwrite a y 2\ncommit a\n", 2),
  )
  with_tool(() => {
    stderr = "clearance: line {line}: there's a carriage return inside the line\n"
    expect run_command("run db -", input: source) == CommandResult { exit_code: 2, stderr }
    expect run_command("show db").exit_code == 1
  })
}

test "retries that aren't a whole number from 0 to 1000 exit with 2, and change nothing"
    with scenarios {
  retries = each("-1", "1001", "1.5", "1e2", "two", "", "99999999999999999999")
  with_tool(() => {
    result = run_command("run --retries={retries} db one.txt")
    expect result.exit_code == 2 and result.stdout == "" and result.stderr.contains("--retries")
    expect run_command("show db").exit_code == 1
  })
}

test "only the last `--retries` counts, and it may have a sign and zeros" with scenarios {
  expect_transcript(options: "--retries 5 --retries +00", printed: """
    1: begin a -> ok
    2: begin b -> ok
    3: write a x 1 -> ok
    4: write b y 1 -> ok
    5: begin a/o optional -> ok
    6: read a/o y -> waits for b
    7: read a y -> waits for b
    8: read b x -> waits for a
    deadlock: b wants x from a; a/o wants y from b
    a/o failed: it lost a deadlock
    deadlock: b wants x from a; a wants y from b
    b failed: it lost a deadlock
    6: read a/o y -> skipped
    7: read a y -> no value
    8: read b x -> skipped
    9: commit a/o -> skipped
    10: commit a -> saved
    11: commit b -> skipped

    Outcome
      a: committed
        o (optional): failed, as it lost a deadlock
      b: failed, as it lost a deadlock
    """)
}

test "lost output exits with 3" with scenarios {
  with_tool(() => {
    process = start_command("run db one.txt")
    process.close_output()
    expect process.wait_for_exit(1m) == 3
  })
}

test "`show` lists a store by any path that `run` saves to" with scenarios {
  path = each("db/.", "db/", "db/./", "./db/./.", "db//.", "db/../db", "db/../db/.")
  with_tool(() => {
    _ = run_lines([one_root])
    expect run_command("run {path} one.txt").exit_code == 0
    expect run_command("show {path}") == CommandResult { stdout: "k 2\n" }
  })
}
