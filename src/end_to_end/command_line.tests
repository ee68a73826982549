// Arguments, mistakes in a script, and exit codes.
import server/scenarios { CommandResult, run_command, start_command }
import ../main { one_root, run_lines, with_tool }

test "a script that can't be read exits with 2, and none of it runs" with scenarios {
  with_tool(() => {
    expect run_command("run db x")
      == CommandResult { exit_code: 2, stderr: "clearance: \"x\": no such file or folder\n" }
    expect run_command("run db -", input: "begin a\nadd a k 1\ncommit a\nsail a")
      == CommandResult { exit_code: 2, stderr: "clearance: line 4: there's no step called sail\n" }
    expect run_command("show db").exit_code == 1
  })
}

test "a carriage return inside a line is a mistake, and none of the script runs" with scenarios {
  (source, line) = each(
    ("begin a\r\n# duty\rwrite a x 1\r\ncommit a\r\n", 2),
    ("# duty\rbegin a\rwrite a x 1\rcommit a\r", 1),
    ("begin a\nwrite a x 1\rwrite a y 2\ncommit a\n", 2),
  )
  with_tool(() => {
    stderr = "clearance: line {line}: there's a carriage return inside the line\n"
    expect run_command("run db -", input: source) == CommandResult { exit_code: 2, stderr }
    expect run_command("show db").exit_code == 1
  })
}

test "retries that aren't a whole number from 0 to 1000 exit with 2, and change nothing"
    with scenarios {
  retries = each("-1", "1001", "1.5", "1e2", "two", "", "99999999999999999999")
  with_tool(() => {
    result = run_command("run --retries={retries} db one.txt")
    expect result.exit_code == 2 and result.stdout == "" and result.stderr.contains("--retries")
    expect run_command("show db").exit_code == 1
  })
}

test "lost output exits with 3" with scenarios {
  with_tool(() => {
    process = start_command("run db one.txt")
    process.close_output()
    expect process.wait_for_exit(1m) == 3
  })
}

test "`show` lists a store by any path that `run` saves to" with scenarios {
  path = each("db/.", "db/", "db/./", "./db/./.", "db//.", "db/../db", "db/../db/.")
  with_tool(() => {
    _ = run_lines([one_root])
    expect run_command("run {path} one.txt").exit_code == 0
    expect run_command("show {path}") == CommandResult { stdout: "k 2\n" }
  })
}
