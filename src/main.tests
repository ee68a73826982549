// These helpers run the real main on a simulated machine. The tests in end_to_end/ use them, and
// have a file for each subject.
import server/scenarios { CommandResult, run_command }

pub const one_root = "begin a\nadd a k 1\ncommit a\n"
pub const batch_bytes = Sizes {}.batch_bytes

pub fn with_tool(scene: fn()) {
  scenarios.run(main, autostart: false, files: [("one.txt", one_root)], scene)
}

// Runs a program that saves each root by itself, and makes a checkpoint whenever the log lets it.
pub fn with_small_sizes(scene: fn()) {
  sizes = Sizes { batch_bytes: 1, checkpoint_bytes: 1 }
  scenarios.run(() => run_command_line(sizes), autostart: false, scene)
}

// Runs a script on the store `db`, and returns what it prints.
pub fn run_lines(lines: [Str], options: Str = "") -> Text {
  result = run_command("run {options} db -", input: lines.join("\n"))
  expect result.exit_code == 0
  result.stdout
}

// Expects `show` to list just these keys and values.
pub fn expect_stored(values: Map<Text, Text>) {
  listing = values.map((key, value) => "{key} {value}\n").sorted().join("")
  expect run_command("show db") == CommandResult { stdout: listing }
}

// Runs the script that `printed` quotes, and expects just that as its output. The script `earlier`
// makes the store, and `shown` is what `show` has to list afterwards.
pub fn expect_transcript(
  options: Str = "",
  earlier: Str = one_root,
  shown: Str? = none,
  printed: Str,
) {
  with_tool(() => {
    // The first save to a new store prints a notice.
    first = run_command("run db -", input: earlier)
    expect first.exit_code == 0 and first.stderr.contains("a new empty one was created")

    expect run_command("run {options} db -", input: quoted_script(printed))
      == CommandResult { stdout: "{printed}\n" }
    if shown is some(stdout) { expect run_command("show db") == CommandResult { stdout } }
  })
}

fn quoted_script(transcript: Str) -> Text {
  var lines = Map<Int, Text>()
  for line in transcript.lines() {
    (number, some(rest)) = line.cut_text(": ") else continue
    if number.to_int() is some(at) { lines[at] = rest.cut_text(" -> ").0 }
  }

  List.filled_by(lines.size, at => lines[at + 1]).join("\n")
}

const example: [u8] = embed "../examples/consignment.txt"
const example_output: [u8] = embed "../examples/consignment.out"

test "the README's example" with scenarios {
  with_tool(() => {
    expect run_command("run desk -", input: example).stdout.bytes == example_output
    expect run_command("show desk") == CommandResult { stdout: "duty 42\ntoys searched by hand\n" }
  })
}
