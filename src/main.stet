import cli
import io
import system
import ./report
import ./schedule { Run }
import ./script { Mistake, Script }

// Runs scripts of nested transactions.
type Command =
  | run(script: cli.FileOrDash)  // run a script, or standard input for -

Command is cli.Cli

type Failure = bad_script(Text) | output_lost(Text)

fn read_script(file: cli.FileOrDash) -> Script {
  source = io.reader_or_stdin(file.path()).read_all() catch e { fail Failure.bad_script("{e}") }
  script.parse(source) catch Mistake(mistake) {
    fail Failure.bad_script("line {mistake.line}: {mistake.problem.message()}")
  }
}

fn print(text: Str) {
  io.write_stdout(text) catch e { fail Failure.output_lost("output was lost: {e}") }
}

fn run_script(file: cli.FileOrDash) {
  steps = read_script(file)
  var run = Run.new(steps, List<Text?>.filled(steps.keys.size, none)), out = ""
  while run.advance() is some(events) {
    for event in events { report.add_event(edit out, steps, event) }
  }

  report.add_tree(edit out, run)
  print(out)
}

fn complain(exit_code: u8, message: Str) -> u8 {
  io.report(exit_code, "clearance: {system.unquoted_line(message)}")
}

fn main() -> u8 {
  command = cli.read<Command>("clearance") catch e { return cli.report(e) }
  :run(file) = command
  run_script(file) catch failure {
    return match failure {
      :bad_script(message) => complain(2, message)
      :output_lost(message) => complain(3, message)
    }
  }

  0
}
