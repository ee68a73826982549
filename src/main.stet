import cli
import io
import system
import ./report
import ./schedule { Run }
import ./script { Mistake, Script }
import ./store { Change, Store }

// Runs scripts of nested transactions, and keeps what their roots commit in the folder STORE.
type Command =
  | run(store: cli.File, script: cli.FileOrDash)  // run a script, or standard input for -
  | show(store: cli.File)                         // list the committed keys and values

Command is cli.Cli

type Failure = store_failed(Text) | bad_script(Text) | output_lost(Text)

// Tests make these small, so that a few steps reach many saves and checkpoints.
data Sizes {
  // The output is held back until it's about this long, so that many roots can share one sync.
  batch_bytes: Int = 256 * 1024,
  checkpoint_bytes: Int = 4 * 1024 * 1024,
}

fn read_script(file: cli.FileOrDash) -> Script {
  source = io.reader_or_stdin(file.path()).read_all() catch e { fail Failure.bad_script("{e}") }
  script.parse(source) catch Mistake(mistake) {
    fail Failure.bad_script("line {mistake.line}: {mistake.problem.message()}")
  }
}

fn print(text: Str) {
  io.write_stdout(text) catch e { fail Failure.output_lost("output was lost: {e}") }
}

// Prints a part of a run, once the commits that it reports are on the disk.
fn save_and_print(edit database: Store, take changes: List<Change>, text: Str) {
  claim before print(_) { (old changes).is_empty() or Store.save returned _ }

  if not changes.is_empty() {
    database.save(changes) catch e { fail Failure.store_failed("can't save: {e.detail()}") }
  }

  print(text)
}

fn run_script(folder: Path, steps: Script, sizes: Sizes) {
  claim never uses print except [save_and_print]

  var database = Store.open(folder) catch e {
    fail Failure.store_failed("can't open the store: {e}")
  }

  database.set_checkpoint_size(sizes.checkpoint_bytes)
  var run = Run.new(steps, steps.keys.map(key => database.get(key)))
  var changes = List<Change>(), out = ""
  while run.advance() is some(events) {
    for event in events {
      if event is :step(_, :published(writes)) {
        for write in writes {
          changes.push(Change { key: steps.keys[write.key], value: write.value })
        }
      }

      report.add_event(edit out, steps, event)
    }

    if out.size >= sizes.batch_bytes {
      save_and_print(edit database, replace(edit changes, []), out)
      out.clear()
    }
  }

  report.add_tree(edit out, run)
  save_and_print(edit database, changes, out)
}

fn show(folder: Path) {
  values = store.read_all(folder) catch e { fail Failure.store_failed("can't read the store: {e}") }
  var entries = values.into_list(), out = ""
  entries.sort_by(entry => entry.0[..])
  for (key, value) in entries { out.add("{key} {value}\n") }
  print(out)
}

fn complain(exit_code: u8, message: Str) -> u8 {
  io.report(exit_code, "clearance: {system.unquoted_line(message)}")
}

fn run_command_line(sizes: Sizes) -> u8 {
  command = cli.read<Command>("clearance") catch e { return cli.report(e) }
  {
    match command {
      :run(folder, file) => run_script(folder.path(), read_script(file), sizes)
      :show(folder) => show(folder.path())
    }
  } catch failure {
    return match failure {
      :store_failed(message) => complain(1, message)
      :bad_script(message) => complain(2, message)
      :output_lost(message) => complain(3, message)
    }
  }

  0
}

fn main() -> u8 { run_command_line(Sizes {}) }
