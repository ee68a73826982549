import cli
import io
import system
import ./batch { Batch }
import ./schedule { Run }
import ./script { Mistake, Script, parse }
import ./setbacks { Retries }
import ./store { Change, Store }

// Runs scripts of nested transactions, and keeps what their roots commit in the folder STORE.
type Command =
  // run a script, or standard input for -
  | run(store: cli.File, script: cli.FileOrDash, RunOptions)
  | show(store: cli.File)  // list the committed keys and values

data RunOptions {
  retries: Retries = 0,  // set each transaction back up to N times before a deadlock fails anyone
}

Command is cli.Cli
RunOptions is cli.Cli { retries as "--retries N" }

type Failure = store_failed(Text) | bad_script(Text) | output_lost(Text)

// Tests make these small, so that a few steps reach many saves and checkpoints.
data Sizes {
  // The output is held back until it's about this long, so that many roots can share one sync.
  batch_bytes: Int = 256 * 1024,
  checkpoint_bytes: Int = 4 * 1024 * 1024,
}

fn read_script(file: cli.FileOrDash) -> Script {
  source = io.reader_or_stdin(file.path()).read_all() catch e { fail Failure.bad_script("{e}") }
  parse(source) catch Mistake(mistake) {
    fail Failure.bad_script("line {mistake.line}: {mistake.problem.message()}")
  }
}

fn print(text: Str) {
  io.write_stdout(text) catch e { fail Failure.output_lost("output was lost: {e}") }
}

// `changes` are the batch's writes, in order, with each key's name in place of its id.
spec fn are_changes_of(changes: [Change], part: Batch, keys: [Text]) -> Bool {
  changes.size == part.writes.size and every at, write in part.writes {
    write.key < keys.size
      and changes[at].key == keys[write.key]
      and changes[at].value == write.value
  }
}

// Prints a batch, once the commits that it reports are on the disk.
fn save_and_print(edit database: Store, keys: [Text], part: Batch) {
  claim before Store.save(_, changes) { are_changes_of(changes, part, keys) }
  claim before print(text) {
    text == part.text and (part.writes.is_empty() or Store.save returned _)
  }

  if not part.writes.is_empty() {
    changes = part.writes.map(write => Change { key: keys[write.key], value: write.value })
    database.save(changes) catch e { fail Failure.store_failed("can't save: {e.detail()}") }
  }

  print(part.text)
}

fn run_script(folder: Path, take script: Script, retries: Retries, sizes: Sizes) {
  claim never uses print except [save_and_print]
  claim never uses Store.save except [save_and_print]
  claim never uses Run.advance except [batch.next]
  claim never uses batch.next except [run_batches]
  claim never uses save_and_print except [run_batches]
  claim run_batches.calls.size <= 1

  var database = Store.open(folder) catch e {
    fail Failure.store_failed("can't open the store: {e}")
  }

  database.set_checkpoint_size(sizes.checkpoint_bytes)
  if not script.prefixes.is_empty() {
    stored = database.keys_where(key => script.is_totaled(key))
    script.add_keys(stored)
  }

  run_batches(edit database, script, retries, sizes.batch_bytes)
}

fn run_batches(edit database: Store, script: Script, retries: Retries, batch_bytes: Int) {
  // No batch is passed over, and none follows one that couldn't be saved.
  claim before save_and_print(_, keys, part) {
    keys == script.keys
      and save_and_print never failed
      and batch.next.calls.size == save_and_print.calls.size + 1
      and last batch.next returned latest
      and identical(latest, part)
  }

  var run = Run.new(script, script.keys.map(key => database.get(key)), retries)
  loop {
    invariant batch.next.calls.size == save_and_print.calls.size

    part = batch.next(edit run, batch_bytes)
    save_and_print(edit database, script.keys, part)
    if part.is_last { return }
  }
}

fn show(folder: Path) {
  values = store.read_all(folder) catch e { fail Failure.store_failed("can't read the store: {e}") }
  var entries = values.into_list(), out = ""
  entries.sort_by(entry => entry.0[..])
  for (key, value) in entries { out.add("{key} {value}\n") }
  print(out)
}

fn complain(exit_code: u8, message: Str) -> u8 {
  io.report(exit_code, "clearance: {system.unquoted_line(message)}")
}

fn run_command_line(sizes: Sizes) -> u8 {
  command = cli.read<Command>("clearance") catch e { return cli.report(e) }
  {
    match command {
      :run(folder, file, options) =>
        run_script(folder.path(), read_script(file), options.retries, sizes)
      :show(folder) => show(folder.path())
    }
  } catch failure {
    return match failure {
      :store_failed(message) => complain(1, message)
      :bad_script(message) => complain(2, message)
      :output_lost(message) => complain(3, message)
    }
  }

  0
}

fn main() -> u8 { run_command_line(Sizes {}) }
