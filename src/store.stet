// The committed data. It's all in memory, and in a write-ahead log in the store's folder.
//
// A log that has lost its end looks like one whose last write was cut short by a crash. So saves
// are numbered, and a file beside the log notes the last that reached the disk.
import bytes { Bytes }
import error
import io
import server/wal

// A key's new value, which is none if it was deleted.
pub data Change { key: Text, value: Text? }

// One record of the log, which a crash keeps whole or not at all.
data LogEntry {
  changes: List<Change>,
  last_save: Int = 0,  // The save that this record completes, or 0 for none.
}

LogEntry is Bytes { is_saved = true }

const log_name = "log"
const note_name = "last_save"
const keys_per_checkpoint_record = 1000

// What the records so far add up to.
data Contents { values: Map<Text, Text> = Map(), last_save: Int = 0 }

// The folder is held open like the log, so that the note stays beside it even if they're moved.
pub type Store { folder: io.Folder, contents: Contents, log: wal.BlockingLog, _lock: io.Lock }

// Opens the store, or makes an empty one. Other runs wait until this one has dropped it.
pub fn Store.open(path: Path) -> Store {
  folder = io.Folder.open_or_create(path)
  lock = folder.lock()

  // Opening the log trims a damaged end, so a store that could be refused for one is read first.
  if io.exists("{path}/{note_name}") { _ = read_checked(path) }

  var contents = Contents {}
  log = wal.open_blocking(path, log_name, record => replay(edit contents, record))
  if not is_still_at(folder, path) { fail error.other("its folder was moved or replaced") }
  check_complete(path, contents)
  Store { folder, contents, log, _lock: lock }
}

fn is_still_at(folder: io.Folder, path: Path) -> Bool {
  folder.stat() is some(held) and io.stat(path) is some(named) and held.is_same_file(named)
}

// Returns every key and its value, without changing the files.
pub fn read_all(path: Path) -> Map<Text, Text> {
  _lock = io.Folder.open_to_read(path).lock(shared: true)
  read_checked(path).values
}

fn read_checked(folder: Path) -> Contents {
  var contents = Contents {}
  wal.read(folder, log_name, record => replay(edit contents, record))
  check_complete(folder, contents)
  contents
}

// A checkpoint is due once the log has grown by this much, and by the size of the last one.
pub fn Store.set_checkpoint_size(edit self, size: Int) { @log.set_checkpoint_size(size) }

pub fn Store.get(self, key: Str) -> Text? { @contents.values.get(key) }

pub fn Store.keys_where(self, is_wanted: fn(Str) -> Bool) -> List<Text> {
  var keys = List<Text>()
  for key, _ in @contents.values {
    if is_wanted(key) { keys.push(key) }
  }

  keys
}

// Makes all of the changes or none. They're on the disk when it returns.
pub fn Store.save(edit self, take changes: List<Change>) {
  claim if succeeds { wal.BlockingLog.append returned _ }
  claim before wal.BlockingLog.append(_, record) {
    bytes.try_decode<LogEntry>(record) is some(saved) and saved.changes == old changes
  }

  entry = LogEntry { changes, last_save: @contents.last_save + 1 }
  @log.append(bytes.encode(entry))
  apply(edit @contents, entry)
  note_last_save(@folder, @contents.last_save)
  @log.checkpoint_if_due(put => dump(@contents, put))
}

// The changes are safe by now, so to fail would only invite a second run of them.
fn note_last_save(folder: io.Folder, number: Int) {
  folder.save(note_name, "{number}\n") catch e {
    Log.line("clearance: saved, but damage to this save could go unnoticed: {e}")
  }
}

// Fails if the log lacks a save that was noted. After a crash, it may have more than were.
fn check_complete(folder: Path, contents: Contents) {
  note = io.read("{folder}/{note_name}") catch io.Error { reason: :missing, .. } { return }
  noted = note.strip_suffix("\n")?.to_int() else fail error.other("{note_name} is damaged")
  if contents.last_save < noted {
    fail error.other("the log is damaged: it ends at save {contents.last_save} of {noted}")
  }
}

fn replay(edit contents: Contents, record: [u8]) -> Bool {
  entry = bytes.try_decode<LogEntry>(record) else return false
  apply(edit contents, entry)
  true
}

fn apply(edit contents: Contents, take entry: LogEntry) {
  contents.last_save = entry.last_save
  for change in take entry.changes {
    Change { key, value } = take change
    match take value {
      some(text) => contents.values.put(key, text)
      none => contents.values.swap_remove(key)
    }
  }
}

fn dump(contents: Contents, put: fn([u8])) {
  var entry = LogEntry { changes: [] }
  for key, value in contents.values {
    entry.changes.push(Change { key, value })
    if entry.changes.size == keys_per_checkpoint_record {
      put(bytes.encode(entry))
      entry.changes.clear()
    }
  }

  entry.last_save = contents.last_save
  put(bytes.encode(entry))
}
