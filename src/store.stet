// The committed data. It's all in memory, and in a write-ahead log in the store's folder.
import bytes { Bytes }
import io
import server/wal

// A key's new value, which is none if it was deleted.
pub data Change { key: Text, value: Text? }

// One record of the log, which a crash keeps whole or not at all.
data Batch { changes: List<Change> }
Batch is Bytes { is_saved = true }

const log_name = "log"
const keys_per_checkpoint_record = 1000

pub type Store { values: Map<Text, Text>, log: wal.BlockingLog, _lock: io.Lock }

// Opens the store, or makes an empty one. Other runs wait until this one has dropped it.
pub fn Store.open(folder: Path) -> Store {
  io.make_folders(folder)
  lock = io.lock("{folder}/")
  var values = Map<Text, Text>()
  log = wal.open_blocking(folder, log_name, record => replay(edit values, record))
  Store { values, log, _lock: lock }
}

// Returns every key and its value, without changing the files.
pub fn read_all(folder: Path) -> Map<Text, Text> {
  _lock = io.lock("{folder}/", shared: true)
  var values = Map<Text, Text>()
  wal.read(folder, log_name, record => replay(edit values, record))
  values
}

pub fn Store.get(self, key: Str) -> Text? { @values.get(key) }

// Makes all of the changes or none. They're on the disk when it returns.
pub fn Store.save(edit self, take changes: List<Change>) {
  claim if succeeds { wal.BlockingLog.append returned _ }

  batch = Batch { changes }
  @log.append(bytes.encode(batch))
  apply(edit @values, batch)
  @log.checkpoint_if_due(put => dump(@values, put))
}

fn replay(edit values: Map<Text, Text>, record: [u8]) -> Bool {
  batch = bytes.try_decode<Batch>(record) else return false
  apply(edit values, batch)
  true
}

fn apply(edit values: Map<Text, Text>, take batch: Batch) {
  for change in take batch.changes {
    Change { key, value } = take change
    match take value {
      some(text) => values.put(key, text)
      none => values.swap_remove(key)
    }
  }
}

fn dump(values: Map<Text, Text>, put: fn([u8])) {
  var batch = Batch { changes: [] }
  for key, value in values {
    batch.changes.push(Change { key, value })
    if batch.changes.size == keys_per_checkpoint_record {
      put(bytes.encode(batch))
      batch.changes.clear()
    }
  }

  put(bytes.encode(batch))
}
