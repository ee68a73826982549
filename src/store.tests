import system { FakeDisk }

with Fs, Disk, FileInfo, FileControl = FakeDisk.new()

fn numbered(count: Size, value: Text?) -> List<Change> {
  List.filled_by(count, n => Change { key: "key{n}", value })
}

fn Store.close(take self) { wal.ended(@log) }

test "a checkpoint keeps every value, and no deleted one" {
  var database = Store.open("db")
  database.save([Change { key: "deleted", value: "secret" }])
  database.save([Change { key: "deleted", value: none }])
  database.set_checkpoint_size(1)
  database.save(numbered(2 * keys_per_checkpoint_record + 1, "first"))
  expect not Fs.files.any((_, contents) => contents.contains("secret"))

  database.save(numbered(10, none))
  expected = copy database.contents.values
  database.close()

  expect expected.size == 2 * keys_per_checkpoint_record - 9
  expect read_all("db") == expected
}

test "a save that fails changes nothing" {
  var database = Store.open("db")
  database.save(numbered(1, "old"))
  Fs.free_bytes = 0
  expect database.save(numbered(1, "new".repeat(1_000_000))) fails _
  expect database.get("key0") == "old"
}

// Makes three saves, with a checkpoint after the one that's named, if any is.
fn save_three_keys(checkpoint_after: Str) -> Map<Text, Text> {
  for key in ["a", "b", "c"] {
    var database = Store.open("db")
    if key == checkpoint_after { database.set_checkpoint_size(1) }
    database.save([Change { key, value: "1" }])
    database.close()
  }

  Map.of_pairs([("a", "1"), ("b", "1"), ("c", "1")])
}

// Expects both ways into the store to give every value, or else to refuse it and change no file.
fn expect_whole_or_untouched(expected: Map<Text, Text>) {
  before = copy Fs.files
  shown: Map<Text, Text>? = read_all("db") catch _ { none }
  expect (shown is none or shown == expected) and Fs.files == before

  database = Store.open("db") catch _ {
    expect Fs.files == before
    return
  }

  expect database.contents.values == expected
  database.close()
}

test "a store is whole, or refused and untouched, whichever file is lost, cut or changed" {
  expected = save_three_keys(each("", "b", "c"))
  name = each("log.0", "log.1", "last_save")
  path = "db/{name}"
  intact = copy Fs.files
  original = intact[path]
  last_used = original.find_last_where(byte => byte != 0) else panic("no file is empty")
  for at in 0..=last_used {
    var changed = copy original
    changed[at] ^= 1
    for damaged in [copy original[..at], changed] {
      Fs.files = intact
      Fs.files[path] = damaged
      expect_whole_or_untouched(expected)
    }
  }

  Fs.files = intact
  io.remove("db/{name}")
  expect_whole_or_untouched(expected)

  Fs.files = intact
  expect read_all("db") == expected
}

test "what's left of a long save is still there once the store has been refused" {
  var database = Store.open("db")
  database.save(numbered(1, "first"))
  database.save([Change { key: "long", value: "{".".repeat(300_000)}precious, and cut off" }])
  database.close()
  end = Fs.files["db/log.0"].find_bytes(", and cut off") else panic("the log has the value")
  Fs.files["db/log.0"].truncate(end)

  expect Store.open("db") fails _
  expect Fs.files.any((_, contents) => contents.contains("precious"))
}

test "a store whose log is gone isn't taken for a new one" {
  _ = save_three_keys("")
  for name in ["log.0", "log.1"] { io.remove("db/{name}") }
  expect Store.open("db") fails _
}

test "a save stands even if it can't be noted" {
  var database = Store.open("db")
  Fs.denied = ["db/last_save"]
  database.save(numbered(1, "kept"))
  database.close()
  Fs.denied = []
  expect not Fs.files.has("db/last_save") and read_all("db").get("key0") == "kept"
}

data UnnumberedEntry { changes: List<Change> }
UnnumberedEntry is Bytes

test "a store from before saves were numbered is still read, and added to" {
  var log = wal.open_blocking("db", log_name, _ => true)
  log.append(bytes.encode(UnnumberedEntry { changes: numbered(2, "old") }))
  wal.ended(log)
  _ = take log

  var database = Store.open("db")
  database.save(numbered(1, "new"))
  database.close()
  expect read_all("db") == Map.of_pairs([("key0", "new"), ("key1", "old")])
}

test "a record that isn't an entry is refused, and not passed over" {
  var log = wal.open_blocking("db", log_name, _ => true)
  log.append("not an entry")
  wal.ended(log)
  _ = take log

  expect read_all("db") fails _
  expect Store.open("db") fails _
}
