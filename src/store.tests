import system { FakeDisk }

with Fs, Disk, FileInfo, FileControl = FakeDisk.new()

fn numbered(count: Size, value: Text?) -> List<Change> {
  List.filled_by(count, n => Change { key: "key{n}", value })
}

test "a checkpoint keeps every value, and no deleted one" {
  var database = Store.open("db")
  database.save([Change { key: "deleted", value: "secret" }])
  database.save([Change { key: "deleted", value: none }])
  database.log.set_checkpoint_size(1)
  database.save(numbered(2 * keys_per_checkpoint_record + 1, "first"))
  expect not Fs.files.any((_, contents) => contents.contains("secret"))

  database.save(numbered(10, none))
  expected = copy database.values
  wal.ended(database.log)
  _ = take database

  expect expected.size == 2 * keys_per_checkpoint_record - 9
  expect read_all("db") == expected
}

test "a save that fails changes nothing" {
  var database = Store.open("db")
  database.save(numbered(1, "old"))
  Fs.free_bytes = 0
  expect database.save(numbered(1, "new".repeat(1_000_000))) fails _
  expect database.get("key0") == "old"
}
