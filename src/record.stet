// One key's versions and locks, under Moss's rules for nested transactions: a transaction may take
// a lock if every conflicting holder is itself or an ancestor.
import ./family { Span }

pub type Mode = reading | writing

// What `owner` last wrote or was passed, which is none for a key with no value. To own a version is
// to hold the write lock.
pub data Version { owner: Span, value: Text? }

pub type Record {
  // The first is the world's, which is the committed one. Each owner is an ancestor of the next.
  versions: List<Version>,
  readers: Set<Span>,
}

pub fn Record.new(world: Span, take committed: Text?) -> Record {
  Record { versions: [Version { owner: world, value: committed }], readers: Set() }
}

pub fn Record.newest(self) -> read Version { @versions[@versions.size - 1] }

// Returns the transaction whose family, meaning itself and its descendants, may take the lock now.
// It's none if nobody may, as when two siblings are reading and one wants to write.
pub fn Record.heir(self, mode: Mode) -> Span? {
  var deepest = @newest().owner
  if mode is :reading { return deepest }
  for reader in @readers {
    if deepest.contains(reader) {
      deepest = reader
    } else if not reader.contains(deepest) {
      return none
    }
  }

  deepest
}

pub fn Record.allows(self, tx: Span, mode: Mode) -> Bool {
  @heir(mode) is some(heir) and heir.contains(tx)
}

// Returns the holders whose locks keep `tx` from taking this one.
pub fn Record.blockers(self, tx: Span, mode: Mode) -> List<Span> {
  var found = List<Span>()
  for version in @versions {
    if not version.owner.contains(tx) { found.push(version.owner) }
  }

  if mode is :writing {
    for reader in @readers {
      if not reader.contains(tx) { found.push(reader) }
    }
  }

  found
}

// Takes the read lock, and returns the value that `tx` sees.
pub fn Record.read(edit self, tx: Span) -> Text? {
  require @allows(tx, :reading)

  @readers.add(tx)
  @newest().value
}

// Takes the write lock, and makes `value` the version that `tx` owns.
pub fn Record.write(edit self, tx: Span, take value: Text?) {
  require @allows(tx, :writing)

  if @newest().owner == tx { _ = @versions.pop() }
  @versions.push(Version { owner: tx, value })
}

// Gives a committing child's version and locks to its parent, and returns whether it had a version.
// The child's descendants have to have ended.
pub fn Record.pass_up(edit self, child: Span, parent: Span) -> Bool {
  if @readers.swap_remove(child) { @readers.add(parent) }
  if @newest().owner != child { return false }

  version = @versions.pop() else panic("the child has a version")
  if @newest().owner == parent { _ = @versions.pop() }
  @versions.push(Version { owner: parent, value: version.value })
  true
}

// Removes an aborted transaction's version and locks. Its descendants' have to be removed first.
pub fn Record.release(edit self, tx: Span) {
  @readers.swap_remove(tx)
  if @newest().owner == tx { _ = @versions.pop() }
}
