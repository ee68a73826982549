// One key's versions and locks, under Moss's rules for nested transactions: a transaction may take
// a lock if every conflicting holder is itself or an ancestor.
import ./family { Span, world }

pub type Mode = reading | writing

// What `owner` last wrote or was passed, which is none for a key with no value. To own a version is
// to hold the write lock.
pub data Version { owner: Span, value: Text? }

pub type Record { pub readonly versions: List<Version>, pub readonly readers: Set<Span> }
  // The first version is the committed one, and each owner is an ancestor of the next.
  claim @versions.size > 0 and @versions[0].owner.id == world
  claim every j in 0..@versions.size {
    every i in 0..j { is_above(@versions[i].owner, @versions[j].owner) }
  }

  // No writer shares the key with a reader from another branch of the tree.
  claim every version in @versions {
    every reader in @readers { are_related(version.owner, reader) }
  }

spec fn is_above(a: Span, b: Span) -> Bool { a.id < b.id and b.end <= a.end }
pub spec fn is_at_or_above(a: Span, b: Span) -> Bool { a.id <= b.id and b.end <= a.end }

// In a tree, two spans overlap only if one contains the other.
spec fn are_related(a: Span, b: Span) -> Bool { a.id < b.end and b.id < a.end }

// Every holder of a lock that conflicts with `mode` is `tx` or one of its ancestors.
pub spec fn Record.is_free_for(self, tx: Span, mode: Mode) -> Bool {
  (every version in @versions { is_at_or_above(version.owner, tx) })
    and (mode is :reading or every reader in @readers { is_at_or_above(reader, tx) })
}

// `everyone` is the world's span.
pub fn Record.new(everyone: Span, take committed: Text?) -> Record {
  require everyone.id == world

  Record { versions: [Version { owner: everyone, value: committed }], readers: Set() }
}

pub fn Record.committed(self) -> Text? { @versions[0].value }
pub fn Record.newest(self) -> read Version { @versions[@versions.size - 1] }

// Returns the transaction whose family, meaning itself and its descendants, may take the lock now.
// It's none if nobody may, as when two siblings are reading and one wants to write.
pub fn Record.heir(self, mode: Mode) -> Span? {
  claim if result is some(heir) { @is_free_for(heir, mode) }

  var deepest = @newest().owner
  if mode is :reading { return deepest }
  for reader in @readers {
    if deepest.contains(reader) {
      deepest = reader
    } else if not reader.contains(deepest) {
      return none
    }
  }

  deepest
}

pub fn Record.allows(self, tx: Span, mode: Mode) -> Bool {
  claim if result { @is_free_for(tx, mode) }

  // A reader inherits its ancestors' write locks.
  claim if mode is :reading and @is_free_for(tx, mode) { result }

  @heir(mode) is some(heir) and heir.contains(tx)
}

// Shows `visit` each holder whose lock keeps `tx` from taking this one, while it returns true.
fn Record.visit_blockers(self, tx: Span, mode: Mode, visit: fn(Span) -> Bool) {
  for version in @versions {
    if not version.owner.contains(tx) and not visit(version.owner) { return }
  }

  if mode is :writing {
    for reader in @readers {
      if not reader.contains(tx) and not visit(reader) { return }
    }
  }
}

pub fn Record.blockers(self, tx: Span, mode: Mode) -> List<Span> {
  var found = List<Span>()
  @visit_blockers(tx, mode, holder => {
    found.push(holder)
    true
  })

  found
}

// Returns the first of the `blockers`, without going through the rest.
pub fn Record.first_blocker(self, tx: Span, mode: Mode) -> Span? {
  var first: Span? = none
  @visit_blockers(tx, mode, holder => {
    first = holder
    false
  })

  first
}

// Takes the read lock, and returns the value that `tx` sees.
pub fn Record.read(edit self, tx: Span) -> Text? {
  proved require @is_free_for(tx, :reading)
  claim result == @newest().value and is_at_or_above(@newest().owner, tx)
  claim @versions == old @versions
  claim every reader: Span {
    @readers.has(reader) == (reader == tx or (old @readers).has(reader))
  }

  @readers.add(tx)
  @newest().value
}

// Only the version that `tx` owns is different from `before`. So its ancestors keep theirs, for an
// abort to bring back, and gain none that a sibling could read.
pub spec fn Record.differs_only_by(self, before: Record, tx: Span) -> Bool {
  identical(@readers, before.readers)
    and (every at, version in before.versions {
      version.owner.id == tx.id or (at < @versions.size - 1 and @versions[at] == version)
    })
    and every version in @versions { version.owner == tx or before.versions.has(version) }
}

// Takes the write lock, and makes `value` the version that `tx` owns.
pub fn Record.write(edit self, tx: Span, take value: Text?) {
  proved require @is_free_for(tx, :writing)
  claim @newest() == Version { owner: tx, value: old value }
  claim @differs_only_by(old self, tx)

  put_version(edit @versions, Version { owner: tx, value })
}

pub spec fn Record.is_written_by(self, tx: Span) -> Bool {
  any version in @versions { version.owner == tx }
}

// It's `before` with the child's version and read lock given to the parent, and nothing left to the
// child or its descendants. The parent's own version only goes if the child's takes its place.
pub spec fn Record.is_passed_up(self, before: Record, child: Span, parent: Span) -> Bool {
  @has_passed_versions(before, child, parent) and @has_passed_readers(before, child, parent)
}

spec fn Record.has_passed_versions(self, before: Record, child: Span, parent: Span) -> Bool {
  every version: Version {
    @versions.has(version)
      == if version.owner.id == parent.id and before.is_written_by(child) {
        version.owner == parent and before.versions.has(Version { ..version, owner: child })
      } else {
        before.versions.has(version) and not is_in_family(version.owner, child)
      }
  }
}

spec fn Record.has_passed_readers(self, before: Record, child: Span, parent: Span) -> Bool {
  every reader: Span {
    is_kept = before.readers.has(reader) and not is_in_family(reader, child)
    @readers.has(reader) == (is_kept or (reader == parent and before.readers.has(child)))
  }
}

spec fn is_in_family(tx: Span, head: Span) -> Bool { head.id <= tx.id < head.end }

// None of the transaction's descendants holds a lock.
pub spec fn Record.has_none_below(self, tx: Span) -> Bool {
  (every version in @versions { version.owner == tx or not is_in_family(version.owner, tx) })
    and every reader in @readers { reader == tx or not is_in_family(reader, tx) }
}

// It's `before` with the child's read lock, if it had one, given to the parent.
pub spec fn Record.has_moved_reader(self, before: Record, child: Span, parent: Span) -> Bool {
  @versions == before.versions and every reader: Span {
    is_kept = before.readers.has(reader) and reader != child
    @readers.has(reader) == (is_kept or (reader == parent and before.readers.has(child)))
  }
}

// Gives a child's read lock to its parent, and returns whether it had one.
pub fn Record.pass_read_lock(edit self, child: Span, parent: Span) -> Bool {
  require parent.id < child.id, parent.contains(child)
  claim result == (old @readers).has(child) and @has_moved_reader(old self, child, parent)

  if not @readers.swap_remove(child) { return false }
  @readers.add(parent)
  true
}

// Gives a committing child's version and locks to its parent, and returns whether it had a version.
pub fn Record.pass_up(edit self, child: Span, parent: Span) -> Bool {
  require parent.id < child.id, parent.contains(child)
  require @newest().owner.id < child.id or @newest().owner == child
  proved require @has_none_below(child)
  claim result == ((old self).newest().owner == child)
  claim @is_passed_up(old self, child, parent)

  _ = @pass_read_lock(child, parent)
  if @newest().owner != child { return false }

  version = @versions.pop() else panic("the child has a version")
  put_version(edit @versions, Version { owner: parent, value: version.value })
  true
}

// Adds a version after its owner's ancestors', in place of any that the owner had.
fn put_version(edit versions: List<Version>, take version: Version) {
  require versions[versions.size - 1].owner.contains(version.owner)

  if versions[versions.size - 1].owner.id == version.owner.id { _ = versions.pop() }
  versions.push(version)
}

// It has the versions and read locks in `before`, except those of the transactions in `first..end`.
pub spec fn Record.is_without(self, before: Record, first: Int, end: Int) -> Bool {
  @lacks_versions(before, first, end) and every reader: Span {
    @readers.has(reader) == (before.readers.has(reader) and not (first <= reader.id < end))
  }
}

spec fn Record.lacks_versions(self, before: Record, first: Int, end: Int) -> Bool {
  @versions.size <= before.versions.size and every at, version in before.versions {
    if first <= version.owner.id < end {
      at >= @versions.size
    } else {
      at < @versions.size and @versions[at] == version
    }
  }
}

// It's `before` with the child's read lock given to the parent, and with every other lock and
// version of the child and its descendants removed.
pub spec fn Record.has_only_passed_reads(self, before: Record, child: Span, parent: Span) -> Bool {
  @lacks_versions(before, child.id, child.end) and @has_passed_readers(before, child, parent)
}

// Removes an aborted transaction's version and locks. Its descendants' have to be removed first.
pub fn Record.release(edit self, tx: Span) {
  require tx.id != world, @newest().owner.id <= tx.id
  proved require every reader in @readers { reader.id != tx.id or reader == tx }
  claim @is_without(old self, tx.id, tx.id + 1)

  @readers.swap_remove(tx)
  if @newest().owner.id == tx.id { _ = @versions.pop() }
}
