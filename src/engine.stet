// Nested transactions over a set of keys, in memory. Nothing here waits: a caller asks whether a
// step is allowed before it takes it.
import ./family { Family, Id, Member, Span, world }
import ./record { Mode, Record, Version, is_at_or_above }

// A key's position among those that the engine was given.
pub type KeyId = Size

// A request for a lock.
pub data Request { key: KeyId, mode: Mode }

// A value that a root has committed, which is none if it deleted the key.
pub data Write { key: KeyId, value: Text? }

// What a commit, an abort or a setback did.
pub data Ending {
  freed: List<KeyId> = [],      // Keys whose locks were passed up or released.
  published: List<Write> = [],  // What a root has committed, which has to be saved.
  dropped: List<Id> = [],       // Optional children that were still open at a commit.
}

// Every key whose locks have changed is in `freed`, so that its waiters can be woken.
pub spec fn Ending.names_each_change(self, before: [Record], after: [Record]) -> Bool {
  after.size == before.size
    and every key, record in after { @freed.has(key) or identical(record, before[key]) }
}

pub type Engine {
  pub readonly family: Family,
  pub readonly records: List<Record>,
  held: List<Set<KeyId>>,  // For each transaction, the keys on which it has a lock.
}
  claim @held.size == @family.size()

  // `held` leads to every lock.
  claim every key, record in @records {
    every version in record.versions { is_listed(@family, @held, key, version.owner) }
  }
  claim every key, record in @records {
    every reader in record.readers { is_listed(@family, @held, key, reader) }
  }

  // Only open transactions hold locks.
  claim every tx, keys in @held { keys.is_empty() or @family.is_open(tx) }

spec fn is_listed(family: Family, held: [Set<KeyId>], key: Int, holder: Span) -> Bool {
  holder.id < held.size
    and holder.id < family.size()
    and holder == family.span(holder.id)
    and (holder.id == world or held[holder.id].has(key))
}

// `values` has each key's committed value.
pub fn Engine.new(members: [Member], take values: List<Text?>) -> Engine {
  var records = List<Record>()
  for value in take values { records.push(Record.new(members[world].span, value)) }
  Engine { family: Family.new(members), records, held: List.filled(members.size, Set<KeyId>()) }
}

pub spec fn Engine.is_free_for(self, tx: Id, key: KeyId, mode: Mode) -> Bool {
  tx < @family.size() and key < @records.size and @records[key].is_free_for(@family.span(tx), mode)
}

// No key's committed value is different.
pub spec fn Engine.keeps_committed(self, before: Engine) -> Bool {
  @records.size == before.records.size
    and every key, record in @records { record.versions[0] == before.records[key].versions[0] }
}

pub fn Engine.allows(self, tx: Id, request: Request) -> Bool {
  @records[request.key].allows(@family.span(tx), request.mode)
}

// Returns the holders whose locks keep `tx` from taking this one.
pub fn Engine.blockers(self, tx: Id, request: Request) -> List<Span> {
  @records[request.key].blockers(@family.span(tx), request.mode)
}

// Returns the first of the `blockers`, for a lock that `tx` isn't allowed.
pub fn Engine.first_blocker(self, tx: Id, request: Request) -> Id {
  holder = @records[request.key].first_blocker(@family.span(tx), request.mode)
  holder?.id else panic("a lock is only refused for a holder")
}

pub fn Engine.begin(edit self, tx: Id) { @family.begin(tx) }

pub fn Engine.read(edit self, tx: Id, key: KeyId) -> Text? {
  require @family.is_open(tx)
  proved require @is_free_for(tx, key, :reading)
  claim result == (old @records)[key].newest().value
  claim is_at_or_above((old @records)[key].newest().owner, @family.span(tx))

  // It takes the read lock, and all other locks and versions are as they were.
  claim @changes_only(old self, key) and @records[key].versions == (old @records)[key].versions
  claim every reader: Span {
    @records[key].readers.has(reader)
      == (reader == @family.span(tx) or (old @records)[key].readers.has(reader))
  }

  @held[tx].add(key)
  @records[key].read(@family.span(tx))
}

// Nobody's value of any key is different.
pub spec fn Engine.keeps_versions(self, before: Engine) -> Bool {
  @records.size == before.records.size
    and every key, record in @records { record.versions == before.records[key].versions }
}

// `tx` has each key's read lock, and its newest version is committed, its own or an ancestor's.
pub spec fn Engine.has_read(self, tx: Id, keys: [KeyId]) -> Bool {
  every key in keys {
    @is_free_for(tx, key, :reading) and @records[key].readers.has(@family.span(tx))
  }
}

pub spec fn Engine.newest_values(self, keys: [KeyId]) -> [Text?] {
  keys.map(key => if key < @records.size { @records[key].newest().value } else { none })
}

// Reads all of the keys, none of which may need a wait.
pub fn Engine.read_all(edit self, tx: Id, keys: [KeyId]) -> List<Text?> {
  claim @keeps_versions(old self) and @has_read(tx, keys)
  claim result == @newest_values(keys)

  var values = List<Text?>()
  for key in keys {
    if not @allows(tx, Request { key, mode: :reading }) {
      panic("the reader has waited for each key")
    }

    values.push(@read(tx, key))
  }

  values
}

pub fn Engine.write(edit self, tx: Id, key: KeyId, take value: Text?) {
  require tx != world, @family.is_open(tx)
  proved require @is_free_for(tx, key, :writing)
  claim @records[key].newest() == Version { owner: @family.span(tx), value: old value }
  claim @changes_only(old self, key)
  claim @records[key].differs_only_by((old @records)[key], @family.span(tx))
  claim @keeps_committed(old self)

  @held[tx].add(key)
  @records[key].write(@family.span(tx), value)
}

pub spec fn Engine.changes_only(self, before: Engine, key: KeyId) -> Bool {
  @records.size == before.records.size
    and every other, record in @records { other == key or identical(record, before.records[other]) }
}

// Passes the transaction's versions and locks to its parent.
pub fn Engine.commit(edit self, tx: Id) -> Ending {
  proved require @family.awaited_count(tx) == 0

  // The parent gets all of its versions and read locks, and nothing of any open child's.
  claim passes_up(old @records, @records, (old @family).span(tx), (old @family).parent_span(tx))

  // A committed value only changes when a root commits, and then it's published.
  claim if (old @family).is_root(tx) {
    @has_published(old self, tx, result.published)
  } else {
    @keeps_committed(old self) and result.published.is_empty()
  }

  claim result.names_each_change(old @records, @records)
  claim @family.state(tx) is :committed

  var ending = @drop_open_children(tx)
  ending.freed.append(@held[tx].keys())
  written = @pass_up(tx)
  if @family.is_root(tx) {
    ending.published = written.map(key => Write { key, value: @records[key].committed() })
  }

  @family.commit(tx)
  ending
}

// `writes` has just the versions that the root `tx` owned in `before`. They're now the committed
// values of their keys, and no other key's has changed.
pub spec fn Engine.has_published(self, before: Engine, tx: Id, writes: [Write]) -> Bool {
  tx < before.family.size()
    and before.family.is_root(tx)
    and @records.size == before.records.size
    and (every write in writes {
      version = Version { owner: before.family.span(tx), value: write.value }
      write.key < @records.size
        and before.records[write.key].versions.has(version)
        and @records[write.key].versions[0].value == write.value
    })
    and every key, record in @records {
      (any write in writes { write.key == key })
        or (not before.has_written(tx, key)
          and record.versions[0] == before.records[key].versions[0])
    }
}

pub spec fn Engine.has_written(self, tx: Id, key: KeyId) -> Bool {
  key < @records.size and tx < @family.size() and @records[key].is_written_by(@family.span(tx))
}

fn Engine.drop_open_children(edit self, tx: Id) -> Ending {
  claim removes_only(old @records, @records, tx + 1, (old @family).span(tx).end)
  claim @has_none_below(tx)
  claim result.published.is_empty() and result.names_each_change(old @records, @records)
  claim @family.has_tree_of(old @family)
  claim @family.awaited_count(tx) == (old @family).awaited_count(tx)

  var ending = Ending {}
  span = @family.span(tx)
  spec var reach = tx + 1  // Those before this have no locks left.
  for descendant in tx + 1..span.end {
    invariant descendant <= reach <= span.end
      and removes_only(old @records, @records, tx + 1, reach)

    // An abort ends a whole family, so this only finds children.
    if @family.is_open(descendant) {
      if not span.contains(@family.span(descendant)) { panic("a child is inside its parent") }
      ending.freed.append(@abort(descendant).freed)
      ending.dropped.push(descendant)
      spec reach = max(reach, @family.span(descendant).end)
    }

    spec reach = max(reach, descendant + 1)
  }

  ending
}

spec fn Engine.has_none_below(self, tx: Id) -> Bool {
  tx < @family.size() and every record in @records { record.has_none_below(@family.span(tx)) }
}

// Returns the keys that `tx` had written.
fn Engine.pass_up(edit self, tx: Id) -> List<KeyId> {
  require tx != world, @family.is_open(@family.parent(tx))
  proved require @has_none_below(tx)
  claim passes_up(old @records, @records, @family.span(tx), @family.parent_span(tx))
  claim every key: KeyId { result.has(key) == (old self).has_written(tx, key) }
  claim @held[tx].is_empty()
  claim every key, record in @records {
    (old @held)[tx].has(key) or identical(record, (old @records)[key])
  }

  claim every key, record in @records {
    if record.versions[0] != (old @records)[key].versions[0] {
      @family.is_root(tx) and result.has(key)
    }
  }

  parent = @family.parent(tx)
  keys = replace(edit @held[tx], Set())
  var written = List<KeyId>()
  for key in keys {
    invariant @records.size == old @records.size and every other, record in @records {
      before = (old @records)[other]
      if keys.has(other) and not _rest.has(other) {
        record.is_passed_up(before, @family.span(tx), @family.span(parent))
      } else {
        identical(record, before)
      }
    }

    if @records[key].pass_up(@family.span(tx), @family.span(parent)) { written.push(key) }
  }

  if parent != world { @held[parent].add_all(keys) }
  written
}

// Removes the versions and locks of the transaction and all its descendants.
pub fn Engine.abort(edit self, tx: Id) -> Ending {
  // Their versions and read locks are all gone, and everyone else's are as they were.
  claim removes_only(old @records, @records, tx, (old @family).span(tx).end)
  claim result.published.is_empty() and result.names_each_change(old @records, @records)
  claim every key in (old @held)[tx] { result.freed.has(key) }
  claim every member in tx..(old @family).span(tx).end { @held[member].is_empty() }
  claim @keeps_committed(old self)
  claim @has_no_new_locks(old self) and @family.has_tree_of(old @family)

  ending = @release_family(tx)
  @family.abort(tx)
  ending
}

// Removes the versions and locks of the transaction and all its descendants, but leaves it open.
pub fn Engine.set_back(edit self, tx: Id) -> Ending {
  claim @has_set_back(old self, tx)
  claim result.published.is_empty() and result.names_each_change(old @records, @records)
  claim @keeps_committed(old self)

  ending = @release_family(tx)
  @family.set_back(tx)
  ending
}

// The versions and read locks of `tx` and its descendants are all gone, and everyone else's are as
// they were. Its descendants haven't begun, and nobody else's state has changed.
pub spec fn Engine.has_set_back(self, before: Engine, tx: Id) -> Bool {
  tx < before.family.size()
    and @family.has_tree_of(before.family)
    and removes_only(before.records, @records, tx, before.family.span(tx).end)
    and every other in 0..@family.size() {
      is_descendant = tx < other < before.family.span(tx).end
      @family.state(other) == if is_descendant { :planned } else { before.family.state(other) }
    }
}

fn Engine.release_family(edit self, tx: Id) -> Ending {
  claim removes_only(old @records, @records, tx, @family.span(tx).end)
  claim result.published.is_empty() and result.names_each_change(old @records, @records)
  claim every key in (old @held)[tx] { result.freed.has(key) }
  claim every member in tx..@family.span(tx).end { @held[member].is_empty() }
  claim @has_no_new_locks(old self)

  var ending = Ending {}
  for member in reverse tx..@family.span(tx).end {
    invariant every other in member..@family.span(tx).end { @held[other].is_empty() }
    invariant member <= tx or identical(@held[tx], (old @held)[tx])
    invariant member > tx or every key in (old @held)[tx] { ending.freed.has(key) }

    ending.freed.append(@held[member].keys())
    @release(member)
  }

  ending
}

// Aborts a child, but leaves its read locks with its parent, so that what it found stays true.
pub fn Engine.abort_keeping_reads(edit self, tx: Id) -> Ending {
  // The parent gets none of its versions, and nothing of any open descendant's.
  claim @records.size == old @records.size and every key, record in @records {
    family = old @family
    record.has_only_passed_reads((old @records)[key], family.span(tx), family.parent_span(tx))
  }

  claim result.published.is_empty() and result.names_each_change(old @records, @records)
  claim @keeps_committed(old self)

  @pass_read_locks(tx)
  @abort(tx)
}

fn Engine.pass_read_locks(edit self, tx: Id) {
  require not @family.is_root(tx), @family.is_open(@family.parent(tx))
  claim @records.size == old @records.size and every key, record in @records {
    record.has_moved_reader((old @records)[key], @family.span(tx), @family.parent_span(tx))
  }

  claim every key, record in @records {
    @held[tx].has(key) or identical(record, (old @records)[key])
  }

  parent = @family.parent(tx)
  keys = copy @held[tx]
  for key in keys {
    invariant @records.size == old @records.size and every other, record in @records {
      before = (old @records)[other]
      if keys.has(other) and not _rest.has(other) {
        record.has_moved_reader(before, @family.span(tx), @family.span(parent))
      } else {
        identical(record, before)
      }
    }

    if @records[key].pass_read_lock(@family.span(tx), @family.span(parent)) {
      @held[parent].add(key)
    }
  }
}

fn Engine.release(edit self, tx: Id) {
  require tx != world
  claim removes_only(old @records, @records, tx, tx + 1)
  claim @held[tx].is_empty() and @has_no_new_locks(old self)

  keys = replace(edit @held[tx], Set())
  for key in keys {
    invariant @records.size == old @records.size and every other, record in @records {
      before = (old @records)[other]
      if keys.has(other) and not _rest.has(other) {
        record.is_without(before, tx, tx + 1)
      } else {
        identical(record, before)
      }
    }

    @records[key].release(@family.span(tx))
  }
}

// `after` has the versions and read locks in `before`, except those of transactions in
// `first..end`.
spec fn removes_only(before: [Record], after: [Record], first: Int, end: Int) -> Bool {
  after.size == before.size
    and every key in 0..after.size { after[key].is_without(before[key], first, end) }
}

spec fn passes_up(before: [Record], after: [Record], child: Span, parent: Span) -> Bool {
  after.size == before.size
    and every key in 0..after.size { after[key].is_passed_up(before[key], child, parent) }
}

spec fn Engine.has_no_new_locks(self, before: Engine) -> Bool {
  @held.size == before.held.size and every tx, keys in before.held {
    if keys.is_empty() { @held[tx].is_empty() }
  }
}
