// Nested transactions over a set of keys, in memory. Nothing here waits: a caller asks whether a
// step is allowed before it takes it.
import ./family { Family, Id, Member, Span, world }
import ./record { Mode, Record, is_at_or_above }

// A key's position among those that the engine was given.
pub type KeyId = Size

// A request for a lock.
pub data Request { key: KeyId, mode: Mode }

// What a commit or an abort did.
pub data Ending {
  freed: List<KeyId> = [],      // Keys whose locks were passed up or released.
  published: List<KeyId> = [],  // Keys that a root has committed, which have to be saved.
  dropped: List<Id> = [],       // Optional children that were still open at a commit.
}

pub type Engine {
  pub readonly family: Family,
  pub readonly records: List<Record>,
  held: List<Set<KeyId>>,  // For each transaction, the keys on which it has a lock.
}
  // `held` leads to every uncommitted version.
  claim every key, record in @records {
    every version in record.versions { is_listed(@held, key, version.owner.id) }
  }

spec fn is_listed(held: [Set<KeyId>], key: Int, owner: Id) -> Bool {
  owner == world or (owner < held.size and held[owner].has(key))
}

// `values` has each key's committed value.
pub fn Engine.new(members: [Member], take values: List<Text?>) -> Engine {
  var records = List<Record>()
  for value in take values { records.push(Record.new(members[world].span, value)) }
  Engine { family: Family.new(members), records, held: List.filled(members.size, Set<KeyId>()) }
}

pub spec fn Engine.is_free_for(self, tx: Id, key: KeyId, mode: Mode) -> Bool {
  tx < @family.size() and key < @records.size and @records[key].is_free_for(@family.span(tx), mode)
}

pub fn Engine.allows(self, tx: Id, request: Request) -> Bool {
  @records[request.key].allows(@family.span(tx), request.mode)
}

// Returns the holders whose locks keep `tx` from taking this one.
pub fn Engine.blockers(self, tx: Id, request: Request) -> List<Span> {
  @records[request.key].blockers(@family.span(tx), request.mode)
}

pub fn Engine.begin(edit self, tx: Id) { @family.begin(tx) }

pub fn Engine.read(edit self, tx: Id, key: KeyId) -> Text? {
  require @family.is_open(tx)
  proved require @is_free_for(tx, key, :reading)
  claim result == (old @records)[key].newest().value
  claim is_at_or_above((old @records)[key].newest().owner, @family.span(tx))

  @held[tx].add(key)
  @records[key].read(@family.span(tx))
}

pub fn Engine.write(edit self, tx: Id, key: KeyId, take value: Text?) {
  require tx != world, @family.is_open(tx)
  proved require @is_free_for(tx, key, :writing)
  claim @records.size == old @records.size
  claim every other, record in @records { record.versions[0] == (old @records)[other].versions[0] }

  @held[tx].add(key)
  @records[key].write(@family.span(tx), value)
}

// Passes the transaction's versions and locks to its parent.
pub fn Engine.commit(edit self, tx: Id) -> Ending {
  proved require @family.awaited_count(tx) == 0

  // A committed value only changes when a root commits, and then it's published.
  claim @records.size == old @records.size
  claim every key, record in @records {
    if record.versions[0] != (old @records)[key].versions[0] {
      (old @family).is_root(tx) and result.published.has(key)
    }
  }

  var ending = Ending {}
  for descendant in tx + 1..@family.span(tx).end {
    // An abort ends a whole family, so this only finds children.
    if @family.is_open(descendant) {
      ending.freed.append(@abort(descendant).freed)
      ending.dropped.push(descendant)
    }
  }

  ending.freed.append(@held[tx].keys())
  written = @pass_up(tx)
  if @family.is_root(tx) { ending.published = written }
  @family.commit(tx)
  ending
}

// Returns the keys that `tx` had written.
fn Engine.pass_up(edit self, tx: Id) -> List<KeyId> {
  require tx != world
  claim @records.size == old @records.size
  claim every key, record in @records {
    if record.versions[0] != (old @records)[key].versions[0] {
      @family.is_root(tx) and result.has(key)
    }
  }

  parent = @family.parent(tx)
  keys = replace(edit @held[tx], Set())
  var written = List<KeyId>()
  for key in keys {
    invariant every other, record in @records {
      every version in record.versions {
        if version.owner.id == tx {
          _rest.has(other)
        } else {
          is_listed(@held, other, version.owner.id)
            or (version.owner.id == parent and keys.has(other))
        }
      }
    }

    if @records[key].pass_up(@family.span(tx), @family.span(parent)) { written.push(key) }
  }

  if parent != world { @held[parent].add_all(keys) }
  written
}

// Removes the versions and locks of the transaction and all its descendants.
pub fn Engine.abort(edit self, tx: Id) -> Ending {
  // Their versions are all gone, and everyone else's are as they were.
  claim removes_only(old @records, @records, tx, (old @family).span(tx).end)

  var ending = Ending {}
  for member in reverse tx..@family.span(tx).end {
    ending.freed.append(@held[member].keys())
    @release(member)
  }

  @family.abort(tx)
  ending
}

fn Engine.release(edit self, tx: Id) {
  require tx != world
  claim removes_only(old @records, @records, tx, tx + 1)

  keys = replace(edit @held[tx], Set())
  for key in keys {
    invariant @records.size == old @records.size and every other, record in @records {
      before = (old @records)[other]
      if keys.has(other) and not _rest.has(other) {
        record.is_without(before, tx, tx + 1)
      } else {
        record.versions == before.versions
      }
    }

    @records[key].release(@family.span(tx))
  }
}

// `after` has the versions in `before`, except for those of the transactions in `first..end`.
spec fn removes_only(before: [Record], after: [Record], first: Int, end: Int) -> Bool {
  after.size == before.size
    and every key in 0..after.size { after[key].is_without(before[key], first, end) }
}
