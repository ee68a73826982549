// Nested transactions over a set of keys, in memory. Nothing here waits: a caller asks whether a
// step is allowed before it takes it.
import ./family { Family, Id, Member, Span, world }
import ./record { Mode, Record }

// A key's position among those that the engine was given.
pub type KeyId = Size

// A request for a lock.
pub data Request { key: KeyId, mode: Mode }

// What a commit or an abort did.
pub data Ending {
  freed: List<KeyId> = [],      // Keys whose locks were passed up or released.
  published: List<KeyId> = [],  // Keys that a root has committed, which have to be saved.
  dropped: List<Id> = [],       // Optional children that were still open at a commit.
}

pub type Engine {
  pub readonly family: Family,
  pub readonly records: List<Record>,
  held: List<Set<KeyId>>,  // For each transaction, the keys on which it has a lock.
}

// `values` has each key's committed value.
pub fn Engine.new(members: [Member], take values: List<Text?>) -> Engine {
  var records = List<Record>()
  for value in take values { records.push(Record.new(members[world].span, value)) }
  Engine { family: Family.new(members), records, held: List.filled(members.size, Set<KeyId>()) }
}

pub spec fn Engine.is_free_for(self, tx: Id, key: KeyId, mode: Mode) -> Bool {
  tx < @family.size() and key < @records.size and @records[key].is_free_for(@family.span(tx), mode)
}

pub fn Engine.allows(self, tx: Id, request: Request) -> Bool {
  @records[request.key].allows(@family.span(tx), request.mode)
}

// Returns the holders whose locks keep `tx` from taking this one.
pub fn Engine.blockers(self, tx: Id, request: Request) -> List<Span> {
  @records[request.key].blockers(@family.span(tx), request.mode)
}

pub fn Engine.begin(edit self, tx: Id) { @family.begin(tx) }

pub fn Engine.read(edit self, tx: Id, key: KeyId) -> Text? {
  require @family.is_open(tx)
  proved require @is_free_for(tx, key, :reading)

  @held[tx].add(key)
  @records[key].read(@family.span(tx))
}

pub fn Engine.write(edit self, tx: Id, key: KeyId, take value: Text?) {
  require tx != world, @family.is_open(tx)
  proved require @is_free_for(tx, key, :writing)

  @held[tx].add(key)
  @records[key].write(@family.span(tx), value)
}

// Passes the transaction's versions and locks to its parent.
pub fn Engine.commit(edit self, tx: Id) -> Ending {
  proved require @family.awaited_count(tx) == 0

  var ending = Ending {}
  span = @family.span(tx)
  for descendant in tx + 1..span.end {
    // An abort ends a whole family, so this only finds children.
    if @family.is_open(descendant) {
      ending.freed.append(@abort(descendant).freed)
      ending.dropped.push(descendant)
    }
  }

  @family.commit(tx)
  parent = @family.parent(tx)
  for key in replace(edit @held[tx], Set()) {
    had_version = @records[key].pass_up(span, @family.span(parent))
    if parent != world { @held[parent].add(key) } else if had_version { ending.published.push(key) }

    ending.freed.push(key)
  }

  ending
}

// Removes the versions and locks of the transaction and all its descendants.
pub fn Engine.abort(edit self, tx: Id) -> Ending {
  var ending = Ending {}
  for member in reverse tx..@family.span(tx).end {
    for key in replace(edit @held[member], Set()) {
      @records[key].release(@family.span(member))
      ending.freed.push(key)
    }
  }

  @family.abort(tx)
  ending
}
