// Finds deadlocks, and chooses who loses.
//
// A lock only comes free for another branch of the tree once the holder's whole branch has ended,
// and a branch can't end while anyone in it is waiting. So a deadlock is a cycle of siblings, or of
// roots, in which someone in each one's family waits for a lock that's held in the next one's. The
// waiter and the holder within a family needn't be the same transaction.
//
// Each deadlock is broken as it forms, so a search only has to look at what the last step changed.
import ./engine { Engine, KeyId, Request }
import ./family { Family, Id }
import ./hints { Hints }
import ./script { Script, StepId }
import ./waits { Waits }

// One wait in a deadlock.
pub data Link { step: StepId, key: KeyId, holder: Id }

// Returns a deadlock that `tx` has closed by starting to wait.
pub fn after_wait(
  engine: Engine,
  waits: Waits,
  edit hints: Hints,
  tx: Id,
  request: Request,
) -> List<Link>? {
  for head in engine.family.lineage(tx) {
    if not (waits.is_only_one(head, request) and hints.may_be_waited_for(head)) { continue }
    var reached_by = Map<Id, Edge>()
    explore(engine, waits, head, request, edit reached_by)
    if cycle_through(engine, waits, edit hints, head, reached_by) is some(cycle) { return cycle }
  }

  none
}

// Returns a deadlock that `tx` has closed by taking a lock that others are waiting for.
pub fn after_grant(
  engine: Engine,
  waits: Waits,
  edit hints: Hints,
  tx: Id,
  key: KeyId,
) -> List<Link>? {
  for head in engine.family.lineage(tx) {
    is_wanted_outside = waits.count(engine.family.parent(head), key) > waits.count(head, key)
    if not is_wanted_outside { continue }
    var reached_by = Map<Id, Edge>()
    explore_family(engine, waits, edit hints, head, edit reached_by)
    if cycle_through(engine, waits, edit hints, head, reached_by) is some(cycle) { return cycle }
  }

  none
}

// Someone in the family of `from` waits for a lock in a sibling's family.
data Edge { from: Id, link: Link }

// Returns a shortest cycle among `start` and its siblings that leaves it by one of `exits`.
fn cycle_through(
  engine: Engine,
  waits: Waits,
  edit hints: Hints,
  start: Id,
  take exits: Map<Id, Edge>,
) -> List<Link>? {
  var reached_by = exits, visited = 0
  while not reached_by.has(start) {
    if visited == reached_by.size { return none }
    head = reached_by.key_at(visited)
    explore_family(engine, waits, edit hints, head, edit reached_by)
    visited += 1
  }

  var cycle = List<Link>(), at = start
  while cycle.is_empty() or at != start {
    edge = reached_by[at]
    cycle.push(edge.link)
    at = edge.from
  }

  cycle.reverse()
  cycle
}

// Explores the family's requests, until the hints say that there's nobody left to find.
fn explore_family(
  engine: Engine,
  waits: Waits,
  edit hints: Hints,
  head: Id,
  edit reached_by: Map<Id, Edge>,
) {
  full_size = hints.ahead_of(engine, waits, head)
    .map(ahead => reached_by.size + ahead.count(sibling => is_new_lead(waits, reached_by, sibling)))
  for at in 0..waits.request_count(head) {
    if reached_by.size == full_size { return }
    explore(engine, waits, head, waits.request_at(head, at), edit reached_by)
  }

  if reached_by.size != full_size { hints.survey(engine, waits, head) }
}

// Adds the siblings of `head` that stand in the way of this request, and have waits of their own.
fn explore(
  engine: Engine,
  waits: Waits,
  head: Id,
  request: Request,
  edit reached_by: Map<Id, Edge>,
) {
  for holder in engine.blockers(head, request) {
    sibling = engine.family.sibling_containing(head, holder) else continue
    if not is_new_lead(waits, reached_by, sibling) { continue }
    step = waits.first(head, request) else panic("someone in the family made the request")
    link = Link { step, key: request.key, holder: holder.id }
    reached_by[sibling] = Edge { from: head, link }
  }
}

fn is_new_lead(waits: Waits, reached_by: Map<Id, Edge>, sibling: Id) -> Bool {
  waits.has_any(sibling) and not reached_by.has(sibling)
}

// Returns the roots that the cycle runs through, or the siblings if it lies within one root.
pub fn rivals(family: Family, script: Script, cycle: [Link]) -> List<Id> {
  cycle.map(link => {
    var head = script.steps[link.step].tx
    while not family.parent_span(head).contains(family.span(link.holder)) {
      head = family.parent(head)
    }

    head
  })
}

// Returns whom to abort. The loss of any waiter or holder removes its link, and the victim is all
// that would fall with it, so that no doomed ancestor is left holding locks.
pub fn choose_victim(engine: Engine, script: Script, cycle: [Link]) -> Id {
  family = engine.family
  var candidates = List<Id>()
  for link in cycle {
    candidates.push(family.failure_unit(script.steps[link.step].tx))
    candidates.push(family.failure_unit(link.holder))
  }

  candidates.max_by(
    tx => (family.is_doomed(tx), not family.is_root(tx), script.transactions[tx].line)
  ) else panic("a cycle has links")
}
