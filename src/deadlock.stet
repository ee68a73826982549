// Finds deadlocks, and chooses who loses.
//
// A lock only comes free for another branch of the tree once the holder's whole branch has ended,
// and a branch can't end while anyone in it is waiting. So a deadlock is a cycle of siblings, or of
// roots, in which someone in each one's family waits for a lock that's held in the next one's. The
// waiter and the holder within a family needn't be the same transaction.
//
// Each deadlock is broken as it forms, so a search only has to look at what the last step changed.
// hints.stet explains what one search remembers for the next.
import ./engine { Engine, KeyId, Request }
import ./family { Family, Id, world }
import ./hints { Hints, SurveyBudget }
import ./script { Script, StepId }
import ./waits { Waits }

// One wait in a deadlock.
pub data Link { step: StepId, key: KeyId, holder: Id }

// Returns a deadlock that `tx` has closed by starting to wait.
pub fn after_wait(
  engine: Engine,
  waits: Waits,
  edit hints: Hints,
  tx: Id,
  request: Request,
) -> List<Link>? {
  for head in engine.family.lineage(tx) {
    if not (waits.is_only_one(head, request) and hints.may_be_waited_for(head)) { continue }
    var search = Search {}
    _ = search.explore(engine, waits, head, request)
    if search.cycle_through(engine, waits, edit hints, head) is some(cycle) { return cycle }
  }

  none
}

// Returns a deadlock that `tx` has closed by taking a lock that others are waiting for. One step
// can take many locks, so `cleared` keeps the families that it has found to be in no cycle.
pub fn after_grant(
  engine: Engine,
  waits: Waits,
  edit hints: Hints,
  tx: Id,
  key: KeyId,
  edit cleared: Set<Id>,
) -> List<Link>? {
  if not waits.is_wanted(key) { return none }

  for head in engine.family.lineage(tx) {
    if not waits.has_any(head) or cleared.has(head) { continue }
    is_wanted_outside = waits.count(engine.family.parent(head), key) > waits.count(head, key)
    if not is_wanted_outside { continue }
    var search = Search {}
    search.explore_family(engine, waits, edit hints, head)
    if search.cycle_through(engine, waits, edit hints, head) is some(cycle) { return cycle }
    cleared.add(head)
  }

  none
}

// Someone in the family of `from` waits for a lock in a sibling's family.
data Edge { from: Id, link: Link }

// A search among one set of siblings. Its work is in step with the waits and locks that it reaches,
// even if a crowd of them wants a key that another crowd holds.
type Search {
  reached_by: Map<Id, Edge> = Map(),
  explored: Set<Request> = Set(),  // These lead to the same siblings, whoever makes them.
  survey_budget: SurveyBudget = SurveyBudget.new(),
}

// Returns a shortest cycle that leaves `start` by one of the requests explored so far.
fn Search.cycle_through(
  edit self,
  engine: Engine,
  waits: Waits,
  edit hints: Hints,
  start: Id,
) -> List<Link>? {
  @explored.clear()  // If a sibling makes one of those too, it may lead back to `start`.
  var visited = 0
  while not @reached_by.has(start) {
    if visited == @reached_by.size { return none }
    @explore_family(engine, waits, edit hints, @reached_by.key_at(visited))
    visited += 1
  }

  var cycle = List<Link>(), at = start
  while cycle.is_empty() or at != start {
    edge = @reached_by[at]
    cycle.push(edge.link)
    at = edge.from
  }

  cycle.reverse()
  cycle
}

// Explores the family's requests, until it has found every lead that the family's survey lists. If
// there's no survey, or it lists one that isn't there, a new one is due.
fn Search.explore_family(edit self, engine: Engine, waits: Waits, edit hints: Hints, head: Id) {
  if hints.ahead_of(engine, waits, head) is some(ahead) {
    var leads_left: Int = ahead.count(sibling => @is_new_lead(waits, sibling))
    for at in 0..waits.request_count(head) {
      if leads_left == 0 { break }
      leads_left -= @explore(engine, waits, head, waits.request_at(head, at))
    }

    if leads_left == 0 { return }
  } else {
    for at in 0..waits.request_count(head) {
      _ = @explore(engine, waits, head, waits.request_at(head, at))
    }
  }

  hints.survey(engine, waits, head, edit @survey_budget)
}

// Adds the siblings of `head` that stand in the way of this request, and are new leads. Returns how
// many there were.
fn Search.explore(edit self, engine: Engine, waits: Waits, head: Id, request: Request) -> Int {
  @survey_budget.earn(1)
  if not @explored.add(request) { return 0 }

  step = waits.first(head, request) else panic("someone in the family made the request")
  holders = engine.blockers(head, request)
  @survey_budget.earn(holders.size)
  var leads = 0
  for holder in holders {
    sibling = engine.family.sibling_containing(head, holder) else continue
    if not @is_new_lead(waits, sibling) { continue }
    link = Link { step, key: request.key, holder: holder.id }
    @reached_by[sibling] = Edge { from: head, link }
    leads += 1
  }

  leads
}

// A sibling can only lead on to a cycle if its family has waits of its own.
fn Search.is_new_lead(self, waits: Waits, sibling: Id) -> Bool {
  waits.has_any(sibling) and not @reached_by.has(sibling)
}

// Returns the roots that the cycle runs through, or the siblings if it lies within one root.
pub fn rivals(family: Family, script: Script, cycle: [Link]) -> List<Id> {
  cycle.map(link => {
    var head = script.steps[link.step].tx
    while not family.parent_span(head).contains(family.span(link.holder)) {
      head = family.parent(head)
    }

    head
  })
}

// Returns whom to abort. The loss of any waiter or holder removes its link, and the victim is all
// that would fall with it, so that no doomed ancestor is left holding locks.
pub fn choose_victim(engine: Engine, script: Script, cycle: [Link]) -> Id {
  family = engine.family
  var candidates = List<Id>()
  for link in cycle {
    candidates.push(family.failure_unit(script.steps[link.step].tx))
    candidates.push(family.failure_unit(link.holder))
  }

  candidates.max_by(
    tx => (family.is_doomed(tx), not family.is_root(tx), script.transactions[tx].line)
  ) else panic("a cycle has links")
}
