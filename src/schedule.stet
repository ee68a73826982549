// Takes a script's steps through the engine. Of the steps that can run, the earliest in the script
// always runs next. A step that has to wait holds up only its own transaction's later steps. When
// none can run, optional work that the script never ends is given up before any root is.
// A deadlock sets one of its rivals back to take its steps again, unless none has a retry left.
import ./deadlock { Link }
import ./engine { Ending, Engine, KeyId, Request, Write }
import ./family { Id, world }
import ./hints { Hints }
import ./operations
import ./outcome { Cause, Obstacle, Outcome }
import ./pending { Pending }
import ./record { Mode }
import ./script { Script, Step, StepId }
import ./setbacks { Retries, Setbacks }
import ./totals { Totals }
import ./waits { Waits }

pub type Event =
  | step(StepId, Outcome)
  | stopped(Id, Cause)  // A transaction failed, and not at a step of its own.
  | deadlock(List<Link>)
  | set_back(Id)
  | started_again(Id)

// A step that's waiting, and what was in its way as it started to.
data Wait { step: StepId, obstacle: Obstacle }

data Progress {
  first: StepId? = none,
  commit: StepId? = none,
  abort: StepId? = none,
  next: StepId? = none,        // The step that it has got to.
  is_abort_due: Bool = false,  // An abort doesn't queue behind a step that's waiting.
  wait: Wait? = none,
}

// The script never ends `tx`, so while that's open, the optional `unit` at or above it can't
// commit. `line` is where the unit begins.
data Unended { tx: Id, unit: Id, line: Int }

fn begins_earlier(a: Unended, b: Unended) -> Bool { a.line < b.line }

pub type Run {
  pub readonly script: read Script,
  pub readonly engine: Engine,
  pub readonly causes: Map<Id, Cause>,
  pub readonly setbacks: Setbacks,
  waits: Waits,
  hints: Hints,
  totals: Totals,
  pending: Pending,
  progress: List<Progress>,
  following: List<StepId?>,  // For each step, its transaction's next one.
  ready: Heap<StepId>,       // Steps worth trying, which include the earliest that can run.
  unended: Heap<Unended>,    // Those that have begun, under a root that has a commit.
  events: List<Event>,
}

// `values` has the committed value of each of the script's keys.
pub fn Run.new(script: Script, take values: List<Text?>, retries: Retries = 0) -> Run {
  var progress = List.filled(script.transactions.size, Progress {})
  var following = List<StepId?>.filled(script.steps.size, none)
  for at, step in reverse script.steps {
    if step.action is :commit { progress[step.tx].commit = at }
    if step.action is :abort {
      progress[step.tx].abort = at
    } else {
      following[at] = replace(edit progress[step.tx].first, at)
    }
  }

  totals = Totals.new(script, values)
  engine = Engine.new(script.transactions.map(transaction => transaction.member), values)
  var run = Run {
    script,
    totals,
    pending: Pending.new(script, engine.family),
    engine,
    causes: Map(),
    setbacks: Setbacks.new(retries),
    waits: Waits.new(progress.size, script.keys.size),
    hints: Hints.new(progress.size),
    progress,
    following,
    ready: Heap(),
    unended: Heap(),
    events: [],
  }

  run.reach(world)
  run
}

spec fn publishes_nothing(events: [Event]) -> Bool {
  every event in events { event is not :step(_, :published(_)) }
}

// The events account for how the committed values have changed since `before`. Either the first is
// a root's commit, with just that root's writes, or there's no change.
pub spec fn Run.is_explained_by(self, before: Engine, events: [Event]) -> Bool {
  if events.size > 0 and events[0] is :step(at, :published(writes)) {
    @has_committed_root(before, at, writes) and publishes_nothing(events[1..])
  } else {
    @engine.keeps_committed(before) and publishes_nothing(events)
  }
}

spec fn Run.has_committed_root(self, before: Engine, at: StepId, writes: [Write]) -> Bool {
  at < @script.steps.size
    and @script.steps[at].action is :commit
    and @engine.has_published(before, @script.steps[at].tx, writes)
}

// Nothing has been committed or published since `before`.
spec fn Run.is_quiet_since(self, before: Run) -> Bool {
  @engine.keeps_committed(before.engine)
    and if publishes_nothing(before.events) { publishes_nothing(@events) } else { true }
}

// Returns the next things that happen, or none once the run is over.
pub fn Run.advance(edit self) -> List<Event>? {
  require @events.is_empty()
  claim if result is some(events) {
    @is_explained_by(old @engine, events)
  } else {
    @engine.keeps_committed(old @engine)
  }

  while @events.is_empty() {
    invariant if @events.is_empty() { identical(@engine, old @engine) }

    if @ready.pop((a, b) => a < b) is some(step) {
      tx = @script.steps[step].tx
      if @is_due(step) {
        @attempt(step)
      } else if @progress[tx].commit == step and @setbacks.can_start_again(tx) {
        @start_again(tx)
      }
    } else if @unended.pop(begins_earlier) is some(unended) {
      if @engine.family.is_open(unended.tx) { @stop(unended.unit, :unfinished) }
    } else {
      @abort_open_roots()
      if @events.is_empty() { return none }
    }
  }

  replace(edit @events, [])
}

fn Run.offer(edit self, step: StepId?) {
  if step is some(at) { @ready.push(at, (a, b) => a < b) }
}

// Returns whether the step's transaction has got to it. One that was offered may since have run,
// or been set back.
fn Run.is_due(self, at: StepId) -> Bool {
  progress = @progress[@script.steps[at].tx]
  progress.next == at or (progress.abort == at and progress.is_abort_due)
}

fn Run.move_to(edit self, tx: Id, step: StepId?) {
  @progress[tx].next = step
  @offer(step)
}

// Lets the transaction's steps be taken, once its `begin` has run or been skipped.
fn Run.reach(edit self, tx: Id) {
  @move_to(tx, @progress[tx].first)
  @progress[tx].is_abort_due = true
  @offer(@progress[tx].abort)
}

fn Run.move_past(edit self, at: StepId) {
  step = @script.steps[at]
  if step.action is :abort {
    @progress[step.tx].is_abort_due = false
  } else {
    @move_to(step.tx, @following[at])
  }

  if step.action is :begin(child) { @reach(child) }
  for ancestor in @pending.note_taken(step.tx, at) { @offer(@progress[ancestor].wait?.step) }
}

// Takes the step, skips it or has it wait.
fn Run.attempt(edit self, at: StepId) {
  proved require @events.is_empty()
  claim @is_explained_by(old @engine, @events)
  claim if @events.is_empty() { identical(@engine, old @engine) }

  step = @script.steps[at]
  obstacle = @obstacle(at)
  if @progress[step.tx].wait is some(wait) and wait.step == at {
    if obstacle is some(found) and found.continues(wait.obstacle) { return }
    @stop_waiting(step.tx)
  }

  if obstacle is some(found) {
    locks = @totals.lock_passed_keys(edit @engine, step.tx)  // Only a total has any.
    @conclude(at, :waits(found), locks)
  } else {
    locks = @locks_for(step)
    outcome = if @engine.family.is_open(step.tx) { @perform(at) } else { Outcome.skipped }
    @conclude(at, outcome, locks)
  }
}

// Returns what the step has to wait for, if anything. All that it changes is a total's place among
// its keys.
fn Run.obstacle(edit self, at: StepId) -> Obstacle? {
  step = @script.steps[at]
  family = @engine.family
  if not family.is_open(step.tx) { return none }

  match step.action {
    :begin(child) => {
      original = try @script.transactions[child].replaces
      if family.is_open(original) { :original(original) } else { none }
    }
    :access(key, access) => @lock_obstacle(step.tx, Request { key, mode: access.mode() })
    :total(prefix) => @total_obstacle(at, step.tx, prefix)
    :commit => {
      awaited = family.awaited_count(step.tx)
      can_commit = family.failed_child(step.tx) is none
      if can_commit and awaited > 0 { :required_children(awaited) } else { none }
    }
    :abort => none
  }
}

fn Run.lock_obstacle(self, tx: Id, request: Request) -> Obstacle? {
  if @engine.allows(tx, request) { return none }
  :lock(request, @engine.first_blocker(tx, request))
}

// A total that's waiting for a lock looks no further until that's free. It then waits for its
// descendants' earlier changes, and only after those for the first key that it may not read.
fn Run.total_obstacle(edit self, at: StepId, tx: Id, prefix: Str) -> Obstacle? {
  if @progress[tx].wait?.obstacle is some(:lock(request, _)) {
    if @lock_obstacle(tx, request) is some(obstacle) { return obstacle }
  }

  if @pending.first_before(at, tx, prefix) is some(change) {
    return :pending_change(@engine.family.child_toward(tx, @script.steps[change].tx))
  }

  request = try @totals.first_refused(@engine, tx, prefix)
  @lock_obstacle(tx, request)
}

// Returns the locks that a step asks for. A total only asks if its transaction is open.
fn Run.locks_for(self, step: Step) -> List<Request> {
  match step.action {
    :access(key, access) => [Request { key, mode: access.mode() }]
    :total(prefix) if @engine.family.is_open(step.tx) =>
      @totals.covered(prefix).map(key => Request { key, mode: :reading })
    :total(_) | :begin(_) | :commit | :abort => []
  }
}

// Reports what became of the step, and acts on that. `locks` has all that it has just taken.
fn Run.conclude(edit self, at: StepId, take outcome: Outcome, locks: [Request]) {
  tx = @script.steps[at].tx
  for lock in locks { @note_grant(tx, lock) }
  if outcome is :failed(cause) { @fail_transaction(tx, cause) }
  if outcome is :waits(obstacle) { @start_waiting(at, obstacle) } else { @move_past(at) }

  // A step that failed leaves its locks with the parent, where they can close a cycle too.
  holder = if outcome is :failed(_) { @engine.family.parent(tx) } else { tx }
  @break_deadlocks_after_grants(holder, locks)
  @events.insert(0, :step(at, outcome))  // The step is reported ahead of what it causes.
}

fn Run.note_grant(edit self, tx: Id, request: Request) {
  @offer_lock(request.key)
  @hints.note_grant(@engine, tx, request)
  if request.mode is :writing { @totals.note_write(request.key) }
}

// All of the grants have to have been noted.
fn Run.break_deadlocks_after_grants(edit self, holder: Id, locks: [Request]) {
  claim @is_quiet_since(old self) and @events.size >= old @events.size

  var cleared = Set<Id>()  // Breaking a deadlock only removes waits and locks, so they stay clear.
  for lock in locks {
    while @engine.family.is_open(holder) {
      cycle = deadlock.after_grant(@engine, @waits, edit @hints, holder, lock.key, edit cleared)
        else break
      @break_deadlock(cycle)
    }
  }
}

fn Run.start_waiting(edit self, at: StepId, obstacle: Obstacle) {
  claim @is_quiet_since(old self) and @events.size >= old @events.size

  tx = @script.steps[at].tx
  @progress[tx].wait = Wait { step: at, obstacle }

  // Any other wait is for descendants, and can't close a cycle. None of them waits for an ancestor,
  // and their own waits already count as the family's.
  :lock(request, _) = obstacle else return
  @waits.add(@engine.family, tx, request, at)
  @hints.note_wait(@engine, @waits, tx, request)
  while @progress[tx].wait is not none
      and deadlock.after_wait(@engine, @waits, edit @hints, tx, request) is some(cycle) {
    @break_deadlock(cycle)
  }
}

fn Run.break_deadlock(edit self, cycle: [Link]) {
  claim @is_quiet_since(old self) and not @events.is_empty()

  // While a rival has a retry left, all that happens to the engine is that one such is set back.
  spec all_rivals = deadlock.rivals((old @engine).family, old @script, cycle)
  claim if (any rival in all_rivals { (old @setbacks).has_retry(rival) }) {
    any rival in all_rivals {
      (old @setbacks).has_retry(rival) and @engine.has_set_back(old @engine, rival)
    }
  }

  @events.push(:deadlock(cycle))
  rivals = deadlock.rivals(@engine.family, @script, cycle)
  if @setbacks.choose(@script, rivals) is some(tx) {
    @set_back(tx, rivals)
  } else {
    @stop(deadlock.choose_victim(@engine, @script, cycle), :deadlock)
  }
}

// Takes the transaction back to just after its `begin`, and holds it there.
fn Run.set_back(edit self, tx: Id, rivals: [Id]) {
  proved require @setbacks.has_retry(tx)
  claim @engine.has_set_back(old @engine, tx)
  claim @is_quiet_since(old self) and not @events.is_empty()

  @events.push(:set_back(tx))
  @setbacks.add(tx, rivals)
  ending = @engine.set_back(tx)
  for member in tx..@engine.family.span(tx).end {
    @stop_waiting(member)
    @totals.forget(member)
    @pending.restore(member)
    @progress[member].next = none
    if member != tx {
      @progress[member].is_abort_due = false
      @causes.swap_remove(member)
      @setbacks.forget(member)
    }
  }

  for key in ending.freed { @offer_lock(key) }
}

fn Run.start_again(edit self, tx: Id) {
  @events.push(:started_again(tx))
  @resume(tx)
}

// If the transaction is set back, lets its steps be taken again from the first.
fn Run.resume(edit self, tx: Id) {
  if @setbacks.end_wait(tx) { @move_to(tx, @progress[tx].first) }
}

// Takes the transaction's waiting step, if it has one, out of the queue for its lock.
fn Run.stop_waiting(edit self, tx: Id) {
  wait = @progress[tx].wait.take() else return
  :lock(request, _) = wait.obstacle else return
  @waits.remove(@engine.family, tx, request, wait.step)
  @offer_lock(request.key)
}

// Offers the earliest reader and writer who could take the key's lock now. It has to be called
// whenever the key's holders or waiters change.
fn Run.offer_lock(edit self, key: KeyId) {
  if not @waits.is_wanted(key) { return }
  for mode in Mode.all {
    request = Request { key, mode }
    if @waits.first(world, request) is none { continue }
    if @engine.records[key].heir(mode) is some(heir) { @offer(@waits.first(heir.id, request)) }
  }
}

// The step gets its lock fairly, and doesn't commit over a required child.
spec fn is_safe(engine: Engine, step: Step) -> Bool {
  step.tx < engine.family.size() and match step.action {
    :access(key, access) => engine.is_free_for(step.tx, key, access.mode())
    :commit =>
      engine.family.awaited_count(step.tx) == 0 or engine.family.failed_child(step.tx) is not none
    :begin(_) | :abort => true
    :total(_) => true  // `Engine.read_all` checks each of its locks.
  }
}

// Takes a step that has nothing to wait for. If it fails, the caller aborts its transaction.
fn Run.perform(edit self, at: StepId) -> Outcome {
  proved require at < @script.steps.size and is_safe(@engine, @script.steps[at])
  claim if publishes_nothing(old @events) { publishes_nothing(@events) }
  claim if result is :published(writes) {
    @has_committed_root(old @engine, at, writes)
  } else {
    @engine.keeps_committed(old @engine)
  }

  step = @script.steps[at]
  match step.action {
    :begin(child) => {
      if @script.transactions[child].replaces is some(original) {
        if @engine.family.state(original) is not :failed { return :not_needed }
      }

      @engine.begin(child)
      @note_if_unended(child)
    }
    :access(key, access) => return operations.access(edit @engine, step.tx, key, access)
    :total(prefix) => return operations.total(edit @engine, @totals, step.tx, prefix)
    :abort => return :failed(:aborted)
    :commit => {
      if @engine.family.failed_child(step.tx) is some(child) {
        return :failed(:child_failed(child))
      }

      ending = @engine.commit(step.tx)
      @follow_up(step.tx, ending)
      if @engine.family.is_root(step.tx) { return :published(ending.published) }
    }
  }

  :done
}

fn Run.note_if_unended(edit self, tx: Id) {
  if @progress[tx].commit is not none or @progress[tx].abort is not none { return }

  family = @engine.family
  unit = family.failure_unit(tx)
  if family.is_root(unit) or @progress[family.root(unit)].commit is none { return }
  @unended.push(Unended { tx, unit, line: @script.transactions[unit].line }, begins_earlier)
}

fn Run.stop(edit self, tx: Id, cause: Cause) {
  claim @is_quiet_since(old self) and not @events.is_empty()

  @events.push(:stopped(tx, cause))
  @fail_transaction(tx, cause)
}

fn Run.fail_transaction(edit self, tx: Id, take cause: Cause) {
  claim @is_quiet_since(old self) and @events.size >= old @events.size

  keeps_reads = cause.is_finding() and not @engine.family.is_root(tx)
  ending = if keeps_reads { @engine.abort_keeping_reads(tx) } else { @engine.abort(tx) }
  @note_failure(tx, cause)
  @follow_up(tx, ending)
}

// Keeps the cause, and frees the family's steps that wait or are set back, so that they can be
// skipped.
fn Run.note_failure(edit self, tx: Id, take cause: Cause) {
  @causes[tx] = cause
  for member in tx..@engine.family.span(tx).end {
    @offer(@progress[member].wait?.step)
    @stop_waiting(member)
    @totals.forget(member)
    @resume(member)
  }
}

// Reports what the end of `tx` did, and wakes those who may have been waiting for it.
fn Run.follow_up(edit self, tx: Id, ending: Ending) {
  claim @is_quiet_since(old self) and @events.size >= old @events.size

  for child in ending.dropped {
    @events.push(:stopped(child, :parent_committed))
    @note_failure(child, :parent_committed)
  }

  for key in ending.freed { @offer_lock(key) }
  @offer(@progress[@engine.family.parent(tx)].wait?.step)

  // Starting again takes its turn on the line of the transaction's commit.
  for rival in @setbacks.note_end(tx) { @offer(@progress[rival].commit) }
}

// They all go at once, so that no waiting step runs only because the script has ended.
fn Run.abort_open_roots(edit self) {
  claim @is_quiet_since(old self)
  claim if @events.is_empty() { identical(@engine, old @engine) }

  for tx in world + 1..@progress.size {
    if @engine.family.is_open(tx) { @stop(tx, :unfinished) }
  }
}
