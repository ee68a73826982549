// A slow model of the rules in SPEC.md and README.md. It uses names and plain lists, and nothing of
// the engine's. The database is the transaction with the empty name.
import ./random_scripts { Line, Verb }

pub type Reason =
  | aborted
  | check_failed(found: Text?)
  | not_a_number(key: Text)
  | overflow
  | child_failed

pub type Expected = done | published | value(Text?) | waits | failed(Reason) | not_needed | skipped

pub type State = open | committed | failed | gone
pub data Lock { holder: Text, key: Text, is_write: Bool }
pub data Action { key: Text, value: Text?, is_write: Bool }

pub data Model {
  lines: List<Line>,
  stored_keys: List<Text>,
  finished: Set<Int> = Set(),
  waiting: Set<Int> = Set(),
  wanted_keys: Map<Int, Text> = Map(),      // The key that each total is waiting for, if any.
  reached: Set<Text> = Set.of<Text>([""]),  // Those whose `begin` has run, or has been skipped.
  states: Map<Text, State> = Map.of_pairs([("", State.open)]),
  required: Set<Text> = Set(),
  locks: List<Lock> = [],
  histories: Map<Text, List<Action>>,
  retries: Int,
  setbacks: List<Text> = [],                 // Each that has been set back, once for each time.
  held_back: Map<Text, List<Text>> = Map(),  // Those that are set back now, and their rivals.
}

pub fn Model.new(lines: List<Line>, stored: Map<Text, Text>, retries: Int) -> Model {
  earlier_work = stored.map((key, value) => Action { key, value, is_write: true })
  Model {
    lines,
    stored_keys: stored.keys(),
    histories: Map.of_pairs([("", earlier_work)]),
    retries,
  }
}

pub fn parent_of(name: Str) -> Str { name[..name.find_last('/') else 0] }

pub fn is_within(name: Str, ancestor: Str) -> Bool {
  ancestor == "" or name == ancestor or name.starts_with("{ancestor}/")
}

pub fn Model.is_open(self, name: Str) -> Bool { @states.get(name) == :open }

fn Model.has_required_child(self, name: Str, state: State) -> Bool {
  @required.any(child => parent_of(child) == name and @states[child] == state)
}

// Returns the last value that the transaction wrote or was passed, or else what its parent sees.
pub fn Model.seen_by(self, name: Str, key: Str) -> Text? {
  if @histories[name].last_where(action => action.is_write and action.key == key) is some(write) {
    return write.value
  }

  if name == "" { none } else { @seen_by(parent_of(name), key) }
}

pub fn Model.committed_values(self) -> Map<Text, Text> {
  var values = Map<Text, Text>()
  for action in @histories[""] {
    if @seen_by("", action.key) is some(value) { values[action.key] = value }
  }

  values
}

pub fn Model.wanted_lock(self, at: Int) -> Lock? {
  line = @lines[at]
  match line.verb {
    :read(key) | :check(key, _) => Lock { holder: line.actor, key, is_write: false }
    :write(key, _) | :delete(key) | :add(key, _) => Lock { holder: line.actor, key, is_write: true }
    :total(_) => Lock { holder: line.actor, key: try @wanted_keys.get(at), is_write: false }
    else => none
  }
}

pub fn Model.blockers(self, at: Int) -> List<Text> {
  wanted = @wanted_lock(at) else return []
  @locks
    .filter(lock => lock.key == wanted.key and (lock.is_write or wanted.is_write))
    .filter(lock => not is_within(wanted.holder, lock.holder))
    .map(lock => lock.holder)
}

// Returns the earliest change under a total's prefix that comes before it in the script, belongs to
// a descendant, and has yet to be taken or skipped.
pub fn Model.pending_change(self, at: Int) -> Int? {
  :total(prefix) = @lines[at].verb else return none
  for earlier, line in @lines[..at] {
    if @finished.has(earlier) or not is_below(line.actor, @lines[at].actor) { continue }
    if line.verb is :write(key, _) | :add(key, _) | :delete(key) and key.starts_with(prefix) {
      return earlier
    }
  }

  none
}

fn Model.must_wait(self, at: Int) -> Bool {
  actor = @lines[at].actor
  @is_open(actor) and match @lines[at].verb {
    :begin(_, _, some(original)) => @is_open(original)
    :commit => @has_required_child(actor, :open) and not @has_required_child(actor, :failed)
    :total(_) if not @wanted_keys.has(at) => @pending_change(at) is not none
    else => not @blockers(at).is_empty()
  }
}

// Returns the earliest step that can run, or that hasn't yet been found to wait. The commit of one
// that's set back stands for its starting again.
pub fn Model.next_step(self) -> Int? {
  var held_up = Set<Text>()
  for at, line in @lines {
    if @finished.has(at) or not @reached.has(line.actor) { continue }
    if @held_back.get(line.actor) is some(rivals) and line.verb is not :abort {
      if line.verb is :commit and not rivals.any(rival => @is_open(rival)) { return at }
      continue
    }

    if held_up.has(line.actor) and line.verb is not :abort { continue }
    if not (@waiting.has(at) and @must_wait(at)) { return at }
    held_up.add(line.actor)
  }

  none
}

// Returns all the keys under the prefix that the store or the script has ever had, in order.
fn Model.keys_under(self, prefix: Str) -> List<Text> {
  var keys = copy @stored_keys
  for line in @lines {
    if line.verb is :read(key) | :check(key, _) | :write(key, _) | :delete(key) | :add(key, _) {
      keys.push_unique(key)
    }
  }

  keys.filter(key => key.starts_with(prefix)).sorted()
}

fn Model.could_have_value(self, key: Str) -> Bool {
  @stored_keys.has(key)
    or @lines.any(line => line.verb is :write(written, _) | :add(written, _) and written == key)
}

// Unless a change is pending, goes through a total's keys from the first, and leaves it wanting one
// if a read would wait.
fn Model.lock_for_total(edit self, at: Int, prefix: Str) {
  @wanted_keys.swap_remove(at)
  if @pending_change(at) is not none { return }

  holder = copy @lines[at].actor
  keys = @keys_under(prefix).filter(key => @could_have_value(key))
  for key in keys {
    @wanted_keys[at] = key
    if @must_wait(at) { return }
    if @seen_by(holder, key) is not none {
      @locks.push_unique(Lock { holder, key, is_write: false })
    }
  }

  @wanted_keys.swap_remove(at)
  for key in keys { @locks.push_unique(Lock { holder, key, is_write: false }) }
}

pub fn Model.take_step(edit self, at: Int) -> Expected {
  line = copy @lines[at]
  if line.verb is :total(prefix) and @is_open(line.actor) { @lock_for_total(at, prefix) }
  if @must_wait(at) {
    @waiting.add(at)
    return :waits
  }

  @waiting.swap_remove(at)
  @finished.add(at)
  if line.verb is :begin(child, _, _) { @reached.add(child) }
  if not @is_open(line.actor) { return :skipped }

  if @wanted_lock(at) is some(lock) { @locks.push(lock) }
  if line.verb is :add(key, _) {
    @locks.push(Lock { holder: line.actor, key, is_write: false })
  }

  result = @act(line)
  if result is :failed(:aborted) {
    @abort(line.actor)
  } else if result is :failed(_) {
    @fail_at_step(line.actor)
  }

  result
}

fn Model.act(edit self, line: Line) -> Expected {
  actor = line.actor
  match line.verb {
    :begin(child, is_optional, replaces) => {
      if replaces is some(original) and @states.get(original) != :failed { return :not_needed }
      @states[child] = :open
      @histories[child] = []
      if actor != "" and not is_optional { @required.add(child) }
    }
    :read(key) => return :value(@read(actor, key))
    :check(key, value) => {
      found = @read(actor, key)
      if found != value { return :failed(:check_failed(found)) }
    }
    :write(key, value) => @write(actor, key, value)
    :delete(key) => @write(actor, key, none)
    :add(key, amount) => {
      number = (@read(actor, key) else "0").to_int() else return :failed(:not_a_number(key))
      sum = i128(number) + amount
      if sum < Int.min_value() or sum > Int.max_value() { return :failed(:overflow) }
      @write(actor, key, "{sum}")
      return :value("{sum}")
    }
    :total(prefix) => return @total(actor, prefix)
    :abort => return :failed(:aborted)
    :commit => {
      if @has_required_child(actor, :failed) { return :failed(:child_failed) }
      @commit(actor)
      if parent_of(actor) == "" { return :published }
    }
  }

  :done
}

// It reads even the keys that it hasn't locked, so that `is_serial` finds any that it has missed.
fn Model.total(edit self, name: Str, prefix: Str) -> Expected {
  var found = Map<Text, Text>(), sum = i128(0)
  for key in @keys_under(prefix) {
    if @read(name, key) is some(value) { found[key] = value }
  }

  for key, value in found {
    number = value.to_int() else return :failed(:not_a_number(key))
    sum += number
    if sum < Int.min_value() or sum > Int.max_value() { return :failed(:overflow) }
  }

  :value("{sum}")
}

fn Model.read(edit self, name: Str, key: Str) -> Text? {
  value = @seen_by(name, key)
  @histories[name].push(Action { key, value, is_write: false })
  value
}

fn Model.write(edit self, name: Str, key: Str, value: Text?) {
  @histories[name].push(Action { key, value, is_write: true })
}

fn Model.commit(edit self, name: Str) {
  for child in @states.keys() {
    if parent_of(child) == name and @is_open(child) { @abort(child) }
  }

  @states[name] = :committed
  history = copy @histories[name]
  @histories[parent_of(name)].append(history)
  for edit lock in @locks {
    if lock.holder == name { lock.holder = parent_of(name) }
  }
}

// The parent goes on in the light of a child's failure, so what the child found outside itself
// joins the parent's history, where `is_serial` holds it to be true. Its read locks pass up too.
fn Model.fail_at_step(edit self, name: Str) {
  parent = parent_of(name)
  if parent != "" {
    var written = Set<Text>()
    for action in copy @histories[name] {
      if action.is_write { written.add(action.key) }
      if not written.has(action.key) { @histories[parent].push(action) }
    }

    for edit lock in @locks {
      if lock.holder == name and not lock.is_write { lock.holder = parent }
    }
  }

  @abort(name)
}

pub fn Model.abort(edit self, name: Str) {
  @locks.retain(lock => not is_within(lock.holder, name))
  for other in @states.keys() {
    if is_within(other, name) and @states[other] != :failed { @states[other] = :gone }
  }

  @states[name] = :failed
  @held_back.retain((other, _) => not is_within(other, name))
}

pub fn is_below(name: Str, ancestor: Str) -> Bool { name != ancestor and is_within(name, ancestor) }

// Returns the rivals in a cycle with these waiters and holders, in the order that the script begins
// them. They're the children of the lowest transaction that has all of those below it.
pub fn Model.rivals(self, parties: [Text]) -> List<Text> {
  var above = parent_of(parties[0])
  while not parties.all(party => is_below(party, above)) { above = parent_of(above) }

  var names = List<Text>()
  for line in @lines {
    :begin(child, _, _) = line.verb else continue
    if line.actor == above and parties.any(party => is_within(party, child)) { names.push(child) }
  }

  names
}

pub fn Model.setback_count(self, name: Str) -> Int { @setbacks.count(other => other == name) }
pub fn Model.has_retry(self, name: Str) -> Bool { @setback_count(name) < @retries }

pub fn Model.set_back(edit self, name: Str, rivals: [Text]) {
  @locks.retain(lock => not is_within(lock.holder, name))
  @histories[name] = []
  @states.retain((other, _) => not is_below(other, name))
  @required.retain(other => not is_below(other, name))
  @reached.retain(other => not is_below(other, name))
  @held_back.retain((other, _) => not is_below(other, name))
  for at, line in @lines {
    if is_within(line.actor, name) {
      @finished.swap_remove(at)
      @waiting.swap_remove(at)
    }
  }

  @setbacks.push(name)
  @held_back[name] = rivals.filter(rival => rival != name)
}

pub fn Model.start_again(edit self, name: Str) { expect @held_back.swap_remove(name) is not none }

// Returns whether `name` can't commit until `other` has ended, if no open child is discarded.
fn Model.waits_for(self, name: Str, other: Str) -> Bool {
  if parent_of(other) == name or @held_back.get(name)?.has(other) == true { return true }
  if is_within(name, other) { return false }
  @waiting.any(
    at => @lines[at].actor == name and @blockers(at).any(holder => is_within(holder, other))
  )
}

// Lets everyone finish who is waiting for nobody, and returns whether anyone is left. If so, some
// open transaction's work has to be lost.
pub fn Model.is_deadlocked(self) -> Bool {
  var left = @states.keys().filter(name => name != "" and @is_open(name))
  while left.find_last_where(name => not left.any(other => @waits_for(name, other))) is some(at) {
    _ = left.remove(at)
  }

  not left.is_empty()
}

// Has everyone commit who can, by the real rule, which discards open optional children. Returns
// whether `name` is then still open, so that only an abort could free it.
pub fn Model.is_stuck(self, name: Str) -> Bool {
  var future = copy self
  while future.states.keys().first_where(other => future.is_free_to_end(other)) is some(next) {
    if future.has_required_child(next, :failed) {
      future.fail_at_step(next)
    } else {
      future.commit(next)
    }
  }

  future.is_open(name)
}

fn Model.is_free_to_end(self, name: Str) -> Bool {
  name != ""
    and @is_open(name)
    and not @waiting.any(at => @lines[at].actor == name and @must_wait(at))
    and (@has_required_child(name, :failed) or not @has_required_child(name, :open))
}

// Returns false if a required child has failed, or is bound to.
fn Model.can_commit(self, name: Str) -> Bool {
  @states[name] is not :failed
    and @required.all(child => parent_of(child) != name or @can_commit(child))
}

// Returns whether the transaction's work can't be saved, whatever happens next.
pub fn Model.is_hopeless(self, name: Str) -> Bool {
  name != "" and (not @can_commit(name) or @is_hopeless(parent_of(name)))
}

// Returns whether it's a root that could still commit.
pub fn Model.is_sound_root(self, name: Str) -> Bool {
  parent_of(name) == "" and not @is_hopeless(name)
}

// Returns the nearest optional transaction at or above `name`, or else its root.
fn Model.falls_with(self, name: Str) -> Text {
  if @required.has(name) { @falls_with(parent_of(name)) } else { name }
}

fn Model.has_step(self, name: Str, verb: Verb) -> Bool { @lines.has(Line { actor: name, verb }) }

pub fn Model.is_ended(self, name: Str) -> Bool {
  @has_step(name, :commit) or @has_step(name, :abort)
}

// Returns whether the script ends every transaction that it begins.
pub fn Model.ends_all(self) -> Bool {
  @lines.count(line => line.verb is :commit | :abort)
    == @lines.count(line => line.verb is :begin(_, _, _))
}

// Returns whether the script ends every transaction but optional ones and their descendants.
pub fn Model.ends_all_but_optional(self) -> Bool {
  var optional = List<Text>()
  for line in @lines {
    :begin(child, is_optional, _) = line.verb else continue
    if is_optional { optional.push(child) }
    if not (@is_ended(child) or optional.any(head => is_within(child, head))) { return false }
  }

  true
}

// Returns the optional transaction that has to fail if no step can run.
pub fn Model.first_abandoned(self) -> Text? {
  unended = @states.keys().filter(name => name != "" and @is_open(name) and not @is_ended(name))
  awaited = unended.filter(name => @has_step(name.cut('/').0, :commit))
  @possible_victims(awaited).first_where(name => parent_of(name) != "")
}

// Returns who may lose a deadlock among these waiters and holders, in the order that the script
// begins them.
pub fn Model.possible_victims(self, parties: [Text]) -> List<Text> {
  var names = List<Text>()
  for line in @lines {
    :begin(child, _, _) = line.verb else continue
    if parties.any(party => @falls_with(party) == child) { names.push(child) }
  }

  names
}

pub fn Model.victim(self, parties: [Text]) -> Text? {
  var left = @possible_victims(parties)
  if left.any(name => @is_hopeless(name)) { left.retain(name => @is_hopeless(name)) }
  if left.any(name => parent_of(name) != "") { left.retain(name => parent_of(name) != "") }
  left.pop()
}

// Returns the work that each of the transaction's ancestors has so far, and then its own.
fn Model.work_up_to(self, name: Str) -> List<Action> {
  if name == "" { @histories[""] } else { @work_up_to(parent_of(name)) + @histories[name] }
}

// Replays that work one transaction at a time, and returns whether each read sees the same. This
// doesn't depend on the model's rules for locks.
pub fn Model.is_serial(self, name: Str) -> Bool {
  var values = Map<Text, Text?>()
  for action in @work_up_to(name) {
    if action.is_write { values[action.key] = action.value }
    if (values.get(action.key) else none) != action.value { return false }
  }

  true
}
