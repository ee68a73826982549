import random
import ./model { Expected, Model, is_below, is_within, parent_of }
import ./random_scripts { Line, with_totals }
import ./script as scripts

// Returns each step's line and outcome, in the order that they happen.
fn outcomes(source: Str) -> List<(Int, Outcome)> {
  script = scripts.parse(source)
  var run = Run.new(script, List<Text?>.filled(script.keys.size, none))
  var found = List<(Int, Outcome)>()
  while run.advance() is some(events) {
    for event in events {
      if event is :step(at, outcome) { found.push((script.steps[at].line, outcome)) }
    }
  }

  found
}

// In these scripts, k is the first key and a is the first root.
fn waits_for_a(mode: Mode) -> Outcome { :waits(:lock(Request { key: 0, mode }, 1)) }

test "a step waits for a lock, and its transaction's later steps wait behind it" {
  expect outcomes("begin a\nbegin b\nadd a k 1\nadd b k 2\ncommit b\ncommit a")[2..] == [
    (3, :value("1")),
    (4, waits_for_a(:writing)),
    (6, :published([Write { key: 0, value: "1" }])),
    (4, :value("3")),
    (5, :published([Write { key: 0, value: "3" }])),
  ]
}

test "a commit waits for a required child, and fails if the child does" {
  start = "begin a\nbegin a/b\ncommit a\n"
  waits = (3, Outcome.waits(:required_children(1)))
  expect outcomes("{start}commit a/b")[2..] == [waits, (4, :done), (3, :published([]))]
  expect outcomes("{start}abort a/b")[2..]
    == [waits, (4, :failed(:aborted)), (3, :failed(:child_failed(2)))]
}

test "an abort doesn't wait behind its transaction's step" {
  expect outcomes("begin a\nbegin b\nwrite a k 1\nread b k\nabort b\ncommit a")[3..] == [
    (4, waits_for_a(:reading)),
    (5, :failed(:aborted)),
    (4, :skipped),
    (6, :published([Write { key: 0, value: "1" }])),
  ]
}

test "a step that's still waiting when the script ends never runs" {
  expect outcomes("begin a\nbegin b\nwrite a k 1\nwrite b k 2\ncommit b")[3..]
    == [(4, waits_for_a(:writing)), (4, :skipped), (5, :skipped)]
}

fn as_expected(script: Script, outcome: Outcome) -> Expected {
  match outcome {
    :done => :done
    :published(_) => :published
    :value(value) => :value(value)
    :waits(_) => :waits
    :failed(:aborted) => :failed(:aborted)
    :failed(:check_failed(_, found)) => :failed(:check_failed(found))
    :failed(:not_a_number(key)) => :failed(:not_a_number(script.keys[key]))
    :failed(:overflow(_) | :total_overflow(_)) => :failed(:overflow)
    :failed(:child_failed(_)) => :failed(:child_failed)
    :failed(:deadlock | :parent_committed | :unfinished) => panic("no step fails for that")
    :not_needed => :not_needed
    :skipped => :skipped
  }
}

// What the random scripts have to keep reaching.
type Sight =
  | overflow
  | not_a_number
  | deadlock
  | hopeless_lost  // A victim was chosen over a later one, since it couldn't commit.
  | optional_lost  // The same, since it was optional.
  | latest_lost    // It was the latest of several.
  | sound_root_lost
  | avoidable        // Commits that discard optional children would have ended the deadlock.
  | complete         // The script had a deadlock, and a step to end each transaction.
  | failure_closed   // A step that failed closed a cycle, with the lock that it passed on.
  | inspection_lost  // An optional transaction was given up when no step could run.
  | unended_below    // The same, though it has a commit.
  | root_set_back
  | child_set_back
  | rival_passed_over  // The latest rival had no retry left.
  | no_retry_left      // None had, though the run has retries.
  | set_back_within    // A descendant of the one set back was itself waiting to start again.
  | doom_undone        // A setback took back the failure that had left a parent hopeless.
  | started_again
  | failed_while_set_back
  | total_waited_again
  | total_went_back  // It then waited for a key that it had already passed.
  | total_overflowed
  | total_in_cycle
  | total_closed          // A total's locks closed a cycle that it isn't waiting in.
  | waiting_total_closed  // The same, though it went on to wait.
  | change_awaited        // A total waited for a descendant's change,
  | change_not_begun      // whose transaction had yet to begin,
  | change_set_back       // or was waiting to start again.
  | change_after_lock     // It had already waited for a lock.
  | change_in_cycle       // The change's own wait was in a deadlock.

// The engine chooses among deadlocks, so the model checks that this is one. Returns its waiters and
// holders.
fn check_cycle(plain: Model, script: Script, cycle: [Link]) -> List<Text> {
  expect plain.is_deadlocked()

  var parties = List<Text>()
  for at, link in cycle {
    (waiter, holder) = (plain.lines[link.step].actor, script.name(link.holder))
    expect plain.waiting.has(link.step) and plain.blockers(link.step).has(holder)
    expect plain.wanted_lock(link.step)?.key == script.keys[link.key]

    var branch = holder
    while not is_within(waiter, parent_of(branch)) { branch = parent_of(branch) }
    expect is_within(plain.lines[cycle[(at + 1) % cycle.size].step].actor, branch)
    parties.append([waiter, holder])
  }

  parties
}

fn check_setback(edit plain: Model, parties: [Text], name: Str) -> List<Sight> {
  rivals = plain.rivals(parties)
  expect rivals.last_where(rival => plain.has_retry(rival)) == name

  parent = parent_of(name)
  var sights: List<Sight> = [if parent == "" { :root_set_back } else { :child_set_back }]
  if rivals.last() != name { sights.push(:rival_passed_over) }
  if plain.held_back.any((other, _) => is_below(other, name)) { sights.push(:set_back_within) }
  was_hopeless = plain.is_hopeless(parent)
  plain.set_back(name, rivals)
  if was_hopeless and not plain.is_hopeless(parent) { sights.push(:doom_undone) }
  sights
}

fn check_victim(plain: Model, parties: [Text], victim: Str) -> List<Sight> {
  expect plain.is_open(victim) and not plain.required.has(victim)
  expect parties.any(party => is_within(party, victim))
  expect plain.victim(parties) == victim
  expect not plain.rivals(parties).any(rival => plain.has_retry(rival))

  var sights: List<Sight> = [:deadlock]
  if plain.retries > 0 { sights.push(:no_retry_left) }
  possible = plain.possible_victims(parties)
  if possible.last() != victim {
    sights.push(if plain.is_hopeless(victim) { :hopeless_lost } else { :optional_lost })
  } else if possible.size > 1 {
    sights.push(:latest_lost)
  }

  // A root that could still commit is never lost to a cycle that commits could have ended.
  is_sound_root = parent_of(victim) == "" and not plain.is_hopeless(victim)
  if is_sound_root {
    expect plain.is_stuck(victim)
    sights.push(:sound_root_lost)
  } else if not parties.any(party => plain.is_stuck(party)) {
    sights.push(:avoidable)
  }

  sights
}

// Once no step can run, one optional transaction fails, or else all the open roots do.
fn check_standstill(plain: Model, script: Script, events: [Event]) -> Sight? {
  expect plain.next_step() is none

  var stopped = List<Text>()
  for event in events {
    :stopped(tx, :unfinished) = event else panic("nothing else happens at the same time")
    stopped.push(script.name(tx))
  }

  if plain.first_abandoned() is some(name) {
    expect stopped == [name]
    return if plain.is_ended(name) { :unended_below } else { :inspection_lost }
  }

  roots = plain.states.keys().filter(name => name != "" and parent_of(name) == "")
  expect stopped == roots.filter(name => plain.is_open(name))
  none
}

// Rule 4 holds of all that a transaction has seen, even if it goes on to fail or has just failed.
// That includes what made its children fail, so a root is only saved while those causes hold.
fn check_view(plain: Model, line: Line, outcome: Outcome) {
  if outcome is :skipped | :waits(_) { return }
  has_passed_up = line.verb is :commit and outcome is not :failed(_)
  expect plain.is_serial(if has_passed_up { parent_of(line.actor) } else { line.actor })
}

// A waiting step has to name its lock and a true holder, or the child with the earliest change.
fn check_obstacle(plain: Model, script: Script, at: StepId, obstacle: Obstacle) -> List<Sight> {
  if obstacle is :lock(request, holder) {
    expect plain.wanted_lock(at)?.key == script.keys[request.key]
    expect plain.blockers(at).has(script.name(holder))
  }

  expect (obstacle is :pending_change(_)) == (plain.pending_change(at) is not none)

  (:pending_change(child), some(change)) = (obstacle, plain.pending_change(at)) else return []
  actor = plain.lines[change].actor
  expect parent_of(script.name(child)) == plain.lines[at].actor
  expect is_within(actor, script.name(child))

  var sights: List<Sight> = [:change_awaited]
  if not plain.states.has(actor) { sights.push(:change_not_begun) }
  if plain.held_back.has(actor) { sights.push(:change_set_back) }
  sights
}

fn totals_in_deadlock(plain: Model, cause: Event, cycle: [Link]) -> List<Sight> {
  lines = plain.lines
  var sights = List<Sight>()
  if plain.waiting.any(at => cycle.any(link => plain.pending_change(at) == link.step)) {
    sights.push(:change_in_cycle)
  }

  if cycle.any(link => lines[link.step].verb is :total(_)) { sights.push(:total_in_cycle) }
  :step(at, outcome) = cause else return sights
  if lines[at].verb is :total(_) and cycle.all(link => link.step != at) {
    sights.push(if outcome is :waits(_) { :waiting_total_closed } else { :total_closed })
  }

  sights
}

// Runs a random script beside the model, on a random store.
fn check_against_model(
  seed: Int,
  generate: fn(edit random.Rng) -> List<Line>,
  retries: Retries = 0,
) -> List<Sight> {
  var rng = random.new(seed), sights = List<Sight>()
  lines = generate(edit rng)
  stored = random_scripts.stored_values(edit rng)
  var script = scripts.parse(random_scripts.source(lines))
  totaled = stored.keys().filter(key => script.is_totaled(key))
  script.add_keys(totaled)
  var saved: List<Text?> = script.keys.map(key => stored.get(key))
  var run = Run.new(script, saved, retries), plain = Model.new(lines, stored, retries)
  while run.advance() is some(events) {
    held_back = plain.held_back.keys()
    if events[0] is :stopped(_, :unfinished) {
      if check_standstill(plain, script, events) is some(sight) { sights.push(sight) }
    }

    for position, event in events {
      match event {
        :step(at, outcome) => {
          expect plain.next_step() == at
          if plain.held_back.has(lines[at].actor) { expect lines[at].verb is :abort }

          earlier_key: Text? = if plain.waiting.has(at) { plain.wanted_keys.get(at) } else { none }
          expect as_expected(script, outcome) == plain.take_step(at)
          if outcome is :waits(:pending_change(_)) and earlier_key is not none {
            sights.push(:change_after_lock)
          }

          if outcome is :waits(:lock(_, _)) and earlier_key is some(key) {
            sights.push(:total_waited_again)
            if plain.wanted_keys[at] < key { sights.push(:total_went_back) }
          }

          check_view(plain, lines[at], outcome)
          if outcome is :waits(obstacle) {
            sights.append(check_obstacle(plain, script, at, obstacle))
          }

          if outcome is :published(writes) {
            for write in writes { saved[write.key] = write.value }
          }

          if outcome is :failed(:overflow(_)) { sights.push(:overflow) }
          if outcome is :failed(:not_a_number(_)) { sights.push(:not_a_number) }
          if outcome is :failed(:total_overflow(_)) { sights.push(:total_overflowed) }
        }
        :deadlock(cycle) => {
          parties = check_cycle(plain, script, cycle)
          sights.append(totals_in_deadlock(plain, events[0], cycle))
          sights.append(match events[position + 1] {
            :set_back(tx) => check_setback(edit plain, parties, script.name(tx))
            :stopped(victim, :deadlock) => check_victim(plain, parties, script.name(victim))
            else => panic("a deadlock has a loser")
          })

          if events[0] is :step(_, :failed(_)) { sights.push(:failure_closed) }
        }
        :stopped(tx, :parent_committed) => expect plain.states[script.name(tx)] is :failed
        :stopped(tx, _) => plain.abort(script.name(tx))
        :set_back(_) => expect events[position - 1] is :deadlock(_)
        :started_again(tx) => {
          name = script.name(tx)
          expect plain.next_step().map(at => lines[at]) == Line { actor: name, verb: :commit }
          plain.start_again(name)
          sights.push(:started_again)
        }
      }
    }

    if held_back.any(name => plain.states.get(name) == :failed) {
      sights.push(:failed_while_set_back)
    }

    expect not plain.is_deadlocked()
    expect saved == script.keys.map(key => plain.seen_by("", key))
  }

  expect plain.finished.size == lines.size and plain.is_serial("")

  if plain.ends_all_but_optional() {
    expect not run.causes.any((tx, cause) => cause is :unfinished and run.engine.family.is_root(tx))
  }

  // Whatever a deadlock is taken to be, a script that ends all that it begins leaves nobody
  // waiting.
  if lines.count(line => line.verb is :commit | :abort) == script.transactions.size - 1 {
    expect not run.causes.any((_, cause) => cause is :unfinished)
    if sights.has(:deadlock) { sights.push(:complete) }
  }

  for tx in world + 1..script.transactions.size {
    expect run.setbacks.count(tx) == plain.setback_count(script.name(tx))
    expect plain.states.get(script.name(tx)) == match run.engine.family.state(tx) {
      :planned => none
      :open => panic("the run is over")
      :committed => :committed
      :failed => :failed
      :discarded => :gone
    }
  }

  sights
}

test "a random script does what the model does" (seed: u32) {
  _ = check_against_model(seed, random_scripts.generate)
  _ = check_against_model(seed, random_scripts.generate_inspections)
}

test "so do a thousand fixed scripts, which reach the rare cases" {
  set_time_limit(120s)
  var counts = Map<Sight, Int>()
  for seed in 0..1000 {
    for sight in check_against_model(seed, random_scripts.generate) { counts.increment(sight) }
  }

  expect counts[:deadlock] > 300
  elsewhere = inspection_sights + retry_sights + total_sights
  expect Sight.all.all(sight => elsewhere.has(sight) or counts[sight] >= 20)
}

const inspection_sights: List<Sight> = [:failure_closed, :inspection_lost, :unended_below]

test "and so do a thousand that are full of inspections" {
  set_time_limit(120s)
  var counts = Map<Sight, Int>()
  for seed in 0..1000 {
    sights = check_against_model(seed, random_scripts.generate_inspections)
    for sight in sights { counts.increment(sight) }
  }

  expect inspection_sights.all(sight => counts[sight] >= 20)
}

test "a random script does what the model does with retries" (seed: u32) {
  retries = 1 + Int(seed % 3)
  _ = check_against_model(seed, random_scripts.generate, retries)
  _ = check_against_model(seed, random_scripts.generate_inspections, retries)
  _ = check_against_model(seed, random_scripts.generate_clashes, retries)
}

const retry_sights: List<Sight> = [
  :root_set_back,
  :child_set_back,
  :rival_passed_over,
  :no_retry_left,
  :set_back_within,
  :doom_undone,
  :started_again,
  :failed_while_set_back,
]

test "so do a thousand fixed scripts that are full of clashes" {
  set_time_limit(120s)
  var counts = Map<Sight, Int>()
  for seed in 0..1000 {
    sights = check_against_model(seed, random_scripts.generate_clashes, 1 + seed % 3 / 2)
    for sight in sights { counts.increment(sight) }
  }

  expect retry_sights.all(sight => counts[sight] >= 20)
}

fn check_with_totals(seed: Int, generate: fn(edit random.Rng) -> List<Line>) -> List<Sight> {
  check_against_model(seed, (edit rng) => with_totals(edit rng, generate), seed % 3)
}

fn check_each_kind_with_totals(seed: Int) -> List<Sight> {
  check_with_totals(seed, random_scripts.generate)
    + check_with_totals(seed, random_scripts.generate_inspections)
    + check_with_totals(seed, random_scripts.generate_clashes)
}

test "a random script with totals does what the model does" (seed: u32) {
  _ = check_each_kind_with_totals(seed)
}

const total_sights: List<Sight> = [
  :total_waited_again,
  :total_went_back,
  :total_overflowed,
  :total_in_cycle,
  :total_closed,
  :waiting_total_closed,
  :change_awaited,
  :change_not_begun,
  :change_set_back,
  :change_after_lock,
  :change_in_cycle,
]

test "so do six thousand fixed scripts with totals" {
  set_time_limit(120s)
  var counts = Map<Sight, Int>()
  for seed in 0..2000 {
    for sight in check_each_kind_with_totals(seed) { counts.increment(sight) }
  }

  expect total_sights.all(sight => counts[sight] >= 20)
}
