import random
import ./model { Expected, Model, is_within, parent_of }
import ./random_scripts { Line, with_totals }
import ./script as scripts
import ./sights { Sights }

// Returns each step's line and outcome, in the order that they happen.
fn outcomes(source: Str) -> List<(Int, Outcome)> {
  script = scripts.parse(source)
  var run = Run.new(script, List<Text?>.filled(script.keys.size, none))
  var found = List<(Int, Outcome)>()
  while run.advance() is some(events) {
    for event in events {
      if event is :step(at, outcome) { found.push((script.steps[at].line, outcome)) }
    }
  }

  found
}

// In these scripts, k is the first key and a is the first root.
fn waits_for_a(mode: Mode) -> Outcome { :waits(:lock(Request { key: 0, mode }, 1)) }

test "a step waits for a lock, and its transaction's later steps wait behind it" {
  expect outcomes("begin a\nbegin b\nadd a k 1\nadd b k 2\ncommit b\ncommit a")[2..] == [
    (3, :value("1")),
    (4, waits_for_a(:writing)),
    (6, :published([Write { key: 0, value: "1" }])),
    (4, :value("3")),
    (5, :published([Write { key: 0, value: "3" }])),
  ]
}

test "a commit waits for a required child, and fails if the child does" {
  start = "begin a\nbegin a/b\ncommit a\n"
  waits = (3, Outcome.waits(:required_children(1)))
  expect outcomes("{start}commit a/b")[2..] == [waits, (4, :done), (3, :published([]))]
  expect outcomes("{start}abort a/b")[2..]
    == [waits, (4, :failed(:aborted)), (3, :failed(:child_failed(2)))]
}

test "an abort doesn't wait behind its transaction's step" {
  expect outcomes("begin a\nbegin b\nwrite a k 1\nread b k\nabort b\ncommit a")[3..] == [
    (4, waits_for_a(:reading)),
    (5, :failed(:aborted)),
    (4, :skipped),
    (6, :published([Write { key: 0, value: "1" }])),
  ]
}

test "a step that's still waiting when the script ends never runs" {
  expect outcomes("begin a\nbegin b\nwrite a k 1\nwrite b k 2\ncommit b")[3..]
    == [(4, waits_for_a(:writing)), (4, :skipped), (5, :skipped)]
}

fn as_expected(script: Script, outcome: Outcome) -> Expected {
  match outcome {
    :done => :done
    :published(_) => :published
    :value(value) => :value(value)
    :waits(_) => :waits
    :failed(:aborted) => :failed(:aborted)
    :failed(:check_failed(_, found)) => :failed(:check_failed(found))
    :failed(:not_a_number(key)) => :failed(:not_a_number(script.keys[key]))
    :failed(:overflow(_) | :total_overflow(_)) => :failed(:overflow)
    :failed(:child_failed(_)) => :failed(:child_failed)
    :failed(:deadlock | :parent_committed | :unfinished) => panic("no step fails for that")
    :not_needed => :not_needed
    :skipped => :skipped
  }
}

// Runs a random script beside the model, on a random store, and notes its rare cases in `sights`.
fn check_against_model(
  edit sights: Sights,
  seed: Int,
  generate: fn(edit random.Rng) -> List<Line>,
  retries: Retries = 0,
) {
  var rng = random.new(seed)
  lines = generate(edit rng)
  stored = random_scripts.stored_values(edit rng)
  var script = scripts.parse(random_scripts.source(lines))
  totaled = stored.keys().filter(key => script.is_totaled(key))
  script.add_keys(totaled)

  var saved: List<Text?> = script.keys.map(key => stored.get(key))
  var run = Run.new(script, saved, retries), plain = Model.new(lines, stored, retries)
  while run.advance() is some(events) {
    if events[0] is :stopped(_, :unfinished) { check_standstill(plain, script, events) }
    for position, event in events {
      sights.note_event(plain, script, events, position)
      follow_event(edit plain, script, events, position)
      if event is :step(_, :published(writes)) {
        for write in writes { saved[write.key] = write.value }
      }
    }

    expect not plain.is_deadlocked()
    expect saved == script.keys.map(key => plain.seen_by("", key))
    sights.note_state(plain)
  }

  check_end(plain, run)
  sights.note_end(plain)
}

// Checks one of the events against the model, and has the model do the same.
fn follow_event(edit plain: Model, script: Script, events: [Event], position: Int) {
  match events[position] {
    :step(at, outcome) => follow_step(edit plain, script, at, outcome)
    :deadlock(cycle) => {
      check_cycle(plain, script, cycle)
      parties = deadlock.parties_in(script, cycle)
      match events[position + 1] {
        :set_back(tx) => follow_setback(edit plain, parties, script.name(tx))
        :stopped(victim, :deadlock) => check_victim(plain, parties, script.name(victim))
        else => panic("a deadlock has a loser")
      }
    }
    :stopped(tx, :parent_committed) => expect plain.states[script.name(tx)] is :failed
    :stopped(tx, _) => plain.abort(script.name(tx))
    :set_back(_) => expect events[position - 1] is :deadlock(_)
    :started_again(tx) => {
      name = script.name(tx)
      expect plain.next_step().map(at => plain.lines[at]) == Line { actor: name, verb: :commit }
      plain.start_again(name)
    }
  }
}

fn follow_step(edit plain: Model, script: Script, at: StepId, outcome: Outcome) {
  line = copy plain.lines[at]
  expect plain.next_step() == at
  if plain.held_back.has(line.actor) { expect line.verb is :abort }

  expect as_expected(script, outcome) == plain.take_step(at)
  check_view(plain, line, outcome)
  if outcome is :waits(obstacle) { check_obstacle(plain, script, at, obstacle) }
}

// Rule 4 holds of all that a transaction has seen, even if it goes on to fail or has just failed.
// That includes what made its children fail, so a root is only saved while those causes hold.
fn check_view(plain: Model, line: Line, outcome: Outcome) {
  if outcome is :skipped | :waits(_) { return }
  has_passed_up = line.verb is :commit and outcome is not :failed(_)
  expect plain.is_serial(if has_passed_up { parent_of(line.actor) } else { line.actor })
}

// A waiting step has to name its lock and a true holder, or the child with the earliest change.
fn check_obstacle(plain: Model, script: Script, at: StepId, obstacle: Obstacle) {
  if obstacle is :lock(request, holder) {
    expect plain.wanted_lock(at)?.key == script.keys[request.key]
    expect plain.blockers(at).has(script.name(holder))
  }

  expect (obstacle is :pending_change(_)) == (plain.pending_change(at) is not none)

  (:pending_change(child), some(change)) = (obstacle, plain.pending_change(at)) else return
  expect parent_of(script.name(child)) == plain.lines[at].actor
  expect is_within(plain.lines[change].actor, script.name(child))
}

// The engine chooses among deadlocks, so the model checks that this is one.
fn check_cycle(plain: Model, script: Script, cycle: [Link]) {
  expect plain.is_deadlocked()

  for at, link in cycle {
    (waiter, holder) = (plain.lines[link.step].actor, script.name(link.holder))
    expect script.name(script.steps[link.step].tx) == waiter
    expect plain.waiting.has(link.step) and plain.blockers(link.step).has(holder)
    expect plain.wanted_lock(link.step)?.key == script.keys[link.key]

    var branch = holder
    while not is_within(waiter, parent_of(branch)) { branch = parent_of(branch) }
    expect is_within(plain.lines[cycle[(at + 1) % cycle.size].step].actor, branch)
  }
}

fn follow_setback(edit plain: Model, parties: [Text], name: Str) {
  rivals = plain.rivals(parties)
  expect rivals.last_where(rival => plain.has_retry(rival)) == name
  plain.set_back(name, rivals)
}

fn check_victim(plain: Model, parties: [Text], victim: Str) {
  expect plain.is_open(victim) and not plain.required.has(victim)
  expect parties.any(party => is_within(party, victim))
  expect plain.victim(parties) == victim
  expect not plain.rivals(parties).any(rival => plain.has_retry(rival))

  // A root that could still commit is never lost to a cycle that commits could have ended.
  if plain.is_sound_root(victim) { expect plain.is_stuck(victim) }
}

// Once no step can run, one optional transaction fails, or else all the open roots do.
fn check_standstill(plain: Model, script: Script, events: [Event]) {
  expect plain.next_step() is none

  var stopped = List<Text>()
  for event in events {
    :stopped(tx, :unfinished) = event else panic("nothing else happens at the same time")
    stopped.push(script.name(tx))
  }

  if plain.first_abandoned() is some(name) {
    expect stopped == [name]
  } else {
    roots = plain.states.keys().filter(name => name != "" and parent_of(name) == "")
    expect stopped == roots.filter(name => plain.is_open(name))
  }
}

fn check_end(plain: Model, run: Run) {
  expect plain.finished.size == plain.lines.size and plain.is_serial("")

  if plain.ends_all_but_optional() {
    expect not run.causes.any((tx, cause) => cause is :unfinished and run.engine.family.is_root(tx))
  }

  // Whatever a deadlock is taken to be, a script that ends all that it begins leaves nobody
  // waiting.
  if plain.ends_all() {
    expect not run.causes.any((_, cause) => cause is :unfinished)
  }

  script = run.script
  for tx in world + 1..script.transactions.size {
    expect run.setbacks.count(tx) == plain.setback_count(script.name(tx))
    expect plain.states.get(script.name(tx)) == match run.engine.family.state(tx) {
      :planned => none
      :open => panic("the run is over")
      :committed => :committed
      :failed => :failed
      :discarded => :gone
    }
  }
}

fn check_with_totals(edit sights: Sights, seed: Int, generate: fn(edit random.Rng) -> List<Line>) {
  check_against_model(edit sights, seed, (edit rng) => with_totals(edit rng, generate), seed % 3)
}

fn check_each_kind_with_totals(edit sights: Sights, seed: Int) {
  check_with_totals(edit sights, seed, random_scripts.generate)
  check_with_totals(edit sights, seed, random_scripts.generate_inspections)
  check_with_totals(edit sights, seed, random_scripts.generate_clashes)
}

test "a random script does what the model does" (seed: u32) {
  var sights = Sights.new()
  check_against_model(edit sights, seed, random_scripts.generate)
  check_against_model(edit sights, seed, random_scripts.generate_inspections)
}

test "a random script does what the model does with retries" (seed: u32) {
  var sights = Sights.new()
  retries = 1 + Int(seed % 3)
  check_against_model(edit sights, seed, random_scripts.generate, retries)
  check_against_model(edit sights, seed, random_scripts.generate_inspections, retries)
  check_against_model(edit sights, seed, random_scripts.generate_clashes, retries)
}

test "a random script with totals does what the model does" (seed: u32) {
  var sights = Sights.new()
  check_each_kind_with_totals(edit sights, seed)
}

test "1,000 mixed scripts match the model, and reach each way to lose a deadlock" {
  set_time_limit(120s)
  var sights = Sights.new()
  for seed in 0..1000 {
    check_against_model(edit sights, seed, random_scripts.generate)
  }

  expect sights.too_rare(:mixed) == []
}

test "1,000 scripts full of inspections match the model, and reach each way to give one up" {
  set_time_limit(120s)
  var sights = Sights.new()
  for seed in 0..1000 {
    check_against_model(edit sights, seed, random_scripts.generate_inspections)
  }

  expect sights.too_rare(:inspections) == []
}

test "1,000 scripts full of clashes match the model, and reach each kind of setback" {
  set_time_limit(120s)
  var sights = Sights.new()
  for seed in 0..1000 {
    check_against_model(edit sights, seed, random_scripts.generate_clashes, 1 + seed % 3 / 2)
  }

  expect sights.too_rare(:clashes) == []
}

test "6,000 scripts with totals match the model, and reach each of a total's waits and cycles" {
  set_time_limit(120s)
  var sights = Sights.new()
  for seed in 0..2000 { check_each_kind_with_totals(edit sights, seed) }
  expect sights.too_rare(:totals) == []
}
