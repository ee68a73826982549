// Counts the rare cases that random scripts reach, so that a change to a generator can't quietly
// lose one. It only watches the model. The rules are checked in schedule.tests.
import ./deadlock { Link }
import ./model { Model, is_below, parent_of }
import ./outcome { Outcome }
import ./schedule { Event }
import ./script { Script, StepId }

// A set of fixed random scripts.
pub type Suite = mixed | inspections | clashes | totals

// Each rare case, the suite that has to keep reaching it, and how often.
table Sight             | suite: Suite | least: Int {
  overflow              | :mixed       | 20
  not_a_number          | :mixed       | 20
  deadlock              | :mixed       | 301
  hopeless_lost         | :mixed       | 20  // The victim was chosen as it couldn't commit,
  optional_lost         | :mixed       | 20  // or as it was optional,
  latest_lost           | :mixed       | 20  // or as the latest of several.
  sound_root_lost       | :mixed       | 20
  avoidable             | :mixed       | 20  // Later commits would have ended the deadlock.
  complete              | :mixed       | 20  // A script with a deadlock ended all that it began.
  failure_closed        | :inspections | 20  // A failed step's lock closed a cycle.
  inspection_lost       | :inspections | 20  // Optional work was given up when no step could run,
  unended_below         | :inspections | 20  // or was given up though it has a commit.
  root_set_back         | :clashes     | 20
  child_set_back        | :clashes     | 20
  rival_passed_over     | :clashes     | 20  // The latest rival had no retry left.
  no_retry_left         | :clashes     | 20  // None had, though the run has retries.
  set_back_within       | :clashes     | 20  // A descendant was itself waiting to start again.
  doom_undone           | :clashes     | 20  // A setback undid what had left a parent hopeless.
  started_again         | :clashes     | 20
  failed_while_set_back | :clashes     | 20
  total_waited_again    | :totals      | 20
  total_went_back       | :totals      | 20  // It then waited for a key that it had passed.
  total_overflowed      | :totals      | 20
  total_in_cycle        | :totals      | 20
  total_closed          | :totals      | 20  // Its locks closed a cycle that it isn't waiting in,
  waiting_total_closed  | :totals      | 20  // or did so as it went on to wait.
  change_awaited        | :totals      | 20  // A total waited for a descendant's change,
  change_not_begun      | :totals      | 20  // whose transaction had yet to begin,
  change_set_back       | :totals      | 20  // or was waiting to start again.
  change_after_lock     | :totals      | 20  // It had already waited for a lock.
  change_in_cycle       | :totals      | 20  // The change's own wait was in a deadlock.
}

pub type Sights {
  counts: Map<Sight, Int> = Map(),
  held_back: List<Text> = [],    // Those who were set back before the latest events.
  has_had_victim: Bool = false,  // Someone in the current script has failed for a deadlock.
}

pub fn Sights.new() -> Sights { Sights {} }

// Returns the names of the suite's cases that haven't been reached often enough.
pub fn Sights.too_rare(self, suite: Suite) -> List<Text> {
  Sight.all
    .filter(sight => sight.suite == suite and (@counts.get(sight) else 0) < sight.least)
    .map(sight => copy sight.name)
}

fn Sights.add(edit self, sight: Sight) { @counts.increment(sight) }

// The model has to have followed just the events before `position`.
pub fn Sights.note_event(edit self, plain: Model, script: Script, events: [Event], position: Int) {
  match events[position] {
    :step(at, outcome) => @note_step(plain, script, at, outcome)
    :deadlock(cycle) => {
      @note_cycle(plain, cycle, events[0])
      parties = deadlock.parties_in(script, cycle)
      match events[position + 1] {
        :set_back(tx) => @note_setback(plain, parties, script.name(tx))
        :stopped(tx, _) => @note_victim(plain, parties, script.name(tx))
        else => {}
      }
    }
    :stopped(tx, :unfinished) if parent_of(script.name(tx)) != "" =>
      @add(if plain.is_ended(script.name(tx)) { :unended_below } else { :inspection_lost })
    :started_again(_) => @add(:started_again)
    :stopped(_, _) | :set_back(_) => {}
  }
}

// Has to be called whenever the model has caught up with the run.
pub fn Sights.note_state(edit self, plain: Model) {
  if @held_back.any(name => plain.states.get(name) == :failed) { @add(:failed_while_set_back) }
  @held_back = plain.held_back.keys()
}

pub fn Sights.note_end(edit self, plain: Model) {
  if @has_had_victim and plain.ends_all() { @add(:complete) }
  @has_had_victim = false
}

fn Sights.note_step(edit self, plain: Model, script: Script, at: StepId, outcome: Outcome) {
  earlier_key: Text? = if plain.waiting.has(at) { plain.wanted_keys.get(at) } else { none }
  match outcome {
    :failed(:overflow(_)) => @add(:overflow)
    :failed(:not_a_number(_)) => @add(:not_a_number)
    :failed(:total_overflow(_)) => @add(:total_overflowed)
    :waits(:lock(request, _)) => if earlier_key is some(key) {
      @add(:total_waited_again)
      if script.keys[request.key] < key { @add(:total_went_back) }
    }
    :waits(:pending_change(_)) => if plain.pending_change(at) is some(change) {
      actor = plain.lines[change].actor
      @add(:change_awaited)
      if not plain.states.has(actor) { @add(:change_not_begun) }
      if plain.held_back.has(actor) { @add(:change_set_back) }
      if earlier_key is not none { @add(:change_after_lock) }
    }
    else => {}
  }
}

fn Sights.note_cycle(edit self, plain: Model, cycle: [Link], cause: Event) {
  if plain.waiting.any(at => cycle.any(link => plain.pending_change(at) == link.step)) {
    @add(:change_in_cycle)
  }

  if cycle.any(link => plain.lines[link.step].verb is :total(_)) { @add(:total_in_cycle) }
  :step(at, outcome) = cause else return
  if outcome is :failed(_) { @add(:failure_closed) }
  if plain.lines[at].verb is :total(_) and cycle.all(link => link.step != at) {
    @add(if outcome is :waits(_) { :waiting_total_closed } else { :total_closed })
  }
}

fn Sights.note_setback(edit self, plain: Model, parties: [Text], name: Str) {
  (parent, rivals) = (parent_of(name), plain.rivals(parties))
  @add(if parent == "" { :root_set_back } else { :child_set_back })
  if rivals.last() != name { @add(:rival_passed_over) }
  if plain.held_back.any((other, _) => is_below(other, name)) { @add(:set_back_within) }
  if plain.is_hopeless(parent) {
    var afterwards = copy plain
    afterwards.set_back(name, rivals)
    if not afterwards.is_hopeless(parent) { @add(:doom_undone) }
  }
}

fn Sights.note_victim(edit self, plain: Model, parties: [Text], victim: Str) {
  @has_had_victim = true
  @add(:deadlock)
  if plain.retries > 0 { @add(:no_retry_left) }
  possible = plain.possible_victims(parties)
  if possible.last() != victim {
    @add(if plain.is_hopeless(victim) { :hopeless_lost } else { :optional_lost })
  } else if possible.size > 1 {
    @add(:latest_lost)
  }

  if plain.is_sound_root(victim) {
    @add(:sound_root_lost)
  } else if not parties.any(party => plain.is_stuck(party)) {
    @add(:avoidable)
  }
}
