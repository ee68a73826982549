// Puts a run into words: a line for each thing that happens, and then the outcome tree.
import ./deadlock { Link }
import ./family { Id, world }
import ./outcome { Cause, Obstacle, Outcome }
import ./schedule { Event, Run }
import ./script { Script, Step }

pub fn event_text(script: Script, event: Event) -> Text {
  match event {
    :step(at, outcome) => {
      step = script.steps[at]
      "{step.line}: {step.text} -> {outcome_text(script, step, outcome)}\n"
    }
    :stopped(tx, cause) => "{script.name(tx)} failed: {cause_text(script, cause)}\n"
    :deadlock(cycle) => "deadlock: {cycle.map(link => link_text(script, link)).join("; ")}\n"
    :set_back(tx) => "{script.name(tx)} is set back\n"
    :started_again(tx) => "{script.name(tx)} starts again\n"
  }
}

fn outcome_text(script: Script, step: Step, outcome: Outcome) -> Text {
  match outcome {
    :published(_) => "saved"
    :done if step.action is :commit =>
      "passed to {script.name(script.transactions[step.tx].member.parent)}"
    :done => "ok"
    :value(value) => value_text(value)
    :waits(obstacle) => "waits for {obstacle_text(script, obstacle)}"
    :failed(:aborted) => "ok"
    :failed(cause) => "failed: {cause_text(script, cause)}"
    :not_needed => "not needed"
    :skipped => "skipped"
  }
}

// The quotes tell a value from the words around it, such as "skipped".
fn value_text(value: Text?) -> Text {
  if value is some(text) { "\"{text}\"" } else { "no value" }
}

fn obstacle_text(script: Script, obstacle: Obstacle) -> Text {
  match obstacle {
    :lock(_, tx) | :original(tx) | :pending_change(tx) => script.name(tx)
    :required_children(count) => count.with_noun("required child", "required children")
  }
}

fn link_text(script: Script, link: Link) -> Text {
  step = script.steps[link.step]
  "{script.name(step.tx)} wants {script.keys[link.key]} from {script.name(link.holder)}"
}

fn cause_text(script: Script, cause: Cause) -> Text {
  match cause {
    :aborted => "the script aborted it"
    :check_failed(key, found) => "a check of {script.keys[key]} found {value_text(found)}"
    :not_a_number(key) => "{script.keys[key]} isn't a 64-bit whole number"
    :overflow(key) => "{script.keys[key]} would overflow"
    :total_overflow(prefix) => "the total of {prefix} would overflow"
    :child_failed(child) => "its required child {script.name(child)} failed"
    :deadlock => "it lost a deadlock"
    :parent_committed => "it was still open when its parent committed"
    :unfinished => "it was still open when the script ended"
  }
}

// Adds each transaction's fate, indented below its parent's. The run has to be over.
pub fn add_tree(edit out: Text, run: Run) {
  out.add("\nOutcome\n")
  for tx in world + 1..run.script.transactions.size {
    indent = "  ".repeat(run.script.name(tx).count("/") + 1)
    out.add("{indent}{last_name(run.script, tx)}{brackets(run, tx)}: {fate(run, tx)}\n")
  }
}

fn last_name(script: Script, tx: Id) -> Str {
  name = script.name(tx)
  name.cut_last('/').1 else name
}

fn brackets(run: Run, tx: Id) -> Text {
  script = run.script
  transaction = script.transactions[tx]
  var notes = List<Text>()
  if transaction.member.parent != world and not transaction.member.is_required {
    notes.push("optional")
  }

  if transaction.replaces is some(original) { notes.push("replaces {last_name(script, original)}") }
  setbacks = run.setbacks.count(tx)
  if setbacks > 0 {
    notes.push("set back {setbacks} {if setbacks == 1 { "time" } else { "times" }}")
  }

  if notes.is_empty() { "" } else { " ({notes.join(", ")})" }
}

fn fate(run: Run, tx: Id) -> Text {
  match run.engine.family.state(tx) {
    :planned => "never began"
    :open => panic("the run is over")
    :committed => "committed"
    :failed => "failed, as {cause_text(run.script, run.causes[tx])}"
    :discarded => "discarded with its parent"
  }
}
