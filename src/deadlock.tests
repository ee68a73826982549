import ./schedule { Run }
import ./script as scripts
import ./setbacks { Retries }

// Returns the names of the cycle's waiters and holders, for tests that use the model.
pub fn parties_in(script: Script, cycle: [Link]) -> List<Text> {
  var names = List<Text>()
  for link in cycle {
    names.append([script.name(script.steps[link.step].tx), script.name(link.holder)])
  }

  names
}

// Runs steps that are separated by semicolons, and returns who lost a deadlock.
fn victims(steps: Str, retries: Retries = 0) -> Text {
  script = scripts.parse(steps.replace(";", "\n"))
  var run = Run.new(script, List<Text?>.filled(script.keys.size, none), retries)
  var names = List<Text>()
  while run.advance() is some(events) {
    for event in events {
      if event is :stopped(tx, :deadlock) { names.push(script.name(tx)) }
    }
  }

  names.join(" ")
}

const two_roots = "begin a; begin b; write a x 1; write b y 1"

test "the root that began last loses, whoever closes the cycle" {
  expect victims("{two_roots}; read a y; read b x") == "b"
  expect victims("{two_roots}; read b x; read a y") == "b"
  expect victims("{two_roots}; begin c; write c z 1; read c x; read a y; read b z") == "c"
}

test "a chain of waits isn't a deadlock, and nor is a parent's wait for its child" {
  expect victims("{two_roots}; begin c; read c y; read b x") == ""
  expect victims("begin a; write a x 1; begin a/p; write a/p y 1; read a y; write a/p x 2") == ""
}

test "siblings who both read and then write deadlock" {
  steps = "read a/p x; read a/q x; write a/p x 1; write a/q x 1"
  expect victims("begin a; begin a/p optional; begin a/q; {steps}") == "a/p"
  expect victims("begin a; begin a/p; begin a/q; {steps}") == "a"
}

test "a cycle can run through holders who aren't waiting" {
  expect victims(
    "begin a; begin b; begin a/holds; begin a/waits; begin b/holds; begin b/waits;"
      + "write a/holds x 1; write b/holds y 1; read a/waits y; read b/waits x"
  ) == "b"
}

test "an optional holder is given up before a root" {
  expect victims(
    "begin a; begin a/p optional; begin b; write a/p x 1; write b y 1; read a y; read b x"
  ) == "a/p"
}

test "work that can't commit anyway is given up first" {
  doomed = "begin a/p; begin a/p/q; abort a/p/q"
  expect victims("{two_roots}; {doomed}; begin b/r optional; read a y; read b/r x") == "a"
}

test "taking a lock can close a cycle, with no new wait" {
  waits = "{two_roots}; begin c; read c z; write b z 1; begin a/p; read a y"
  expect victims(waits) == "" and victims("{waits}; read a/p z") == "b"
}

test "a check that fails can close a cycle, as its lock goes to the parent" {
  waits = "{two_roots}; begin c; read c z; write b z 1; begin a/p optional; read a y"
  expect victims("{waits}; check a/p z 1") == "b"
}

test "a child that loses a deadlock leaves its parent no read lock" {
  locks = "begin a; begin b; begin a/o optional; read a/o x; write b y 1"
  expect victims("{locks}; read a/o y; write b x 1; read a y") == "a/o"
}

test "a reader can be in a cycle, though the key's first waiter had no need to wait for it" {
  locks = "begin a; begin a/p optional; begin a/q; begin b; write a x 1; read a/p x; write a/q y 1"
  expect victims("{locks}; read b x; write a/q x 2; read a/p y") == "a/p"
}

test "one wait can close several cycles" {
  expect victims(
    "begin a; begin b; begin c; write a x 1; read b y; read c y; read b x; read c x; write a y 1"
  ) == "b c"
}

test "an optional child can be given up in vain, if its root is in the same cycle" {
  start = "{two_roots}; begin a/o optional"
  expect victims("{start}; read a/o y; read a y; read b x") == "a/o b"
  expect victims("{start}; read a y; read a/o y; read b x") == "b"
}

test "an optional child that can't commit is given up before a root that can't" {
  doomed = "begin b/p; abort b/p; begin a/o optional; begin a/o/q; abort a/o/q"
  expect victims("{two_roots}; {doomed}; read a/o y; read b x") == "a/o"
}

test "the script's order says who began last, even if a `begin` was held up" {
  held_up = "begin a; begin c; write c z 1; read a z; begin a/p optional"
  rest = "begin b; begin b/q optional; commit c; write a/p x 1; write b/q y 1"
  expect victims("{held_up}; {rest}; read a/p y; read b/q x") == "b/q"
}

test "a cycle is a deadlock even if a later commit or abort would have ended it" {
  cycle = "begin a; begin b; begin a/o optional; begin b/p optional;"
    + "write a x 1; write b/p y 1; read a/o y; read b/p x"
  expect victims("{cycle}; {each("commit", "abort")} a; commit b/p; commit b") == "b/p"
}

test "a parent that waits to replace its optional child can't commit its way out" {
  expect victims(
    "{two_roots}; begin a/o optional; read a/o y; begin a/r replaces a/o; commit a; read b x"
  ) == "a/o"
}

test "a failure in an earlier try doesn't count toward who loses" {
  // a and b use up their retries against c, and start again.
  spent = "begin c; write c z 1; {two_roots}; read a z; read c x; read b z; read c y;"
    + "begin a/p; begin a/q; begin b/r; commit a; commit b; commit c"
  doomed = "begin a/q/f; abort a/q/f"
  q_set_back = "write a/p m 1; write a/q n 1; read a/p n; read a/q m"
  cycle = "read a/p y; read b/r x"
  expect victims("{spent}; {doomed}; {cycle}", retries: 1) == "a"
  expect victims("{spent}; {doomed}; {q_set_back}; {cycle}", retries: 1) == "b"
}

// Returns the rivals in the first deadlock.
fn first_rivals(steps: Str) -> List<Text> {
  script = scripts.parse(steps.replace(";", "\n"))
  var run = Run.new(script, List<Text?>.filled(script.keys.size, none))
  while run.advance() is some(events) {
    for event in events {
      :deadlock(cycle) = event else continue
      return rivals(run.engine.family, script, cycle).map(tx => copy script.name(tx)).sorted()
    }
  }

  []
}

test "a cycle's rivals are the roots that it runs through, or else the siblings" {
  expect first_rivals("{two_roots}; begin a/o optional; read a/o y; read b x") == ["a", "b"]
  expect first_rivals(
    "begin a; begin a/p; begin a/q optional; begin a/p/holds; begin a/p/waits;"
      + "write a/p/holds x 1; write a/q y 1; read a/p/waits y; read a/q x"
  ) == ["a/p", "a/q"]
}
