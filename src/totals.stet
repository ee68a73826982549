// Which keys a total covers, how it gets their locks, and what they add up to.
//
// A total relies on some keys having no value, just as it relies on the others' values. So it
// covers every key under its prefix that could have one in this run.
import ./engine { Engine, KeyId, Request }
import ./family { Id }
import ./script { Script }

pub type Totals {
  names: [Text],      // By id.
  keys: List<KeyId>,  // Those that could have a value, in the order of their names' bytes.
}

// `values` has the committed value of each of the script's keys.
pub fn Totals.new(script: Script, values: [Text?]) -> Totals {
  from script

  if script.prefixes.is_empty() { return Totals { names: script.keys, keys: [] } }

  var could_have_value = values.map(value => value is not none)
  for step in script.steps {
    if step.action is :access(key, :write(_) | :add(_)) { could_have_value[key] = true }
  }

  var keys = List<KeyId>()
  for key, is_covered in could_have_value {
    if is_covered { keys.push(key) }
  }

  keys.sort_by(key => script.keys[key][..])
  Totals { names: script.keys, keys }
}

// Returns the keys that a total of the prefix covers, in order.
pub fn Totals.covered(self, prefix: Str) -> [KeyId] {
  rest = @keys[@keys.partition_point(key => @names[key] < prefix)..]
  rest[..rest.partition_point(key => @names[key].starts_with(prefix))]
}

// How far a total got with its locks. If `wanted` is none, it may read every key that it covers.
pub data Attempt { locked: List<KeyId>, wanted: Request? }

// Takes the read lock of each key that has a value, as far as the first that `tx` has to wait for.
// The others are left until it adds up, so that a total that's waiting holds up no new key.
pub fn Totals.take_locks(self, edit engine: Engine, tx: Id, prefix: Str) -> Attempt {
  var locked = List<KeyId>()
  for key in @covered(prefix) {
    request = Request { key, mode: :reading }
    if not engine.allows(tx, request) { return Attempt { locked, wanted: request } }
    if engine.records[key].newest().value is none { continue }
    _ = engine.read(tx, key)
    locked.push(key)
  }

  Attempt { locked, wanted: none }
}

pub type Sum = number(Int) | not_a_number(at: Size) | overflow

// Adds the values in order, as far as the first that goes wrong. No value counts as 0.
pub fn add_up(values: [Text?]) -> Sum {
  var sum = 0
  for at, value in values {
    text = value else continue
    number = text.to_int() else return :not_a_number(at)
    sum = sum.checked_add(number) else return :overflow
  }

  :number(sum)
}
