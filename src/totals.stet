// Which keys a total covers, how it gets their locks, and what they add up to.
//
// A total relies on some keys having no value, just as it relies on the others' values. So it
// covers every key under its prefix that could have one in this run.
import ./engine { Engine, KeyId, Request }
import ./family { Id }
import ./script { Script }

// The places in `Totals.keys` of the keys under one prefix.
data KeyRange { first: Size, end: Size }

// How far a waiting total has got, so that it needn't go through all its keys after each wait.
data Scan {
  range: KeyRange,
  next: Size,                  // It has looked at the keys before this,
  again: Heap<Size> = Heap(),  // but has to go back to these,
  writes_seen: Size,           // and to any that come after this many in `Totals.written`.
  passed: List<Request> = [],  // The locks that it has found free, and has yet to take.
}

fn Scan.go_back_to(edit self, place: Size) { @again.push(place, (a, b) => a < b) }

// Returns the first place that it has yet to look at.
fn Scan.advance(edit self) -> Size? {
  if @again.pop((a, b) => a < b) is some(place) { return place }
  if @next == @range.end { return none }
  @next += 1
  @next - 1
}

pub type Totals {
  names: [Text],  // By id.
  keys: List<KeyId>,  // Those that could have a value, in the order of their names' bytes.
  places: Map<KeyId, Size> = Map(),  // Where each is in `keys`.
  scans: Map<Id, Scan> = Map(),  // For each transaction whose total is waiting.
  written: List<Size> = [],  // The places of the keys that were written while any total waited.
}

// `values` has the committed value of each of the script's keys.
pub fn Totals.new(script: Script, values: [Text?]) -> Totals {
  from script

  if script.prefixes.is_empty() { return Totals { names: script.keys, keys: [] } }

  var could_have_value = values.map(value => value is not none)
  for step in script.steps {
    if step.action is :access(key, :write(_) | :add(_)) { could_have_value[key] = true }
  }

  var keys = List<KeyId>()
  for key, is_covered in could_have_value {
    if is_covered { keys.push(key) }
  }

  keys.sort_by(key => script.keys[key][..])
  var places = Map<KeyId, Size>()
  for place, key in keys { places[key] = place }
  Totals { names: script.keys, keys, places }
}

fn Totals.range_of(self, prefix: Str) -> KeyRange {
  first = @keys.partition_point(key => @names[key] < prefix)
  count = @keys[first..].partition_point(key => @names[key].starts_with(prefix))
  KeyRange { first, end: first + count }
}

// Returns the keys that a total of the prefix covers, in order.
pub fn Totals.covered(self, prefix: Str) -> [KeyId] {
  range = @range_of(prefix)
  @keys[range.first..range.end]
}

// Has to be called whenever a key is written, which is all that can give it a value or a holder to
// wait for once a total has passed it.
pub fn Totals.note_write(edit self, key: KeyId) {
  if not @scans.is_empty() and @places.get(key) is some(place) { @written.push(place) }
}

// Has to be called when `tx` loses its locks.
pub fn Totals.forget(edit self, tx: Id) { @scans.swap_remove(tx) }

fn Totals.new_scan(self, prefix: Str) -> Scan {
  range = @range_of(prefix)
  Scan { range, next: range.first, writes_seen: @written.size }
}

// Takes up the transaction's scan, unless a new one would be less work than catching up.
fn Totals.resume_scan(edit self, tx: Id) -> Scan? {
  var scan = try @scans.swap_remove(tx)
  unseen = @written[replace(edit scan.writes_seen, @written.size)..]
  if unseen.size > scan.next - scan.range.first { return none }
  for place in unseen {
    if scan.range.first <= place < scan.next { scan.go_back_to(place) }
  }

  scan
}

// Returns the first of the total's locks that `tx` may not take. If there is one, the total has to
// call `lock_passed_keys` and wait for it.
pub fn Totals.first_refused(edit self, engine: Engine, tx: Id, prefix: Str) -> Request? {
  var scan = @resume_scan(tx) else @new_scan(prefix)
  while scan.advance() is some(place) {
    request = Request { key: @keys[place], mode: :reading }
    if not engine.allows(tx, request) {
      scan.go_back_to(place)
      @scans[tx] = scan
      return request
    }

    // A key with no value is left until it adds up, so that a waiting total holds up no new key.
    if engine.records[request.key].newest().value is not none { scan.passed.push(request) }
  }

  none
}

// Takes and returns the locks that `first_refused` has just passed for `tx`, if there are any.
pub fn Totals.lock_passed_keys(edit self, edit engine: Engine, tx: Id) -> List<Request> {
  claim engine.keeps_versions(old engine)

  edit scan = @scans.get(tx) else return []
  for lock in scan.passed {
    if not engine.allows(tx, lock) { panic("nothing has happened since the key was passed") }
    _ = engine.read(tx, lock.key)
  }

  replace(edit scan.passed, [])
}

pub type Sum = number(Int) | not_a_number(at: Size) | overflow

spec fn is_word(value: Text?) -> Bool { value is some(text) and text.to_int() is none }

pub spec fn exact_sum(values: [Text?]) -> Int { values.sum(value => value?.to_int() else 0) }

// The first `count` values are numbers or missing, and no running sum of them is out of range.
pub spec fn can_add(values: [Text?], count: Int) -> Bool {
  count <= values.size and every at in 0..count {
    not is_word(values[at]) and Int.min_value() <= exact_sum(values[..at + 1]) <= Int.max_value()
  }
}

// Adds the values in order, as far as the first that goes wrong. No value counts as 0.
pub fn add_up(values: [Text?]) -> Sum {
  claim match result {
    :number(total) => can_add(values, values.size) and total == exact_sum(values)
    :not_a_number(at) => at < values.size and can_add(values, at) and is_word(values[at])
    :overflow => any at, value in values {
      can_add(values, at) and not is_word(value) and not can_add(values, at + 1)
    }
  }

  var sum = 0
  for at, value in values {
    invariant sum == exact_sum(values[..at]) and can_add(values, at)

    text = value else continue
    number = text.to_int() else return :not_a_number(at)
    sum = sum.checked_add(number) else return :overflow
  }

  :number(sum)
}
