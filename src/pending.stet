// The writes, adds and deletes that a total may have to wait for, since its transaction's
// descendants have yet to take or skip them.
//
// A change is listed under each ancestor that has a total later in the script, in the order of the
// keys. So all that one total could wait for are side by side, and it needn't go through them.
import ./engine { KeyId }
import ./family { Family, Id, world }
import ./min_tree { MinTree }
import ./script { Script, StepId }

data Entry { ancestor: Id, key: KeyId, step: StepId }

pub type Pending {
  names: [Text],  // By id.
  entries: List<Entry>,
  steps: MinTree,                      // Each entry's step, until that's taken or skipped.
  places: Map<StepId, List<Size>>,     // Where each change is in `entries`.
  taken: Map<Id, List<Size>> = Map(),  // The places of those that each transaction has got past.
}

pub fn Pending.new(script: Script, family: Family) -> Pending {
  from script

  var entries = List<Entry>(), has_later_total = Set<Id>()
  for at, step in reverse script.steps {
    if step.action is :total(_) { has_later_total.add(step.tx) }
    :access(key, :write(_) | :add(_) | :delete) = step.action else continue
    if not script.is_totaled(script.keys[key]) { continue }
    for ancestor in family.lineage(family.parent(step.tx)) {
      if has_later_total.has(ancestor) { entries.push(Entry { ancestor, key, step: at }) }
    }
  }

  entries.sort_by(entry => (entry.ancestor, script.keys[entry.key][..]))
  var places = Map<StepId, List<Size>>()
  for place, entry in entries { places.get_or_insert(entry.step, []).push(place) }
  steps = MinTree.new(entries.map(entry => entry.step))
  Pending { names: script.keys, entries, steps, places }
}

// Returns the earliest change that holds up `total`, which is a step of `tx`.
pub fn Pending.first_before(self, total: StepId, tx: Id, prefix: Str) -> StepId? {
  first = @entries.partition_point(entry => (entry.ancestor, @names[entry.key][..]) < (tx, prefix))
  count = @entries[first..].partition_point(
    entry => entry.ancestor == tx and @names[entry.key].starts_with(prefix)
  )
  earliest = try @steps.least(first, first + count)
  if earliest < total { earliest } else { none }
}

// Has to be called when `tx` takes or skips a step. Returns those whose totals it may have held up.
pub fn Pending.note_taken(edit self, tx: Id, step: StepId) -> List<Id> {
  places = @places.get(step) else return []
  for place in places { @steps.set(place, none) }
  @taken.get_or_insert(tx, []).extend(places)
  places.map(place => @entries[place].ancestor)
}

// Has to be called when the steps of `tx` are to be taken again.
pub fn Pending.restore(edit self, tx: Id) {
  places = @taken.swap_remove(tx) else return
  for place in places { @steps.set(place, @entries[place].step) }
}
