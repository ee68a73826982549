// Cuts a run into batches, each with some lines to print and the writes to save before them.
import ./engine { Engine, Write }
import ./report
import ./schedule { Event, Run }
import ./script { Script }

pub type Batch {
  pub readonly text: Text = "",
  pub readonly writes: List<Write> = [],  // Those of the roots that `text` reports as saved.
  pub readonly is_last: Bool = false,
}

spec fn writes_of(event: Event) -> [Write] {
  if event is :step(_, :published(writes)) { writes } else { [] }
}

// A root's line and its writes are one event, so they can't go in different batches.
fn Batch.add(edit self, script: Script, take event: Event) {
  claim @text == old @text + report.event_text(script, old event)
  claim @writes == old @writes + writes_of(old event)

  @text.add(report.event_text(script, event))
  if take event is :step(_, :published(writes)) { @writes.append(writes) }
}

// Returns what a store that has `value` for the key has once it has saved `writes`.
pub spec fn value_after(writes: [Write], key: Int, value: Text?) -> Text? {
  claim (any write in writes { write.key == key and write.value == result })
    or (result == value and every write in writes { write.key != key })

  last = writes.last() else return value
  if last.key == key { last.value } else { value_after(writes[..writes.size - 1], key, value) }
}

// Saving `writes` turns the committed values in `before` into those in `after`.
pub spec fn leads_to(before: Engine, writes: [Write], after: Engine) -> Bool {
  after.records.size == before.records.size and every key, record in after.records {
    record.versions[0].value == value_after(writes, key, before.records[key].versions[0].value)
  }
}

// Takes the run on until there's about `size` of text, or until it's over.
pub fn next(edit run: Run, size: Int) -> Batch {
  claim leads_to(old run.engine, result.writes, run.engine)
  claim never uses report.event_text except [Batch.add]

  var batch = Batch {}
  while batch.text.size < size {
    invariant leads_to(old run.engine, batch.writes, run.engine)

    events = run.advance() else {
      report.add_tree(edit batch.text, run)
      batch.is_last = true
      break
    }

    spec earlier = batch.writes
    spec first = if events.is_empty() { [] } else { writes_of(events[0]) }
    for at, event in take events {
      invariant batch.writes == if at == 0 { earlier } else { earlier + first }

      batch.add(run.script, event)
    }

    prove every key, record in (old run.engine).records {
      value_after(earlier + first, key, record.versions[0].value)
        == value_after(first, key, value_after(earlier, key, record.versions[0].value))
    } by {
      in_two_parts(earlier, first, key, record.versions[0].value)
    }
  }

  batch
}

proof fn in_two_parts(a: [Write], b: [Write], key: Int, value: Text?) {
  claim value_after(a + b, key, value) == value_after(b, key, value_after(a, key, value))
}
