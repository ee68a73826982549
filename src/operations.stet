// What the steps that use keys do, once they have nothing to wait for. If one fails, the caller
// aborts its transaction.
import ./engine { Engine, KeyId }
import ./family { Id }
import ./outcome { Outcome }
import ./script { Access }
import ./totals { Totals, add_up, can_add, exact_sum }

pub fn access(edit engine: Engine, tx: Id, key: KeyId, access: Access) -> Outcome {
  proved require engine.is_free_for(tx, key, access.mode())

  match access {
    :read => return :value(engine.read(tx, key))
    :write(value) => engine.write(tx, key, value)
    :delete => engine.write(tx, key, none)
    :check(expected) => {
      found = engine.read(tx, key)
      if found != expected { return :failed(:check_failed(key, found)) }
    }
    :add(amount) => {
      found = engine.read(tx, key) else "0"
      number = found.to_int() else return :failed(:not_a_number(key))
      sum = number.checked_add(amount) else return :failed(:overflow(key))
      engine.write(tx, key, "{sum}")
      return :value("{sum}")
    }
  }

  :done
}

pub fn total(edit engine: Engine, totals: Totals, tx: Id, prefix: Str) -> Outcome {
  spec covered = totals.covered(prefix)
  spec values = (old engine).newest_values(covered)
  claim engine.keeps_versions(old engine) and engine.has_read(tx, covered)
  claim if can_add(values, values.size) {
    result is :value(some(text)) and text.to_int() == exact_sum(values)
  } else {
    result is :failed(cause) and cause.is_finding()
  }

  keys = totals.covered(prefix)
  match add_up(engine.read_all(tx, keys)) {
    :number(sum) => :value("{sum}")
    :not_a_number(at) => :failed(:not_a_number(keys[at]))
    :overflow => :failed(:total_overflow(prefix))
  }
}
