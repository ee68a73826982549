// Who has been set back, how often, and whom they wait for before they start again.
//
// One that's set back has no locks or waits, so it's in no later cycle until it has started again.
// It's only waited for here by those set back before it, and so these waits can't form a cycle.
import ./family { Id }
import ./script { Script }

// How often each transaction may be set back in one run.
pub type Retries = Int where 0 <= it <= 1000

pub type Setbacks {
  retries: Retries,
  counts: Map<Id, Size> = Map(),
  awaited: Map<Id, Set<Id>> = Map(),      // For each that's set back now, its open rivals.
  awaited_by: Map<Id, List<Id>> = Map(),  // For each of those rivals, who was set back for it.
}
  // Nobody is set back more often than the run allows.
  claim every _, count in @counts { count <= @retries }

pub fn Setbacks.new(retries: Retries) -> Setbacks { Setbacks { retries } }

pub fn Setbacks.count(self, tx: Id) -> Size { @counts.get(tx) else 0 }
pub fn Setbacks.has_retry(self, tx: Id) -> Bool { @count(tx) < @retries }

// Returns which of a cycle's rivals to set back, unless they have no retry left.
pub fn Setbacks.choose(self, script: Script, rivals: [Id]) -> Id? {
  claim (result is none) == every rival in rivals { @count(rival) >= @retries }
  claim if result is some(chosen) {
    rivals.has(chosen) and @count(chosen) < @retries and every rival in rivals {
      @count(rival) >= @retries
        or script.transactions[rival].line <= script.transactions[chosen].line
    }
  }

  rivals.filter(rival => @has_retry(rival)).max_by(rival => script.transactions[rival].line)
}

// Counts a setback of `tx`, which then waits for the other rivals.
pub fn Setbacks.add(edit self, tx: Id, rivals: [Id]) {
  proved require @has_retry(tx)
  claim every other: Id { @count(other) == (old self).count(other) + Int(other == tx) }

  @counts[tx] = @count(tx) + 1
  others = rivals.filter(rival => rival != tx)
  for rival in others { @awaited_by.get_or_insert(rival, []).push(tx) }
  @awaited[tx] = Set.of(others)
}

// Has to be called when `tx` commits or fails. Returns those who can now start again.
pub fn Setbacks.note_end(edit self, tx: Id) -> List<Id> {
  var freed = List<Id>()
  waiters = @awaited_by.swap_remove(tx) else return freed
  for waiter in waiters {
    edit rivals = @awaited.get(waiter) else continue  // It has failed since.
    rivals.swap_remove(tx)
    if rivals.is_empty() { freed.push(waiter) }
  }

  freed
}

pub fn Setbacks.can_start_again(self, tx: Id) -> Bool { @awaited.get(tx)?.is_empty() == true }

// Ends the transaction's wait to start again, and returns whether it had one.
pub fn Setbacks.end_wait(edit self, tx: Id) -> Bool { @awaited.swap_remove(tx) is not none }

// Keeps only the transaction's count. Its siblings have to be forgotten with it.
pub fn Setbacks.forget(edit self, tx: Id) {
  @awaited.swap_remove(tx)
  @awaited_by.swap_remove(tx)
}
