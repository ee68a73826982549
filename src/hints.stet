// What's remembered between searches for a deadlock, so that a crowd of waits isn't gone through
// again for each new one. A hint may lead to a search that finds nothing, but never hides a cycle.
import ./engine { Engine, KeyId, Request }
import ./family { Id, world }

pub type Hints {
  contested: Set<KeyId> = Set(),  // The keys that anyone has waited for.
  waited_for: Set<Id> = Set(),    // The families that have held one since then.
}

pub fn Hints.new() -> Hints { Hints {} }

// If it's false, nobody waits for a lock in the family of `head`, so it's in no cycle.
pub fn Hints.may_be_waited_for(self, head: Id) -> Bool { @waited_for.has(head) }

// Has to be called whenever a step starts to wait for a lock.
pub fn Hints.note_wait(edit self, engine: Engine, request: Request) {
  if @contested.add(request.key) {
    for holder in engine.blockers(world, Request { ..request, mode: :writing }) {
      @waited_for.extend(engine.family.lineage(holder.id))
    }
  }
}

// Has to be called whenever `tx` takes a lock.
pub fn Hints.note_grant(edit self, engine: Engine, tx: Id, request: Request) {
  if @contested.has(request.key) { @waited_for.extend(engine.family.lineage(tx)) }
}
