// What can become of a step.
import ./engine { KeyId, Request, Write }
import ./family { Id }

// Why a transaction failed.
pub type Cause =
  | aborted
  | check_failed(KeyId, found: Text?)
  | not_a_number(KeyId)
  | overflow(KeyId)
  | total_overflow(prefix: Text)
  | child_failed(Id)
  | deadlock
  | parent_committed
  | unfinished

// Returns whether a step failed for what its transaction, or a child of that, had found.
pub fn Cause.is_finding(self) -> Bool {
  match self {
    :check_failed(_, _) | :not_a_number(_) | :overflow(_) | :total_overflow(_) => true
    :child_failed(_) => true
    :aborted | :deadlock | :parent_committed | :unfinished => false
  }
}

// What a step has to wait for.
pub type Obstacle =
  | lock(Request, holder: Id)
  | required_children(Size)
  | original(Id)               // The sibling that the new child would replace is still open.
  | pending_change(child: Id)  // The child's family has a change that the total has to count.

// Returns whether a step is still in the wait that `earlier` started. That lasts even if the
// holder, the count or the child has changed.
pub fn Obstacle.continues(self, earlier: Obstacle) -> Bool {
  match self {
    :lock(request, _) => earlier is :lock(wanted, _) and wanted == request
    :required_children(_) => earlier is :required_children(_)
    :original(_) => earlier is :original(_)
    :pending_change(_) => earlier is :pending_change(_)
  }
}

pub type Outcome =
  | done
  | value(Text?)            // What was read, or the sum.
  | published(List<Write>)  // A root committed, and this is all that it changed.
  | waits(Obstacle)         // The step gets another outcome later.
  | failed(Cause)
  | not_needed  // The transaction that it would have replaced didn't fail.
  | skipped     // Its transaction isn't open.
