// What can become of a step.
import ./engine { KeyId, Request, Write }
import ./family { Id }

// Why a transaction failed.
pub type Cause =
  | aborted
  | check_failed(KeyId, found: Text?)
  | not_a_number(KeyId)
  | overflow(KeyId)
  | total_overflow(prefix: Text)
  | child_failed(Id)
  | deadlock
  | parent_committed
  | unfinished

// Returns whether a step failed for what its transaction, or a child of that, had found.
pub fn Cause.is_finding(self) -> Bool {
  match self {
    :check_failed(_, _) | :not_a_number(_) | :overflow(_) | :total_overflow(_) => true
    :child_failed(_) => true
    :aborted | :deadlock | :parent_committed | :unfinished => false
  }
}

// What a step has to wait for.
pub type Obstacle =
  | lock(Request, holder: Id)
  | required_children(Size)
  | original(Id)               // The sibling that the new child would replace is still open.
  | pending_change(child: Id)  // The child's family has a change that the total has to count.

pub type Outcome =
  | done
  | value(Text?)            // What was read, or the sum.
  | published(List<Write>)  // A root committed, and this is all that it changed.
  | waits(Obstacle)         // The step gets another outcome later.
  | failed(Cause)
  | not_needed  // The transaction that it would have replaced didn't fail.
  | skipped     // Its transaction isn't open.
