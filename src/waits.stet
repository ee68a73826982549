// The steps that are waiting for locks.
//
// A lock can only go to one family at a time, so each step is listed under its transaction and
// under every ancestor. That finds a lock's next taker without retrying all who want it.
import sorted { SortedSet }
import ./engine { KeyId, Request }
import ./family { Family, Id, world }
import ./record { Mode }
import ./script { StepId }

pub type Waits {
  by_family: List<Map<Request, SortedSet<StepId>>>,
  by_key: List<Size>,  // How many steps are waiting for each key.
}

pub fn Waits.new(transaction_count: Size, key_count: Size) -> Waits {
  Waits {
    by_family: List.filled_by(transaction_count, _ => Map<Request, SortedSet<StepId>>()),
    by_key: List<Size>.filled(key_count, 0),
  }
}

pub fn Waits.add(edit self, family: Family, tx: Id, request: Request, step: StepId) {
  @by_key[request.key] += 1
  for head in family.lineage(tx) + [world] {
    _ = @by_family[head].get_or_insert_by(request, () => SortedSet<StepId>.new()).add(step)
  }
}

pub fn Waits.remove(edit self, family: Family, tx: Id, request: Request, step: StepId) {
  @by_key[request.key] -= 1
  for head in family.lineage(tx) + [world] {
    edit queue = @by_family[head][request]
    _ = queue.remove(step)
    if queue.is_empty() { @by_family[head].swap_remove(request) }
  }
}

// Returns the earliest step with this request, among `head` and its descendants.
pub fn Waits.first(self, head: Id, request: Request) -> StepId? {
  (try @by_family[head].get(request)).first()
}

// Returns whether just one of `head` and its descendants has this request. A second doesn't make
// the family wait for anyone new.
pub fn Waits.is_only_one(self, head: Id, request: Request) -> Bool {
  @by_family[head].get(request)?.size() == 1
}

pub fn Waits.is_wanted(self, key: KeyId) -> Bool { @by_key[key] > 0 }
pub fn Waits.has_any(self, head: Id) -> Bool { not @by_family[head].is_empty() }

// These give the locks that `head` and its descendants are waiting for.
pub fn Waits.request_count(self, head: Id) -> Size { @by_family[head].size }
pub fn Waits.request_at(self, head: Id, at: Size) -> Request { @by_family[head].key_at(at) }

// Returns whether an outsider who had this lock would keep anyone in the family waiting.
pub fn Waits.conflicts_with(self, head: Id, lock: Request) -> Bool {
  @by_family[head].has(Request { ..lock, mode: :writing })
    or (lock.mode is :writing and @by_family[head].has(Request { ..lock, mode: :reading }))
}

// Returns how many of `head` and its descendants are waiting for the key.
pub fn Waits.count(self, head: Id, key: KeyId) -> Int {
  Mode.all.sum(mode => @by_family[head].get(Request { key, mode })?.size() else 0)
}
