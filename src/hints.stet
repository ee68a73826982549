// What's remembered between searches for a deadlock, so that a crowd of waits isn't gone through
// again for each new one. A hint may lead to a search that finds nothing, but never hides a cycle.
//
// The first hint is who has ever held a key that someone has waited for. Any other family is in no
// cycle, so its waits need no search.
//
// The second is a survey, which lists the siblings that may be in one family's way. Thousands of a
// family's requests often lead to the same few siblings, and a search that has reached all of those
// can pass over the rest of the requests.
//
// A survey is made when a search has gone through all of a family's requests, because there was no
// survey or because it listed someone who's no longer in the way. Surveys are rationed. A search
// lists a request's holders just once, but surveys list them again for each family that makes it,
// which is slow when one crowd waits for another. So a search only makes a survey while its surveys
// have cost less than the search itself.
//
// A survey is dropped once it would save nothing: when it lists more siblings than the family has
// requests, or has more grants than that to catch up on.
//
// None of this hides a cycle. A family with no survey has all its requests explored, and a survey
// never leaves out a sibling, since there are only two ways for one to get in the way:
// - The family makes a new request. `note_wait` adds that lock's holders at once.
// - The sibling's family takes a lock. That may concern a great many surveys, so `note_grant` only
//   logs it, and `ahead_of` catches up on the log before it answers.
// A lock that's passed to a parent stays within the families that had it.
import ./engine { Engine, KeyId, Request }
import ./family { Id, Span, world }
import ./waits { Waits }

data Grant { holder: Span, request: Request }

// The siblings that may be in one family's way, as of the first `grants_seen` grants.
data Survey { ahead: Set<Id>, grants_seen: Size }

// What one search may still spend on surveys, counted in requests and holders gone through.
pub type SurveyBudget { left: Int }

pub fn SurveyBudget.new() -> SurveyBudget { SurveyBudget { left: 0 } }
pub fn SurveyBudget.earn(edit self, search_work: Size) { @left += search_work }

pub type Hints {
  transaction_count: Size,
  contested: Set<KeyId> = Set(),   // The keys that anyone has waited for.
  waited_for: Set<Id> = Set(),     // The families that have held one since then.
  grant_count: Size = 0,           // How many locks have been taken on those keys,
  grants: Deque<Grant> = Deque(),  // and the latest of them.
  surveys: Map<Id, Survey> = Map(),
}

pub fn Hints.new(transaction_count: Size) -> Hints { Hints { transaction_count } }

// If it's false, nobody waits for a lock in the family of `head`, so it's in no cycle.
pub fn Hints.may_be_waited_for(self, head: Id) -> Bool { @waited_for.has(head) }

// Has to be called whenever `tx` has been added to `waits`.
pub fn Hints.note_wait(edit self, engine: Engine, waits: Waits, tx: Id, request: Request) {
  if @contested.add(request.key) {
    for holder in engine.blockers(world, Request { ..request, mode: :writing }) {
      @waited_for.extend(engine.family.lineage(holder.id))
    }
  }

  if @surveys.is_empty() { return }
  for head in engine.family.lineage(tx) {
    if @surveys.has(head) and waits.is_only_one(head, request) {
      @add_to_survey(engine, waits, head, engine.blockers(head, request))
    }
  }
}

// Has to be called whenever `tx` takes a lock.
pub fn Hints.note_grant(edit self, engine: Engine, tx: Id, request: Request) {
  if not @contested.has(request.key) { return }
  @waited_for.extend(engine.family.lineage(tx))
  @grant_count += 1
  @grants.push_back(Grant { holder: engine.family.span(tx), request })

  // No family has more requests than there are transactions, so no survey catches up on more.
  if @grants.size > @transaction_count { @grants.pop_front() }
}

// Surveys the family of `head` afresh, if the search can afford to.
pub fn Hints.survey(edit self, engine: Engine, waits: Waits, head: Id, edit budget: SurveyBudget) {
  if budget.left <= 0 { return }

  @surveys[head] = Survey { ahead: Set(), grants_seen: @grant_count }
  for at in 0..waits.request_count(head) {
    if not @surveys.has(head) { return }
    holders = engine.blockers(head, waits.request_at(head, at))
    budget.left -= holders.size
    @add_to_survey(engine, waits, head, holders)
  }
}

// Returns every sibling that's in the way of the family of `head`, and perhaps some that no longer
// are. It's none if there's no survey, or if a new one would be less work than catching up.
pub fn Hints.ahead_of(edit self, engine: Engine, waits: Waits, head: Id) -> List<Id>? {
  edit survey = try @surveys.get(head)
  unseen = @grant_count - replace(edit survey.grants_seen, @grant_count)
  if unseen > waits.request_count(head) {
    @surveys.swap_remove(head)
    return none
  }

  var holders = List<Span>()
  for at in @grants.size - unseen..@grants.size {
    if waits.conflicts_with(head, @grants[at].request) { holders.push(@grants[at].holder) }
  }

  @add_to_survey(engine, waits, head, holders)
  @surveys.get(head)?.ahead.keys()
}

// Adds the siblings whose families have these holders, or drops the survey if it grows too long.
fn Hints.add_to_survey(edit self, engine: Engine, waits: Waits, head: Id, holders: [Span]) {
  for holder in holders {
    sibling = engine.family.sibling_containing(head, holder) else continue
    edit ahead = @surveys[head].ahead
    if ahead.add(sibling) and ahead.size > waits.request_count(head) {
      @surveys.swap_remove(head)
      return
    }
  }
}
