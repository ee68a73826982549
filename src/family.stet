// The tree of transactions, and how far each one has got. It knows nothing of keys or locks.

// Transactions are numbered in preorder, so a transaction's descendants come right after it.
pub type Id = Size

// A transaction's place in the tree. Its descendants are the ids after `id` and before `end`.
pub data Span { id: Id, end: Id } where id < end

// Returns whether `other` is this transaction or one of its descendants.
pub fn Span.contains(self, other: Span) -> Bool { @id <= other.id and other.end <= @end }

// The parent of every root, which never ends. What's committed to it is the database, so a root
// commits in the same way as a child.
pub const world: Id = 0

pub data Member { span: Span, parent: Id, is_required: Bool }

// A transaction before it has its place. `parent` is the position of an earlier draft.
pub data Draft { parent: Size, is_required: Bool }

// Returns each draft's place, with siblings in the order given. The first draft is the world.
pub fn arrange(drafts: [Draft]) -> List<Member> {
  var sizes = List.filled(drafts.size, 1)
  for at in reverse 1..drafts.size { sizes[drafts[at].parent] += sizes[at] }

  everyone = Span { id: world, end: sizes[0] }
  var members: List<Member> = [Member { span: everyone, parent: world, is_required: false }]
  var next_child = List.filled(drafts.size, world + 1)
  for at in 1..drafts.size {
    draft = drafts[at]
    id = next_child[draft.parent]
    next_child[draft.parent] += sizes[at]
    next_child[at] = id + 1
    members.push(Member {
      span: Span { id, end: id + sizes[at] },
      parent: members[draft.parent].span.id,
      is_required: draft.is_required,
    })
  }

  members
}

pub type State =
  | planned  // It hasn't begun.
  | open
  | committed  // Its parent has its work.
  | failed
  | discarded  // An ancestor failed, and so its work was removed, even if it had committed.

data Node {
  member: Member,
  state: State = :planned,
  awaited: Set<Id> = Set(),  // The required children that are open or have failed.
  failed_child: Id? = none,  // The first required child to fail.
  dooms: Size = 0,           // It's the failure unit of this many nodes' `failed_child`.
}

pub type Family { nodes: List<Node> }
  claim every id, node in @nodes {
    node.member.span.id == id and (node.member.parent < id or node.member.parent == world)
  }
  claim every id, node in @nodes {
    if is_unsettled(node) { @nodes[node.member.parent].awaited.has(id) }
  }

  // No committed parent has a required child that's open or failed.
  claim every node in @nodes {
    if is_unsettled(node) { @nodes[node.member.parent].state is not :committed }
  }

spec fn is_unsettled(node: Node) -> Bool {
  node.member.is_required and node.state is :open | :failed
}

pub fn Family.new(members: [Member]) -> Family {
  require every id, member in members {
    member.span.id == id and (member.parent < id or member.parent == world)
  }

  require not members[world].is_required

  var nodes = members.map(member => Node { member })
  nodes[world].state = :open
  Family { nodes }
}

pub spec fn Family.size(self) -> Int { @nodes.size }
pub fn Family.span(self, id: Id) -> Span { @nodes[id].member.span }
pub fn Family.parent(self, id: Id) -> Id { @nodes[id].member.parent }
pub fn Family.parent_span(self, id: Id) -> Span { @span(@parent(id)) }
pub fn Family.is_root(self, id: Id) -> Bool { @parent(id) == world }
pub fn Family.state(self, id: Id) -> State { @nodes[id].state }
pub fn Family.is_open(self, id: Id) -> Bool { @state(id) is :open }
pub fn Family.failed_child(self, id: Id) -> Id? { @nodes[id].failed_child }

// They differ only in how far the transactions have got.
pub spec fn Family.has_tree_of(self, other: Family) -> Bool {
  @nodes.size == other.nodes.size
    and every id, node in @nodes { node.member == other.nodes[id].member }
}

// Returns the transaction and its ancestors, ending with its root.
pub fn Family.lineage(self, id: Id) -> List<Id> {
  var line = List<Id>(), at = id
  while at != world {
    line.push(at)
    at = @parent(at)
  }

  line
}

pub fn Family.root(self, id: Id) -> Id {
  var at = id
  while not @is_root(at) { at = @parent(at) }
  at
}

// Returns the sibling of `id` that is `other` or one of its ancestors, if there is one.
pub fn Family.sibling_containing(self, id: Id, other: Span) -> Id? {
  parent = @parent(id)
  if other.id == parent or not @span(parent).contains(other) or @span(id).contains(other) {
    return none
  }

  @child_toward(parent, other.id)
}

// Returns the child of `id` that is `descendant` or one of its ancestors.
pub fn Family.child_toward(self, id: Id, descendant: Id) -> Id {
  var at = descendant
  while @parent(at) != id { at = @parent(at) }
  at
}

// Returns the highest transaction that can't commit if this one fails. That's the nearest optional
// one among it and its ancestors, or else its root.
pub fn Family.failure_unit(self, id: Id) -> Id {
  var at = id
  while @nodes[at].member.is_required { at = @parent(at) }
  at
}

// Returns whether an earlier failure means that this transaction's work can never be saved.
pub fn Family.is_doomed(self, id: Id) -> Bool { @lineage(id).any(at => @nodes[at].dooms > 0) }

// Returns how many required children stand in the way of this transaction's commit.
pub fn Family.awaited_count(self, id: Id) -> Size { @nodes[id].awaited.size }

pub fn Family.begin(edit self, id: Id) {
  require @state(id) is :planned, @is_open(@parent(id))

  member = @nodes[id].member
  @nodes[id].state = :open
  if member.is_required { @nodes[member.parent].awaited.add(id) }
}

pub fn Family.commit(edit self, id: Id) {
  require id != world, @is_open(id)
  proved require @awaited_count(id) == 0

  parent = @parent(id)
  @nodes[id].state = :committed
  @nodes[parent].awaited.swap_remove(id)
}

// Fails the transaction, and discards its descendants.
pub fn Family.abort(edit self, id: Id) {
  require id != world, @is_open(id)
  claim @has_tree_of(old self)
  claim every other, node in @nodes {
    if id <= other < @span(id).end {
      node.state is :planned | :failed | :discarded
    } else {
      node.state == (old @nodes)[other].state
    }
  }

  member = @nodes[id].member
  @nodes[id].state = :failed
  for descendant in id + 1..member.span.end {
    if @nodes[descendant].state is :open | :committed { @nodes[descendant].state = :discarded }
  }

  if member.is_required and @failed_child(member.parent) is none {
    @nodes[member.parent].failed_child = id
    unit = @failure_unit(id)
    @nodes[unit].dooms += 1
  }
}

// Leaves the transaction open, and its descendants as if they had never begun.
pub fn Family.set_back(edit self, id: Id) {
  require id != world, @is_open(id)
  claim @has_tree_of(old self)
  claim every other, node in @nodes {
    node.state == if id < other < @span(id).end { :planned } else { (old @nodes)[other].state }
  }

  for descendant in id + 1..@span(id).end {
    parent = @parent(descendant)
    @nodes[descendant].state = :planned
    @nodes[parent].awaited.swap_remove(descendant)
    if @failed_child(parent) == descendant {
      @nodes[parent].failed_child = none
      unit = @failure_unit(descendant)  // This may be above `id`.
      @nodes[unit].dooms -= 1
    }
  }
}
