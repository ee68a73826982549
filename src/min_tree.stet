// A row of places, each of which may have a number. It finds the least in any range of them, and
// changes one, in a time that grows with the logarithm of their count.

// The places are the second half of `nodes`. Before them, node n has the least of 2n and 2n + 1.
pub type MinTree { nodes: List<Size?> }

pub fn MinTree.new(numbers: [Size]) -> MinTree {
  var tree = MinTree { nodes: List<Size?>.filled(2 * numbers.size, none) }
  for place, number in numbers { tree.nodes[numbers.size + place] = number }
  for node in reverse 1..numbers.size { tree.refresh(node) }
  tree
}

fn MinTree.refresh(edit self, node: Size) {
  @nodes[node] = lesser(@nodes[2 * node], @nodes[2 * node + 1])
}

pub fn MinTree.set(edit self, place: Size, number: Size?) {
  var node = @nodes.size / 2 + place
  @nodes[node] = number
  while node > 1 {
    node /= 2
    @refresh(node)
  }
}

// Returns the least number in the places `first..end`, if they have any.
pub fn MinTree.least(self, first: Size, end: Size) -> Size? {
  var low = @nodes.size / 2 + first, high = @nodes.size / 2 + end
  var found: Size? = none
  while low < high {
    if low % 2 == 1 { found = lesser(found, @nodes[low]) }
    if high % 2 == 1 { found = lesser(found, @nodes[high - 1]) }
    low = (low + 1) / 2
    high /= 2
  }

  found
}

fn lesser(a: Size?, b: Size?) -> Size? {
  if a is some(x) and b is some(y) { min(x, y) } else { a else b }
}
