// The nodes of a cluster are numbered from 0.
pub type NodeId = Size

// Any two majorities share a node, which is what both elections and searches rely on.
pub fn is_majority(count: Int, node_count: Size) -> Bool {
  claim result == (2 * count > node_count)

  count > node_count / 2
}

test is_majority {
  1, 3 => false
  2, 3 => true
  2, 4 => false
  3, 4 => true
}
