fn cluster_of(count: Size) -> List<Node> { List.filled_by(count, id => Node(id, count)) }

// Delivers the messages that are for these nodes, and the replies to them. The rest are lost.
fn deliver(edit nodes: List<Node>, messages: [Message], reachable: [NodeId]) {
  for message in messages {
    if not reachable.has(message.to) { continue }
    var next: Message? = message
    while next.take() is some(each) { next = nodes[each.to].receive(each) }
  }
}

fn elect(edit nodes: List<Node>, candidate: NodeId, voters: [NodeId]) {
  requests = nodes[candidate].campaign()
  deliver(edit nodes, requests, voters)
}

test "a candidate needs the votes of a majority, and a repeated vote counts once" {
  var nodes = cluster_of(5)
  requests = nodes[0].campaign()
  deliver(edit nodes, requests + requests, [1])
  expect not nodes[0].is_leader()
  deliver(edit nodes, requests, [2])
  expect nodes[0].is_leader() and nodes[0].journal.entries == [Entry { term: 1 }]
}

test "a node votes once in a term, even if it restarts" {
  var nodes = cluster_of(3)
  elect(edit nodes, 0, [1])
  nodes[1].restart()
  elect(edit nodes, 2, [0, 1])
  expect nodes.map(node => node.is_leader()) == [true, false, false]
}

test "a vote from an earlier term doesn't count" {
  var nodes = cluster_of(3)
  requests = nodes[0].campaign()
  _ = nodes[0].campaign()
  deliver(edit nodes, requests, [1, 2])
  expect not nodes[0].is_leader()
}

test "a leader steps down for a later term, but doesn't vote for a log that's behind its own" {
  var nodes = cluster_of(3)
  elect(edit nodes, 0, [1, 2])
  elect(edit nodes, 1, [0])
  expect nodes.all(node => not node.is_leader()) and nodes[0].term == 2
}
