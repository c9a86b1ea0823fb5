fn cluster_of(count: Size) -> List<Node> { List.filled_by(count, id => Node(id, count)) }

// Delivers the messages that are for these nodes, and the replies to them. The rest are lost.
fn deliver(edit nodes: List<Node>, messages: [Message], reachable: [NodeId]) {
  for message in messages {
    if not reachable.has(message.to) { continue }
    var next: Message? = message
    while next.take() is some(each) { next = nodes[each.to].receive(each) }
  }
}

fn elect(edit nodes: List<Node>, candidate: NodeId, voters: [NodeId]) {
  requests = nodes[candidate].campaign(:polled)
  deliver(edit nodes, requests, voters)
}

test "a candidate needs the votes of a majority, and a repeated vote counts once" {
  var nodes = cluster_of(5)
  requests = nodes[0].campaign(:polled)
  deliver(edit nodes, requests + requests, [1])
  expect not nodes[0].is_leader()
  deliver(edit nodes, requests, [2])
  expect nodes[0].is_leader() and nodes[0].journal.entries == [Entry { term: 1 }]
}

test "a node votes once in a term, even if it restarts" {
  var nodes = cluster_of(3)
  elect(edit nodes, 0, [1])
  nodes[1].restart()
  elect(edit nodes, 2, [0, 1])
  expect nodes.map(node => node.is_leader()) == [true, false, false]
}

test "a vote from an earlier term doesn't count" {
  var nodes = cluster_of(3)
  requests = nodes[0].campaign(:polled)
  _ = nodes[0].campaign(:polled)
  deliver(edit nodes, requests, [1, 2])
  expect not nodes[0].is_leader()
}

test "a leader steps down for a later term, but doesn't vote for a log that's behind its own" {
  var nodes = cluster_of(3)
  elect(edit nodes, 0, [1, 2])
  elect(edit nodes, 1, [0])
  expect nodes.all(node => not node.is_leader()) and nodes[0].term == 2
}

test "a poll changes no node, and is supported only if its log isn't behind" {
  var nodes = cluster_of(3)
  elect(edit nodes, 0, [1, 2])
  before = copy nodes
  expect nodes[0].receive(nodes[1].poll(1s, false)[0]) is none
  expect nodes[2].receive(nodes[1].poll(1s, false)[1])?.body == :support(1s)
  expect nodes == before
}

fn withdrawal(id: RequestId) -> Change { Change { id, home: "elm", listing: none } }

// Two rounds, since the first may be a mismatch.
fn replicate(edit nodes: List<Node>, leader: NodeId, followers: [NodeId]) {
  for follower in followers + followers {
    message = nodes[leader].send_entries(follower)
    deliver(edit nodes, [message], followers)
  }
}

test "a change is committed once a majority has it, and followers apply it on notice" {
  var nodes = cluster_of(5)
  elect(edit nodes, 0, [1, 2])
  expect nodes[0].propose(withdrawal(1)) == 2
  replicate(edit nodes, 0, [1])
  expect nodes[0].journal.applied == 0
  replicate(edit nodes, 0, [2])
  expect nodes.map(node => node.journal.applied) == [2, 0, 0, 0, 0]

  notices = nodes[0].peers().map(peer => nodes[0].commit_notice(peer))
  deliver(edit nodes, notices, [1, 2, 3, 4])
  expect nodes.map(node => node.journal.applied) == [2, 2, 2, 0, 0]
}

test "a change that's sent again is in the log once, even under a new leader" {
  var nodes = cluster_of(3)
  elect(edit nodes, 0, [1])
  expect nodes[0].propose(withdrawal(1)) == 2 and nodes[0].propose(withdrawal(1)) == 2
  replicate(edit nodes, 0, [1])
  elect(edit nodes, 1, [2])
  expect nodes[1].propose(withdrawal(1)) == 2 and nodes[1].journal.entries.size == 3
}

test "a change is left out after a higher-numbered one to its home, even under a new leader" {
  var nodes = cluster_of(3)
  elect(edit nodes, 0, [1])
  for id in [2, 4, 6] { _ = nodes[0].propose(withdrawal(id)) }
  replicate(edit nodes, 0, [1])
  leader = each(0, 1)
  if leader == 1 { elect(edit nodes, 1, [2]) }

  log = copy nodes[leader].journal.entries
  for id, position in [2, 2, 2, 3, 3, 4, 4] {
    expect nodes[leader].propose(withdrawal(id)) == position
  }

  expect nodes[leader].journal.entries == log
  expect nodes[leader].propose(Change { id: 1, home: "oak", listing: none }) == log.size + 1
  expect nodes[leader].propose(withdrawal(7)) == log.size + 2
}

test "a fallen leader's uncommitted change is replaced, and never applied" {
  var nodes = cluster_of(3)
  elect(edit nodes, 0, [1, 2])
  replicate(edit nodes, 0, [1, 2])
  _ = nodes[0].propose(withdrawal(1))
  elect(edit nodes, 1, [2])
  replicate(edit nodes, 1, [2])

  deliver(edit nodes, [nodes[1].commit_notice(0)], [0])
  expect nodes[0].journal.applied == 1
  replicate(edit nodes, 1, [0])
  expect nodes[0].journal.entries == [Entry { term: 1 }, Entry { term: 2 }]
}

test "an earlier term's entry isn't committed just because a majority has it" {
  var nodes = cluster_of(3)
  elect(edit nodes, 0, [1])
  elect(edit nodes, 0, [1])
  first_entry = Body.append(Stamp { position: 0, term: 0 }, [Entry { term: 1 }], 0)
  deliver(edit nodes, [Message { from: 0, to: 1, term: 2, body: first_entry }], [1])
  expect nodes[1].journal.entries.size == 1 and nodes[0].journal.applied == 0
  replicate(edit nodes, 0, [1])
  expect nodes[0].journal.applied == 2
}

test "one lost message is sent again once, however many heartbeats were behind it" {
  var nodes = cluster_of(3)
  elect(edit nodes, 0, [1])
  _ = nodes[0].send_entries(1)
  heartbeats = List.filled_by(10, _ => nodes[0].send_entries(1))
  var resent_count = 0
  for heartbeat in heartbeats {
    deliver(edit nodes, [heartbeat], [0, 1])
    if nodes[0].has_unsent(1) {
      _ = nodes[0].send_entries(1)
      resent_count += 1
    }
  }

  expect resent_count == 1

  // That one was lost too, and the next heartbeat finds out.
  for _ in 0..2 {
    message = nodes[0].send_entries(1)
    deliver(edit nodes, [message], [0, 1])
  }

  expect nodes[1].journal.entries == nodes[0].journal.entries
}
