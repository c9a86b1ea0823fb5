// A running node: when it campaigns and sends heartbeats, and how it answers clients.
import random
import ./cluster { NodeId }
import ./journal { Change, Position, RequestId, term_in }
import ./listing { Query }
import ./node { Message, Node }
import ./report { Report, is_report_on, report_on }

const heartbeat_interval = 30ms
const shortest_election_timeout = 150ms  // The longest is twice this.

pub type Request = submit(Change) | search(id: RequestId, query: Query, is_last_resort: Bool)

pub type Reply =
  | done(id: RequestId, position: Position)
  | superseded(id: RequestId, by: RequestId)
  | report(id: RequestId, report: Report)
  | leading(id: RequestId)  // the leader declines a search

pub type Packet =
  | peer(Message)
  | request(to: NodeId, request: Request)
  | reply(from: NodeId, reply: Reply)

pub type Server {
  pub readonly node: Node,
  rng: random.Rng,
  election_at: Duration = 0s,
  heartbeat_at: Duration = 0s,
  announced: Position = 0,  // the applied position at the last tick
}

pub fn Server.new(id: NodeId, node_count: Size, take rng: random.Rng) -> Server {
  var server = Server { node: Node(id, node_count), rng }
  server.put_off_election(0s)
  server
}

pub fn Server.restart(edit self, now: Duration) {
  @node.restart()
  @put_off_election(now)
}

pub fn Server.campaign(edit self, now: Duration) -> List<Packet> {
  @put_off_election(now)
  @heartbeat_at = now
  @node.campaign().map(message => Packet.peer(message))
}

// The node has applied the change with this id, at this position.
pub spec fn has_applied(node: Node, id: RequestId, position: Position) -> Bool {
  1 <= position <= node.journal.applied and node.journal.entries[position - 1].change?.id == id
}

// The packet has the end of the leader's log, how far it has committed, or a change's receipt.
pub spec fn is_news_of(packet: Packet, leader: Node) -> Bool {
  log = leader.journal.entries
  match packet {
    :peer(message) => message.from == leader.id
      and message.term == leader.term
      and match message.body {
        :append(previous, entries, _) => previous.position <= log.size
          and previous.term == term_in(log, previous.position)
          and entries == log[previous.position..]
        :committed(stamp) =>
          stamp.position == leader.journal.applied and stamp.term == term_in(log, stamp.position)
        else => false
      }
    :reply(from, :done(id, position)) => from == leader.id and has_applied(leader, id, position)
    else => false
  }
}

// All that has changed is how much of its log the leader has sent to each node.
pub spec fn has_only_sent(before: Node, after: Node) -> Bool {
  (:leader(was), :leader(now)) = (before.role, after.role) else return false
  after.id == before.id
    and after.node_count == before.node_count
    and after.term == before.term
    and after.voted_for == before.voted_for
    and identical(after.journal, before.journal)
    and identical(now.positions, was.positions)
    and identical(now.by_home, was.by_home)
    and now.stored == was.stored
    and now.attempts == was.attempts
    and now.sent.size == was.sent.size
    and every peer, sent in now.sent {
      sent == was.sent[peer] or sent == after.journal.entries.size
    }
}

// A leader sends only on a tick, so changes that arrive together travel together.
pub fn Server.tick(edit self, now: Duration) -> List<Packet> {
  claim if (old @node).is_leader() {
    has_only_sent(old @node, @node) and every packet in result { is_news_of(packet, old @node) }
  }

  newly_applied_from = replace(edit @announced, @node.journal.applied)
  if not @node.is_leader() {
    return if now >= @election_at { @campaign(now) } else { [] }
  }

  @put_off_election(now)
  is_heartbeat = now >= @heartbeat_at
  if is_heartbeat { @heartbeat_at = now + heartbeat_interval }
  var packets = List<Packet>()
  for peer in @node.peers() {
    invariant has_only_sent(old @node, @node)
    invariant every packet in packets { is_news_of(packet, old @node) }

    if is_heartbeat or @node.has_unsent(peer) { packets.push(:peer(@node.send_entries(peer))) }
    if is_heartbeat or newly_applied_from < @announced {
      packets.push(:peer(@node.commit_notice(peer)))
    }
  }

  for index in newly_applied_from..@announced {
    change = @node.journal.entries[index].change else continue
    packets.push(:reply(@node.id, :done(change.id, index + 1)))
  }

  packets
}

pub fn Server.receive(edit self, message: Message, now: Duration) -> Message? {
  reply = @node.receive(message)

  // A node replies only to its leader, or to the candidate that it votes for.
  if reply is not none { @put_off_election(now) }
  reply
}

pub fn Server.serve(edit self, request: Request) -> Reply? {
  // A leader does no work for a search, unless the client found no majority without it.
  claim if request is :search(id, _, false) and @node.is_leader() { result == :leading(id) }

  // Any other search gets a report on its own query, under its own id. Nothing else gets one.
  claim if request is :search(id, query, is_last_resort)
      and (is_last_resort or not @node.is_leader()) {
    result is some(:report(answered, report))
      and answered == id
      and is_report_on(report, @node.journal, query)
  } else {
    result is not some(:report(_, _))
  }

  match request {
    :submit(change) => {
      if not @node.is_leader() { return none }
      position = @node.propose(change)

      // Until it's committed, even a change that would supersede this one may be discarded.
      if position > @node.journal.applied { return none }
      winner = @node.journal.id_at(position)
      if winner == change.id { :done(change.id, position) } else { :superseded(change.id, winner) }
    }
    :search(id, query, is_last_resort) => {
      if @node.is_leader() and not is_last_resort { return :leading(id) }
      :report(id, report_on(@node.journal, query))
    }
  }
}

// The random part keeps nodes from standing at the same moment, and splitting the vote each time.
fn Server.put_off_election(edit self, now: Duration) {
  extra = Duration.from_ms(@rng.below(shortest_election_timeout.ms()))
  @election_at = now + shortest_election_timeout + extra
}
