// A running node: when it campaigns and sends heartbeats, and how it answers clients.
import random
import ./cluster { NodeId }
import ./journal { Change, Position, RequestId }
import ./listing { Query }
import ./node { Message, Node }
import ./report { Report, report_on }

const heartbeat_interval = 30ms
const shortest_election_timeout = 150ms  // The longest is twice this.

pub type Request = submit(Change) | search(id: RequestId, query: Query, is_last_resort: Bool)

pub type Reply =
  | done(id: RequestId, position: Position)
  | report(id: RequestId, report: Report)
  | leading(id: RequestId)  // the leader declines a search

pub type Packet =
  | peer(Message)
  | request(to: NodeId, request: Request)
  | reply(from: NodeId, reply: Reply)

pub type Server {
  pub readonly node: Node,
  rng: random.Rng,
  election_at: Duration = 0s,
  heartbeat_at: Duration = 0s,
  announced: Position = 0,  // the applied position at the last tick
}

pub fn Server.new(id: NodeId, node_count: Size, take rng: random.Rng) -> Server {
  var server = Server { node: Node(id, node_count), rng }
  server.put_off_election(0s)
  server
}

pub fn Server.restart(edit self, now: Duration) {
  @node.restart()
  @put_off_election(now)
}

pub fn Server.campaign(edit self, now: Duration) -> List<Packet> {
  @put_off_election(now)
  @heartbeat_at = now
  @node.campaign().map(message => Packet.peer(message))
}

// A leader sends only on a tick, so changes that arrive together travel together.
pub fn Server.tick(edit self, now: Duration) -> List<Packet> {
  newly_applied_from = replace(edit @announced, @node.journal.applied)
  if not @node.is_leader() {
    return if now >= @election_at { @campaign(now) } else { [] }
  }

  @put_off_election(now)
  is_heartbeat = now >= @heartbeat_at
  if is_heartbeat { @heartbeat_at = now + heartbeat_interval }
  var packets = List<Packet>()
  for peer in @node.peers() {
    if is_heartbeat or @node.has_unsent(peer) { packets.push(:peer(@node.send_entries(peer))) }
    if is_heartbeat or newly_applied_from < @announced {
      packets.push(:peer(@node.commit_notice(peer)))
    }
  }

  for index in newly_applied_from..@announced {
    change = @node.journal.entries[index].change else continue
    packets.push(:reply(@node.id, :done(change.id, index + 1)))
  }

  packets
}

pub fn Server.receive(edit self, message: Message, now: Duration) -> Message? {
  reply = @node.receive(message)

  // A node replies only to its leader, or to the candidate that it votes for.
  if reply is not none { @put_off_election(now) }
  reply
}

pub fn Server.serve(edit self, request: Request) -> Reply? {
  // A leader does no work for a search, unless the client found no majority without it.
  claim if request is :search(id, _, false) and @node.is_leader() { result == :leading(id) }

  match request {
    :submit(change) => {
      if not @node.is_leader() { return none }
      position = @node.propose(change)
      if position <= @node.journal.applied { :done(change.id, position) } else { none }
    }
    :search(id, query, is_last_resort) => {
      if @node.is_leader() and not is_last_resort { return :leading(id) }
      :report(id, report_on(@node.journal, query))
    }
  }
}

// The random part keeps nodes from standing at the same moment, and splitting the vote each time.
fn Server.put_off_election(edit self, now: Duration) {
  extra = Duration.from_ms(@rng.below(shortest_election_timeout.ms()))
  @election_at = now + shortest_election_timeout + extra
}
