// A simulated network, which can delay, reorder, lose and repeat packets.
import random
import ./cluster { NodeId }
import ./server { Packet }

const shortest_trip = 2ms
const usual_jitter = 3ms

pub type Percent = Int where 0 <= it <= 100

// The simulation steps by a millisecond.
pub type Span = Duration where it >= 0s and it.micros() % 1000 == 0

// Each of these lasts until it's set again, or the network heals.
pub type Fault =
  | delay_commits(Span)  // followers' acknowledgments take longer, so the leader commits later
  | delay_notices(Span)  // followers learn of commits later, though the client is told on time
  | jitter(Span)         // any packet may take this much longer
  | lose(Percent)
  | duplicate(Percent)

type Conditions {
  commit_delay: Duration = 0s,
  notice_delay: Duration = 0s,
  jitter: Duration = 0s,
  loss: Percent = 0,
  duplication: Percent = 0,
  lag: List<Duration>,  // by node
  group: List<Int>,     // by node. Only nodes in the same group reach each other.
}

fn Conditions.healthy(node_count: Size) -> Conditions {
  Conditions { lag: List.filled(node_count, 0s), group: List.filled(node_count, 0) }
}

pub type Network {
  rng: random.Rng,
  conditions: Conditions,
  in_flight: Map<Duration, List<Packet>> = Map(),  // by arrival time
}

pub fn Network.new(node_count: Size, take rng: random.Rng) -> Network {
  Network { rng, conditions: Conditions.healthy(node_count) }
}

pub fn Network.inject(edit self, fault: Fault) {
  match fault {
    :delay_commits(span) => @conditions.commit_delay = span
    :delay_notices(span) => @conditions.notice_delay = span
    :jitter(span) => @conditions.jitter = span
    :lose(percent) => @conditions.loss = percent
    :duplicate(percent) => @conditions.duplication = percent
  }
}

pub fn Network.slow(edit self, node: NodeId, lag: Span) { @conditions.lag[node] = lag }

// Cuts these nodes off from the other nodes. Clients still reach them, which is the dangerous case.
pub fn Network.isolate(edit self, nodes: [NodeId]) {
  group = (@conditions.group.max() else panic("a cluster has nodes")) + 1
  for node in nodes { @conditions.group[node] = group }
}

// Packets that are already on their way keep their arrival times.
pub fn Network.heal(edit self) { @conditions = Conditions.healthy(@conditions.group.size) }

pub fn Network.send(edit self, take packet: Packet, now: Duration) {
  if @rng.below(100) < @conditions.loss { return }
  if @rng.below(100) < @conditions.duplication { @schedule(packet, now) }
  @schedule(packet, now)
}

// Call this for every millisecond. A cut loses the packets that would arrive while it lasts.
pub fn Network.arrivals(edit self, now: Duration) -> List<Packet> {
  var packets = @in_flight.swap_remove(now) else return []
  group = @conditions.group
  packets.retain(packet => match packet {
    :peer(message) => group[message.from] == group[message.to]
    :request(_, _) | :reply(_, _) => true
  })

  packets
}

fn Network.schedule(edit self, take packet: Packet, now: Duration) {
  jitter = Duration.from_ms(@rng.between(0, (usual_jitter + @conditions.jitter).ms()))
  arrival = now + shortest_trip + jitter + @conditions.delay_of(packet)
  @in_flight.get_or_insert(arrival, []).push(packet)
}

fn Conditions.delay_of(self, packet: Packet) -> Duration {
  match packet {
    :request(node, _) | :reply(node, _) => @lag[node]
    :peer(message) => @lag[message.from] + @lag[message.to] + match message.body {
      :stored(_) => @commit_delay
      :committed(_) => @notice_delay
      :poll(_, _, _) | :support(_) | :vote_request(_, _) | :vote => 0s
      :append(_, _, _) | :mismatch(_, _) | :ahead(_) => 0s
    }
  }
}
