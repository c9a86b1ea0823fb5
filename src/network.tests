import ./node { Body, Message }

fn between(from: NodeId, to: NodeId, body: Body) -> Packet {
  :peer(Message { from, to, term: 1, body })
}

// Sends the packet, and returns how many milliseconds each copy of it took.
fn Network.trips(self, packet: Packet) -> List<Int> {
  var network = copy self, trips = List<Int>()
  network.send(packet, 0s)
  for ms in 0..200 {
    for _ in network.arrivals(Duration.from_ms(ms)) { trips.push(ms) }
  }

  trips
}

test "delaying commits holds up acknowledgments, and nothing else" (seed: Int) {
  var network = Network(3, random.new(seed))
  network.inject(:delay_commits(100ms))
  expect network.trips(between(1, 0, :stored(1))) is [102..=105]
  expect network.trips(between(1, 0, :vote)) is [2..=5]
}

test "a slow node is slow for clients too" (seed: Int) {
  var network = Network(3, random.new(seed))
  network.slow(1, 50ms)
  expect network.trips(:reply(1, :leading(1))) is [52..=55]
  expect network.trips(between(0, 1, :vote)) is [52..=55]
  expect network.trips(between(0, 2, :vote)) is [2..=5]
}

test "isolated nodes reach each other and clients, until the network heals" {
  var network = Network(3, random.new(1))
  network.isolate([0, 1])
  expect network.trips(between(0, 2, :vote)) == []
  expect network.trips(between(0, 1, :vote)).size == 1
  expect network.trips(:reply(0, :leading(1))).size == 1
  network.heal()
  expect network.trips(between(0, 2, :vote)).size == 1
}

test "packets can be repeated and lost" {
  var network = Network(3, random.new(1))
  network.inject(:duplicate(100))
  expect network.trips(between(0, 1, :vote)).size == 2
  network.inject(:lose(100))
  expect network.trips(between(0, 1, :vote)) == []
}

test "a slow node's own messages are slow too" (seed: Int) {
  var network = Network(3, random.new(seed))
  network.slow(1, 50ms)
  expect network.trips(between(1, 0, :vote)) is [52..=55]
}

test "each isolation makes a group of its own" {
  var network = Network(3, random.new(1))
  network.isolate([0])
  network.isolate([1])
  expect network.trips(between(0, 1, :vote)) == []
}

test "jitter spreads trips over its whole range" {
  var trips = List<Int>()
  for seed in 0..200 {
    var network = Network(3, random.new(seed))
    network.inject(:jitter(10ms))
    trips.append(network.trips(between(0, 1, :vote)))
  }

  expect trips.min() == 2 and trips.max() == 15
}
