import ./journal { Stamp }
import ./network { Network }
import ./node { Body }

fn servers_of(seed: Int) -> List<Server> {
  List.filled_by(3, id => Server(id, 3, random.stream(seed, id)))
}

// Runs the servers on a network with no delay, and returns what they sent to clients.
fn run_between(edit servers: List<Server>, from_ms: Int, to_ms: Int) -> List<Reply> {
  var replies = List<Reply>()
  for ms in from_ms..to_ms {
    now = Duration.from_ms(ms)
    for id in 0..servers.size {
      for packet in servers[id].tick(now) {
        if packet is :reply(_, reply) { replies.push(reply) }
        var next: Message? = if packet is :peer(message) { message } else { none }
        while next.take() is some(message) { next = servers[message.to].receive(message, now) }
      }
    }
  }

  replies
}

fn leader_of(servers: [Server]) -> Int {
  servers.find_where(server => server.node.is_leader()) else panic("no leader was elected")
}

test "servers elect one leader by themselves, whose heartbeats keep it in office" (seed: Int) {
  var servers = servers_of(seed)
  _ = run_between(edit servers, 0, 900)
  expect servers.count(server => server.node.is_leader()) == 1
  expect servers.all(server => server.node.term == 1 and server.node.journal.applied == 1)
}

test "a change is confirmed only when it's committed, and again if it's sent again" {
  var servers = servers_of(1)
  _ = run_between(edit servers, 0, 400)
  leader = leader_of(servers)
  request = Request.submit(Change { id: 7, home: "elm", listing: none })
  expect servers[(leader + 1) % 3].serve(request) is none
  expect servers[leader].serve(request) is none
  receipt = Receipt { position: 2, missing_home: "elm" }
  expect run_between(edit servers, 400, 500) == [:done(7, receipt)]
  expect servers[leader].serve(request) == :done(7, receipt)
}

test "the leader reports on a search only as a last resort" {
  var servers = servers_of(1)
  _ = run_between(edit servers, 0, 400)
  leader = leader_of(servers)
  expect servers[leader].serve(:search(1, Query {}, false)) == :leading(1)
  expect servers[leader].serve(:search(1, Query {}, true)) is some(:report(1, _))
  expect servers[(leader + 1) % 3].serve(:search(1, Query {}, false)) is some(:report(1, _))
}

test "the leader answers a watch only as a last resort" {
  var servers = servers_of(1)
  _ = run_between(edit servers, 0, 400)
  leader = leader_of(servers)
  question = Question { id: 1, query: Query {}, since: 0, asked_at: 7ms }
  expect servers[leader].serve(:watch(question, false)) == :leading(1)
  expect servers[leader].serve(:watch(question, true)) is some(:news(1, _, _))
  expect servers[(leader + 1) % 3].serve(:watch(question, false)) is some(:news(1, _, _))
}

// How many milliseconds the server waits before it polls, if it hears nothing.
fn Server.silence_from(edit self, start_ms: Int) -> Int {
  var ms = 0
  while @tick(Duration.from_ms(start_ms + ms)).is_empty() { ms += 1 }
  ms
}

test "a follower polls after 150ms to 300ms, also if it has just stopped leading" (seed: Int) {
  var servers = servers_of(seed)
  expect servers[0].silence_from(0) is 150..=300

  servers = servers_of(seed)
  _ = run_between(edit servers, 0, 1001)
  edit leader = servers[leader_of(servers)]
  if each(true, false) {
    leader.restart(1s)
  } else {
    _ = leader.receive(Message { from: 0, to: leader.node.id, term: 9, body: :vote }, 1s)
  }

  expect not leader.node.is_leader()
  expect leader.silence_from(1000) is 150..=300
}

fn Server.first_poll(edit self, start_ms: Int) -> Message {
  var twin = copy self
  ms = twin.silence_from(start_ms)
  [:peer(poll), ..] = @tick(Duration.from_ms(start_ms + ms)) else panic("it has peers to poll")
  poll
}

fn support_for(poll: Message) -> Message {
  :poll(_, asked_at, _) = poll.body else panic("it's a poll")
  Message { from: poll.to, to: poll.from, term: poll.term, body: :support(asked_at) }
}

test "a server stands only when a majority supports its latest poll, in its present term" {
  var server = Server(0, 5, random.new(1))
  earlier = support_for(server.first_poll(0))
  latest = support_for(server.first_poll(300))
  for support in [latest, latest, Message { ..earlier, from: 2 }] {
    _ = server.receive(support, 300ms)
  }

  expect server.tick(300ms) == []

  has_moved_on = each(false, true)
  if has_moved_on {
    _ = server.receive(Message { from: 3, to: 0, term: 5, body: :vote }, 300ms)
  }

  _ = server.receive(Message { ..latest, from: 2 }, 300ms)
  expect server.tick(300ms).size == if has_moved_on { 0 } else { 4 }
}

test "support that arrives after a server has heard its leader again doesn't count" {
  var server = Server(0, 3, random.new(1))
  heartbeat = Message {
    from: 2,
    to: 0,
    term: 1,
    body: :append(Stamp { position: 0, term: 0 }, [], 0),
  }

  _ = server.receive(heartbeat, 0ms)
  support = support_for(server.first_poll(0))
  for message in [heartbeat, support] { _ = server.receive(message, 300ms) }
  expect server.tick(300ms) == []
}

test "a server helps no rival for 120ms after it hears its leader or restarts, unless forced" {
  last = Stamp { position: 0, term: 0 }
  var server = Server(0, 3, random.new(1))
  _ = server.receive(Message { from: 1, to: 0, term: 1, body: :append(last, [], 0) }, 1s)
  since = each(1s, 2s)
  if since == 2s { server.restart(since) }

  bid = Message {
    from: 2,
    to: 0,
    term: 2,
    body: each(:poll(last, 0s, false), :vote_request(last, :polled)),
  }

  expect server.receive(bid, since + 119ms) is none and server.node.term == 1
  if each(true, false) {
    expect server.receive(bid, since + 120ms) is not none
  } else {
    expect server.receive(Message { ..bid, body: :vote_request(last, :forced) }, since)?.body
      == :vote
  }
}

test "a candidate asks again every 30ms for the votes that it lacks, until it times out" {
  var server = Server(0, 5, random.new(1)), asked = List<(Int, Int)>()
  _ = server.campaign(0ms)
  _ = server.receive(Message { from: 2, to: 0, term: 1, body: :vote }, 5ms)
  for ms in 1..1000 {
    for packet in server.tick(Duration.from_ms(ms)) {
      if packet is :peer(Message { to, body: :vote_request(_, _), .. }) { asked.push((ms, to)) }
    }
  }

  expect asked[..6] == [(30, 1), (30, 3), (30, 4), (60, 1), (60, 3), (60, 4)]
  expect asked.all(((ms, _)) => ms < 300)
}

test "supporting a poll doesn't put off a server's own" (seed: Int) {
  var server = Server(0, 3, random.new(seed)), twin = copy server
  poll = Message {
    from: 1,
    to: 0,
    term: 0,
    body: :poll(Stamp { position: 0, term: 0 }, 140ms, false),
  }

  expect server.receive(poll, 140ms)?.body == :support(140ms)
  expect server.silence_from(140) == twin.silence_from(140)
}

test "a leader that hears a bid from a later term leads the one after it" (seed: Int) {
  var servers = servers_of(seed)
  _ = run_between(edit servers, 0, 400)
  leader = leader_of(servers)
  last = servers[leader].node.journal.last_stamp()
  body: Body = each(:poll(last, 0s, false), :vote_request(last, :polled))
  bid = Message { from: (leader + 1) % 3, to: leader, term: 7, body }
  expect servers[leader].receive(bid, 400ms) is none
  _ = run_between(edit servers, 400, 403)
  expect servers[leader].node.is_leader() and servers.all(server => server.node.term == 8)
}

// A leader of three that has just heard of term 7, at 400ms, from a node whose log ends so.
fn outranked(last: Stamp) -> Server {
  var servers = servers_of(1)
  _ = run_between(edit servers, 0, 400)
  var leader = copy servers[leader_of(servers)]
  from = (leader.node.id + 1) % 3
  _ = leader.receive(Message { from, to: leader.node.id, term: 7, body: :ahead(last) }, 400ms)
  leader
}

test "an incumbent polls every 30ms and helps no rival, unless it has seen a later log" {
  is_replaced = each(false, true)
  last = Stamp { position: 1, term: if is_replaced { 2 } else { 1 } }
  var server = outranked(last), polled_at = List<Int>()
  for ms in 400..1000 {
    if server.tick(Duration.from_ms(ms)) is [:peer(Message { body: :poll(_, _, true), .. }), ..] {
      polled_at.push(ms)
    }
  }

  expect polled_at == if is_replaced { [] } else { List.filled_by(20, round => 400 + 30 * round) }
  id = server.node.id
  bid = Message { from: (id + 2) % 3, to: id, term: 8, body: :vote_request(last, :polled) }
  expect (server.receive(bid, 1s) is not none) == is_replaced
}

test "a server in a later term tells a leader so, unless it has a leader or a candidate" {
  last = Stamp { position: 0, term: 0 }
  var server = Server(0, 3, random.new(1))
  for _ in 0..2 { _ = server.campaign(0ms) }
  stale = Message {
    from: 1,
    to: 0,
    term: 1,
    body: each(:append(last, [], 0), :poll(last, 0s, true)),
  }

  expect server.receive(stale, 119ms) is none
  expect server.receive(stale, 120ms) == Message { from: 0, to: 1, term: 2, body: :ahead(last) }
}

test "a candidate that took no poll gets a lost vote again, but no new one" {
  var candidate = Server(0, 3, random.new(1)), voter = Server(1, 3, random.new(2))
  [:peer(forced), ..] = candidate.campaign(0ms) else panic("it has peers to ask")
  [:peer(reminder), ..] = candidate.tick(30ms) else panic("it asks again")
  expect voter.receive(reminder, 35ms) is none
  expect voter.receive(forced, 40ms)?.body == :vote and voter.receive(reminder, 45ms)?.body == :vote
}

// An entry is sent when it's new, and again if it was lost or overtaken. A rejection that crosses
// that second copy brings a third.
test "a leader sends a follower no entry more than three times, however slow it is" (
  seed: Int,
  lag_ms: u8,
  outage_ms: u8,
) {
  var servers = servers_of(seed), network = Network(3, random.new(seed))
  _ = run_between(edit servers, 0, 400)
  leader = leader_of(servers)
  follower = (leader + 1) % 3
  network.slow(follower, Duration.from_ms(lag_ms))
  network.inject(each(:jitter(0ms), :delay_commits(1s), :delay_notices(1s)))

  // Only the leader ticks, so that the slow follower doesn't stand for election.
  var times_sent = Map<RequestId, Int>()
  for ms in 1..3000 {
    now = 400ms + Duration.from_ms(ms)
    if ms <= 500 {
      _ = servers[leader].serve(:submit(Change { id: ms, home: "elm", listing: none }))
    }

    for packet in network.arrivals(now) {
      :peer(message) = packet else continue
      if servers[message.to].receive(message, now) is some(reply) {
        network.send(:peer(reply), now)
      }
    }

    for packet in servers[leader].tick(now) {
      if packet is :peer(Message { to, body, .. }) and to == follower {
        if body is :append(_, entries, _) {
          for entry in entries { times_sent.increment(entry.change?.id else 0) }
        }

        if ms <= outage_ms { continue }
      }

      network.send(packet, now)
    }
  }

  expect times_sent.values().max() is some(1..=3)
  expect servers[follower].node.journal.entries == servers[leader].node.journal.entries
}
