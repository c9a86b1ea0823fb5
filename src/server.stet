// A running node: when it campaigns and sends heartbeats, and how it answers clients.
import random
import ./cluster { NodeId, is_majority }
import ./journal { Change, Position, Receipt, RequestId, Term, is_receipt_in, term_in }
import ./listing { Query }
import ./news { News, is_news_in, news_in }
import ./node { Appeal, Message, Node, is_behind }
import ./report { Report, is_report_on, report_on }

const heartbeat_interval = 30ms
const shortest_election_timeout = 150ms  // The longest is twice this.

// It runs out before any node's timeout, even for one that missed a lost leader's last heartbeat.
const loyalty_span = shortest_election_timeout - heartbeat_interval

pub type Request =
  | submit(Change)
  | search(id: RequestId, query: Query, is_last_resort: Bool)
  | watch(question: Question, is_last_resort: Bool)

// A watch asks what has changed after its position.
pub data Question { id: RequestId, query: Query, since: Position, asked_at: Duration }

pub type Reply =
  | done(id: RequestId, receipt: Receipt)
  | superseded(id: RequestId, by: RequestId)
  | report(id: RequestId, report: Report)
  | news(id: RequestId, asked_at: Duration, news: News)
  | leading(id: RequestId)  // the leader declines a search or a watch

pub type Packet =
  | peer(Message)
  | request(to: NodeId, request: Request)
  | reply(from: NodeId, reply: Reply)

// Until then, the server helps no other node to get elected.
data Loyalty { to: NodeId, until: Duration }

// A server stands only once a majority has supported its latest poll.
data Poll { term: Term, asked_at: Duration, supporters: Set<NodeId> }

pub type Server {
  pub readonly node: Node,
  rng: random.Rng,
  loyalty: Loyalty,
  poll: Poll? = none,
  is_incumbent: Bool = false,  // it has stopped leading only to get past another node's term
  was_forced: Bool = false,    // it took no poll before it last stood
  election_at: Duration = 0s,
  ask_again_at: Duration = 0s,
  heartbeat_at: Duration = 0s,
  announced: Position = 0,  // the applied position at the last tick
}

pub fn Server.new(id: NodeId, node_count: Size, take rng: random.Rng) -> Server {
  var server = Server { node: Node(id, node_count), rng, loyalty: Loyalty { to: id, until: 0s } }
  server.put_off_election(0s)
  server
}

// It backs no other node at first, which gives a healthy leader the time to reach it.
pub fn Server.restart(edit self, now: Duration) {
  @node.restart()
  @back(@node.id, now)
}

// Stands at once, with no poll. Even a healthy leader gives way.
pub fn Server.campaign(edit self, now: Duration) -> List<Packet> { @stand(now, :forced) }

// The node has applied the change with this id, and this is its receipt.
pub spec fn has_applied(node: Node, id: RequestId, receipt: Receipt) -> Bool {
  1 <= receipt.position <= node.journal.applied
    and node.journal.entries[receipt.position - 1].change?.id == id
    and is_receipt_in(receipt, node.journal.entries)
}

// The packet has the end of the leader's log, how far it has committed, or a change's receipt.
pub spec fn is_news_of(packet: Packet, leader: Node) -> Bool {
  log = leader.journal.entries
  match packet {
    :peer(message) => message.from == leader.id
      and message.term == leader.term
      and match message.body {
        :append(previous, entries, _) => previous.position <= log.size
          and previous.term == term_in(log, previous.position)
          and entries == log[previous.position..]
        :committed(stamp) =>
          stamp.position == leader.journal.applied and stamp.term == term_in(log, stamp.position)
        else => false
      }
    :reply(from, :done(id, receipt)) => from == leader.id and has_applied(leader, id, receipt)
    else => false
  }
}

// All that has changed is how much of its log the leader has sent to each node.
pub spec fn has_only_sent(before: Node, after: Node) -> Bool {
  (:leader(was), :leader(now)) = (before.role, after.role) else return false
  after.id == before.id
    and after.node_count == before.node_count
    and after.term == before.term
    and after.voted_for == before.voted_for
    and identical(after.journal, before.journal)
    and identical(now.positions, was.positions)
    and identical(now.by_home, was.by_home)
    and now.stored == was.stored
    and now.attempts == was.attempts
    and now.sent.size == was.sent.size
    and every peer, sent in now.sent {
      sent == was.sent[peer] or sent == after.journal.entries.size
    }
}

// A leader sends only on a tick, so changes that arrive together travel together.
pub fn Server.tick(edit self, now: Duration) -> List<Packet> {
  claim if (old @node).is_leader() {
    has_only_sent(old @node, @node) and every packet in result { is_news_of(packet, old @node) }
  }

  // No timeout ends a term, unless a majority has supported a poll in that term.
  claim @node.term == old @node.term
    or (old @poll is some(poll)
      and poll.term == old @node.term
      and 2 * poll.supporters.size > @node.node_count)

  // No timeout makes an incumbent give up.
  claim if (old self).holds_lead() { @holds_lead() }

  // Nor does one force a vote.
  claim every packet in result {
    if packet is :peer(message) { message.body is not :vote_request(_, :forced) }
  }

  newly_applied_from = replace(edit @announced, @node.journal.applied)
  if not @node.is_leader() {
    if @has_support() { return @stand(now, :polled) }
    if @is_incumbent { return @ask_to_stay(now) }
    return if now >= @election_at { @start_poll(now) } else { @ask_again(now) }
  }

  @back(@node.id, now)
  is_heartbeat = now >= @heartbeat_at
  if is_heartbeat { @heartbeat_at = now + heartbeat_interval }
  var packets = List<Packet>()
  for peer in @node.peers() {
    invariant has_only_sent(old @node, @node)
    invariant every packet in packets { is_news_of(packet, old @node) }

    if is_heartbeat or @node.has_unsent(peer) { packets.push(:peer(@node.send_entries(peer))) }
    if is_heartbeat or newly_applied_from < @announced {
      packets.push(:peer(@node.commit_notice(peer)))
    }
  }

  for index in newly_applied_from..@announced {
    change = @node.journal.entries[index].change else continue
    packets.push(:reply(@node.id, :done(change.id, @node.journal.receipt_at(index + 1))))
  }

  packets
}

pub fn Server.receive(edit self, message: Message, now: Duration) -> Message? {
  // Each message with its leader's log, even a heartbeat, makes a server loyal for 120ms.
  claim if message.body is :append(_, _, _) and message.term >= old @node.term {
    @loyalty.to == message.from and @loyalty.until == now + 120ms
  }

  // So does an incumbent's poll, in any term, unless the server is taken or has a later log.
  claim if message.body is :poll(last, _, true)
      and not (old self).turns_away(message, now)
      and not is_behind(last, @node.journal.last_stamp()) {
    @loyalty.to == message.from and @loyalty.until == now + 120ms
  }

  // No returning follower's term makes a leader or an incumbent give up. It takes a later log, a
  // forced vote, or a message that only another leader's term can bring.
  claim if (old self).holds_lead() and not @holds_lead() {
    match message.body {
      :poll(last, _, _) | :vote_request(last, :polled | :reminder) | :ahead(last) =>
        is_behind(@node.journal.last_stamp(), last)
      :append(_, _, _) => message.term >= old @node.term
      :vote_request(_, :forced) => true
      else => message.term > old @node.term
    }
  }

  // A reminder wins no vote that the candidate didn't have.
  claim if message.body is :vote_request(_, :reminder) and result is not none {
    message.term == old @node.term and old @node.voted_for == message.from
  }

  // Unless it's forced, a rival gets no help from a loyal server, a leader or an incumbent. It
  // doesn't change their term either, except to move the last two past its own.
  claim if message.body is :poll(_, _, _) | :vote_request(_, :polled | :reminder) {
    if (old self).holds_lead() {
      result is none and (message.term > old @node.term or identical(@node, old @node))
    } else if now < old @loyalty.until and message.from != old @loyalty.to {
      result is none and identical(@node, old @node)
    }
  }

  if @turns_away(message, now) {
    if @holds_lead() { @defend_lead(message, now) }
    return none
  }

  if message.body is :support(asked_at) and edit @poll is some(poll) and poll.asked_at == asked_at {
    poll.supporters.add(message.from)
  }

  reply = try @node.receive(message)

  is_backed = match message.body {
    // An incumbent's poll stands in for its heartbeat, even if its term is too early for support.
    :poll(last, _, is_incumbent) => is_incumbent and not is_behind(last, @node.journal.last_stamp())
    // Apart from polls and refusals, a node replies only to its leader, or with its vote.
    else => reply.body is not :ahead(_)
  }

  if is_backed { @back(message.from, now) }
  reply
}

pub fn Server.holds_lead(self) -> Bool { @node.is_leader() or @is_incumbent }

// The server won't hear the message out, as it has a leader or a candidate already.
pub fn Server.turns_away(self, message: Message, now: Duration) -> Bool {
  is_taken = @holds_lead() or (now < @loyalty.until and message.from != @loyalty.to)
  match message.body {
    :poll(_, _, _) | :vote_request(_, :polled) | :ahead(_) => is_taken
    :append(_, _, _) => is_taken and message.term < @node.term
    // A new vote would let a candidate that took no poll gather a majority, one node at a time.
    :vote_request(_, :reminder) =>
      is_taken or message.term != @node.term or @node.voted_for != message.from
    else => false
  }
}

pub fn Server.serve(edit self, request: Request) -> Reply? {
  // A leader does no work for a search, unless the client found no majority without it.
  claim if request is :search(id, _, false) and @node.is_leader() { result == :leading(id) }

  // Any other search gets a report on its own query, under its own id. Nothing else gets one.
  claim if request is :search(id, query, is_last_resort)
      and (is_last_resort or not @node.is_leader()) {
    result is some(:report(answered, report))
      and answered == id
      and is_report_on(report, @node.journal, query)
  } else {
    result is not some(:report(_, _))
  }

  // Both rules hold for a watch too.
  claim if request is :watch(question, false) and @node.is_leader() {
    result == :leading(question.id)
  }

  claim if request is :watch(question, is_last_resort)
      and (is_last_resort or not @node.is_leader()) {
    result is some(:news(answered, asked_at, news))
      and answered == question.id
      and asked_at == question.asked_at
      and news.since == question.since
      and is_news_in(news, @node.journal, question.query)
  } else {
    result is not some(:news(_, _, _))
  }

  match request {
    :submit(change) => {
      if not @node.is_leader() { return none }
      position = @node.propose(change)

      // Until it's committed, even a change that would supersede this one may be discarded.
      if position > @node.journal.applied { return none }
      winner = @node.journal.id_at(position)
      if winner != change.id { return :superseded(change.id, winner) }
      :done(change.id, @node.journal.receipt_at(position))
    }
    :search(id, query, is_last_resort) => {
      if @node.is_leader() and not is_last_resort { return :leading(id) }
      :report(id, report_on(@node.journal, query))
    }
    :watch(question, is_last_resort) => {
      if @node.is_leader() and not is_last_resort { return :leading(question.id) }
      :news(question.id, question.asked_at, news_in(@node.journal, question.query, question.since))
    }
  }
}

// The sender can never follow an earlier term than its own, so the leader moves past that term. As
// the incumbent, it keeps its followers and helps no rival until it's elected again, or learns that
// it has been replaced, which a later log shows. That has no time limit, since the nodes that it
// needs may keep coming and going.
fn Server.defend_lead(edit self, message: Message, now: Duration) {
  (:poll(last, _, _) | :vote_request(last, _) | :ahead(last)) = message.body else return
  if message.term > @node.term {
    @node.notice_term(message.term)
    @is_incumbent = true
    @ask_again_at = now
  }

  if is_behind(@node.journal.last_stamp(), last) { @is_incumbent = false }
}

// An incumbent polls as often as it sent heartbeats, and keeps the support that it has in its term.
// It does so even as a candidate, since the nodes that it needs may have voted in that term.
fn Server.ask_to_stay(edit self, now: Duration) -> List<Packet> {
  if now < @ask_again_at { return [] }
  polls = if @poll is some(poll) and poll.term == @node.term {
    @send_poll(poll.asked_at)
  } else {
    @start_poll(now)
  }

  @ask_for_votes(now) + polls
}

fn Server.start_poll(edit self, now: Duration) -> List<Packet> {
  @put_off_election(now)
  @poll = Poll { term: @node.term, asked_at: now, supporters: Set.of([@node.id]) }
  @send_poll(now)
}

fn Server.send_poll(self, asked_at: Duration) -> List<Packet> {
  @node.poll(asked_at, @is_incumbent).map(message => Packet.peer(message))
}

fn Server.has_support(self) -> Bool {
  @poll is some(poll)
    and poll.term == @node.term
    and is_majority(poll.supporters.size, @node.node_count)
}

fn Server.stand(edit self, now: Duration, appeal: Appeal) -> List<Packet> {
  was_incumbent = @is_incumbent
  @back(@node.id, now)
  @is_incumbent = was_incumbent
  @was_forced = appeal is :forced
  @heartbeat_at = now
  @ask_again_at = now + heartbeat_interval
  @node.campaign(appeal).map(message => Packet.peer(message))
}

// A candidate keeps asking until its time is up, so that one lost vote doesn't cost it another
// poll.
fn Server.ask_again(edit self, now: Duration) -> List<Packet> {
  if now < @ask_again_at or @poll is not none { return [] }
  @ask_for_votes(now)
}

fn Server.ask_for_votes(edit self, now: Duration) -> List<Packet> {
  @ask_again_at = now + heartbeat_interval
  @node.ask_for_votes(if @was_forced { :reminder } else { :polled })
    .map(message => Packet.peer(message))
}

// Gives a leader or a candidate time, in which this server neither polls nor helps another.
fn Server.back(edit self, id: NodeId, now: Duration) {
  @loyalty = Loyalty { to: id, until: now + loyalty_span }
  @poll = none
  @is_incumbent = false
  @put_off_election(now)
}

// The random part keeps nodes from standing at the same moment, and splitting the vote each time.
fn Server.put_off_election(edit self, now: Duration) {
  extra = Duration.from_ms(@rng.below(shortest_election_timeout.ms()))
  @election_at = now + shortest_election_timeout + extra
}
