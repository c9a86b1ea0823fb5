// A running node: what it sends on each tick, and how it answers clients. Its elections are in
// server/elections.stet.
import random
import ./cluster { NodeId, is_majority }
import ./journal { Change, Position, Receipt, RequestId, Stamp, Term, is_receipt_in, term_in }
import ./listing { Query }
import ./news { News, is_news_in, news_in }
import ./node { Appeal, Message, Node, is_behind }
import ./report { Report, is_report_on, report_on }

part server/elections

const heartbeat_interval = 30ms

pub type Request =
  | submit(Change)
  | search(id: RequestId, query: Query, is_last_resort: Bool)
  | watch(question: Question, is_last_resort: Bool)

// A watch asks what has changed after its position.
pub data Question { id: RequestId, query: Query, since: Position, asked_at: Duration }

pub type Reply =
  | done(id: RequestId, receipt: Receipt)
  | superseded(id: RequestId, by: RequestId)
  | report(id: RequestId, report: Report)
  | news(id: RequestId, asked_at: Duration, news: News)
  | leading(id: RequestId)  // the leader declines a search or a watch

pub type Packet =
  | peer(Message)
  | request(to: NodeId, request: Request)
  | reply(from: NodeId, reply: Reply)

pub type Server {
  pub readonly node: Node,
  rng: random.Rng,
  loyalty: Loyalty,
  stance: Stance = :waiting,
  election_at: Duration = 0s,       // when it next polls, unless it backs a node first
  ask_for_votes_at: Duration = 0s,  // when it next asks again, if it's a candidate
  heartbeat_at: Duration = 0s,
  announced: Position = 0,  // the applied position at the last tick
}

pub fn Server.new(id: NodeId, node_count: Size, take rng: random.Rng) -> Server {
  var server = Server { node: Node(id, node_count), rng, loyalty: Loyalty { to: id, until: 0s } }
  server.put_off_election(0s)
  server
}

// It backs no other node at first, which gives a healthy leader the time to reach it.
pub fn Server.restart(edit self, now: Duration) {
  @node.restart()
  @back(@node.id, now)
}

// The node has applied the change with this id, and this is its receipt.
pub spec fn has_applied(node: Node, id: RequestId, receipt: Receipt) -> Bool {
  1 <= receipt.position <= node.journal.applied
    and node.journal.entries[receipt.position - 1].change?.id == id
    and is_receipt_in(receipt, node.journal.entries)
}

// The packet has the end of the leader's log, how far it has committed, or a change's receipt.
pub spec fn is_news_of(packet: Packet, leader: Node) -> Bool {
  log = leader.journal.entries
  match packet {
    :peer(message) => message.from == leader.id
      and message.term == leader.term
      and match message.body {
        :append(previous, entries, _) => previous.position <= log.size
          and previous.term == term_in(log, previous.position)
          and entries == log[previous.position..]
        :committed(stamp) =>
          stamp.position == leader.journal.applied and stamp.term == term_in(log, stamp.position)
        else => false
      }
    :reply(from, :done(id, receipt)) => from == leader.id and has_applied(leader, id, receipt)
    else => false
  }
}

// All that has changed is how much of its log the leader has sent to each node.
pub spec fn has_only_sent(before: Node, after: Node) -> Bool {
  (:leader(was), :leader(now)) = (before.role, after.role) else return false
  after.id == before.id
    and after.node_count == before.node_count
    and after.term == before.term
    and after.voted_for == before.voted_for
    and identical(after.journal, before.journal)
    and identical(now.positions, was.positions)
    and identical(now.by_home, was.by_home)
    and now.stored == was.stored
    and now.attempts == was.attempts
    and now.sent.size == was.sent.size
    and every peer, sent in now.sent {
      sent == was.sent[peer] or sent == after.journal.entries.size
    }
}

// A leader sends only on a tick, so changes that arrive together travel together.
pub fn Server.tick(edit self, now: Duration) -> List<Packet> {
  claim if (old @node).is_leader() {
    has_only_sent(old @node, @node) and every packet in result { is_news_of(packet, old @node) }
  }

  // No timeout ends a term, unless a majority has supported a poll in that term.
  claim @node.term == old @node.term
    or ((old @stance).poll() is some(poll)
      and poll.term == old @node.term
      and 2 * poll.supporters.size > @node.node_count)

  // No timeout makes an incumbent give up.
  claim if (old self).holds_lead() { @holds_lead() }

  // Nor does one force a vote.
  claim every packet in result {
    if packet is :peer(message) { message.body is not :vote_request(_, :forced) }
  }

  newly_applied_from = replace(edit @announced, @node.journal.applied)
  if not @node.is_leader() { return @seek_election(now) }

  @back(@node.id, now)
  is_heartbeat = now >= @heartbeat_at
  if is_heartbeat { @heartbeat_at = now + heartbeat_interval }
  var packets = List<Packet>()
  for peer in @node.peers() {
    invariant has_only_sent(old @node, @node)
    invariant every packet in packets { is_news_of(packet, old @node) }

    if is_heartbeat or @node.has_unsent(peer) { packets.push(:peer(@node.send_entries(peer))) }
    if is_heartbeat or newly_applied_from < @announced {
      packets.push(:peer(@node.commit_notice(peer)))
    }
  }

  for index in newly_applied_from..@announced {
    change = @node.journal.entries[index].change else continue
    packets.push(:reply(@node.id, :done(change.id, @node.journal.receipt_at(index + 1))))
  }

  packets
}

pub fn Server.serve(edit self, request: Request) -> Reply? {
  // A leader does no work for a search, unless the client found no majority without it.
  claim if request is :search(id, _, false) and @node.is_leader() { result == :leading(id) }

  // Any other search gets a report on its own query, under its own id. Nothing else gets one.
  claim if request is :search(id, query, is_last_resort)
      and (is_last_resort or not @node.is_leader()) {
    result is some(:report(answered, report))
      and answered == id
      and is_report_on(report, @node.journal, query)
  } else {
    result is not some(:report(_, _))
  }

  // Both rules hold for a watch too.
  claim if request is :watch(question, false) and @node.is_leader() {
    result == :leading(question.id)
  }

  claim if request is :watch(question, is_last_resort)
      and (is_last_resort or not @node.is_leader()) {
    result is some(:news(answered, asked_at, news))
      and answered == question.id
      and asked_at == question.asked_at
      and news.since == question.since
      and is_news_in(news, @node.journal, question.query)
  } else {
    result is not some(:news(_, _, _))
  }

  match request {
    :submit(change) => {
      if not @node.is_leader() { return none }
      position = @node.propose(change)

      // Until it's committed, even a change that would supersede this one may be discarded.
      if position > @node.journal.applied { return none }
      winner = @node.journal.id_at(position)
      if winner != change.id { return :superseded(change.id, winner) }
      :done(change.id, @node.journal.receipt_at(position))
    }
    :search(id, query, is_last_resort) => {
      if @node.is_leader() and not is_last_resort { return :leading(id) }
      :report(id, report_on(@node.journal, query))
    }
    :watch(question, is_last_resort) => {
      if @node.is_leader() and not is_last_resort { return :leading(question.id) }
      :news(question.id, question.asked_at, news_in(@node.journal, question.query, question.since))
    }
  }
}
