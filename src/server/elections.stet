// When a server polls and stands, whose messages it hears out, and whom it backs.
part of server

const shortest_election_timeout = 150ms  // The longest is twice this.

// It runs out before any node's timeout, even for one that missed a lost leader's last heartbeat.
const loyalty_span = shortest_election_timeout - heartbeat_interval

// Until then, the server helps no other node to get elected.
data Loyalty { to: NodeId, until: Duration }

// A server stands only once a majority has supported its latest poll.
data Poll { term: Term, asked_at: Duration, supporters: Set<NodeId> }

// What the server is doing about the next term. Its node's role says what it is in the present one.
type Stance =
  // It's giving time to the node that it last backed. A leader or a candidate backs itself.
  | waiting
  // That time ran out, so it has asked who would vote for it.
  | polling(Poll)
  // It stopped leading only to get past another node's term. It polls in place of its heartbeats,
  // until it gives up or has its first tick as leader again.
  | incumbent(poll: Poll?, poll_at: Duration)

fn Stance.poll(self) -> edit Poll? {
  match edit self {
    :waiting => none
    :polling(poll) => poll
    :incumbent(poll, _) => poll
  }
}

// Stands at once, with no poll. Even a healthy leader gives way.
pub fn Server.campaign(edit self, now: Duration) -> List<Packet> { @stand(now, :forced) }

pub fn Server.receive(edit self, message: Message, now: Duration) -> Message? {
  // Each message with its leader's log, even a heartbeat, makes a server loyal for 120ms.
  claim if message.body is :append(_, _, _) and message.term >= old @node.term {
    @loyalty.to == message.from and @loyalty.until == now + 120ms
  }

  // So does an incumbent's poll, in any term, unless the server is taken or has a later log.
  claim if message.body is :poll(last, _, true)
      and not (old self).holds_lead()
      and (now >= old @loyalty.until or message.from == old @loyalty.to)
      and not is_behind(last, @node.journal.last_stamp()) {
    @loyalty.to == message.from and @loyalty.until == now + 120ms
  }

  // No returning follower's term makes a leader or an incumbent give up. It takes a later log, a
  // forced vote, or a message that only another leader's term can bring.
  claim if (old self).holds_lead() and not @holds_lead() {
    match message.body {
      :poll(last, _, _) | :vote_request(last, :polled | :reminder) | :ahead(last) =>
        is_behind(@node.journal.last_stamp(), last)
      :append(_, _, _) => message.term >= old @node.term
      :vote_request(_, :forced) => true
      else => message.term > old @node.term
    }
  }

  // A reminder wins no vote that the candidate didn't have.
  claim if message.body is :vote_request(_, :reminder) and result is not none {
    message.term == old @node.term and old @node.voted_for == message.from
  }

  // Unless it's forced, a rival gets no help from a loyal server, a leader or an incumbent. It
  // doesn't change their term either, except to move the last two past its own.
  claim if message.body is :poll(_, _, _) | :vote_request(_, :polled | :reminder) {
    if (old self).holds_lead() {
      result is none and (message.term > old @node.term or identical(@node, old @node))
    } else if now < old @loyalty.until and message.from != old @loyalty.to {
      result is none and identical(@node, old @node)
    }
  }

  match @reception_of(message, now) {
    :ignore => none
    :defend_lead(last) => {
      @defend_lead(message.term, last, now)
      none
    }
    :hear_leader(is_backed) => {
      if is_backed { @back(message.from, now) }

      // With no reply from the node, the sender is out of date, and would keep asking unless told.
      @node.receive(message) else @node.ahead_notice(message.from)
    }
    :hear_candidate => {
      vote = try @node.receive(message)
      @back(message.from, now)
      vote
    }
    :hear => {
      if message.body is :support(asked_at) { @count_support(message.from, asked_at) }
      @node.receive(message)
    }
  }
}

// What a server does with a message from another.
pub type Reception =
  // The server turns it away.
  | ignore
  // A leader or an incumbent turns it away, but heeds the sender's term and log.
  | defend_lead(last: Stamp)
  // It's from a leader or an incumbent, which always gets a reply.
  | hear_leader(is_backed: Bool)
  // The server backs the sender if its node votes for it.
  | hear_candidate
  // The node hears it, and the server backs no one for it.
  | hear

// A server that's taken has a leader or a candidate already, and it isn't the sender.
pub fn Server.reception_of(self, message: Message, now: Duration) -> Reception {
  is_taken = @holds_lead() or (now < @loyalty.until and message.from != @loyalty.to)
  match message.body {
    :poll(last, _, _) | :vote_request(last, :polled | :reminder) | :ahead(last)
      if is_taken => if @holds_lead() { :defend_lead(last) } else { :ignore }
    :append(_, _, _) if message.term >= @node.term => :hear_leader(true)
    :append(_, _, _) => if is_taken { :ignore } else { :hear_leader(false) }
    // An incumbent's poll stands in for its heartbeat, even if its term is too early for support.
    :poll(last, _, true) => :hear_leader(not is_behind(last, @node.journal.last_stamp()))
    // A new vote would let a candidate that took no poll gather a majority, one node at a time.
    :vote_request(_, :reminder) if message.term != @node.term or @node.voted_for != message.from =>
      :ignore
    :vote_request(_, _) => :hear_candidate
    :poll(_, _, false) | :support(_) | :ahead(_) | :vote => :hear
    :stored(_) | :mismatch(_, _) | :committed(_) => :hear
  }
}

fn Server.holds_lead(self) -> Bool { @node.is_leader() or @stance is :incumbent(_, _) }

fn Server.count_support(edit self, from: NodeId, asked_at: Duration) {
  if edit @stance.poll() is some(poll) and poll.asked_at == asked_at { poll.supporters.add(from) }
}

// The sender can never follow an earlier term than its own, so the leader moves past that term. As
// the incumbent, it keeps its followers and helps no rival until it's elected again, or learns that
// it has been replaced, which a later log shows. That has no time limit, since the nodes that it
// needs may keep coming and going.
fn Server.defend_lead(edit self, term: Term, last: Stamp, now: Duration) {
  if term > @node.term {
    @node.notice_term(term)
    @stance = :incumbent(none, now)
  }

  if is_behind(@node.journal.last_stamp(), last) {
    @stance = if @stance.poll() is some(poll) { :polling(copy poll) } else { :waiting }
  }
}

// The tick of a server that isn't leading. It's inline, as most ticks are these and send nothing.
inline fn Server.seek_election(edit self, now: Duration) -> List<Packet> {
  if @has_support() { return @stand(now, :polled) }
  match @stance {
    // It polls even as a candidate, since the nodes that it needs may have voted in that term.
    :incumbent(_, poll_at) => {
      requests = @ask_for_votes(now)
      if now < poll_at { requests } else { requests + @poll_as_incumbent(now) }
    }
    :waiting | :polling(_) if now >= @election_at => {
      poll = @new_poll(now)
      @stance = :polling(poll)
      to_peers(@node.poll(now, is_incumbent: false))
    }
    :waiting => @ask_for_votes(now)
    :polling(_) => []
  }
}

fn Server.has_support(self) -> Bool {
  @stance.poll() is some(poll)
    and poll.term == @node.term
    and is_majority(poll.supporters.size, @node.node_count)
}

// An incumbent repeats its poll for as long as its term is the same, and so keeps its support.
fn Server.poll_as_incumbent(edit self, now: Duration) -> List<Packet> {
  poll = if @stance.poll() is some(last) and last.term == @node.term {
    last
  } else {
    @new_poll(now)
  }

  @stance = :incumbent(poll, now + heartbeat_interval)
  to_peers(@node.poll(poll.asked_at, is_incumbent: true))
}

fn Server.new_poll(edit self, now: Duration) -> Poll {
  @put_off_election(now)
  Poll { term: @node.term, asked_at: now, supporters: Set.of([@node.id]) }
}

// An incumbent stays one, since it may lose this term and still be the healthy leader.
fn Server.stand(edit self, now: Duration, appeal: Appeal) -> List<Packet> {
  next_round = now + heartbeat_interval
  @give_time_to(@node.id, now)
  @stance = if @stance is :incumbent(_, _) { :incumbent(none, next_round) } else { :waiting }
  @ask_for_votes_at = next_round
  @heartbeat_at = now
  to_peers(@node.campaign(appeal))
}

// A candidate keeps asking, so that one lost vote doesn't cost it another poll.
fn Server.ask_for_votes(edit self, now: Duration) -> List<Packet> {
  if now < @ask_for_votes_at { return [] }
  @ask_for_votes_at = now + heartbeat_interval
  to_peers(@node.ask_again())
}

// The server drops its own poll, or its place as the incumbent, for a leader or a candidate.
fn Server.back(edit self, id: NodeId, now: Duration) {
  @give_time_to(id, now)
  @stance = :waiting
}

fn Server.give_time_to(edit self, id: NodeId, now: Duration) {
  @loyalty = Loyalty { to: id, until: now + loyalty_span }
  @put_off_election(now)
}

// The random part keeps nodes from standing at the same moment, and splitting the vote each time.
fn Server.put_off_election(edit self, now: Duration) {
  extra = Duration.from_ms(@rng.below(shortest_election_timeout.ms()))
  @election_at = now + shortest_election_timeout + extra
}

fn to_peers(messages: [Message]) -> List<Packet> { messages.map(message => Packet.peer(message)) }
