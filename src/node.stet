// The rules by which nodes choose a leader and copy its log, which are Raft's. They have no clock,
// and they're safe whenever they're called. server.stet decides when.
import ./cluster { NodeId, is_majority }
import ./journal { Change, Entry, Journal, Position, RequestId, Stamp, Term }
import ./listing { Home }

pub data Message { from: NodeId, to: NodeId, term: Term, body: Body }

// How often the leader has gone back in its log for a follower. It's only compared, so it may wrap.
pub type Attempt = u64

// On what grounds a candidate asks for a vote.
pub type Appeal =
  | polled    // a majority supported its poll
  | forced    // it was told to stand, and took no poll
  | reminder  // it was forced, and asks again in case a vote was lost

pub type Body =
  | poll(last: Stamp, asked_at: Duration, is_incumbent: Bool)  // asks who would vote for the sender
  | support(asked_at: Duration)  // the sender would, but it promises nothing
  | vote_request(last: Stamp, appeal: Appeal)
  | vote
  | append(previous: Stamp, entries: List<Entry>, attempt: Attempt)  // a heartbeat has no entries
  | stored(position: Position)  // the follower's log is the leader's, up to this position
  | mismatch(shared: Position, attempt: Attempt)  // it lacks `previous`, so resend from here
  | committed(stamp: Stamp)  // a commit notice
  | ahead(last: Stamp)  // tells a leader or an incumbent that the sender has a later term or log

pub spec fn Message.entries(self) -> [Entry] {
  if @body is :append(_, entries, _) { entries } else { [] }
}

pub type Role =
  | follower
  | candidate(votes: List<Bool>, appeal: Appeal)  // the votes are by node
  | leader(Leadership)

pub data Leadership {
  stored: List<Position>,               // by node, how much of the log it's known to have
  sent: List<Position>,                 // by node, how much it has been sent
  attempts: List<Attempt>,              // by node
  positions: Map<RequestId, Position>,  // where each change is in the log
  by_home: Map<Home, List<Position>>,   // where each home's changes are, in order
}

// All but the role is on the node's disk, and is saved before any message is sent.
pub type Node {
  pub readonly id: NodeId,
  pub readonly node_count: Size,
  pub readonly term: Term = 0,
  pub readonly voted_for: NodeId? = none,
  pub readonly journal: Journal,
  pub readonly role: Role = :follower,
}
  claim @id < @node_count

pub fn Node.new(id: NodeId, node_count: Size) -> Node {
  require id < node_count

  Node { id, node_count, journal: Journal() }
}

pub fn Node.is_leader(self) -> Bool { @role is :leader(_) }

pub fn Node.peers(self) -> List<NodeId> {
  List.filled_by(@node_count, peer => NodeId(peer)).filter(peer => peer != @id)
}

// Comes back after a crash.
pub fn Node.restart(edit self) { @role = :follower }

// A poll is in the node's present term, so a node that polls in vain leaves no leader behind.
pub fn Node.poll(self, asked_at: Duration, is_incumbent: Bool) -> List<Message> {
  @peers().map(peer => @message_to(peer, :poll(@journal.last_stamp(), asked_at, is_incumbent)))
}

// Stands for election in a new term.
pub fn Node.campaign(edit self, appeal: Appeal) -> List<Message> {
  @term += 1
  @voted_for = @id
  @role = :candidate(List.filled_by(@node_count, voter => voter == @id), appeal)
  @ask_for_votes(appeal)
}

// Only a candidate's first request can force a vote.
pub fn Node.ask_again(self) -> List<Message> {
  @ask_for_votes(if @role is :candidate(_, :forced) { :reminder } else { :polled })
}

// A candidate asks each node whose vote it lacks.
fn Node.ask_for_votes(self, appeal: Appeal) -> List<Message> {
  :candidate(votes, _) = @role else return []
  request = Body.vote_request(@journal.last_stamp(), appeal)
  @peers().filter(peer => not votes[peer]).map(peer => @message_to(peer, request))
}

// Adds the change to the leader's log, unless it's there already, and returns its position. But a
// change may not follow a higher-numbered one to its home. Then it's left out, and the result is
// the position of the first of those, which is the soonest to be committed.
pub fn Node.propose(edit self, change: Change) -> Position {
  if edit @role is :leader(leadership) {
    if leadership.positions.get(change.id) is some(position) { return position }
    edit of_home = leadership.by_home.get_or_insert(change.home, [])
    lower_count = of_home.partition_point(position => @journal.id_at(position) < change.id)
    if of_home.get(lower_count) is some(higher) { return higher }

    @journal.append(Entry { term: @term, change })
    of_home.push(@journal.entries.size)
    leadership.positions[change.id] = @journal.entries.size
    leadership.stored[@id] = @journal.entries.size
    return @journal.entries.size
  }

  panic("only a leader takes changes")
}

pub fn Node.has_unsent(self, peer: NodeId) -> Bool {
  @role is :leader(leadership) and leadership.sent[peer] < @journal.entries.size
}

// The leader supposes that these entries arrive. If they don't, the next message is a mismatch.
pub fn Node.send_entries(edit self, peer: NodeId) -> Message {
  if edit @role is :leader(leadership) {
    after = replace(edit leadership.sent[peer], @journal.entries.size)
    attempt = leadership.attempts[peer]
    return @message_to(peer, :append(@journal.stamp_at(after), @journal.entries[after..], attempt))
  }

  panic("only a leader sends entries")
}

pub fn Node.commit_notice(self, peer: NodeId) -> Message {
  @message_to(peer, :committed(@journal.stamp_at(@journal.applied)))
}

pub fn Node.ahead_notice(self, peer: NodeId) -> Message {
  @message_to(peer, :ahead(@journal.last_stamp()))
}

// A node that hears of a later term joins it, as a follower that hasn't voted.
pub fn Node.notice_term(edit self, term: Term) {
  if term <= @term { return }
  @term = term
  @voted_for = none
  @role = :follower
}

// Returns the reply, if there is one.
pub fn Node.receive(edit self, message: Message) -> Message? {
  // A node gains no change but those that the message carries, and its reply carries none.
  claim every entry in @journal.entries {
    entry.change is none or (old @journal).entries.has(entry) or message.entries().has(entry)
  }

  claim if result is some(reply) { reply.entries().is_empty() }

  @notice_term(message.term)
  if message.term < @term { return none }
  match message.body {
    :poll(last, asked_at, _) => {
      if is_behind(last, @journal.last_stamp()) { return none }
      return @message_to(message.from, :support(asked_at))
    }
    :support(_) | :ahead(_) => {}  // These are for the server.
    :vote_request(last, _) => return @consider_candidate(message.from, last)
    :vote => @count_vote(message.from)
    :append(previous, entries, attempt) => return @store(message.from, previous, entries, attempt)
    :stored(position) => @count_copy(message.from, position)
    :mismatch(shared, attempt) => @resend_from(message.from, shared, attempt)
    :committed(stamp) => if @journal.has(stamp) { @journal.apply_up_to(stamp.position) }
  }

  none
}

fn Node.message_to(self, to: NodeId, take body: Body) -> Message {
  Message { from: @id, to, term: @term, body }
}

// A candidate whose log is behind this one might lack a committed change.
fn Node.consider_candidate(edit self, candidate: NodeId, last: Stamp) -> Message? {
  if @voted_for is some(chosen) and chosen != candidate { return none }
  if is_behind(last, @journal.last_stamp()) { return none }
  @voted_for = candidate
  @message_to(candidate, :vote)
}

pub fn is_behind(a: Stamp, b: Stamp) -> Bool { (a.term, a.position) < (b.term, b.position) }

fn Node.count_vote(edit self, voter: NodeId) {
  if edit @role is :candidate(votes, _) {
    votes[voter] = true
    if is_majority(votes.count(vote => vote), @node_count) { @take_office() }
  }
}

// The opening entry settles whatever earlier leaders left pending, even if no client writes again.
fn Node.take_office(edit self) {
  @journal.append(Entry { term: @term })
  var stored = List.filled(@node_count, Position(0))
  stored[@id] = @journal.entries.size
  sent = List.filled(@node_count, Position(@journal.entries.size - 1))
  attempts = List.filled(@node_count, Attempt(0))
  positions = positions_in(@journal.entries)
  by_home = positions_by_home(@journal.entries)
  @role = :leader(Leadership { stored, sent, attempts, positions, by_home })
}

// Every change in the log is in the index, and each position there holds its change.
pub spec fn is_index_of(positions: Map<RequestId, Position>, log: [Entry]) -> Bool {
  (every entry in log {
    if entry.change is some(change) { positions.has(change.id) }
  })
    and every id, position in positions {
      1 <= position <= log.size and log[position - 1].change?.id == id
    }
}

fn positions_in(entries: [Entry]) -> Map<RequestId, Position> {
  claim is_index_of(result, entries)

  var positions = Map<RequestId, Position>()
  for index, entry in entries {
    if entry.change is some(change) { positions[change.id] = index + 1 }
  }

  positions
}

// Each of a home's positions holds a change to it, and it has no change after the last of them.
pub spec fn is_home_index_of(by_home: Map<Home, List<Position>>, log: [Entry]) -> Bool {
  (every index, entry in log {
    if entry.change is some(change) {
      by_home.get(change.home) is some(of_home) and index < (of_home.last() else 0)
    }
  })
    and every home, of_home in by_home {
      every position in of_home {
        1 <= position <= log.size and log[position - 1].change?.home == home
      }
    }
}

fn positions_by_home(entries: [Entry]) -> Map<Home, List<Position>> {
  claim is_home_index_of(result, entries)

  var by_home = Map<Home, List<Position>>()
  for index, entry in entries {
    invariant is_home_index_of(by_home, entries[..index])

    if entry.change is some(change) { by_home.get_or_insert(change.home, []).push(index + 1) }
  }

  by_home
}

fn Node.store(
  edit self,
  leader: NodeId,
  previous: Stamp,
  entries: [Entry],
  attempt: Attempt,
) -> Message {
  @role = :follower
  if not @journal.has(previous) {
    return @message_to(leader, :mismatch(@shared_with_leader(), attempt))
  }

  @journal.merge(previous.position, entries)
  @message_to(leader, :stored(previous.position + entries.size))
}

// The leader has every applied entry, and the whole of a log that ends in its own term.
fn Node.shared_with_leader(self) -> Position {
  if @journal.last_stamp().term == @term { @journal.entries.size } else { @journal.applied }
}

// Every message behind a lost one is rejected too. Only the first rejection of an attempt counts,
// or each would cost another copy of the log.
fn Node.resend_from(edit self, peer: NodeId, shared: Position, attempt: Attempt) {
  if edit @role is :leader(leadership) and attempt == leadership.attempts[peer] {
    leadership.attempts[peer] = attempt +% 1
    leadership.sent[peer] = max(leadership.stored[peer], shared)
  }
}

fn Node.count_copy(edit self, peer: NodeId, position: Position) {
  if edit @role is :leader(leadership) {
    leadership.stored[peer] = max(leadership.stored[peer], position)
    on_majority = furthest_on_majority(leadership.stored)

    // An earlier term's entry can still be replaced, even when a majority has it. It's committed
    // only along with one from this term.
    if @journal.stamp_at(on_majority).term == @term { @journal.apply_up_to(on_majority) }
  }
}

spec fn no_majority_is_past(stored: [Position], end: Position) -> Bool {
  opaque
  every position in stored {
    position <= end or 2 * stored.count(each => each >= position) <= stored.size
  }
}

fn furthest_on_majority(stored: [Position]) -> Position {
  claim result == 0
    or (stored.has(result) and 2 * stored.count(each => each >= result) > stored.size)

  // A commit is never held back.
  claim no_majority_is_past(stored, result)

  var furthest: Position = 0
  for position in stored {
    if position > furthest and is_majority(stored.count(each => each >= position), stored.size) {
      furthest = position
    }
  }

  furthest
}
