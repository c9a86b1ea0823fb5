// The rules by which nodes choose a leader and copy its log, which are Raft's. They have no clock,
// and they're safe whenever they're called. server.stet decides when.
import ./cluster { NodeId, is_majority }
import ./journal { Entry, Journal, Stamp, Term }

pub data Message { from: NodeId, to: NodeId, term: Term, body: Body }

pub type Body = vote_request(last: Stamp) | vote

pub type Role =
  | follower
  | candidate(votes: List<Bool>)  // by node
  | leader

// All but the role is on the node's disk, and is saved before any message is sent.
pub type Node {
  pub readonly id: NodeId,
  pub readonly node_count: Size,
  pub readonly term: Term = 0,
  pub readonly voted_for: NodeId? = none,
  pub readonly journal: Journal,
  pub readonly role: Role = :follower,
}
  claim @id < @node_count

pub fn Node.new(id: NodeId, node_count: Size) -> Node {
  require id < node_count

  Node { id, node_count, journal: Journal() }
}

pub fn Node.is_leader(self) -> Bool { @role is :leader }

pub fn Node.peers(self) -> List<NodeId> {
  List.filled_by(@node_count, peer => NodeId(peer)).filter(peer => peer != @id)
}

// Comes back after a crash.
pub fn Node.restart(edit self) { @role = :follower }

// Stands for election in a new term.
pub fn Node.campaign(edit self) -> List<Message> {
  @term += 1
  @voted_for = @id
  @role = :candidate(List.filled_by(@node_count, voter => voter == @id))
  @peers().map(peer => @message_to(peer, :vote_request(@journal.last_stamp())))
}

// Returns the reply, if there is one.
pub fn Node.receive(edit self, message: Message) -> Message? {
  if message.term > @term { @follow_term(message.term) }
  if message.term < @term { return none }
  match message.body {
    :vote_request(last) => @consider_candidate(message.from, last)
    :vote => {
      @count_vote(message.from)
      none
    }
  }
}

fn Node.message_to(self, to: NodeId, take body: Body) -> Message {
  Message { from: @id, to, term: @term, body }
}

fn Node.follow_term(edit self, term: Term) {
  @term = term
  @voted_for = none
  @role = :follower
}

// A candidate whose log is behind this one might lack a committed change.
fn Node.consider_candidate(edit self, candidate: NodeId, last: Stamp) -> Message? {
  if @voted_for is some(chosen) and chosen != candidate { return none }
  if is_behind(last, @journal.last_stamp()) { return none }
  @voted_for = candidate
  @message_to(candidate, :vote)
}

pub fn is_behind(a: Stamp, b: Stamp) -> Bool { (a.term, a.position) < (b.term, b.position) }

fn Node.count_vote(edit self, voter: NodeId) {
  if edit @role is :candidate(votes) {
    votes[voter] = true
    if is_majority(votes.count(vote => vote), @node_count) { @take_office() }
  }
}

// The opening entry settles whatever earlier leaders left pending, even if no client writes again.
fn Node.take_office(edit self) {
  @journal.append(Entry { term: @term })
  @role = :leader
}
