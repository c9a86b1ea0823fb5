// What it means for a node or a message to fit the cluster's past, and why another node's step
// can't spoil that.
import /src/cluster { NodeId }
import /src/journal { Entry, Position, Term, agree_up_to, term_in }
import /src/node { Message, Node, is_home_index_of, is_index_of }
import ./deeds { backs }
import ./past { Past, all_respect_lasts, log_facts_last }

// The log is committed up to the position, by a leader of this term or an earlier one.
pub spec fn is_vouched_for(past: Past, log: [Entry], position: Position, now: Term) -> Bool {
  opaque
  position == 0 or any term: Term {
    term <= now and position <= past.commit(term) and agree_up_to(log, past.log(term), position)
  }
}

pub spec fn node_fits(past: Past, node: Node) -> Bool {
  if node.node_count != past.records.size or node.id >= past.records.size { return false }
  record = past.records[node.id]
  log = node.journal.entries
  record.term == node.term
    and record.votes.get(node.term) == node.voted_for
    and past.is_well_formed(log, node.term)
    and past.covers(log, record, node.term + 1)
    and is_vouched_for(past, log, node.journal.applied, node.term)
    and match node.role {
      :follower => true
      :candidate(votes, _) => past.leaders.get(node.term) != node.id
        and record.bids.get(node.term) == log
        and votes.size == node.node_count
        and every voter in 0..node.node_count {
          not votes[voter] or backs(past, voter, node.id, node.term)
        }
      :leader(leadership) => past.leaders.get(node.term) == node.id
        and past.log(node.term) == log
        and is_index_of(leadership.positions, log)
        and is_home_index_of(leadership.by_home, log)
        and leadership.stored.size == node.node_count
        and leadership.sent.size == node.node_count
        and leadership.attempts.size == node.node_count
        and every peer in 0..node.node_count {
          leadership.stored[peer] <= past.records[peer].ack(node.term)
            and leadership.sent[peer] <= log.size
        }
    }
}

pub spec fn message_fits(past: Past, message: Message) -> Bool {
  if message.from >= past.records.size { return false }
  sender = past.records[message.from]
  term = message.term
  match message.body {
    :poll(_, _, _) | :support(_) | :ahead(_) => true
    :vote_request(last, _) => sender.bids.get(term) is some(log)
      and past.is_well_formed(log, term)
      and last.position == log.size
      and last.term == term_in(log, log.size)
    :vote => backs(past, message.from, message.to, term)
    :append(previous, entries, _) => past.log(term).size > 0
      and previous.position + entries.size <= past.log(term).size
      and previous.term == term_in(past.log(term), previous.position)
      and every i in 0..entries.size { entries[i] == past.log(term)[previous.position + i] }
    :stored(position) => position <= sender.ack(term)
    :mismatch(shared, _) => shared <= past.log(term).size
    :committed(stamp) => is_vouched_for(past, past.log(stamp.term), stamp.position, term)
  }
}

pub proof fn vouching_lasts(
  past: Past,
  later: Past,
  log: [Entry],
  other: [Entry],
  position: Position,
  now: Term,
  then: Term,
) {
  require past.grows_into(later), is_vouched_for(past, log, position, now), now <= then
  require position > log.size or agree_up_to(log, other, position)
  claim is_vouched_for(later, other, position, then)
}

pub proof fn node_still_fits(past: Past, later: Past, actor: NodeId, node: Node) {
  require past.steps_to(later, actor), node.id != actor, node_fits(past, node)
  claim node_fits(later, node)

  spec log = node.journal.entries
  all_respect_lasts(past, later, log)
}

pub proof fn message_still_fits(past: Past, later: Past, message: Message) {
  require past.grows_into(later), message_fits(past, message)
  claim message_fits(later, message)

  spec term = message.term
  if past.records[message.from].bids.get(term) is some(log) {
    log_facts_last(past, later, log, term)
  }
}

// A node's step leaves the past sound, and the node fitting it.
pub spec fn is_fair_step(past: Past, later: Past, before: Node, after: Node) -> Bool {
  later.is_sound()
    and past.steps_to(later, before.id)
    and after.id == before.id
    and node_fits(later, after)
}

pub proof fn own_log_facts_last(past: Past, later: Past, node: Node, now: Term) {
  require past.is_sound(), past.grows_into(later), node_fits(past, node), node.term <= now

  spec log = node.journal.entries
  claim later.is_well_formed(log, now) and is_vouched_for(later, log, node.journal.applied, now)
  claim later.covers(log, past.records[node.id], now + 1)

  prove past.allows(past.records[node.id])
  all_respect_lasts(past, later, log)
}
