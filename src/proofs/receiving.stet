// Runs a node's rule for each kind of message, and proves that it's a fair step.
import /src/cluster { NodeId }
import /src/journal { Entry, Position, Stamp, Term, agree_up_to }
import /src/node { Message, Node }
import ./deeds {
  backing_lasts, backs, commit_grows, newer_log_respects, record_grows, winner_inherits,
  with_commit, with_record,
}
import ./fit {
  is_fair_step, is_vouched_for, message_fits, message_still_fits, node_fits, own_log_facts_last,
  vouching_lasts,
}
import ./leading { leader_writes, with_own_log }
import ./past {
  Past, Record, all_respect_lasts, count_follows, leader_is_complete, one_winner, steps_chain,
}

pub spec fn can_receive(past: Past, node: Node, message: Message) -> Bool {
  past.is_sound()
    and node_fits(past, node)
    and message_fits(past, message)
    and message.to == node.id
}

pub spec fn reply_fits(past: Past, reply: Message?) -> Bool {
  if reply is some(message) { message_fits(past, message) } else { true }
}

pub fn receive(edit node: Node, edit past: ProofOnly<Past>, message: Message) -> Message? {
  proved require can_receive(past, node, message)
  claim is_fair_step(old past, past, old node, node) and reply_fits(past, result)

  // In particular, no leader's log conflicts with an entry that the node has applied.
  claim never panics

  spec before = past
  prove if message.body is :append(_, _, _) and message.term >= node.term {
    agree_up_to(node.journal.entries, before.log(message.term), node.journal.applied)
  } by {
    leader_has_applied(before, node, message.term)
  }

  // The proof follows a twin, which takes the change of term as a step of its own.
  var twin = copy node
  twins_reply = receive_in_two_steps(edit twin, edit past, message)
  reply = node.receive(message)
  prove identical(node, twin) and reply == twins_reply
  reply
}

fn receive_in_two_steps(edit node: Node, edit past: ProofOnly<Past>, message: Message) -> Message? {
  proved require can_receive(past, node, message)
  claim is_fair_step(old past, past, old node, node) and reply_fits(past, result)
  claim never panics

  spec before = past
  notice_term(edit node, edit past, message.term)
  proof message_still_fits(before, past, message)
  if message.term < node.term { return node.receive(message) }

  spec between = past
  reply = match message.body {
    :vote_request(last, _) => consider_candidate(edit node, edit past, message, last)
    :vote => count_vote(edit node, edit past, message)
    :append(previous, entries, _) => store(edit node, edit past, message, previous, entries)
    :stored(_) => count_copy(edit node, edit past, message)
    :poll(_, _, _) | :support(_) | :ahead(_) | :mismatch(_, _) => node.receive(message)
    :committed(stamp) => apply(edit node, past, message, stamp)
  }

  proof steps_chain(before, between, past, node.id)
  reply
}

pub fn notice_term(edit node: Node, edit past: ProofOnly<Past>, term: Term) {
  proved require past.is_sound() and node_fits(past, node)
  claim is_fair_step(old past, past, old node, node) and node.term >= term

  spec before = past
  spec was = node
  spec record = Record { ..before.records[node.id], term: max(term, node.term) }
  node.notice_term(term)
  prove before.allows(before.records[node.id])
  proof record_grows(before, node.id, record)
  past = proof_only(with_record(before, node.id, record))
  proof own_log_facts_last(before, past, was, node.term)
}

fn consider_candidate(
  edit node: Node,
  edit past: ProofOnly<Past>,
  message: Message,
  last: Stamp,
) -> Message? {
  proved require can_receive(past, node, message) and message.term == node.term
  proved require message.body is :vote_request(stamp, _) and stamp == last
  claim is_fair_step(old past, past, old node, node) and reply_fits(past, result)

  spec before = past
  spec was = node
  reply = try node.receive(message)
  spec record = before.records[node.id]
  spec voted = Record { ..record, votes: record.votes.with_entry(node.term, message.from) }
  prove before.allows(record)
  proof record_grows(before, node.id, voted)
  past = proof_only(with_record(before, node.id, voted))
  proof own_log_facts_last(before, past, was, node.term)
  spec theirs = before.records[message.from].bids.get(node.term) else []
  prove every term: Term {
    every position: Position {
      if before.respects(node.journal.entries, term, position) {
        before.respects(theirs, term, position)
      }
    }
  } by {
    newer_log_respects(before, node.journal.entries, theirs, node.term, term, position)
  }

  proof all_respect_lasts(before, past, theirs)
  prove backs(past, node.id, message.from, node.term)
  prove every voter in 0..node.node_count {
    if backs(before, voter, node.id, node.term) { backs(past, voter, node.id, node.term) }
  } by {
    backing_lasts(before, past, voter, node.id, node.term)
  }

  reply
}

fn count_vote(edit node: Node, edit past: ProofOnly<Past>, message: Message) -> Message? {
  proved require can_receive(past, node, message)
    and message.term == node.term
    and message.body is :vote
  claim is_fair_step(old past, past, old node, node) and result is none

  spec before = past
  was = copy node
  reply = node.receive(message)
  if was.role is :candidate(votes, _) and node.is_leader() {
    proof winner_inherits(
      before,
      node.id,
      node.term,
      was.journal.entries,
      votes.with_item_at(message.from, true),
    )
    prove before.is_sound_in(node.term)
    prove before.leaders.get(node.term) is none by {
      if before.leaders.get(node.term) is some(leader) {
        one_winner(before, node.id, leader, node.term)
      }
    }

    proof leader_writes(before, was, Entry { term: node.term }, node.journal.entries)
    past = proof_only(with_own_log(before, node.id, node.journal.entries))
  }

  reply
}

fn store(
  edit node: Node,
  edit past: ProofOnly<Past>,
  message: Message,
  previous: Stamp,
  entries: [Entry],
) -> Message? {
  proved require can_receive(past, node, message) and message.term == node.term
  proved require message.body is :append(stamp, sent, _) and stamp == previous and sent == entries
  claim is_fair_step(old past, past, old node, node) and reply_fits(past, result)

  spec before = past
  was = copy node
  spec log = was.journal.entries
  spec theirs = before.log(node.term)
  prove before.is_sound_in(node.term)
  proof leader_has_applied(before, was, node.term)
  proof logs_match(before, log, theirs, node.term)
  reply = node.receive(message)
  if not was.journal.has(previous) { return reply }

  end = previous.position + entries.size
  spec merged = node.journal.entries
  prove agree_up_to(log, theirs, previous.position)
  prove agree_up_to(merged, theirs, end)
  prove merged == log or (merged.size == end and not agree_up_to(log, theirs, end))
  proof follower_stores(before, was, merged, end)
  past = proof_only(with_ack(before, node.id, end))
  reply
}

fn count_copy(edit node: Node, edit past: ProofOnly<Past>, message: Message) -> Message? {
  proved require can_receive(past, node, message)
    and message.term == node.term
    and message.body is :stored(_)
  claim is_fair_step(old past, past, old node, node) and result is none
  claim never panics

  spec before = past
  was = copy node

  // No node is known to have more than the leader's log, so the majority's position is in it.
  prove if node.role is :leader(known) {
    every position in known.stored { position <= node.journal.entries.size }
  }

  reply = node.receive(message)
  applied = node.journal.applied
  if node.role is :leader(leadership) and applied > was.journal.applied {
    proof count_follows(
      leadership.stored,
      before.records,
      each => each >= applied,
      record => record.ack(node.term) >= applied,
    )
    proof commit_grows(before, node.id, node.term, applied)
    past = proof_only(with_commit(before, node.term, applied))
    proof own_log_facts_last(before, past, was, node.term)
  }

  reply
}

fn apply(edit node: Node, past: ProofOnly<Past>, message: Message, stamp: Stamp) -> Message? {
  proved require can_receive(past, node, message) and message.term == node.term
  proved require message.body == :committed(stamp)
  claim is_fair_step(past, past, old node, node) and result is none

  spec log = node.journal.entries
  if node.journal.has(stamp) {
    prove agree_up_to(log, past.log(stamp.term), stamp.position)
    proof vouching_lasts(
      past,
      past,
      past.log(stamp.term),
      log,
      stamp.position,
      node.term,
      node.term,
    )
  }

  node.receive(message)
}

// Two logs with the same stamp are the same up to it.
proof fn logs_match(past: Past, a: [Entry], b: [Entry], term: Term) {
  require past.is_well_formed(a, term), past.is_well_formed(b, term)
  claim every i in 0..min(a.size, b.size) { a[i].term != b[i].term or agree_up_to(a, b, i + 1) }
}

proof fn leader_has_applied(past: Past, node: Node, now: Term) {
  require past.is_sound(), node_fits(past, node), node.term <= now, past.log(now).size > 0
  claim agree_up_to(node.journal.entries, past.log(now), node.journal.applied)

  prove every term: Term {
    if term <= now {
      agree_up_to(past.log(now), past.log(term), past.commit(term))
    }
  } by {
    leader_is_complete(past, term, now)
  }
}

spec fn with_ack(past: Past, id: NodeId, position: Position) -> Past {
  if id >= past.records.size { return past }
  record = past.records[id]
  acks = record.acks.with_entry(record.term, max(record.ack(record.term), position))
  with_record(past, id, Record { ..record, acks })
}

// A follower drops only entries that the leader lacks, and those are doomed.
proof fn follower_stores(past: Past, node: Node, merged: [Entry], end: Position) {
  spec log = node.journal.entries
  spec theirs = past.log(node.term)

  require past.is_sound(), node_fits(past, node), theirs.size > 0, agree_up_to(merged, theirs, end)
  require merged == log or (merged.size == end and not agree_up_to(log, theirs, end))

  spec later = with_ack(past, node.id, end)
  claim later.is_sound() and past.steps_to(later, node.id)
  claim later.is_well_formed(merged, node.term)
  claim later.covers(merged, later.records[node.id], node.term + 1)
  claim is_vouched_for(later, merged, node.journal.applied, node.term)

  spec record = past.records[node.id]
  prove past.allows(record) and past.is_sound_in(node.term)
  record_grows(past, node.id, later.records[node.id])
  leader_has_applied(past, node, node.term)
  vouching_lasts(past, later, log, merged, node.journal.applied, node.term, node.term)
  prove past.is_well_formed(merged, node.term)
  prove every term: Term {
    every position: Position {
      if term <= node.term and position <= record.ack(term) {
        past.respects(merged, term, position)
      }
    }
  } by {
    prove past.respects(log, term, position)
    prove term == node.term or past.respects(theirs, term, position)
  }

  all_respect_lasts(past, later, merged)
}
