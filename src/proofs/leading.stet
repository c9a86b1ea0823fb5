// Runs a node's rules for campaigning and proposing, and proves that each is a fair step.
import /src/cluster { NodeId }
import /src/journal { Change, Entry, Position, can_follow, is_superseded, keeps_request_order }
import /src/node { Appeal, Message, Node }
import ./deeds { backs, log_grows, longer_log_respects, record_grows, with_log, with_record }
import ./fit { is_fair_step, is_vouched_for, message_fits, node_fits, own_log_facts_last }
import ./past { Past, Record }

pub fn campaign(edit node: Node, edit past: ProofOnly<Past>, appeal: Appeal) -> List<Message> {
  proved require past.is_sound() and node_fits(past, node)
  claim is_fair_step(old past, past, old node, node)
  claim every message in result { message_fits(past, message) }

  spec before = past
  spec record = before.records[node.id]
  requests = node.campaign(appeal)
  spec bid = Record {
    ..record,
    term: node.term,
    bids: record.bids.with_entry(node.term, node.journal.entries),
    votes: record.votes.with_entry(node.term, node.id),
  }

  prove before.allows(record) and before.is_sound_in(node.term)
  proof record_grows(before, node.id, bid)
  past = proof_only(with_record(before, node.id, bid))
  prove backs(past, node.id, node.id, node.term)
  requests
}

pub fn propose(edit node: Node, edit past: ProofOnly<Past>, change: Change) -> Position {
  proved require past.is_sound() and node_fits(past, node) and node.is_leader()
  claim is_fair_step(old past, past, old node, node)
  claim never panics
  claim 1 <= result <= node.journal.entries.size
    and node.journal.entries[result - 1].change is some(winner)
    and (winner.id == change.id or is_superseded(node.journal.entries[..result], change, winner.id))

  spec before = past
  was = copy node
  prove keeps_request_order(was.journal.entries)
  position = node.propose(change)
  if node.journal.entries.size > was.journal.entries.size {
    prove before.is_sound_in(node.term)
    spec entry = Entry { term: node.term, change }
    prove can_follow(was.journal.entries, entry)
    proof leader_writes(before, was, entry, node.journal.entries)
    past = proof_only(with_own_log(before, node.id, node.journal.entries))
  }

  position
}

// A leader's own copy of its log counts as an acknowledgment.
pub spec fn with_own_log(past: Past, id: NodeId, log: List<Entry>) -> Past {
  if id >= past.records.size { return past }
  record = past.records[id]
  acked = Record { ..record, acks: record.acks.with_entry(record.term, log.size) }
  with_record(with_log(past, id, record.term, log), id, acked)
}

pub proof fn leader_writes(past: Past, node: Node, entry: Entry, longer: List<Entry>) {
  spec log = node.journal.entries

  require past.is_sound(), node_fits(past, node), past.has_won(node.id, node.term)
  require past.inherits(log, node.term),
    past.leaders.get(node.term) is none or past.log(node.term) == log
  require longer == log + [entry], entry.term == node.term
  require can_follow(log, entry)

  spec later = with_own_log(past, node.id, longer)
  claim later.is_sound() and past.steps_to(later, node.id)
  claim later.is_well_formed(longer, node.term)
  claim later.covers(longer, later.records[node.id], node.term + 1)
  claim is_vouched_for(later, longer, node.journal.applied, node.term)

  spec record = past.records[node.id]
  spec acked = Record { ..record, acks: record.acks.with_entry(record.term, longer.size) }
  spec written = with_log(past, node.id, node.term, longer)
  log_grows(past, node.id, node.term, log, entry, longer)
  prove written.allows(record)
  record_grows(written, node.id, acked)
  own_log_facts_last(past, later, node, node.term)
  longer_log_respects(later, log, longer)
}
