// Each thing that a node can add to the past, and why that keeps the past sound.
import /src/cluster { NodeId }
import /src/journal { Entry, Position, Term, agree_up_to, can_follow }
import ./past {
  Past, Record, all_respect_lasts, choice_lasts, count_follows, log_facts_last, win_lasts,
}

pub spec fn with_record(past: Past, id: NodeId, record: Record) -> Past {
  if id < past.records.size {
    Past { ..past, records: past.records.with_item_at(id, record) }
  } else {
    past
  }
}

pub spec fn with_log(past: Past, id: NodeId, term: Term, log: List<Entry>) -> Past {
  Past { ..past, leaders: past.leaders.with_entry(term, id), logs: past.logs.with_entry(term, log) }
}

pub spec fn with_commit(past: Past, term: Term, position: Position) -> Past {
  if position <= past.commit(term) { return past }
  Past { ..past, commits: past.commits.with_entry(term, position), newest: max(past.newest, term) }
}

// The voter chose the candidate, whose log respects all that the voter had acknowledged.
pub spec fn backs(past: Past, voter: NodeId, candidate: NodeId, term: Term) -> Bool {
  voter < past.records.size
    and candidate < past.records.size
    and past.records[voter].votes.get(term) == candidate
    and term <= past.records[voter].term
    and past.records[candidate].bids.get(term) is some(log)
    and past.covers(log, past.records[voter], term)
}

pub proof fn backing_lasts(past: Past, later: Past, voter: NodeId, candidate: NodeId, term: Term) {
  require past.grows_into(later), backs(past, voter, candidate, term)
  claim backs(later, voter, candidate, term)

  prove past.records[voter].grows_into(later.records[voter])
  prove past.records[candidate].grows_into(later.records[candidate])

  if past.records[candidate].bids.get(term) is some(log) { all_respect_lasts(past, later, log) }
}

proof fn term_stays_sound(past: Past, later: Past, term: Term) {
  require past.grows_into(later), past.is_sound_in(term), past.newest <= later.newest
  require later.leaders.get(term) == past.leaders.get(term), later.log(term) == past.log(term)
  require later.commit(term) == past.commit(term)
    or (term <= later.newest and past.is_chosen(term, later.commit(term)))
  claim later.is_sound_in(term)

  choice_lasts(past, later, term, later.commit(term))
  log_facts_last(past, later, past.log(term), term)
  if past.leaders.get(term) is some(leader) { win_lasts(past, later, leader, term) }
}

// A node moves to a later term, bids, votes or acknowledges.
pub proof fn record_grows(past: Past, id: NodeId, record: Record) {
  require past.is_sound(), id < past.records.size
  require past.records[id].grows_into(record), past.allows(record)

  spec later = with_record(past, id, record)
  claim later.is_sound() and past.steps_to(later, id)

  prove past.grows_into(later)
  prove every term: Term { later.is_sound_in(term) } by { term_stays_sound(past, later, term) }
}

// A leader commits.
pub proof fn commit_grows(past: Past, id: NodeId, term: Term, position: Position) {
  require past.is_sound(), past.is_chosen(term, position)

  spec later = with_commit(past, term, position)
  claim later.is_sound() and past.steps_to(later, id)

  prove every each: Term { later.is_sound_in(each) } by { term_stays_sound(past, later, each) }
}

// A leader adds an entry to its log, which may be the entry that opens its term.
pub proof fn log_grows(
  past: Past,
  id: NodeId,
  term: Term,
  log: List<Entry>,
  entry: Entry,
  longer: List<Entry>,
) {
  require past.is_sound(), id < past.records.size, term <= past.records[id].term
  require past.has_won(id, term), past.leaders.get(term) is none or past.log(term) == log
  require past.is_well_formed(log, term), past.inherits(log, term)
  require longer == log + [entry], entry.term == term
  require can_follow(log, entry)

  spec later = with_log(past, id, term, longer)
  claim later.is_sound() and past.steps_to(later, id)

  log_facts_last(past, later, log, term)
  prove later.is_well_formed(longer, term)
  longer_log_respects(later, log, longer)
  prove later.inherits(longer, term)
  prove every other: Term {
    if other != term { later.is_sound_in(other) }
  } by {
    term_stays_sound(past, later, other)
  }
}

pub proof fn longer_log_respects(past: Past, log: [Entry], longer: [Entry]) {
  require agree_up_to(log, longer, log.size)
  claim every term: Term {
    every position: Position {
      if past.respects(log, term, position) { past.respects(longer, term, position) }
    }
  }
}

// Why a vote is safe: a log that isn't behind the voter's respects whatever the voter's does.
pub proof fn newer_log_respects(
  past: Past,
  mine: [Entry],
  theirs: [Entry],
  now: Term,
  term: Term,
  position: Position,
) {
  require past.is_sound(), past.is_well_formed(mine, now), past.is_well_formed(theirs, now)
  require mine.size == 0
    or (theirs.size > 0
      and (mine[mine.size - 1].term < theirs[theirs.size - 1].term
        or (mine[mine.size - 1].term == theirs[theirs.size - 1].term and mine.size <= theirs.size)))
  require past.respects(mine, term, position)
  claim past.respects(theirs, term, position)

  if mine.size > 0 and 1 <= position <= mine.size and mine[position - 1].term == term {
    spec last = theirs[theirs.size - 1].term
    if term < last { prove past.respects(past.log(last), term, position) }
  }
}

// Why an election is safe: for each earlier position, either one of the voters acknowledged it,
// and so the winner has it, or none did, and so it's doomed.
pub proof fn winner_inherits(past: Past, id: NodeId, term: Term, log: List<Entry>, votes: [Bool]) {
  require votes.size <= 1 << 56  // so that each index is a NodeId
  require id < past.records.size, past.records[id].bids.get(term) == log
  require votes.size == past.records.size, 2 * votes.count(vote => vote) > votes.size
  require every voter in 0..votes.size {
    if votes[voter] { backs(past, voter, id, term) }
  }

  claim past.has_won(id, term) and past.inherits(log, term)

  count_follows(votes, past.records, vote => vote, record => record.votes.get(term) == id)
  prove every earlier: Term {
    every position: Position {
      if earlier < term { past.respects(log, earlier, position) }
    }
  } by {
    if every voter in 0..votes.size {
      if votes[voter] { past.records[voter].ack(earlier) < position }
    } {
      count_follows(
        votes,
        past.records,
        vote => vote,
        record => record.term > earlier and record.ack(earlier) < position,
      )
    }
  }
}
