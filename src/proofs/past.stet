// All that has ever happened in a cluster, and what's always true of it. Only proofs use this.
//
// The argument is Raft's. A position is *chosen* once a majority acknowledges it in the term that
// wrote it, and *doomed* once a majority has left that term without doing so. It can't be both,
// and each leader has every earlier position that isn't doomed. So it has every chosen one.
import /src/cluster { NodeId }
import /src/journal {
  Entry, Position, Term, agree_up_to, keeps_request_order, repeats_no_change, terms_never_fall,
}

// What one node has done, by term.
pub spec data Record {
  term: Term,
  bids: SpecMap<Term, List<Entry>>,  // the log that it stood for election with
  votes: SpecMap<Term, NodeId>,
  acks: SpecMap<Term, Position>,  // how much of the leader's log it has stored
}

pub spec data Past {
  records: List<Record>,  // by node
  leaders: SpecMap<Term, NodeId>,
  logs: SpecMap<Term, List<Entry>>,  // each leader's log, at its longest
  commits: SpecMap<Term, Position>,  // how far each leader committed
  newest: Term,                      // the latest term that committed anything
}

pub spec fn Record.ack(self, term: Term) -> Position { @acks.get(term) else 0 }

pub spec fn Past.log(self, term: Term) -> [Entry] {
  if @logs.get(term) is some(log) { log } else { [] }
}

pub spec fn Past.commit(self, term: Term) -> Position { @commits.get(term) else 0 }

pub spec fn Past.has_won(self, candidate: NodeId, term: Term) -> Bool {
  2 * @records.count(record => record.votes.get(term) == candidate) > @records.size
}

pub spec fn Past.is_chosen(self, term: Term, position: Position) -> Bool {
  1 <= position <= @log(term).size
    and @log(term)[position - 1].term == term
    and 2 * @records.count(record => record.ack(term) >= position) > @records.size
}

pub spec fn Past.is_doomed(self, term: Term, position: Position) -> Bool {
  2 * @records.count(record => record.term > term and record.ack(term) < position) > @records.size
}

// If this term's leader wrote the position, or may yet, then the log has it, or it's doomed.
pub spec fn Past.respects(self, log: [Entry], term: Term, position: Position) -> Bool {
  opaque
  position == 0
    or (position <= @log(term).size and @log(term)[position - 1].term != term)
    or agree_up_to(log, @log(term), position)
    or @is_doomed(term, position)
}

// The log respects all that the node acknowledged before this term.
pub spec fn Past.covers(self, log: [Entry], record: Record, before: Int) -> Bool {
  opaque
  every term: Term {
    every position: Position {
      if term < before and position <= record.ack(term) { @respects(log, term, position) }
    }
  }
}

// The log respects every position of every earlier term.
pub spec fn Past.inherits(self, log: [Entry], before: Term) -> Bool {
  opaque
  every term: Term {
    every position: Position {
      if term < before { @respects(log, term, position) }
    }
  }
}

// Up to each entry, the log is that of the leader who wrote the entry.
pub spec fn Past.is_well_formed(self, log: [Entry], term: Term) -> Bool {
  opaque
  terms_never_fall(log)
    and repeats_no_change(log)
    and keeps_request_order(log)
    and every i in 0..log.size {
      log[i].term <= term and agree_up_to(log, @log(log[i].term), i + 1)
    }
}

pub spec fn Past.is_sound_in(self, term: Term) -> Bool {
  opaque
  is_led_well = if @leaders.get(term) is some(leader) {
    leader < @records.size
      and term <= @records[leader].term
      and @has_won(leader, term)
      and @log(term).size > 0
      and @is_well_formed(@log(term), term)
      and @inherits(@log(term), term)
  } else {
    @log(term).size == 0
  }

  is_led_well and (@commit(term) == 0 or (term <= @newest and @is_chosen(term, @commit(term))))
}

pub spec fn Past.allows(self, record: Record) -> Bool {
  opaque
  every term: Term {
    record.ack(term) <= @log(term).size
      and (term <= record.term
        or (record.ack(term) == 0
          and record.votes.get(term) is none
          and record.bids.get(term) is none))
  }
}

pub spec fn Past.is_sound(self) -> Bool {
  (every term: Term { @is_sound_in(term) })
    and (every record in @records { @allows(record) })
    and (@newest == 0 or @commit(@newest) > 0)
}

pub spec fn Record.grows_into(self, later: Record) -> Bool {
  opaque
  @term <= later.term and every term: Term {
    (@votes.get(term) is none or later.votes.get(term) == @votes.get(term))
      and (@bids.get(term) is none or later.bids.get(term) == @bids.get(term))
      and @ack(term) <= later.ack(term)
      and (term >= @term or later.ack(term) == @ack(term))
  }
}

// Nothing is ever taken out of the past.
pub spec fn Past.grows_into(self, later: Past) -> Bool {
  later.records.size == @records.size
    and (every id in 0..@records.size { @records[id].grows_into(later.records[id]) })
    and every term: Term {
      (@leaders.get(term) is none or later.leaders.get(term) == @leaders.get(term))
        and agree_up_to(@log(term), later.log(term), @log(term).size)
        and @commit(term) <= later.commit(term)
    }
}

// The past grew, and only by what this node did.
pub spec fn Past.steps_to(self, later: Past, actor: NodeId) -> Bool {
  @grows_into(later)
    and (every id in 0..@records.size { id == actor or identical(later.records[id], @records[id]) })
    and every term: Term {
      later.leaders.get(term) == actor
        or (later.leaders.get(term) == @leaders.get(term) and later.log(term) == @log(term))
    }
}

pub proof fn count_follows<A: Exact, B: Exact>(a: [A], b: [B], f: fn(A) -> Bool, g: fn(B) -> Bool) {
  require a.size == b.size, every i in 0..a.size { not f(a[i]) or g(b[i]) }
  claim a.count(f) <= b.count(g)

  if a.size > 0 { count_follows(a[..a.size - 1], b[..a.size - 1], f, g) }
}

proof fn count_grows<T: Exact>(a: [T], b: [T], f: fn(T) -> Bool) {
  require a.size == b.size, every i in 0..a.size { not f(a[i]) or f(b[i]) }
  claim a.count(f) <= b.count(f)
}

pub proof fn growth_chains(a: Past, b: Past, c: Past) {
  require a.grows_into(b), b.grows_into(c)
  claim a.grows_into(c)
}

pub proof fn steps_chain(a: Past, b: Past, c: Past, actor: NodeId) {
  require a.steps_to(b, actor), b.steps_to(c, actor)
  claim a.steps_to(c, actor)
}

pub proof fn win_lasts(past: Past, later: Past, candidate: NodeId, term: Term) {
  require past.grows_into(later)
  claim if past.has_won(candidate, term) { later.has_won(candidate, term) }

  count_grows(past.records, later.records, record => record.votes.get(term) == candidate)
}

pub proof fn choice_lasts(past: Past, later: Past, term: Term, position: Position) {
  require past.grows_into(later)
  claim if past.is_chosen(term, position) { later.is_chosen(term, position) }

  count_grows(past.records, later.records, record => record.ack(term) >= position)
}

pub proof fn respect_lasts(past: Past, later: Past, log: [Entry], term: Term, position: Position) {
  require past.grows_into(later)
  claim if past.respects(log, term, position) { later.respects(log, term, position) }

  count_grows(
    past.records,
    later.records,
    record => record.term > term and record.ack(term) < position,
  )
}

pub proof fn log_facts_last(past: Past, later: Past, log: [Entry], term: Term) {
  require past.grows_into(later)
  claim if past.is_well_formed(log, term) { later.is_well_formed(log, term) }
  claim if past.inherits(log, term) { later.inherits(log, term) }

  all_respect_lasts(past, later, log)
}

pub proof fn all_respect_lasts(past: Past, later: Past, log: [Entry]) {
  require past.grows_into(later)
  claim every term: Term {
    every position: Position {
      if past.respects(log, term, position) { later.respects(log, term, position) }
    }
  } by {
    respect_lasts(past, later, log, term, position)
  }
}

pub proof fn one_winner(past: Past, a: NodeId, b: NodeId, term: Term) {
  require past.has_won(a, term), past.has_won(b, term)
  claim a == b

  // The two majorities share a node, which has one vote.
  counts_overlap(
    past.records,
    record => record.votes.get(term) == a,
    record => record.votes.get(term) == b,
  )
}

pub proof fn chosen_is_kept(past: Past, log: [Entry], term: Term, position: Position) {
  require past.is_chosen(term, position), past.respects(log, term, position)
  claim agree_up_to(log, past.log(term), position)

  // A chosen position isn't doomed, as some node would have to be in both majorities.
  counts_overlap(
    past.records,
    record => record.ack(term) >= position,
    record => record.term > term and record.ack(term) < position,
  )
}

// A leader has all that was committed in its own term or an earlier one.
pub proof fn leader_is_complete(past: Past, earlier: Term, term: Term) {
  require past.is_sound(), earlier <= term, past.log(term).size > 0
  claim agree_up_to(past.log(term), past.log(earlier), past.commit(earlier))

  if earlier < term and past.commit(earlier) > 0 {
    chosen_is_kept(past, past.log(term), earlier, past.commit(earlier))
  }
}

// The committed log.
pub spec fn Past.history(self) -> [Entry] { @log(@newest).first_items(@commit(@newest)) }

pub proof fn history_has_commit(past: Past, term: Term) {
  require past.is_sound()
  claim agree_up_to(past.history(), past.log(term), past.commit(term))

  if past.commit(term) > 0 { leader_is_complete(past, term, past.newest) }
}

pub proof fn history_grows(past: Past, later: Past) {
  require past.is_sound(), later.is_sound(), past.grows_into(later)
  claim agree_up_to(past.history(), later.history(), past.history().size)

  history_has_commit(later, past.newest)
}

pub proof fn history_is_well_formed(past: Past) {
  require past.is_sound()
  claim terms_never_fall(past.history()) and repeats_no_change(past.history())
}
