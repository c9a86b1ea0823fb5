// A referee that sees every node at once, and stops the simulation if a rule is broken. It works
// out each search's answer and each watch's lines again from the committed log, with none of the
// replicas' or the client's rules, so that a mistake in those can't hide itself.
import ./audit/history { History, is_shown }
import ./cluster { NodeId }
import ./journal { Change, Journal, Position, Receipt, RequestId, Stamp, Term }
import ./listing { Home, Query }
import ./news { Alteration }
import ./report { Snapshot }
import ./watch { Notice }

pub table Violation  | message: Str {
  two_leaders        | "two nodes led the same term"
  logs_differ        | "two nodes applied different entries at one position"
  term_fell          | "a committed entry has an earlier term than the one before it"
  not_on_majority    | "a committed entry isn't on a majority of the nodes"
  change_repeated    | "a change was committed twice"
  out_of_order       | "a change was committed after a higher-numbered change to the same home"
  false_receipt      | "a client was told that a change was done, and it wasn't"
  wrong_missing_home | "a receipt is wrong about whether a withdrawn home was on the market"
  falsely_superseded | "a client was told that another change superseded its own, and that one didn't"
  uncommitted_read   | "an answer doesn't match the committed position that it names"
  stale_read         | "an answer misses a change that was committed before the search started"
  wrong_line         | "a watch told something that isn't so"
  missing_line       | "a watch left out a committed change to its results"
  repeated_line      | "a watch told the same thing twice"
  stale_watch        | "a watch that isn't in doubt misses a change that was committed 1s ago"
  early_line         | "a watch told a change between its batches, with no lost home on show"
  late_line          | "a watch kept a change saved up past its batch or its ending"
}

pub data View { journal: read Journal, leads: Term? }

// A watch that has had its first answer, and hasn't ended.
data Watched {
  query: Query,
  position: Position,  // no change up to here is still to be told
  is_in_doubt: Bool = false,
}

// Such a watch that was opened with `every`.
data Batched {
  interval: Duration,
  answered_at: Duration,
  heard: Position,               // a plain watch would have told every change up to here
  checked: Position,             // no change up to here makes it stale, given what it has told
  hurried_at: Duration? = none,  // when it last had a reason to tell lines early
}

pub type Audit {
  history: History = History(),
  leaders: Map<Term, NodeId> = Map(),
  compared: List<Position>,  // by node, how much of its log has been compared with the history
  watches: Map<RequestId, Watched> = Map(),
  batches: Map<RequestId, Batched> = Map(),
  // For each watch that's ending, what was committed before that began.
  owed: Map<RequestId, Position> = Map(),
}

pub fn Audit.new(node_count: Size) -> Audit { Audit { compared: List.filled(node_count, 0) } }

pub fn Audit.committed(self) -> Position { @history.end() }

pub fn Audit.newest(self) -> Stamp {
  Stamp { position: @history.end(), term: @history.entries.last()?.term else 0 }
}

pub fn Audit.is_committed(self, stamp: Stamp) -> Bool {
  @history.entries.get(stamp.position - 1)?.term == stamp.term
}

pub fn Audit.observe(edit self, nodes: [View], now: Duration) {
  for id, node in nodes {
    if node.leads is some(term) and @leaders.get_or_insert(term, id) != id {
      fail Violation.two_leaders
    }

    for index in @compared[id]..node.journal.applied {
      entry = node.journal.entries[index]
      if index == @history.end() { @history.record(entry, now) }
      if entry != @history.entries[index] { fail Violation.logs_differ }
    }

    @compared[id] = node.journal.applied
  }

  newest = @history.entries.last() else return
  holders = nodes.count(node => node.journal.entries.get(@history.end() - 1) == newest)
  if 2 * holders <= nodes.size { fail Violation.not_on_majority }
}

pub fn Audit.check_receipt(self, change: Change, receipt: Receipt) {
  if @history.entries.get(receipt.position - 1)?.change != change { fail Violation.false_receipt }
  before = @history.listing_at(change.home, receipt.position - 1)
  missing_home: Home? = if change.listing is none and before is none { change.home } else { none }
  if receipt.missing_home != missing_home { fail Violation.wrong_missing_home }
}

// If the change is committed after this, it's out of order.
pub fn Audit.check_superseded(self, change: Change, by: RequestId) {
  has_lost = by > change.id and @history.homes.get(by) == change.home
  if not has_lost or @history.homes.has(change.id) { fail Violation.falsely_superseded }
}

pub fn Audit.check_answer(self, query: Query, answer: Snapshot, committed_at_start: Position) {
  position = answer.stamp.position
  if position > @history.end() or answer.homes != @history.results(query, position) {
    fail Violation.uncommitted_read
  }

  // An answer may name an earlier position, if the changes since then make no difference to it.
  if position < committed_at_start and answer.homes != @history.results(query, committed_at_start) {
    fail Violation.stale_read
  }
}

// Call this with a watch's first answer, once that has been checked.
pub fn Audit.open_watch(edit self, id: RequestId, query: Query, position: Position) {
  @watches[id] = Watched { query, position }
}

// Call this next, if the watch saves up its lines.
pub fn Audit.open_batch(edit self, id: RequestId, interval: Duration, now: Duration) {
  position = @watches[id].position
  @batches[id] = Batched { interval, answered_at: now, heard: position, checked: position }
}

// A reply that goes as far as this position has reached the watch.
pub fn Audit.hear_news(edit self, id: RequestId, position: Position) {
  if edit @batches.get(id) is some(batch) { batch.heard = max(batch.heard, position) }
}

pub fn Audit.unwatch(edit self, id: RequestId) { @owed[id] = @history.end() }

pub fn Audit.check_alteration(edit self, id: RequestId, told: Alteration, now: Duration) {
  if @batches.has(id) { @check_batched_alteration(id, told, now) }
  edit watch = @watches.get(id) else fail Violation.wrong_line
  if told != watch.next_due(@history) {
    if told != @history.alteration_at(watch.query, told.position) { fail Violation.wrong_line }

    fail if told.position <= watch.position {
      Violation.repeated_line
    } else {
      Violation.missing_line
    }
  }

  watch.position = told.position
}

pub fn Audit.check_notice(edit self, id: RequestId, notice: Notice) {
  if @batches.has(id) and notice is :ended(_) {
    if @has_saved(id) { fail Violation.late_line }
    @batches.swap_remove(id)
  }

  edit watch = @watches.get(id) else fail Violation.wrong_line
  _ = watch.next_due(@history)
  match notice {
    :in_doubt => if replace(edit watch.is_in_doubt, true) { fail Violation.repeated_line }
    :sure_again => if not replace(edit watch.is_in_doubt, false) { fail Violation.repeated_line }
    :ended(home_count) => {
      ended = @watches.swap_remove(id) else panic("the watch was open")
      owed = @owed.swap_remove(id) else fail Violation.wrong_line
      count = home_count else return
      if ended.position < owed { fail Violation.missing_line }
      if count != @history.results(ended.query, ended.position).size { fail Violation.wrong_line }
    }
  }
}

// Call this each millisecond, once the watches have told all that they're going to.
pub fn Audit.check_watches(edit self, now: Duration) {
  for id, edit watch in @watches {
    if watch.is_in_doubt { continue }
    due = watch.next_due(@history) else continue
    if now - @history.commit_times[due.position - 1] >= 1s and not @batches.has(id) {
      fail Violation.stale_watch
    }
  }

  for id in @batches.keys() { @check_batch(id, now) }
}

fn Audit.check_batched_alteration(edit self, id: RequestId, told: Alteration, now: Duration) {
  if not @is_batch_due(id, now) and @batches[id].hurried_at != now {
    if not @has_saved_shown_loss(id) { fail Violation.early_line }
    @batches[id].hurried_at = now
  }

  @batches[id].checked = told.position
}

// Unless the watch is in doubt, it has heard of each change that's a second old, and has told it if
// it loses a home that's on show.
fn Audit.check_batch(edit self, id: RequestId, now: Duration) {
  if @is_batch_due(id, now) and @has_saved(id) { fail Violation.late_line }
  watch = @watches[id]
  if watch.is_in_doubt { return }
  edit batch = @batches[id]
  while @history.commit_times.get(batch.checked) is some(committed_at)
      and now - committed_at >= 1s {
    batch.checked += 1
    change = @history.alteration_at(watch.query, batch.checked) else continue
    if change.position > batch.heard or watch.still_shows(change, @history) {
      fail Violation.stale_watch
    }
  }
}

// A watch that's ending may save nothing.
fn Audit.is_batch_due(self, id: RequestId, now: Duration) -> Bool {
  batch = @batches[id]
  (now - batch.answered_at).ms() % batch.interval.ms() == 0 or @owed.has(id)
}

fn Audit.has_saved(edit self, id: RequestId) -> Bool {
  @watches[id].next_due(@history) is some(due) and due.position <= @batches[id].heard
}

fn Audit.has_saved_shown_loss(self, id: RequestId) -> Bool {
  watch = @watches[id]
  for position in watch.position + 1..=@batches[id].heard {
    change = @history.alteration_at(watch.query, position) else continue
    if watch.still_shows(change, @history) { return true }
  }

  false
}

// The change loses a home that's among the watch's first answer and the lines that it has told.
fn Watched.still_shows(self, change: Alteration, history: History) -> Bool {
  change.effect is :loses and is_shown(@query, history.listing_at(change.home, @position))
}

// Passes over the entries that there's nothing to tell of, and returns the next line's change.
fn Watched.next_due(edit self, history: History) -> Alteration? {
  while @position < history.end() {
    if history.alteration_at(@query, @position + 1) is some(due) { return due }
    @position += 1
  }

  none
}
