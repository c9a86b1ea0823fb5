// A referee that sees every node at once, and stops the simulation if a rule is broken. It works
// out each search's answer and each watch's lines again from the committed log, with none of the
// replicas' or the client's rules, so that a mistake in those can't hide itself.
import ./audit/history { History }
import ./audit/watched { Watched }
import ./cluster { NodeId }
import ./journal { Change, Journal, Position, Receipt, RequestId, Stamp, Term }
import ./listing { Home, Query }
import ./news { Alteration }
import ./report { Snapshot }
import ./watch { Notice }

pub table Violation  | message: Str {
  two_leaders        | "two nodes led the same term"
  logs_differ        | "two nodes applied different entries at one position"
  term_fell          | "a committed entry has an earlier term than the one before it"
  not_on_majority    | "a committed entry isn't on a majority of the nodes"
  change_repeated    | "a change was committed twice"
  out_of_order       | "a change was committed after a higher-numbered change to the same home"
  false_receipt      | "a client was told that a change was done, and it wasn't"
  wrong_missing_home | "a receipt is wrong about whether a withdrawn home was on the market"
  falsely_superseded | "a client was told that another change superseded its own, and that one didn't"
  uncommitted_read   | "an answer doesn't match the committed position that it names"
  stale_read         | "an answer misses a change that was committed before the search started"
  wrong_line         | "a watch told something that isn't so"
  missing_line       | "a watch left out a committed change to its results"
  repeated_line      | "a watch told the same thing twice"
  stale_watch        | "a watch that isn't in doubt misses a change that was committed 1s ago"
  early_line         | "a watch told a change between its batches, with no lost home on show"
  late_line          | "a watch kept a change saved up past its batch or its ending"
}

pub data View { journal: read Journal, leads: Term? }

pub type Audit {
  history: History = History(),
  leaders: Map<Term, NodeId> = Map(),
  compared: List<Position>,  // by node, how much of its log has been compared with the history
  watches: Map<RequestId, Watched> = Map(),  // from their first answers until they end
  // What was committed at each `unwatch` whose watch has had no first answer.
  early_unwatches: Map<RequestId, Position> = Map(),
}

pub fn Audit.new(node_count: Size) -> Audit { Audit { compared: List.filled(node_count, 0) } }

pub fn Audit.committed(self) -> Position { @history.end() }

pub fn Audit.newest(self) -> Stamp {
  Stamp { position: @history.end(), term: @history.entries.last()?.term else 0 }
}

pub fn Audit.is_committed(self, stamp: Stamp) -> Bool {
  @history.entries.get(stamp.position - 1)?.term == stamp.term
}

pub fn Audit.observe(edit self, nodes: [View], now: Duration) {
  for id, node in nodes {
    if node.leads is some(term) and @leaders.get_or_insert(term, id) != id {
      fail Violation.two_leaders
    }

    for index in @compared[id]..node.journal.applied {
      entry = node.journal.entries[index]
      if index == @history.end() { @history.record(entry, now) }
      if entry != @history.entries[index] { fail Violation.logs_differ }
    }

    @compared[id] = node.journal.applied
  }

  newest = @history.entries.last() else return
  holders = nodes.count(node => node.journal.entries.get(@history.end() - 1) == newest)
  if 2 * holders <= nodes.size { fail Violation.not_on_majority }
}

pub fn Audit.check_receipt(self, change: Change, receipt: Receipt) {
  if @history.entries.get(receipt.position - 1)?.change != change { fail Violation.false_receipt }
  before = @history.listing_at(change.home, receipt.position - 1)
  missing_home: Home? = if change.listing is none and before is none { change.home } else { none }
  if receipt.missing_home != missing_home { fail Violation.wrong_missing_home }
}

// If the change is committed after this, it's out of order.
pub fn Audit.check_superseded(self, change: Change, by: RequestId) {
  has_lost = by > change.id and @history.homes.get(by) == change.home
  if not has_lost or @history.homes.has(change.id) { fail Violation.falsely_superseded }
}

pub fn Audit.check_answer(self, query: Query, answer: Snapshot, committed_at_start: Position) {
  position = answer.stamp.position
  if position > @history.end() or answer.homes != @history.results(query, position) {
    fail Violation.uncommitted_read
  }

  // An answer may name an earlier position, if the changes since then make no difference to it.
  if position < committed_at_start and answer.homes != @history.results(query, committed_at_start) {
    fail Violation.stale_read
  }
}

// Call this with the position of a watch's first answer, once that has been checked. A plain watch
// has no interval.
pub fn Audit.open_watch(
  edit self,
  id: RequestId,
  query: Query,
  interval: Duration?,
  position: Position,
  now: Duration,
) {
  var watch = Watched(query, interval, position, now)
  if @early_unwatches.swap_remove(id) is some(owed) { watch.unwatch(owed) }
  @watches[id] = watch
}

// A reply that goes as far as this position has reached the watch.
pub fn Audit.hear_news(edit self, id: RequestId, position: Position) {
  if edit @watches.get(id) is some(watch) { watch.hear_news(position) }
}

pub fn Audit.unwatch(edit self, id: RequestId) {
  if edit @watches.get(id) is some(watch) {
    watch.unwatch(@history.end())
  } else {
    @early_unwatches[id] = @history.end()
  }
}

pub fn Audit.check_alteration(edit self, id: RequestId, told: Alteration, now: Duration) {
  edit watch = @watches.get(id) else fail Violation.wrong_line
  watch.check_alteration(told, @history, now)
}

pub fn Audit.check_notice(edit self, id: RequestId, notice: Notice) {
  edit watch = @watches.get(id) else fail Violation.wrong_line
  watch.check_notice(notice, @history)
  if notice is :ended(_) { @watches.swap_remove(id) }
}

// Call this each millisecond, once the watches have told all that they're going to.
pub fn Audit.check_watches(edit self, now: Duration) {
  for _, edit watch in @watches { watch.check_not_late(@history, now) }
}
