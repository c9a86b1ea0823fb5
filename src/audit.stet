// A referee that sees every node at once, and stops the simulation if a rule is broken. It works
// out each search's answer and each watch's lines again from the committed log, with none of the
// replicas' or the client's rules, so that a mistake in those can't hide itself.
import ./cluster { NodeId }
import ./journal { Change, Entry, Journal, Position, Receipt, RequestId, Stamp, Term }
import ./listing { Catalog, Home, Listing, Query }
import ./news { Alteration, Effect }
import ./report { Snapshot }
import ./watch { Notice }

pub table Violation  | message: Str {
  two_leaders        | "two nodes led the same term"
  logs_differ        | "two nodes applied different entries at one position"
  term_fell          | "a committed entry has an earlier term than the one before it"
  not_on_majority    | "a committed entry isn't on a majority of the nodes"
  change_repeated    | "a change was committed twice"
  out_of_order       | "a change was committed after a higher-numbered change to the same home"
  false_receipt      | "a client was told that a change was done, and it wasn't"
  wrong_missing_home | "a receipt is wrong about whether a withdrawn home was on the market"
  falsely_superseded | "a client was told that another change superseded its own, and that one didn't"
  uncommitted_read   | "an answer doesn't match the committed position that it names"
  stale_read         | "an answer misses a change that was committed before the search started"
  wrong_line         | "a watch told something that isn't so"
  missing_line       | "a watch left out a committed change to its results"
  repeated_line      | "a watch told the same thing twice"
  stale_watch        | "a watch that isn't in doubt misses a change that was committed 1s ago"
  early_line         | "a watch told a change between its batches, with no lost home on show"
  late_line          | "a watch kept a change saved up past its batch or its ending"
}

pub data View { journal: read Journal, leads: Term? }

data Version { id: RequestId, position: Position, listing: Listing? }

// A watch that has had its first answer, and hasn't ended.
data Watched {
  query: Query,
  position: Position,  // no change up to here is still to be told
  is_in_doubt: Bool = false,
}

// Such a watch that was opened with `every`.
data Batched {
  interval: Duration,
  answered_at: Duration,
  heard: Position,               // a plain watch would have told every change up to here
  checked: Position,             // no change up to here makes it stale, given what it has told
  hurried_at: Duration? = none,  // when it last had a reason to tell lines early
}

pub type Audit {
  history: List<Entry> = [],  // every entry that any node has applied
  versions: Map<Home, List<Version>> = Map(),
  committed_homes: Map<RequestId, Home> = Map(),  // the home of each committed change
  leaders: Map<Term, NodeId> = Map(),
  checked: List<Position>,  // by node, how much of its log has been compared with the history
  commit_times: List<Duration> = [],  // by entry of the history
  watches: Map<RequestId, Watched> = Map(),
  batches: Map<RequestId, Batched> = Map(),
  // For each watch that's ending, what was committed before that began.
  owed: Map<RequestId, Position> = Map(),
}

pub fn Audit.new(node_count: Size) -> Audit { Audit { checked: List.filled(node_count, 0) } }

pub fn Audit.committed(self) -> Position { @history.size }

pub fn Audit.newest(self) -> Stamp {
  Stamp { position: @history.size, term: @history.last()?.term else 0 }
}

pub fn Audit.is_committed(self, stamp: Stamp) -> Bool {
  @history.get(stamp.position - 1)?.term == stamp.term
}

pub fn Audit.observe(edit self, nodes: [View]) {
  for id, node in nodes {
    if node.leads is some(term) and @leaders.get_or_insert(term, id) != id {
      fail Violation.two_leaders
    }

    for index in @checked[id]..node.journal.applied {
      entry = node.journal.entries[index]
      if index == @history.size { @record(entry) }
      if entry != @history[index] { fail Violation.logs_differ }
    }

    @checked[id] = node.journal.applied
  }

  newest = @history.last() else return
  holders = nodes.count(node => node.journal.entries.get(@history.size - 1) == newest)
  if 2 * holders <= nodes.size { fail Violation.not_on_majority }
}

pub fn Audit.check_receipt(self, change: Change, receipt: Receipt) {
  if @history.get(receipt.position - 1)?.change != change { fail Violation.false_receipt }
  before = listing_at(@versions[change.home], receipt.position - 1)
  missing_home: Home? = if change.listing is none and before is none { change.home } else { none }
  if receipt.missing_home != missing_home { fail Violation.wrong_missing_home }
}

// If the change is committed after this, it's out of order.
pub fn Audit.check_superseded(self, change: Change, by: RequestId) {
  has_lost = by > change.id and @committed_homes.get(by) == change.home
  if not has_lost or @committed_homes.has(change.id) { fail Violation.falsely_superseded }
}

pub fn Audit.check_answer(self, query: Query, answer: Snapshot, committed_at_start: Position) {
  position = answer.stamp.position
  if position > @history.size or answer.homes != @results(query, position) {
    fail Violation.uncommitted_read
  }

  // An answer may name an earlier position, if the changes since then make no difference to it.
  if position < committed_at_start and answer.homes != @results(query, committed_at_start) {
    fail Violation.stale_read
  }
}

// Call this with a watch's first answer, once that has been checked.
pub fn Audit.open_watch(edit self, id: RequestId, query: Query, position: Position) {
  @watches[id] = Watched { query, position }
}

// Call this next, if the watch saves up its lines.
pub fn Audit.open_batch(edit self, id: RequestId, interval: Duration, now: Duration) {
  position = @watches[id].position
  @batches[id] = Batched { interval, answered_at: now, heard: position, checked: position }
}

// A reply that goes as far as this position has reached the watch.
pub fn Audit.hear_news(edit self, id: RequestId, position: Position) {
  if edit @batches.get(id) is some(batch) { batch.heard = max(batch.heard, position) }
}

pub fn Audit.unwatch(edit self, id: RequestId) { @owed[id] = @history.size }

pub fn Audit.check_alteration(edit self, id: RequestId, told: Alteration, now: Duration) {
  if @batches.has(id) { @check_batched_alteration(id, told, now) }
  edit watch = @watches.get(id) else fail Violation.wrong_line
  if told != watch.next_due(@history, @versions) {
    if told != alteration_at(told.position, watch.query, @history, @versions) {
      fail Violation.wrong_line
    }

    fail if told.position <= watch.position {
      Violation.repeated_line
    } else {
      Violation.missing_line
    }
  }

  watch.position = told.position
}

pub fn Audit.check_notice(edit self, id: RequestId, notice: Notice) {
  if @batches.has(id) and notice is :ended(_) {
    if @has_saved(id) { fail Violation.late_line }
    @batches.swap_remove(id)
  }

  edit watch = @watches.get(id) else fail Violation.wrong_line
  _ = watch.next_due(@history, @versions)
  match notice {
    :in_doubt => if replace(edit watch.is_in_doubt, true) { fail Violation.repeated_line }
    :sure_again => if not replace(edit watch.is_in_doubt, false) { fail Violation.repeated_line }
    :ended(home_count) => {
      ended = @watches.swap_remove(id) else panic("the watch was open")
      owed = @owed.swap_remove(id) else fail Violation.wrong_line
      count = home_count else return
      if ended.position < owed { fail Violation.missing_line }
      if count != @results(ended.query, ended.position).size { fail Violation.wrong_line }
    }
  }
}

// Call this each millisecond, once the watches have told all that they're going to.
pub fn Audit.check_watches(edit self, now: Duration) {
  @commit_times.grow_to(@history.size, now)
  for id, edit watch in @watches {
    if watch.is_in_doubt { continue }
    due = watch.next_due(@history, @versions) else continue
    if now - @commit_times[due.position - 1] >= 1s and not @batches.has(id) {
      fail Violation.stale_watch
    }
  }

  for id in @batches.keys() { @check_batch(id, now) }
}

fn Audit.check_batched_alteration(edit self, id: RequestId, told: Alteration, now: Duration) {
  if not @is_batch_due(id, now) and @batches[id].hurried_at != now {
    if not @has_saved_shown_loss(id) { fail Violation.early_line }
    @batches[id].hurried_at = now
  }

  @batches[id].checked = told.position
}

// Unless the watch is in doubt, it has heard of each change that's a second old, and has told it if
// it loses a home that's on show.
fn Audit.check_batch(edit self, id: RequestId, now: Duration) {
  if @is_batch_due(id, now) and @has_saved(id) { fail Violation.late_line }
  watch = @watches[id]
  if watch.is_in_doubt { return }
  edit batch = @batches[id]
  while @commit_times.get(batch.checked) is some(committed_at) and now - committed_at >= 1s {
    batch.checked += 1
    change = alteration_at(batch.checked, watch.query, @history, @versions) else continue
    if change.position > batch.heard or watch.still_shows(change, @versions) {
      fail Violation.stale_watch
    }
  }
}

// A watch that's ending may save nothing.
fn Audit.is_batch_due(self, id: RequestId, now: Duration) -> Bool {
  batch = @batches[id]
  (now - batch.answered_at).ms() % batch.interval.ms() == 0 or @owed.has(id)
}

fn Audit.has_saved(edit self, id: RequestId) -> Bool {
  @watches[id].next_due(@history, @versions) is some(due) and due.position <= @batches[id].heard
}

fn Audit.has_saved_shown_loss(self, id: RequestId) -> Bool {
  watch = @watches[id]
  for position in watch.position + 1..=@batches[id].heard {
    change = alteration_at(position, watch.query, @history, @versions) else continue
    if watch.still_shows(change, @versions) { return true }
  }

  false
}

// The change loses a home that's among the watch's first answer and the lines that it has told.
fn Watched.still_shows(self, change: Alteration, versions: Map<Home, List<Version>>) -> Bool {
  change.effect is :loses and is_shown(@query, listing_at(versions[change.home], @position))
}

// Passes over the entries that there's nothing to tell of, and returns the next line's change.
fn Watched.next_due(
  edit self,
  history: [Entry],
  versions: Map<Home, List<Version>>,
) -> Alteration? {
  while @position < history.size {
    if alteration_at(@position + 1, @query, history, versions) is some(due) { return due }
    @position += 1
  }

  none
}

fn alteration_at(
  position: Position,
  query: Query,
  history: [Entry],
  versions: Map<Home, List<Version>>,
) -> Alteration? {
  change = try history.get(position - 1)?.change
  before = listing_at(versions[change.home], position - 1)
  (was_shown, is_now_shown) = (is_shown(query, before), is_shown(query, change.listing))
  if before == change.listing or not (was_shown or is_now_shown) { return none }
  effect: Effect = if not was_shown { :gains } else if is_now_shown { :updates } else { :loses }
  Alteration { effect, position, home: change.home, before, after: change.listing }
}

fn listing_at(of_home: [Version], position: Int) -> Listing? {
  of_home[..of_home.partition_point(version => version.position <= position)].last()?.listing
}

fn Audit.record(edit self, entry: Entry) {
  if @history.last() is some(previous) and previous.term > entry.term { fail Violation.term_fell }
  @history.push(entry)
  change = entry.change else return
  if @committed_homes.has(change.id) { fail Violation.change_repeated }
  @committed_homes[change.id] = change.home
  edit versions = @versions.get_or_insert(change.home, [])
  if versions.last() is some(latest) and latest.id > change.id { fail Violation.out_of_order }
  versions.push(Version { id: change.id, position: @history.size, listing: change.listing })
}

fn Audit.results(self, query: Query, position: Position) -> Catalog {
  var homes = Map<Home, Listing>()
  for home, versions in @versions {
    version = versions.last_where(each => each.position <= position) else continue
    if is_shown(query, version.listing) and version.listing is some(listing) {
      homes[home] = listing
    }
  }

  homes
}

fn is_shown(query: Query, listing: Listing?) -> Bool {
  listed = listing else return false
  is_in_range = (query.lowest else 0) <= listed.price <= (query.highest else Int.max_value())
  is_in_range and (query.neighborhood is none or query.neighborhood == listed.neighborhood)
}
