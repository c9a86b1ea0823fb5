// A referee that sees every node at once, and stops the simulation if a rule is broken. It works
// out each search's answer again from the committed log, with none of the replicas' or the client's
// rules, so that a mistake in those can't hide itself.
import ./cluster { NodeId }
import ./journal { Change, Entry, Journal, Position, RequestId, Stamp, Term }
import ./listing { Catalog, Home, Listing, Query }
import ./report { Snapshot }

pub table Violation  | message: Str {
  two_leaders        | "two nodes led the same term"
  logs_differ        | "two nodes applied different entries at one position"
  term_fell          | "a committed entry has an earlier term than the one before it"
  not_on_majority    | "a committed entry isn't on a majority of the nodes"
  change_repeated    | "a change was committed twice"
  out_of_order       | "a change was committed after a higher-numbered change to the same home"
  false_receipt      | "a client was told that a change was done, and it wasn't"
  falsely_superseded | "a client was told that another change superseded its own, and that one didn't"
  uncommitted_read   | "an answer doesn't match the committed position that it names"
  stale_read         | "an answer misses a change that was committed before the search started"
}

pub data View { journal: read Journal, leads: Term? }

data Version { id: RequestId, position: Position, listing: Listing? }

pub type Audit {
  history: List<Entry> = [],  // every entry that any node has applied
  versions: Map<Home, List<Version>> = Map(),
  committed_homes: Map<RequestId, Home> = Map(),  // the home of each committed change
  leaders: Map<Term, NodeId> = Map(),
  checked: List<Position>,  // by node, how much of its log has been compared with the history
}

pub fn Audit.new(node_count: Size) -> Audit { Audit { checked: List.filled(node_count, 0) } }

pub fn Audit.committed(self) -> Position { @history.size }

pub fn Audit.newest(self) -> Stamp {
  Stamp { position: @history.size, term: @history.last()?.term else 0 }
}

pub fn Audit.is_committed(self, stamp: Stamp) -> Bool {
  @history.get(stamp.position - 1)?.term == stamp.term
}

pub fn Audit.observe(edit self, nodes: [View]) {
  for id, node in nodes {
    if node.leads is some(term) and @leaders.get_or_insert(term, id) != id {
      fail Violation.two_leaders
    }

    for index in @checked[id]..node.journal.applied {
      entry = node.journal.entries[index]
      if index == @history.size { @record(entry) }
      if entry != @history[index] { fail Violation.logs_differ }
    }

    @checked[id] = node.journal.applied
  }

  newest = @history.last() else return
  holders = nodes.count(node => node.journal.entries.get(@history.size - 1) == newest)
  if 2 * holders <= nodes.size { fail Violation.not_on_majority }
}

pub fn Audit.check_receipt(self, change: Change, position: Position) {
  if @history.get(position - 1)?.change != change { fail Violation.false_receipt }
}

// If the change is committed after this, it's out of order.
pub fn Audit.check_superseded(self, change: Change, by: RequestId) {
  has_lost = by > change.id and @committed_homes.get(by) == change.home
  if not has_lost or @committed_homes.has(change.id) { fail Violation.falsely_superseded }
}

pub fn Audit.check_answer(self, query: Query, answer: Snapshot, committed_at_start: Position) {
  position = answer.stamp.position
  if position > @history.size or answer.homes != @results(query, position) {
    fail Violation.uncommitted_read
  }

  // An answer may name an earlier position, if the changes since then make no difference to it.
  if position < committed_at_start and answer.homes != @results(query, committed_at_start) {
    fail Violation.stale_read
  }
}

fn Audit.record(edit self, entry: Entry) {
  if @history.last() is some(previous) and previous.term > entry.term { fail Violation.term_fell }
  @history.push(entry)
  change = entry.change else return
  if @committed_homes.has(change.id) { fail Violation.change_repeated }
  @committed_homes[change.id] = change.home
  edit versions = @versions.get_or_insert(change.home, [])
  if versions.last() is some(latest) and latest.id > change.id { fail Violation.out_of_order }
  versions.push(Version { id: change.id, position: @history.size, listing: change.listing })
}

fn Audit.results(self, query: Query, position: Position) -> Catalog {
  var homes = Map<Home, Listing>()
  for home, versions in @versions {
    version = versions.last_where(each => each.position <= position) else continue
    listing = version.listing else continue
    is_in_range = (query.lowest else 0) <= listing.price <= (query.highest else Int.max_value())
    is_in_area = query.neighborhood is none or query.neighborhood == listing.neighborhood
    if is_in_range and is_in_area { homes[home] = listing }
  }

  homes
}
