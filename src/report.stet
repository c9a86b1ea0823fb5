// What a replica tells a client who is searching.
import ./journal { Entry, Journal, Stamp, listing_at, term_in }
import ./listing { Catalog, Home, Listing, Query }

// The homes that match a search at one committed position.
pub data Snapshot { stamp: Stamp, homes: Catalog }

// A change that a replica has stored but not applied. It may be committed already, or never be.
pub data Pending { stamp: Stamp, home: Home, before: Listing?, after: Listing? }

pub data Report {
  snapshot: Snapshot,
  pending: List<Pending>,  // the pending changes that could affect the search
  unrelated_count: Size,   // how many other changes are pending
}

// These are exactly the homes that match at a position in the log.
pub spec fn are_results(homes: Catalog, query: Query, log: [Entry], position: Int) -> Bool {
  every home: Home { homes.get(home) == shown_at(query, log, position, home) }
}

pub spec fn shown_at(query: Query, log: [Entry], position: Int, home: Home) -> Listing? {
  listing = listing_at(log, position, home)
  if query.matches(listing) { listing } else { none }
}

// The entry that ends at the position is a change, and its home's old or new listing matches.
pub spec fn matters(query: Query, log: [Entry], position: Int) -> Bool {
  1 <= position <= log.size
    and log[position - 1].change is some(change)
    and (query.matches(listing_at(log, position - 1, change.home)) or query.matches(change.listing))
}

pub spec fn names(pending: [Pending], log: [Entry], position: Int) -> Bool {
  any change in pending {
    change.stamp.position == position and change.stamp.term == term_in(log, position)
  }
}

// The change is the log's at its stamp, with its home's listing just before and just after.
pub spec fn describes(change: Pending, log: [Entry]) -> Bool {
  position = change.stamp.position
  1 <= position <= log.size
    and change.stamp.term == term_in(log, position)
    and log[position - 1].change?.home == change.home
    and change.before == listing_at(log, position - 1, change.home)
    and change.after == listing_at(log, position, change.home)
}

spec fn is_in_log_order(pending: [Pending]) -> Bool {
  every j in 0..pending.size {
    every i in 0..j { pending[i].stamp.position < pending[j].stamp.position }
  }
}

// An entry that opens a term isn't a change, so it's neither relevant nor unrelated.
spec fn change_count(entries: [Entry]) -> Int { entries.count(entry => entry.change is not none) }

pub spec fn are_relevant_changes(pending: [Pending], journal: Journal, query: Query) -> Bool {
  log = journal.entries

  // Every pending change that matters is there.
  (every position in journal.applied + 1..=log.size {
    if matters(query, log, position) { names(pending, log, position) }
  })
    // No other is, and each is there once, as the log has it.
    and (every change in pending {
      change.stamp.position > journal.applied
        and matters(query, log, change.stamp.position)
        and describes(change, log)
    })
    and is_in_log_order(pending)
}

pub spec fn is_report_on(report: Report, journal: Journal, query: Query) -> Bool {
  log = journal.entries
  stamp = report.snapshot.stamp

  // The snapshot is of the applied position.
  stamp.position == journal.applied
    and stamp.term == term_in(log, journal.applied)
    and are_results(report.snapshot.homes, query, log, journal.applied)
    and are_relevant_changes(report.pending, journal, query)
    // The rest are counted as unrelated.
    and report.pending.size + report.unrelated_count == change_count(log[journal.applied..])
}

pub fn report_on(journal: Journal, query: Query) -> Report {
  claim is_report_on(result, journal, query)

  (pending, unrelated_count) = pending_in(journal, query)
  stamp = journal.stamp_at(journal.applied)
  snapshot = Snapshot { stamp, homes: query.select(journal.catalog) }
  Report { snapshot, pending, unrelated_count }
}

// Returns the pending changes that could affect the search, and how many others there are.
pub fn pending_in(journal: Journal, query: Query) -> (List<Pending>, Size) {
  claim are_relevant_changes(result.0, journal, query)
  claim result.0.size + result.1 == change_count(journal.entries[journal.applied..])

  // A change's old listing may itself be pending, so the catalog alone can't give it.
  var changed = Map<Home, Listing?>()
  var pending = List<Pending>(), unrelated_count = 0
  spec log = journal.entries
  for index in journal.applied..journal.entries.size {
    invariant every home: Home {
      latest_listing(journal.catalog, changed, home) == listing_at(log, index, home)
    }

    invariant every position in journal.applied + 1..=index {
      if matters(query, log, position) { names(pending, log, position) }
    }

    invariant every change in pending {
      journal.applied < change.stamp.position <= index
        and matters(query, log, change.stamp.position)
        and describes(change, log)
    }

    change = journal.entries[index].change else continue
    before = latest_listing(journal.catalog, changed, change.home)
    if query.is_affected_by(before, change.listing) {
      stamp = journal.stamp_at(index + 1)
      pending.push(Pending { stamp, home: change.home, before, after: change.listing })
    } else {
      unrelated_count += 1
    }

    changed[change.home] = change.listing
  }

  (pending, unrelated_count)
}

fn latest_listing(catalog: Catalog, changed: Map<Home, Listing?>, home: Str) -> Listing? {
  if changed.get(home) is some(listing) { listing } else { catalog.get(home) }
}
