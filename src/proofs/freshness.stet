// Why a quorum search is right. A completed change is on a majority, so some node that the search
// heard from has either applied it or reported it, unless it can't alter the results.
import /src/cluster { NodeId }
import /src/journal { Entry, Journal, agree_up_to, same_listing, term_in, terms_never_fall }
import /src/listing { Home, Query }
import /src/node { Node }
import /src/report { Report, Snapshot, are_results, is_report_on, matters, names, shown_at }
import /src/search { Search }
import ./fit { node_fits }
import ./past { Past, chosen_is_kept, choice_lasts }

// What a search asked for, and all that had happened when it started.
pub spec data Start { query: Query, past: Past }

// The changes that were committed by then.
pub spec fn Start.completed(self) -> [Entry] { @past.history() }

// By node, whether it had acknowledged them all.
pub spec fn Start.holders(self) -> [Bool] {
  @past.records.map(record => record.ack(@past.newest) >= @past.commit(@past.newest))
}

// The snapshot is exactly the matching homes at the committed position that it names.
pub spec fn is_committed(snapshot: Snapshot, query: Query, history: [Entry]) -> Bool {
  position = snapshot.stamp.position
  position <= history.size
    and snapshot.stamp.term == term_in(history, position)
    and are_results(snapshot.homes, query, history, position)
}

// If it names a position before `completed`, the changes in between make no difference to it.
pub spec fn is_fresh(snapshot: Snapshot, query: Query, history: [Entry], completed: Int) -> Bool {
  are_results(snapshot.homes, query, history, max(snapshot.stamp.position, completed))
}

// If the node held the completed changes, each that matters is either applied or named as pending.
pub spec fn misses_nothing(report: Report, from: NodeId, start: Start) -> Bool {
  opaque
  start.holders().get(from) != true
    or every position in report.snapshot.stamp.position + 1..=start.completed().size {
      if matters(start.query, start.completed(), position) {
        names(report.pending, start.completed(), position)
      }
    }
}

pub spec fn report_fits(report: Report, from: NodeId, start: Start, history: [Entry]) -> Bool {
  is_committed(report.snapshot, start.query, history) and misses_nothing(report, from, start)
}

// The search has heard only reports that fit.
pub spec fn search_fits(search: Search, start: Start, history: [Entry]) -> Bool {
  search.reports.size == start.past.records.size
    and (if search.latest is some(latest) {
      is_committed(latest.snapshot, start.query, history)
    } else {
      true
    })
    and every node, heard in search.reports {
      if heard is some(report) { misses_nothing(report, node, start) }
    }
}

// Any node's report fits, if it's made after the search started.
pub proof fn new_report_fits(report: Report, node: Node, start: Start, now: Past) {
  require start.past.is_sound(), start.past.grows_into(now), now.is_sound(), node_fits(now, node)
  require agree_up_to(node.journal.entries, now.history(), node.journal.applied)
  require is_report_on(report, node.journal, start.query)
  claim report_fits(report, node.id, start, now.history())

  same_results(report.snapshot, start.query, node.journal.entries, now.history())
  if start.holders()[node.id] {
    holder_keeps_history(start, now, node)
    same_changes_matter(start.query, node.journal.entries, start.completed())
  }
}

pub proof fn same_results(snapshot: Snapshot, query: Query, a: [Entry], b: [Entry]) {
  require is_committed(snapshot, query, a), agree_up_to(a, b, snapshot.stamp.position)
  claim is_committed(snapshot, query, b)

  prove every home: Home {
    shown_at(query, a, snapshot.stamp.position, home)
      == shown_at(query, b, snapshot.stamp.position, home)
  }
}

pub proof fn answer_is_fresh(search: Search, answer: Snapshot, start: Start, history: [Entry]) {
  spec completed = start.completed().size

  require start.past.is_sound(),
    terms_never_fall(history),
    agree_up_to(history, start.completed(), completed)
  require search_fits(search, start, history), search.is_ready()
  require search.latest is some(latest) and identical(latest.snapshot, answer)

  spec position = answer.stamp.position
  claim is_fresh(answer, start.query, history, completed)
  claim every later in position + 1..=completed { not matters(start.query, history, later) }

  holders_are_a_majority(start)
  majorities_meet(search.reports, start.holders(), report => report is not none)
  same_changes_matter(start.query, history, start.completed())

  // Some holder is in the search's majority. It would have named a completed change that matters,
  // and such a change is only settled once the answer's position has reached it.
  prove every later in position + 1..=completed { not matters(start.query, history, later) }

  prove every home: Home {
    shown_at(start.query, history, position, home)
      == shown_at(start.query, history, max(position, completed), home)
  } by {
    unrelated_changes_are_unseen(start.query, history, position, max(position, completed), home)
  }
}

pub proof fn holders_are_a_majority(start: Start) {
  require start.past.is_sound(), start.past.records.size > 0
  claim 2 * start.holders().count(holds => holds) > start.past.records.size

  prove start.past.is_sound_in(start.past.newest)
}

// Both lists are by node.
pub proof fn majorities_meet<T: Exact>(heard: [T], holders: [Bool], counts: fn(T) -> Bool) {
  require heard.size == holders.size
  claim if heard.count(counts) + holders.count(holds => holds) > holders.size {
    any node in 0..holders.size { holders[node] and counts(heard[node]) }
  }

  if holders.size > 0 {
    majorities_meet(heard[..holders.size - 1], holders[..holders.size - 1], counts)
  }
}

pub proof fn holder_keeps_history(start: Start, now: Past, node: Node) {
  require start.past.is_sound(), start.past.grows_into(now), now.is_sound(), node_fits(now, node)
  require start.holders()[node.id]
  claim agree_up_to(node.journal.entries, start.completed(), start.completed().size)

  spec term = start.past.newest
  spec end = start.past.commit(term)
  if end > 0 {
    choice_lasts(start.past, now, term, end)
    chosen_is_kept(now, node.journal.entries, term, end)
  }
}

pub proof fn same_changes_matter(query: Query, log: [Entry], prefix: [Entry]) {
  require agree_up_to(log, prefix, prefix.size)
  claim every position in 1..=prefix.size {
    matters(query, log, position) == matters(query, prefix, position)
  } by {
    if prefix[position - 1].change is some(change) {
      same_listing(log, prefix, position - 1, change.home)
    }
  }
}

pub proof fn unrelated_changes_are_unseen(
  query: Query,
  log: [Entry],
  from: Int,
  to: Int,
  home: Home,
) {
  require 0 <= from <= to <= log.size
  require every position in from + 1..=to { not matters(query, log, position) }
  claim shown_at(query, log, from, home) == shown_at(query, log, to, home)

  if from < to { unrelated_changes_are_unseen(query, log, from, to - 1, home) }
}
