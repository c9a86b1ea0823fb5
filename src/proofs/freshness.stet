// The proof that a quorum search is right, for any cluster size and any order of replies. It runs
// the replicas' real rule and the client's, and takes replication's guarantees as given.
import /src/cluster { NodeId }
import /src/journal { Entry, Journal, agree_up_to, same_listing, term_in, terms_never_fall }
import /src/listing { Home, Query }
import /src/report {
  Report, Snapshot, are_results, is_report_on, matters, names, report_on, shown_at,
}
import /src/search { Search }

// A node's journal at a moment when it answered the search. A node may answer many times.
pub data Reply { from: NodeId, journal: Journal }

// What replication guarantees. end_to_end.stet proves that it does.
pub spec data Truth {
  history: List<Entry>,  // the committed log, as of the search's end
  completed: Int,        // how much of that was committed when the search started
  holders: List<Bool>,   // which nodes had stored that much by then
}

pub spec fn is_true_of(truth: Truth, node_count: Int, replies: [Reply]) -> Bool {
  history = truth.history
  0 <= truth.completed <= history.size
    and terms_never_fall(history)
    // What's committed is on a majority.
    and truth.holders.size == node_count
    and 2 * truth.holders.count(holds => holds) > node_count
    and every reply in replies {
      reply.from < node_count
        // A node applies only committed entries, and never loses one that it has stored.
        and agree_up_to(reply.journal.entries, history, reply.journal.applied)
        and (not truth.holders[reply.from]
          or agree_up_to(reply.journal.entries, history, truth.completed))
    }
}

pub spec fn replier_count(replies: [Reply], node_count: Int) -> Int {
  range_list(0, node_count).count(node => replies.any(reply => reply.from == node))
}

pub spec fn nothing_matters(query: Query, replies: [Reply]) -> Bool {
  every reply in replies {
    every position in reply.journal.applied + 1..=reply.journal.entries.size {
      not matters(query, reply.journal.entries, position)
    }
  }
}

// Runs one search on these replies. Returns none if it's still waiting after the last of them.
pub fn search_through(
  query: Query,
  node_count: Size,
  replies: [Reply],
  truth: ProofOnly<Truth>,
) -> Snapshot? {
  proved require is_true_of(truth, node_count, replies)

  // An answer is exactly the matching homes at the committed position that it names.
  claim if result is some(answer) {
    answer.stamp.position <= truth.history.size
      and are_results(answer.homes, query, truth.history, answer.stamp.position)
  }

  // It reflects every change that was completed before the search started: if it names an earlier
  // position, the changes since then make no difference to it.
  claim if result is some(answer) {
    are_results(answer.homes, query, truth.history, max(answer.stamp.position, truth.completed))
  }

  // If a majority replies, and none of them has a pending change that matters, it doesn't wait.
  claim if 2 * replier_count(replies, node_count) > node_count and nothing_matters(query, replies) {
    result is not none
  }

  var search = Search(node_count)
  for at, reply in replies {
    invariant search.has_majority() or every node, heard in search.reports {
      (heard is not none) == replies[..at].any(earlier => earlier.from == node)
    }

    invariant if nothing_matters(query, replies) {
      every heard in search.reports {
        if heard is some(report) { report.pending.is_empty() }
      }
    }

    invariant if search.latest is some(latest) {
      is_committed(latest.snapshot, query, truth.history)
    }

    invariant every node, heard in search.reports {
      if heard is some(report) and truth.holders[node] { misses_nothing(report, query, truth) }
    }

    report = report_on(reply.journal, query)
    prove if truth.holders[reply.from] { misses_nothing(report, query, truth) } by {
      holder_misses_nothing(report, reply.journal, query, truth)
    }

    search.hear(reply.from, report)
  }

  proof counts_by_node(search.reports, replies)
  answer = try search.answer()
  proof majorities_meet(search.reports, truth.holders)

  // Some holder is in the search's majority. It would have named a completed change that matters,
  // and such a change is only settled once the answer's position has reached it.
  prove every position in answer.snapshot.stamp.position + 1..=truth.completed {
    not matters(query, truth.history, position)
  }

  prove every home: Home {
    shown_at(query, truth.history, answer.snapshot.stamp.position, home)
      == shown_at(query, truth.history, max(answer.snapshot.stamp.position, truth.completed), home)
  } by {
    unrelated_changes_are_unseen(
      query,
      truth.history,
      answer.snapshot.stamp.position,
      max(answer.snapshot.stamp.position, truth.completed),
      home,
    )
  }

  answer.snapshot
}

spec fn is_committed(snapshot: Snapshot, query: Query, history: [Entry]) -> Bool {
  position = snapshot.stamp.position
  position <= history.size
    and snapshot.stamp.term == term_in(history, position)
    and are_results(snapshot.homes, query, history, position)
}

// Each completed change that matters is either applied or named as pending.
spec fn misses_nothing(report: Report, query: Query, truth: Truth) -> Bool {
  every position in report.snapshot.stamp.position + 1..=truth.completed {
    if matters(query, truth.history, position) { names(report.pending, truth.history, position) }
  }
}

proof fn holder_misses_nothing(report: Report, journal: Journal, query: Query, truth: Truth) {
  require is_report_on(report, journal, query)
  require agree_up_to(journal.entries, truth.history, truth.completed)
  claim misses_nothing(report, query, truth)

  prove every position in 1..=truth.completed {
    matters(query, journal.entries, position) == matters(query, truth.history, position)
  } by {
    if truth.history[position - 1].change is some(change) {
      same_listing(journal.entries, truth.history, position - 1, change.home)
    }
  }
}

proof fn majorities_meet(reports: [Report?], holders: [Bool]) {
  require reports.size == holders.size
  claim if reports.count(report => report is not none) + holders.count(holds => holds)
      > holders.size {
    any node in 0..holders.size { holders[node] and reports[node] is not none }
  }

  if holders.size > 0 {
    majorities_meet(reports[..holders.size - 1], holders[..holders.size - 1])
  }
}

proof fn unrelated_changes_are_unseen(query: Query, log: [Entry], from: Int, to: Int, home: Home) {
  require 0 <= from <= to <= log.size
  require every position in from + 1..=to { not matters(query, log, position) }
  claim shown_at(query, log, from, home) == shown_at(query, log, to, home)

  if from < to { unrelated_changes_are_unseen(query, log, from, to - 1, home) }
}

proof fn counts_by_node(reports: [Report?], replies: [Reply]) {
  claim if every node, heard in reports {
    (heard is not none) == replies.any(reply => reply.from == node)
  } {
    reports.count(report => report is not none) == replier_count(replies, reports.size)
  }

  if reports.size > 0 { counts_by_node(reports[..reports.size - 1], replies) }
}
