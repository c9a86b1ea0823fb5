// The proof that a search doesn't wait for nothing, for any cluster size and any order of replies.
import /src/cluster { NodeId }
import /src/journal { Journal }
import /src/listing { Query }
import /src/report { Report, Snapshot, matters, report_on }
import /src/search { Search }

// A node's journal at a moment when it answered the search. A node may answer many times.
pub data JournalAtReply { from: NodeId, journal: Journal }

pub spec fn replier_count(replies: [JournalAtReply], node_count: Int) -> Int {
  range_list(0, node_count).count(node => replies.any(reply => reply.from == node))
}

pub spec fn nothing_matters(query: Query, replies: [JournalAtReply]) -> Bool {
  every reply in replies {
    every position in reply.journal.applied + 1..=reply.journal.entries.size {
      not matters(query, reply.journal.entries, position)
    }
  }
}

// Runs one search on these replies. Returns none if it's still waiting after the last of them.
pub fn search_through(query: Query, node_count: Size, replies: [JournalAtReply]) -> Snapshot? {
  require replies.all(reply => reply.from < node_count)

  // If a majority replies, and none of them has a pending change that matters, it doesn't wait.
  claim if 2 * replier_count(replies, node_count) > node_count and nothing_matters(query, replies) {
    result is not none
  }

  var search = Search(node_count)
  for at, reply in replies {
    invariant search.has_majority() or every node, heard in search.reports {
      (heard is not none) == replies[..at].any(earlier => earlier.from == node)
    }

    invariant if nothing_matters(query, replies) {
      every heard in search.reports {
        if heard is some(report) { report.pending.is_empty() }
      }
    }

    search.hear(reply.from, report_on(reply.journal, query))
  }

  proof counts_by_node(search.reports, replies)
  (try search.answer()).snapshot
}

proof fn counts_by_node(reports: [Report?], replies: [JournalAtReply]) {
  claim if every node, heard in reports {
    (heard is not none) == replies.any(reply => reply.from == node)
  } {
    reports.count(report => report is not none) == replier_count(replies, reports.size)
  }

  if reports.size > 0 { counts_by_node(reports[..reports.size - 1], replies) }
}
