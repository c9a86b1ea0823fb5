// The client's rule for a search: what to wait for, and when to answer.
import ./cluster { NodeId, is_majority }
import ./journal { Stamp }
import ./report { Pending, Report, Snapshot }

pub const search_retry_interval = 20ms
pub const last_resort_after = 200ms

// A change is settled once its position is committed, whether to it or to another entry. It's also
// settled once a later term has committed anything, because terms never go down along a log.
// Without that, a search could wait forever on a fallen leader's change that's past the log's end.
pub fn is_settled(change: Stamp, committed: Stamp) -> Bool {
  // A change is unsettled only if it could still follow what's committed.
  claim result or (change.position > committed.position and change.term >= committed.term)

  change.position <= committed.position or change.term < committed.term
}

pub data Answer { from: NodeId, snapshot: Snapshot }

pub type Search {
  // The first report of each node in the first majority to reply. Later reports add nothing to wait
  // for, so a steady stream of new changes can't hold a search up.
  pub readonly reports: List<Report?>,
  // The furthest snapshot in any report.
  pub readonly latest: Answer?,
}
  claim every heard in @reports {
    if heard is some(report) {
      @latest is some(latest) and latest.snapshot.stamp.position >= report.snapshot.stamp.position
    }
  }

pub fn Search.new(node_count: Size) -> Search {
  Search { reports: List.filled(node_count, none), latest: none }
}

pub fn Search.has_majority(self) -> Bool {
  is_majority(@reports.count(report => report is not none), @reports.size)
}

// All that it has, it had before or has from this report.
pub spec fn Search.has_only_heard(self, was: Search, from: NodeId, report: Report) -> Bool {
  @reports.size == was.reports.size
    and (identical(@latest, was.latest)
      or (@latest is some(latest) and identical(latest.snapshot, report.snapshot)))
    and every node, heard in @reports {
      identical(heard, was.reports[node]) or (node == from and identical(heard, some(report)))
    }
}

// The report has to have been made after the search started.
pub fn Search.hear(edit self, from: NodeId, take report: Report) {
  require from < @reports.size
  claim @has_only_heard(old self, from, old report)

  // Until there's a majority, each node's first report counts toward it.
  claim (old self).has_majority() or @reports[from] is not none

  // Every report can end the wait, as the furthest snapshot is always kept.
  claim @latest is some(furthest)
    and furthest.snapshot.stamp.position
      == max((old report).snapshot.stamp.position, (old @latest)?.snapshot.stamp.position else 0)

  // Once a majority has replied, the list of changes to wait for is closed.
  claim if (old self).has_majority() { identical(@reports, old @reports) }

  is_furthest = if @latest is some(latest) {
    report.snapshot.stamp.position > latest.snapshot.stamp.position
  } else {
    true
  }

  is_wanted = @reports[from] is none and not @has_majority()
  if is_furthest { @latest = Answer { from, snapshot: report.snapshot } }
  if is_wanted { @reports[from] = report }
}

// A search waits for a majority, and for the changes that it reported. It waits for nothing else.
pub spec fn Search.is_ready(self) -> Bool {
  @has_majority() and @latest is some(latest) and every heard in @reports {
    if heard is some(report) {
      every change in report.pending { is_settled(change.stamp, latest.snapshot.stamp) }
    }
  }
}

// Returns none while the search has to wait.
pub fn Search.answer(self) -> Answer? {
  claim (result is not none) == @is_ready()
  claim result is none or identical(result, @latest)

  latest = try @latest
  if not @has_majority() { return none }
  for heard in @reports {
    report = heard else continue
    if report.pending.any(change => not is_settled(change.stamp, latest.snapshot.stamp)) {
      return none
    }
  }

  latest
}

spec fn Search.was_told_of(self, change: Pending) -> Bool {
  any heard in @reports { heard is some(report) and report.pending.has(change) }
}

// Each of the changes is either settled or listed.
spec fn are_accounted_for(changes: [Pending], listed: [Pending], committed: Stamp) -> Bool {
  every change in changes {
    is_settled(change.stamp, committed) or any each in listed { each.stamp == change.stamp }
  }
}

spec fn are_distinct(changes: [Pending]) -> Bool {
  every j in 0..changes.size {
    every i in 0..j { changes[i].stamp != changes[j].stamp }
  }
}

spec fn are_stamps_of(stamps: Set<Stamp>, changes: [Pending]) -> Bool {
  every stamp: Stamp {
    stamps.has(stamp) == any change in changes { change.stamp == stamp }
  }
}

pub fn Search.unsettled(self) -> List<Pending> {
  // These are the reported changes that aren't known to be settled: no other,
  claim every change in result {
    @was_told_of(change)
      and @latest is some(furthest)
      and not is_settled(change.stamp, furthest.snapshot.stamp)
  }

  // all of them,
  claim every heard in @reports {
    if heard is some(report) and @latest is some(furthest) {
      are_accounted_for(report.pending, result, furthest.snapshot.stamp)
    }
  }

  // and each once.
  claim are_distinct(result)

  latest = @latest else return []
  var seen = Set<Stamp>(), unsettled = List<Pending>()
  for heard in @reports {
    invariant are_distinct(unsettled) and are_stamps_of(seen, unsettled)

    report = heard else continue
    spec listed = unsettled
    for at, change in report.pending {
      invariant are_distinct(unsettled) and are_stamps_of(seen, unsettled)
      invariant listed.is_prefix_of(unsettled)
      invariant are_accounted_for(report.pending[..at], unsettled, latest.snapshot.stamp)

      if is_settled(change.stamp, latest.snapshot.stamp) or seen.has(change.stamp) { continue }
      seen.add(change.stamp)
      unsettled.push(change)
    }
  }

  unsettled
}
