import ./journal { Entry, Position }
import ./news { news_in }
import ./report { report_on }
import ./samples { journal_of, listed, recipients, riverside, withdrawn }

const cheap = Query { highest: 500 }

const log: List<Entry> = [
  listed(1, "elm", 400),
  listed(1, "oak", 300),
  listed(1, "elm", 900),
  listed(1, "oak", 350),
  withdrawn(1, "pine"),
]

// It started at 0ms, in a cluster of five, and its first answer is at position 1.
fn new_watch() -> Watch {
  Watch(1, cheap, report_on(journal_of(log, 1), cheap).snapshot, 5, 0ms)
}

// These nodes have applied the whole log.
fn Watch.hear_all(edit self, nodes: [NodeId], asked_at: Duration) {
  for node in nodes {
    _ = @hear(node, asked_at, news_in(journal_of(log, log.size), cheap, 1))
  }
}

// Hears a node that has applied so much of the log, and returns the positions that are told.
fn Watch.hear_up_to(edit self, applied: Position) -> List<Int> {
  @hear(1, 0ms, news_in(journal_of(log, applied), cheap, 1)).map(alteration => alteration.position)
}

test "late, repeated and overlapping news tells each change once, and takes nothing back" {
  var watch = new_watch()
  expect watch.hear_up_to(3) == [2, 3]
  expect watch.hear_up_to(each(0, 2, 3)) == [] and watch.shown.stamp.position == 3
  expect watch.hear_up_to(5) == [4] and watch.shown.stamp.position == 5
  expect watch.shown.homes == Map.of_pairs([("oak", riverside(350))])
}

test "a watch asks the followers every 120ms, for what follows its position" {
  var watch = new_watch()
  expect watch.ask(2, 119ms) == []
  expect recipients(watch.ask(2, 120ms)) == [0, 1, 3, 4]
  _ = watch.hear_up_to(3)
  expect watch.ask(2, 240ms)[0] is :request(0, :watch(Question { since: 3, .. }, false))
}

test "a round that has its majority isn't retried" {
  var watch = new_watch()
  _ = watch.ask(0, 120ms)
  watch.hear_all([1, 2, 3], 120ms)
  expect watch.ask(0, 239ms) == []
  expect recipients(watch.ask(0, 240ms)) == [1, 2, 3, 4]
}

test "a round with no majority asks the silent followers again, and only at last the leader" {
  var watch = new_watch()
  _ = watch.ask(0, 120ms)
  watch.hear_all([1, 2, 2], 120ms)
  watch.hear_all([3], 119ms)  // This answers an earlier round.
  expect watch.ask(0, 139ms) == []
  expect recipients(watch.ask(0, 140ms)) == [3, 4]
  expect recipients(watch.ask(0, 240ms)) == [1, 2, 3, 4]
  expect recipients(watch.ask(0, 300ms)) == [3, 4]
  last_resort = watch.ask(0, 320ms)
  expect recipients(last_resort) == [0, 3, 4] and last_resort[0] is :request(_, :watch(_, true))

  // The next round gives the followers another chance.
  watch.hear_all([0], 320ms)
  expect recipients(watch.ask(0, 360ms)) == [1, 2, 3, 4]
}

test "a watch is in doubt, once, 1s after the last question that a majority confirmed" {
  var watch = new_watch()
  expect watch.review(999ms) is none
  watch.hear_all([1, 2], 500ms)
  expect watch.review(1000ms) == :in_doubt and watch.review(1001ms) is none
  watch.hear_all([3], 700ms)
  watch.hear_all([1], 100ms)  // A late reply takes nothing back.
  expect watch.review(1002ms) == :sure_again and watch.review(1499ms) is none
  expect watch.review(1500ms) == :in_doubt
}

test "a reply confirms nothing until its relevant changes are settled" {
  var watch = new_watch()
  pending = news_in(journal_of(log, 1), cheap, 1)
  for node in [1, 2, 3] {
    for asked_at in [500ms, 400ms] { _ = watch.hear(node, asked_at, pending) }
  }

  _ = watch.hear_up_to(3)
  expect not watch.reflects_commits_until(0ms)

  // They're either committed, or discarded by a later leader.
  settled = each(journal_of(log, 4), journal_of(log[..3] + [Entry { term: 2 }], 4))
  _ = watch.hear(4, 0ms, news_in(settled, cheap, 1))
  expect watch.reflects_commits_until(499ms) and not watch.reflects_commits_until(500ms)
  expect watch.held.is_empty()
}

test "a watch knows just when it would fall into doubt" (times: [u8; 5]) {
  var watch = new_watch()
  for node, ms in times { watch.hear_all([node], Duration.from_ms(ms)) }
  expect watch.is_sure(watch.sure_until() - 1ms) and not watch.is_sure(watch.sure_until())
}
