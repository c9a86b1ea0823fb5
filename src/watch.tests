import ./journal { Entry, Position }
import ./news { news_in }
import ./report { report_on }
import ./samples { journal_of, listed, riverside, withdrawn }

const cheap = Query { highest: 500 }

const log: List<Entry> = [
  listed(1, "elm", 400),
  listed(1, "oak", 300),
  listed(1, "elm", 900),
  listed(1, "oak", 350),
  withdrawn(1, "pine"),
]

// It started at 0ms, in a cluster of five, and its first answer is at position 1.
fn new_watch() -> Watch {
  Watch(1, cheap, report_on(journal_of(log, 1), cheap).snapshot, 5, 0ms)
}

fn recipients(packets: [Packet]) -> List<Int> {
  packets.filter_map(packet => if packet is :request(to, _) { Int(to) } else { none })
}

// Hears a node that has applied so much of the log, and returns the positions that are told.
fn Watch.hear_up_to(edit self, applied: Position) -> List<Int> {
  @hear(news_in(journal_of(log, applied), cheap, 1)).map(alteration => alteration.position)
}

test "late, repeated and overlapping news tells each change once, and takes nothing back" {
  var watch = new_watch()
  expect watch.hear_up_to(3) == [2, 3]
  expect watch.hear_up_to(each(0, 2, 3)) == [] and watch.stamp.position == 3
  expect watch.hear_up_to(5) == [4] and watch.stamp.position == 5
  expect watch.homes == Map.of_pairs([("oak", riverside(350))])
}

test "a watch asks the followers every 120ms, for what follows its position" {
  var watch = new_watch()
  expect watch.ask(2, 119ms) == []
  expect recipients(watch.ask(2, 120ms)) == [0, 1, 3, 4]
  _ = watch.hear_up_to(3)
  expect watch.ask(2, 240ms)[0] is :request(0, :watch(Question { since: 3, .. }))
}
