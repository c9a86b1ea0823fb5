import ./journal { Position }
import ./news { news_in }
import ./report { report_on }
import ./samples { journal_of, listed, recipients }

fn elm_report(id: RequestId, applied: Position) -> Reply {
  :report(id, report_on(journal_of([listed(1, "elm", 400)], applied), Query {}))
}

test "a search asks a majority, then all the followers, and only at last the leader" {
  var client = Client(5, 5s)
  expect recipients(client.start_search(2, Query {}, 0ms)) == [3, 4, 1]
  expect client.retry(19ms) == []
  expect recipients(client.retry(20ms)) == [1, 2, 3, 4]
  expect client.retry(200ms) == to_each([0, 1, 2, 3, 4], :search(2, Query {}, true))
}

test "a search that has its majority leaves the leader alone, however long it waits" {
  var client = Client(3, 5s)
  _ = client.start_search(1, Query {}, 0ms)
  for node in [1, 2] { expect client.receive(node, elm_report(1, 0), 5ms) is none }
  expect client.retry(4s) == to_each([1, 2], :search(1, Query {}, false))
  expect client.receive(2, elm_report(1, 1), 4s) is some(:searched(_, some(_)))
  expect client.is_idle()
}

test "a waiting search asks every 20ms until the client gives up, whatever it hears" {
  var client = Client(3, 5s), asked_at = List<Int>()
  _ = client.start_search(1, Query {}, 0ms)
  for ms in 1..5000 {
    now = Duration.from_ms(ms)
    expect client.receive(1 + ms % 2, elm_report(1, 0), now) is none
    expect client.give_up(now).is_empty()
    asked = recipients(client.retry(now))
    expect asked == [] or asked == [1, 2]
    if asked != [] { asked_at.push(ms) }
  }

  expect asked_at == List.filled_by(249, round => 20 * (round + 1))
  expect client.give_up(5s) is [:searched(_, none)]
}

test "a late report for one search doesn't count toward the next" {
  var client = Client(3, 5s)
  _ = client.start_search(2, Query {}, 0ms)
  for node in [1, 2] { expect client.receive(node, elm_report(1, 1), 5ms) is none }
  expect client.is_open(2)
}

test "the client learns who leads" {
  var client = Client(3, 5s)
  _ = client.receive(2, :leading(1), 0ms)
  expect recipients(client.start_search(2, Query {}, 0ms)) == [0, 1]
  expect recipients(client.start_change(Change { id: 3, home: "elm", listing: none }, 0ms)) == [2]
}

test "the client learns who leads from a receipt, but not from a late copy of one" {
  var client = Client(3, 5s)
  _ = client.start_change(Change { id: 1, home: "elm", listing: none }, 0ms)
  receipt = Receipt { position: 2, missing_home: "elm" }
  expect client.receive(2, :done(1, receipt), 60ms) is some(:changed(_, told)) and told == receipt
  expect client.receive(0, :done(1, receipt), 61ms) is none
  expect recipients(client.start_search(2, Query {}, 61ms)) == [0, 1]
}

test "a superseded change ends once, and shows who leads" {
  var client = Client(3, 5s)
  _ = client.start_change(Change { id: 1, home: "elm", listing: none }, 0ms)
  expect client.receive(2, :superseded(1, 2), 60ms) is some(:superseded(_, 2))
  expect client.receive(0, :superseded(1, 2), 61ms) is none and client.is_idle()
  expect recipients(client.start_search(3, Query {}, 61ms)).sorted() == [0, 1]
}

test "a search first asks a majority of different followers, whoever leads" {
  node_count = each(3..9)
  leader = each(0..node_count)
  var client = Client(node_count, 5s)
  _ = client.receive(leader, :leading(0), 0ms)
  for id in 1..=node_count {
    asked = recipients(client.start_search(id, Query {}, 0ms))
    expect asked.size == node_count / 2 + 1 and Set.of(asked).size == asked.size
    expect asked.all(node => node < node_count and node != leader)
  }
}

test "a change is sent again until the client gives up" {
  var client = Client(3, 5s)
  _ = client.start_change(Change { id: 1, home: "elm", listing: none }, 0ms)
  expect recipients(client.retry(50ms)) == [0, 1, 2]
  expect client.give_up(4999ms).is_empty()
  expect client.give_up(5s) is [:changed(_, none)]
  expect client.is_idle()
}

test "the client gives up on each request at its own time, and once" {
  var client = Client(3, 5s)
  for ms in 0..2 {
    now = Duration.from_ms(ms)
    _ = client.start_change(Change { id: 2 * ms + 1, home: "elm", listing: none }, now)
    _ = client.start_search(2 * ms + 2, Query {}, now)
  }

  expect client.give_up(5000ms) is [:changed(_, none), :searched(_, none)]
  expect client.changes.keys() == [3] and client.searches.keys() == [4]
  expect client.give_up(5001ms) is [:changed(_, none), :searched(_, none)]
  expect client.is_idle()
}

// Watch 1 has had its first answer, at 5ms, and saves up its lines for 2s.
fn with_batched_watch(unwatched_at: Duration? = none) -> Client {
  var client = Client(3, 5s)
  _ = client.start_search(1, Query {}, 0ms, Opening { interval: 2s })
  if unwatched_at is some(at) { expect client.unwatch(1, at) == [] }
  for node in [1, 2] { _ = client.receive(node, elm_report(1, 1), 5ms) }
  client
}

// The watch hears that so much of the log is applied. Returns the homes that it tells of at once.
fn Client.hear_up_to(edit self, applied: Position) -> List<Text> {
  log = [listed(1, "elm", 400), listed(1, "oak", 300), listed(1, "ash", 200)]
  outcome = @receive(1, :news(1, 120ms, news_in(journal_of(log, applied), Query {}, 1)), 125ms)
  some(:altered(1, lines)) = outcome else panic("the watch is open")
  lines.map(line => line.home)
}

test "a batched watch saves each line once, and its interval runs from its first answer" {
  var client = with_batched_watch()
  for applied in [2, 3, 3] { expect client.hear_up_to(applied) == [] }
  expect client.tell_batches(2004ms).is_empty()
  expect client.tell_batches(2005ms)
    is [:altered(1, [Alteration { position: 2, .. }, Alteration { position: 3, .. }])]
  expect client.tell_batches(4005ms).is_empty()
}

test "`unwatch` hands over what's saved, and makes the watch a plain one" {
  var client = with_batched_watch()
  _ = client.hear_up_to(2)
  expect client.unwatch(1, 200ms) is some([Alteration { position: 2, .. }])
  expect client.hear_up_to(3) == ["ash"]
  expect client.unwatch(1, 201ms) is none and client.tell_batches(2005ms).is_empty()

  client = with_batched_watch(unwatched_at: 1ms)
  expect client.hear_up_to(3) == ["oak", "ash"]
}
