// Watches in invented scenarios. These tests judge only by what the client was told, so they don't
// rely on the audit.
import /src/listing { Query }
import /src/news { Alteration, Effect }
import /src/simulation { Event }
import /src/story { tell }
import ./one_server { model, receipts_in }
import ./playing { FewNodes, ample_patience, story_of, stretched }

test "whatever fails, a watch tells just what one server would, or says that it's in doubt" (
  seed: Int,
  node_count: FewNodes,
) {
  set_time_limit(120s)
  events = story_of(seed, stretched(seed, node_count), ample_patience).events
  receipts = receipts_in(events)
  for first, opening in events {
    :searched(open, some(answer), _) = opening.what else continue
    if open.watch is none { continue }
    var shown = copy answer.snapshot.homes, is_in_doubt = false, has_ended = false
    var due = receipts.turns_after(answer.snapshot.stamp.position, open.query)
    unwatched_at = events.first_where(event => event.what == :took(:unwatch(open.id, false)))?.at
    for event in events[first + 1..] {
      (:altered(id, _) | :reviewed(id, _)) = event.what else continue
      if id != open.id { continue }
      expect not has_ended

      // Until this line, it hadn't been both sure and a second behind.
      if not is_in_doubt and event.at > opening.at and due.first() is some(next) {
        expect event.at - receipts.times[next] <= 1s
      }

      match event.what {
        :altered(_, told) => {
          expect told.position == due.remove(0)
          expect told.before == model(receipts.errands, told.position - 1, Query {}).get(told.home)
          expect told.after == model(receipts.errands, told.position, Query {}).get(told.home)
          expect (told.effect == Effect.gains) == not shown.has(told.home)
          if told.effect == :loses {
            shown.swap_remove(told.home)
          } else {
            shown[told.home] = told.after else panic("a home that's shown is listed")
          }

          expect shown == model(receipts.errands, told.position, open.query)
        }
        :reviewed(_, :in_doubt) => expect not replace(edit is_in_doubt, true)
        :reviewed(_, :sure_again) => expect replace(edit is_in_doubt, false)
        :reviewed(_, :ended(count)) => {
          has_ended = true
          expect count == shown.size
          expect due.all(next => receipts.times[next] > (unwatched_at else event.at))
        }
        else => panic("the watch told it")
      }
    }

    expect has_ended
  }
}

fn changes_told(events: [Event], id: Int) -> List<(Duration, Alteration)> {
  events.filter_map(event => {
    :altered(teller, line) = event.what else return none
    if teller == id { (event.at, line) } else { none }
  })
}

// The story, without the watches' steps and their lines about changes.
fn other_lines(events: [Event]) -> List<Text> {
  events
    .filter(event => event.what is not (:started(_, :watch(_, _)) | :altered(_, _)))
    .map(event => tell(event))
}

test "whatever fails, batching changes only when a watch tells its changes" (
  seed: Int,
  node_count: FewNodes,
  tenths: u8,
) {
  set_time_limit(120s)
  plain = story_of(seed, stretched(seed, node_count), ample_patience).events
  interval = Duration.from_ms(1 + Int(tenths) * 100)
  batched = story_of(seed, stretched(seed, node_count, interval), ample_patience).events
  expect other_lines(batched) == other_lines(plain)
  for opening in batched {
    :searched(open, some(_), _) = opening.what else continue
    (told, prompt) = (changes_told(batched, open.id), changes_told(plain, open.id))
    expect told.map(((_, line)) => line) == prompt.map(((_, line)) => line)

    ending = batched.first_where(event => event.what == :took(:unwatch(open.id, false)))
      else batched.last_where(event => event.what == :took(:heal))
      else panic("a scenario ends by healing")
    for index, (at, _) in told {
      heard_at = prompt[index].0
      batch_at = opening.at + (heard_at - opening.at).round_up(open.watch?.interval else 1ms)
      due_at = max(heard_at, min(batch_at, ending.at))

      // A line is early only if a loss comes with it.
      is_hurried = told[index..].any(((time, line)) => time == at and line.effect == :loses)
      expect at == due_at or (heard_at <= at < due_at and is_hurried)
    }
  }
}

test "whatever fails, a batched watch that isn't in doubt shows no home withdrawn a second ago" (
  seed: Int,
  node_count: FewNodes,
) {
  set_time_limit(120s)
  events = story_of(seed, stretched(seed, node_count, 5s), ample_patience).events
  receipts = receipts_in(events)
  for first, opening in events {
    :searched(open, some(answer), _) = opening.what else continue

    // For each home on show, the position that put it there or last updated it.
    var shown = Map.of(answer.snapshot.homes.keys(), home => (home, answer.snapshot.stamp.position))
    var is_in_doubt = false, last_at = opening.at
    for event in events[first + 1..] {
      (:altered(id, _) | :reviewed(id, _)) = event.what else continue
      if id != open.id { continue }

      // Lines that come together show nothing in between.
      has_shown = replace(edit last_at, event.at) < event.at and not is_in_doubt
      for position, errand in receipts.errands {
        if errand is :withdraw(home) and shown.get(home) is some(since) and since < position {
          expect not has_shown or event.at - receipts.times[position] <= 1s
        }
      }

      match event.what {
        :altered(_, told) if told.effect == :loses => _ = shown.swap_remove(told.home)
        :altered(_, told) => shown[told.home] = told.position
        else => is_in_doubt = event.what is :reviewed(_, :in_doubt)
      }
    }
  }
}
