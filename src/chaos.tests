import ./journal { Receipt }
import ./news { Alteration, Effect }
import ./scenario
import ./simulation { Event }
import ./story { tell }
import ./system/playing { FewNodes, play, story_of }

test "an invented scenario reads back from its script" (seed: Int, node_count: NodeCount) {
  original = invent(seed, node_count, 30)
  expect scenario.parse(original.script()) == original
}

test "spacing and comments never change what a scenario means" (seed: Int) {
  original = invent(seed, 5, 30)
  gap = each(" ", "\t", "  ", "\u{a0}")
  before_ampersand = each("", " ", "\t", "\u{202f}")
  ending = each("", " ", "\r", " # a note &", "\u{3000}#\u{a0}a note")
  lines = original.script().lines().map(line => {
    line.replace(" &", "&").replace(" ", gap).replace("&", "{before_ampersand}&") + ending
  })

  expect scenario.parse(lines.join("\n")) == original
}

// With this patience, every request outlasts an invented scenario's faults.
const ample = 1m

fn invented(seed: Int, node_count: NodeCount) -> Text { invent(seed, node_count, 50).script() }

// What a single server would show, if it made the changes with receipts up to this position.
fn model(receipts: Map<Int, Errand>, position: Int, query: Query) -> Map<Text, Listing> {
  var market = Map<Text, Listing>()
  for at in 1..=position {
    match receipts.get(at) {
      some(:list(home, listing)) => market[home] = listing
      some(:withdraw(home)) => _ = market.swap_remove(home)
      else => {}
    }
  }

  market.filter(
    (_, listing) => listing.price >= (query.lowest else 0)
      and listing.price <= (query.highest else listing.price)
      and listing.neighborhood == (query.neighborhood else listing.neighborhood)
  )
}

// This judges only by what clients were told, so it doesn't rely on the audit.
test "whatever fails, every request ends, and clients see one server" (
  seed: Int,
  node_count: FewNodes,
) {
  set_time_limit(120s)
  story = story_of(seed, invented(seed, node_count), ample).events.map(event => event.what)
  var errands = Map<Int, Errand>(), receipts = Map<Int, Errand>()
  var newest_receipt = 0, done_before = Map<Int, Int>(), ended_count = 0
  for what in story {
    if what is :started(id, errand) {
      errands[id] = errand
      done_before[id] = newest_receipt
    } else if what is :changed(id, _, some(Receipt { position, .. })) {
      expect position > done_before[id] and not receipts.has(position)
      receipts[position] = errands[id]
      newest_receipt = max(newest_receipt, position)
      ended_count += 1
    }
  }

  // A superseded change is in no receipt, so the model shows none of them.
  for what in story {
    :superseded(id, _, by) = what else continue
    expect by > id and story.any(other => other is :changed(done, _, some(_)) and done == by)
    expect homes.any(home => [id, by].all(each => effect_on(home, errands[each]) is not none))
    ended_count += 1
  }

  for what in story {
    :searched(open, some(answer), waits) = what else continue
    position = answer.snapshot.stamp.position
    expect answer.snapshot.homes == model(receipts, position, open.query)
    expect answer.snapshot.homes == model(receipts, max(position, done_before[open.id]), open.query)
    expect waits.all(wait => wait.fate != :undecided)
    ended_count += 1
  }

  expect ended_count == errands.size
}

// What a change makes of this home, or none if the errand isn't a change to it.
fn effect_on(home: Str, errand: Errand) -> Listing?? {
  match errand {
    :list(changed, listing) if changed == home => some(listing)
    :withdraw(changed) if changed == home => some(none)
    else => none
  }
}

// This too judges only by what the client was told, and here it often gives up.
test "whatever fails, a search shows nothing that was asked for before a change that's done" (
  seed: Int,
  node_count: FewNodes,
  patience_ms: u8,
) {
  set_time_limit(120s)
  var errands = Map<Int, Errand>(), done = List<Int>(), done_before = Map<Int, List<Int>>()
  story = story_of(seed, invented(seed, node_count), 20ms + Duration.from_ms(patience_ms))
  for what in story.events.map(event => event.what) {
    if what is :started(id, errand) {
      errands[id] = errand
      done_before[id] = done
    } else if what is :changed(id, _, some(_)) {
      done.push(id)
    }

    :searched(open, some(answer), _) = what else continue
    for home in homes {
      latest = done_before[open.id].filter(id => effect_on(home, errands[id]) is not none).max()
        else continue
      expect errands.any((id, errand) => {
        listing = effect_on(home, errand) else return false
        shown = if open.query.matches(listing) { listing } else { none }
        id >= latest and answer.snapshot.homes.get(home) == shown
      })
    }
  }
}

// An invented scenario ends with every node running, which is more than a client is promised.
test "whatever failed, every request ends once a bare majority is running and healthy" (
  seed: Int,
  node_count: FewNodes,
) {
  set_time_limit(120s)
  var simulation = play(seed, "nodes {node_count}", ample)
  steps = invent(seed, node_count, 50).steps
  repair = steps.find_last_where(step => step == :heal) else panic("a scenario ends by healing")
  for step in steps[..repair] + [:heal, :restart] { simulation.run(step) }

  first_down = seed.floor_mod(node_count)
  for offset in 0..(node_count - 1) / 2 {
    simulation.run(:crash(:node((first_down + offset) % node_count)))
  }

  simulation.run(:request(:withdraw("12-elm"), true))
  simulation.run(:request(:search(Query {}), true))
  simulation.run(:wait_for_requests)
  for event in simulation.take_events() {
    expect event.what is not (:changed(_, _, none) | :searched(_, none, _))
  }
}

// An invented scenario whose pauses are stretched, so that faults can outlast a second. Given an
// interval, its first watch has that one and the rest have their own. Otherwise they're all plain.
fn stretched(seed: Int, node_count: NodeCount, interval: Interval? = none) -> Text {
  var steps: List<Step> = [:request(:watch(Query {}, interval), false)]
  for step in invent(seed, node_count, 50).steps {
    steps.push(match step {
      :wait(span) => :wait(min(span * 5, 1500ms))
      :unwatch(id, in_background) => :unwatch(id + 1, in_background)
      :request(:watch(query, _), in_background) if interval is none =>
        :request(:watch(query, none), in_background)
      else => step
    })
  }

  // The last `heal` shows when the remaining watches begin to end.
  steps.append([:wait_for_requests, :heal])
  Scenario { node_count, steps }.script()
}

// When each position's receipt came, which is no earlier than its commit, and what was done there.
data Receipts { times: Map<Int, Duration> = Map(), errands: Map<Int, Errand> = Map() }

fn receipts_in(events: [Event]) -> Receipts {
  var errands = Map<Int, Errand>(), receipts = Receipts {}
  for event in events {
    if event.what is :started(id, errand) { errands[id] = errand }
    :changed(id, _, some(Receipt { position, .. })) = event.what else continue
    receipts.times[position] = event.at
    receipts.errands[position] = errands[id]
  }

  receipts
}

// The positions after this one at which a single server's results would change.
fn Receipts.turns_after(self, position: Int, query: Query) -> List<Int> {
  @errands.keys().sorted().filter(at => {
    at > position and model(@errands, at - 1, query) != model(@errands, at, query)
  })
}

test "whatever fails, a receipt says that the home wasn't on the market just when it wasn't" (
  seed: Int,
  node_count: FewNodes,
) {
  set_time_limit(120s)
  events = story_of(seed, stretched(seed, node_count), ample).events
  errands = receipts_in(events).errands
  for event in events {
    :changed(_, _, some(Receipt { position, .. })) = event.what else continue
    market = model(errands, position - 1, Query {})
    remark = match errands[position] {
      :withdraw(home) if not market.has(home) => ", but {home} wasn't on the market"
      else => ""
    }

    expect tell(event).ends_with(", at position {position}{remark}\n")
  }
}

// This too judges only by what the client was told.
test "whatever fails, a watch tells just what one server would, or says that it's in doubt" (
  seed: Int,
  node_count: FewNodes,
) {
  set_time_limit(120s)
  events = story_of(seed, stretched(seed, node_count), ample).events
  receipts = receipts_in(events)
  for first, opening in events {
    :searched(open, some(answer), _) = opening.what else continue
    if not open.is_watch { continue }
    var shown = copy answer.snapshot.homes, is_in_doubt = false, has_ended = false
    var due = receipts.turns_after(answer.snapshot.stamp.position, open.query)
    unwatched_at = events.first_where(event => event.what == :took(:unwatch(open.id, false)))?.at
    for event in events[first + 1..] {
      :told(id, notice) = event.what else continue
      if id != open.id { continue }
      expect not has_ended

      // Until this line, it hadn't been both sure and a second behind.
      if not is_in_doubt and event.at > opening.at and due.first() is some(next) {
        expect event.at - receipts.times[next] <= 1s
      }

      match notice {
        :altered(told) => {
          expect told.position == due.remove(0)
          expect told.before == model(receipts.errands, told.position - 1, Query {}).get(told.home)
          expect told.after == model(receipts.errands, told.position, Query {}).get(told.home)
          expect (told.effect == Effect.gains) == not shown.has(told.home)
          if told.effect == :loses {
            shown.swap_remove(told.home)
          } else {
            shown[told.home] = told.after else panic("a home that's shown is listed")
          }

          expect shown == model(receipts.errands, told.position, open.query)
        }
        :in_doubt => expect not replace(edit is_in_doubt, true)
        :sure_again => expect replace(edit is_in_doubt, false)
        :ended(count) => {
          has_ended = true
          expect count == shown.size
          expect due.all(next => receipts.times[next] > (unwatched_at else event.at))
        }
      }
    }

    expect has_ended
  }
}

fn changes_told(events: [Event], id: Int) -> List<(Duration, Alteration)> {
  events.filter_map(event => {
    :told(teller, :altered(line)) = event.what else return none
    if teller == id { (event.at, line) } else { none }
  })
}

// The story, without the watches' steps and their lines about changes.
fn other_lines(events: [Event]) -> List<Text> {
  events
    .filter(event => event.what is not (:started(_, :watch(_, _)) | :told(_, :altered(_))))
    .map(event => tell(event))
}

test "whatever fails, batching changes only when a watch tells its changes" (
  seed: Int,
  node_count: FewNodes,
  tenths: u8,
) {
  set_time_limit(120s)
  plain = story_of(seed, stretched(seed, node_count), ample).events
  interval = Duration.from_ms(1 + Int(tenths) * 100)
  batched = story_of(seed, stretched(seed, node_count, interval), ample).events
  expect other_lines(batched) == other_lines(plain)
  for opening in batched {
    :searched(open, some(_), _) = opening.what else continue
    (told, prompt) = (changes_told(batched, open.id), changes_told(plain, open.id))
    expect told.map(((_, line)) => line) == prompt.map(((_, line)) => line)

    ending = batched.first_where(event => event.what == :took(:unwatch(open.id, false)))
      else batched.last_where(event => event.what == :took(:heal))
      else panic("a scenario ends by healing")
    for index, (at, _) in told {
      heard_at = prompt[index].0
      batch_at = opening.at + (heard_at - opening.at).round_up(open.interval else 1ms)
      due_at = max(heard_at, min(batch_at, ending.at))

      // A line is early only if a loss comes with it.
      is_hurried = told[index..].any(((time, line)) => time == at and line.effect == :loses)
      expect at == due_at or (heard_at <= at < due_at and is_hurried)
    }
  }
}

test "whatever fails, a batched watch that isn't in doubt shows no home withdrawn a second ago" (
  seed: Int,
  node_count: FewNodes,
) {
  set_time_limit(120s)
  events = story_of(seed, stretched(seed, node_count, 5s), ample).events
  receipts = receipts_in(events)
  for first, opening in events {
    :searched(open, some(answer), _) = opening.what else continue

    // For each home on show, the position that put it there or last updated it.
    var shown = Map.of(answer.snapshot.homes.keys(), home => (home, answer.snapshot.stamp.position))
    var is_in_doubt = false, last_at = opening.at
    for event in events[first + 1..] {
      :told(id, notice) = event.what else continue
      if id != open.id { continue }

      // Lines that come together show nothing in between.
      has_shown = replace(edit last_at, event.at) < event.at and not is_in_doubt
      for position, errand in receipts.errands {
        if errand is :withdraw(home) and shown.get(home) is some(since) and since < position {
          expect not has_shown or event.at - receipts.times[position] <= 1s
        }
      }

      match notice {
        :altered(told) if told.effect == :loses => _ = shown.swap_remove(told.home)
        :altered(told) => shown[told.home] = told.position
        else => is_in_doubt = notice == :in_doubt
      }
    }
  }
}

test "invented scenarios have plain watches and batched ones" {
  script = invent(1, 5, 1000).script()
  expect 0 < script.count("\nwatch every ") < script.count("\nwatch ")
}
