// Searches and changes in invented scenarios. These tests judge only by what the client was told,
// so they don't rely on the audit.
import /src/chaos { homes, invent }
import /src/journal { Receipt }
import /src/listing { Listing, Query }
import /src/scenario { Errand }
import /src/story { tell }
import ./one_server { model, receipts_in }
import ./playing { FewNodes, ample_patience, invented, play, story_of, stretched }

test "whatever fails, every request ends, and clients see one server" (
  seed: Int,
  node_count: FewNodes,
) {
  set_time_limit(120s)
  story = story_of(seed, invented(seed, node_count), ample_patience).events.map(event => event.what)
  var errands = Map<Int, Errand>(), receipts = Map<Int, Errand>()
  var newest_receipt = 0, done_before = Map<Int, Int>(), ended_count = 0
  for what in story {
    if what is :started(id, errand) {
      errands[id] = errand
      done_before[id] = newest_receipt
    } else if what is :changed(id, _, some(Receipt { position, .. })) {
      expect position > done_before[id] and not receipts.has(position)
      receipts[position] = errands[id]
      newest_receipt = max(newest_receipt, position)
      ended_count += 1
    }
  }

  // A superseded change is in no receipt, so the model shows none of them.
  for what in story {
    :superseded(id, _, by) = what else continue
    expect by > id and story.any(other => other is :changed(done, _, some(_)) and done == by)
    expect homes.any(home => [id, by].all(each => effect_on(home, errands[each]) is not none))
    ended_count += 1
  }

  for what in story {
    :searched(open, some(answer), waits) = what else continue
    position = answer.snapshot.stamp.position
    expect answer.snapshot.homes == model(receipts, position, open.query)
    expect answer.snapshot.homes == model(receipts, max(position, done_before[open.id]), open.query)
    expect waits.all(wait => wait.fate != :undecided)
    ended_count += 1
  }

  expect ended_count == errands.size
}

// What a change makes of this home, or none if the errand isn't a change to it.
fn effect_on(home: Str, errand: Errand) -> Listing?? {
  match errand {
    :list(changed, listing) if changed == home => some(listing)
    :withdraw(changed) if changed == home => some(none)
    else => none
  }
}

// Here the client often gives up.
test "whatever fails, a search shows nothing that was asked for before a change that's done" (
  seed: Int,
  node_count: FewNodes,
  patience_ms: u8,
) {
  set_time_limit(120s)
  var errands = Map<Int, Errand>(), done = List<Int>(), done_before = Map<Int, List<Int>>()
  story = story_of(seed, invented(seed, node_count), 20ms + Duration.from_ms(patience_ms))
  for what in story.events.map(event => event.what) {
    if what is :started(id, errand) {
      errands[id] = errand
      done_before[id] = done
    } else if what is :changed(id, _, some(_)) {
      done.push(id)
    }

    :searched(open, some(answer), _) = what else continue
    for home in homes {
      latest = done_before[open.id].filter(id => effect_on(home, errands[id]) is not none).max()
        else continue
      expect errands.any((id, errand) => {
        listing = effect_on(home, errand) else return false
        shown = if open.query.matches(listing) { listing } else { none }
        id >= latest and answer.snapshot.homes.get(home) == shown
      })
    }
  }
}

// An invented scenario ends with every node running, which is more than a client is promised.
test "whatever failed, every request ends once a bare majority is running and healthy" (
  seed: Int,
  node_count: FewNodes,
) {
  set_time_limit(120s)
  var simulation = play(seed, "nodes {node_count}", ample_patience)
  steps = invent(seed, node_count, 50).steps
  repair = steps.find_last_where(step => step == :heal) else panic("a scenario ends by healing")
  for step in steps[..repair] + [:heal, :restart] { simulation.run(step) }

  first_down = seed.floor_mod(node_count)
  for offset in 0..(node_count - 1) / 2 {
    simulation.run(:crash(:node((first_down + offset) % node_count)))
  }

  simulation.run(:request(:withdraw("12-elm"), true))
  simulation.run(:request(:search(Query {}), true))
  simulation.run(:wait_for_requests)
  for event in simulation.take_events() {
    expect event.what is not (:changed(_, _, none) | :searched(_, none, _))
  }
}

test "whatever fails, a receipt says that the home wasn't on the market just when it wasn't" (
  seed: Int,
  node_count: FewNodes,
) {
  set_time_limit(120s)
  events = story_of(seed, stretched(seed, node_count), ample_patience).events
  errands = receipts_in(events).errands
  for event in events {
    :changed(_, _, some(Receipt { position, .. })) = event.what else continue
    market = model(errands, position - 1, Query {})
    remark = match errands[position] {
      :withdraw(home) if not market.has(home) => ", but {home} wasn't on the market"
      else => ""
    }

    expect tell(event).ends_with(", at position {position}{remark}\n")
  }
}
