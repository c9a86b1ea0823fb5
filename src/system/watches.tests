// What a watch tells and costs, when it's in doubt, and how it ends.
import random
import /src/cluster { NodeId }
import /src/listing { Query }
import /src/samples { riverside }
import /src/simulation { Load, events_in }
import /src/story { tell }
import ./playing { FewNodes, play, recover, story_of, trouble }

pub const gains_elm = "gains elm at position 2: off the market -> $5 in Riverside"
pub const loses_elm = "loses elm at position 3: $5 in Riverside -> off the market"

test "a watch tells each change that alters its results" {
  story = story_of(
    each(1..=100),
    "list elm 500 Riverside; watch ..600 in Riverside; list oak 380 Riverside; "
      + "list oak 350 Riverside; list oak 350 Riverside; list pine 900 Hilltop; "
      + "list elm 700 Riverside; withdraw oak",
  )
  expect story.told_by(2) == [
    "gains oak at position 3: off the market -> $380 in Riverside",
    "updates oak at position 4: $380 in Riverside -> $350 in Riverside",
    "loses elm at position 7: $500 in Riverside -> $700 in Riverside",
    "loses oak at position 8: $350 in Riverside -> off the market",
    "ends with no homes",
  ]
  expect story.load.leader_reports == 0
}

test "a quiet watch is cheap, and still prompt" {
  story = story_of(each(1..=100), "watch; wait 10s; list elm 5 Riverside; wait 1s")
  expect story.told_by(1) == [gains_elm, "ends with 1 home"]
  expect story.time_of("#1 gains") - story.time_of("#2 is done") <= 150ms
  expect story.load.follower_reports <= 460 and story.load.leader_reports == 0
}

// The commit comes after the change starts, so this is stricter than 150ms from the commit.
test "a change is told within 150ms, wherever it falls between two rounds" (seed: Int, pause: u8) {
  story = story_of(seed, "nodes {each(3, 5)}; watch; wait {pause}ms; list elm 5 Riverside; wait 1s")
  expect story.time_of("#1 gains") - story.time_of("#2 list") <= 150ms
}

test "a watch outlasts the patience, and holds up no step" (seed: Int) {
  story = story_of(seed, "watch &; wait; wait 1s; list elm 5 Riverside; wait 1s", patience: 50ms)
  expect story.time_of("#2 list") == story.time_of("#1 is answered") + 1s
  expect story.told_by(1)[0].starts_with("gains elm")
}

test "a watch with no first answer is over" (seed: Int) {
  story = story_of(
    seed,
    "lose 100%; watch; heal; wait 1s; list elm 5 Riverside; wait 2s",
    patience: 100ms,
  )
  expect story.time_of("#1 has no answer") == story.time_of("#1 watch") + 100ms
  expect story.told_by(1) == [] and story.load == Load {}
}

test "a watch leaves the leader alone while enough followers answer" (seed: Int) {
  mishap = each(
    "watch; crash n5",
    "watch; slow n5 2s",
    "watch; slow n2 90ms; slow n3 90ms",
    "watch; isolate n1",
    "watch; isolate n2 n3",
    "watch; delay notices 9s; list elm 5 Riverside",
    "nodes 3; watch; elect n2",
  )
  expect story_of(seed, "{mishap}; wait 3s", patience: 5s).load.leader_reports == 0
}

test "a watch falls back on the leader when too few followers answer" (seed: Int) {
  story = story_of(seed, "watch; slow n2 9s; slow n3 9s; delay notices 9s; list elm 5 Old; wait 1s")
  expect story.told_by(1)[0].starts_with("gains elm") and 0 < story.load.leader_reports <= 5
}

test "only the watch that a delayed change affects is in doubt, until it has told that change" {
  story = story_of(
    each(1..=100),
    "list elm 5 Riverside; watch in Riverside; watch in Hilltop; delay notices 3s; withdraw elm; "
      + "wait 5s",
  )
  expect story.told_by(2) == ["is in doubt", loses_elm, "is sure again", "ends with no homes"]
  expect story.time_of("#2 is in doubt") - story.time_of("#4 is done") <= 1s
  expect story.told_by(3) == ["ends with no homes"] and story.load.leader_reports == 0
}

const outage = "watch; crash n3; crash n4; crash n5; wait 10s"

test "a watch is in doubt for as long as it has no majority" {
  story = story_of(each(1..=100), "{outage}; restart; list elm 5 Riverside; wait 2s")

  // If the restarted nodes first reply while the listing is pending, it has to be told first.
  expect story.told_by(1).sorted()
    == ["ends with 1 home", gains_elm, "is in doubt", "is sure again"]
  expect story.time_of("#1 is in doubt") - story.time_of("crash n5") <= 1s
  expect 0s < story.time_of("#1 is sure again") - story.time_of("restart") <= 150ms
}

test "with nothing pending, a watch is sure again within 30ms of a majority's return" (seed: Int) {
  story = story_of(seed, "{outage}; restart; wait 1s")
  expect story.time_of("#1 is sure again") - story.time_of("restart") <= 30ms
}

test "a watch that needs the leader for its majority is never in doubt" {
  story =
    story_of(each(1..=100), "nodes 3; crash n3; watch; wait 10s; list elm 5 Riverside; wait 1s")
  expect story.told_by(1) == [gains_elm, "ends with 1 home"]
}

test "a sure watch stays sure while a majority is healthy and nothing relevant is pending" (
  seed: Int,
) {
  mishap = each(
    "crash n1",
    "crash n1; crash n2",
    "crash n4; crash n5",
    "slow n4 700ms; slow n5 700ms",
    "isolate n1 n2; wait 1s; crash n2",
    "elect n3; crash n4; crash n5",
    "delay commits 9s; list elm 5 Riverside &",
    "delay notices 9s; list elm 5 Riverside",
  )
  expect story_of(seed, "watch in Hilltop; {mishap}; wait 4s", patience: 5s).told_by(1)
    == ["ends with no homes"]
}

test "a steady stream of changes that each settle in time leaves a watch sure" (seed: Int) {
  stream = List.filled_by(40, price => "list elm {price} Riverside; wait 60ms").join("; ")
  told = story_of(seed, "watch; delay notices 600ms; {stream}; wait 1s").told_by(1)
  expect told.size == 41 and not told.has("is in doubt")
}

test "a first answer that took over a second is in doubt from the start" (seed: Int) {
  story = story_of(seed, "delay notices 2s; list elm 5 Riverside; watch; wait 1s", patience: 5s)
  expect story.told_by(2) == ["is in doubt", "is sure again", "ends with 1 home"]
  expect story.time_of("#2 is in doubt") == story.time_of("#2 is answered")
  expect story.time_of("#2 is sure again") - story.time_of("#2 is answered") <= 10ms
}

test "`unwatch` first tells what was committed before it, and nothing follows" {
  story = story_of(
    each(1..=100),
    "list elm 5 Riverside; watch; delay notices 300ms; withdraw elm; list elm 5 Riverside; "
      + "unwatch 2; withdraw elm; wait 2s",
  )
  regains_elm = "gains elm at position 4: off the market -> $5 in Riverside"
  expect story.told_by(2) == [loses_elm, regains_elm, "ends with 1 home"]
  expect story.place_of("unwatch 2") < story.place_of("#2 ends") < story.place_of("#5 withdraw")
}

test "a watch never tells a change that's discarded" {
  script = "watch; isolate n1 n2; list elm 5 Riverside; wait 2s; heal; wait 1s"
  story = story_of(each(1..=100), script, patience: 100ms)
  expect story.place_of("#2 is unconfirmed") < story.place_of("heal")
  expect story.told_by(1) == ["ends with no homes"]
}

test "a watch tells each change once, across leaders and followers" {
  story = story_of(
    each(1..=100),
    "nodes 3; list elm 5 Riverside; watch; isolate n1; withdraw elm; wait 3s; heal; crash n2; "
      + "list oak 7 Riverside; wait 2s",
  )
  expect story.told_by(2) == [
    "loses elm at position {story.position_of(3)}: $5 in Riverside -> off the market",
    "gains oak at position {story.position_of(4)}: off the market -> $7 in Riverside",
    "ends with 1 home",
  ]
}

test "a watch that can't be sure ends in doubt, when the patience runs out" {
  story = story_of(each(1..=100), outage, patience: 5s)
  expect story.told_by(1) == ["is in doubt", "ends in doubt"]
  expect story.time_of("#1 ends") - story.time_of("crash n5") == 15s
}

test "a first answer comes before the ending, and a second `unwatch` is skipped" {
  story = story_of(each(1..=100), "watch &; unwatch 1; unwatch 1; search")
  expect story.lines.map(((_, line)) => Text(line.cut_text(" after").0))[1..] == [
    "#1 watch",
    "unwatch 1",
    "#1 is answered",
    "#1 ends with no homes",
    "unwatch 1: skipped, as that watch is already over or ending",
    "#2 search",
    "#2 is answered",
  ]
}

test "`unwatch &` holds up no step, and `wait` waits for it" (seed: Int) {
  opening = each("watch", "watch &")
  story = story_of(seed, "{opening}; unwatch 1&; unwatch 1; heal; wait; restart")
  expect story.time_of("unwatch 1") == story.time_of("unwatch 1: skipped")
  expect story.time_of("unwatch 1") == story.time_of("heal")
  expect story.time_of("#1 ends with no homes") == story.time_of("restart")
}

test "an `unwatch` ends with a first answer that never comes" (seed: Int) {
  story =
    story_of(seed, "lose 100%; watch &; wait 1s; unwatch 1; unwatch 1; heal; wait 9s", patience: 5s)
  expect story.time_of("#1 has no answer") == story.time_of("unwatch 1: skipped")
  expect story.told_by(1) == []
}

test "an ending's patience counts from its step, though the first answer was still due" (
  seed: Int,
) {
  script = "slow n2 5ms; slow n3 5ms; watch &; wait 1ms; unwatch 1 &; wait 10ms; lose 100%"
  story = story_of(seed, script, patience: 500ms)
  expect story.time_of("#1 ends in doubt") - story.time_of("unwatch 1") == 500ms
}

test "an ending doesn't wait for changes that keep coming after it" (seed: Int) {
  stream = List.filled_by(40, price => "list elm {price} Riverside; wait 20ms").join("; ")
  story = story_of(seed, "watch; delay notices 300ms; list oak 5 Old; unwatch 1 &; {stream}")
  expect story.time_of("#1 ends with") - story.time_of("unwatch 1") <= 380ms
}

test "the remaining watches end together, after the open requests" (seed: Int) {
  story =
    story_of(seed, "list oak 5 Old; watch; watch ..5 &; delay commits 200ms; list elm 9 Old &")
  expect story.told_by(2).last() == "ends with 2 homes" and story.told_by(3) == ["ends with 1 home"]
  expect 0s < story.time_of("#3 ends") - story.time_of("#4 is done") <= 11ms

  cut_off = story_of(seed, "watch; watch; lose 100%", patience: 5s)
  expect cut_off.time_of("#1 ends in doubt") == cut_off.time_of("#2 ends in doubt")
}

test "a watch stays sure while a majority is healthy, whatever befalls the rest" (
  seed: Int,
  node_count: FewNodes,
) {
  var simulation = play(seed, "nodes {node_count}"), rng = random.new(seed)
  simulation.run(:request(:watch(Query { neighborhood: "Hilltop" }, none), false))
  var nodes = List.filled_by(node_count, at => NodeId(at))
  for price in 0..6 {
    rng.shuffle(edit nodes)
    trouble(edit simulation, nodes[..(node_count - 1) / 2], edit rng)
    simulation.run(:request(:list("elm", riverside(price)), true))
    simulation.run(:wait(Duration.from_ms(rng.below(1500))))
    recover(edit simulation)
  }

  expect events_in(simulation).all(event => event.what is not (:altered(_, _) | :reviewed(_, _)))
}

test "a quiet watch costs at most 40 reports in any second, with its first answer" (seed: Int) {
  var simulation = play(seed, "watch &")
  var counts: List<Int> = [0]
  for _ in 0..2500 {
    simulation.run(:wait(1ms))
    counts.push(simulation.load.follower_reports)
    expect counts[counts.size - 1] - counts[max(counts.size - 1001, 0)] <= 40
  }
}

test "withdrawing a home that isn't listed holds up no search, and tells a watch nothing" {
  story = story_of(each(1..=100), "watch; delay commits 300ms; withdraw elm &; wait 20ms; search")
  explanation = tell(story.events[story.place_of("#3 is answered")])
  expect explanation.count("; pending changes: 0 relevant, 1 unrelated\n") == 3
  expect explanation.contains("It didn't wait")
  expect story.place_of("#3 is answered") < story.place_of("#2 is done")
  expect story.receipt_of(2) == "at position 2, but elm wasn't on the market"
  expect story.told_by(1) == ["ends with no homes"]
}

test "a change that leaves a listing the same is waited for, but a watch doesn't tell it" {
  steps = "list elm 5 R; watch; delay notices 2s; list elm 5 R; search"
  story = story_of(each(1..=100), steps, patience: 5s)
  expect tell(story.events[story.place_of("#4 is answered")])
    .contains("  elm: $5 in R -> $5 in R (position 3, term 1): committed\n")
  expect story.told_by(2) == ["is in doubt", "is sure again", "ends with 1 home"]
}
