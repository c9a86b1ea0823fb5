// When a `watch every TIME` tells its lines.
import random
import /src/news { Alteration }
import /src/samples { riverside }
import /src/scenario { Errand }
import /src/simulation { committed_in, events_in }
import ./playing { FewNodes, play, story_of }
import ./watches { gains_elm, loses_elm }

test "a batched watch tells its changes together, at multiples of its interval" {
  story = story_of(
    each(1..=100),
    "list elm 500 Riverside; watch every 10s ..600 in Riverside; list oak 380 Riverside; wait 3s; "
      + "list oak 350 Riverside; list pine 900 Hilltop; wait 8s; list ash 400 Riverside; wait 20s",
  )
  expect story.text.contains("  #2 watch every 10000ms ..600 in Riverside\n")
  expect story.text.contains("shows 1 home:\n               elm: $500 in Riverside\n")
  expect story.told_by(2) == [
    "gains oak at position 3: off the market -> $380 in Riverside",
    "updates oak at position 4: $380 in Riverside -> $350 in Riverside",
    "gains ash at position 6: off the market -> $400 in Riverside",
    "ends with 3 homes",
  ]
  expect story.delays_of(2) == [10s, 10s, 20s] and story.load.leader_reports == 0
}

test "a batched watch holds up no plain one" {
  story = story_of(
    each(1..=100),
    "watch every 2s in Old Town; watch in Old Town; list elm 5 Old Town; list elm 6 Old Town; "
      + "wait 3s",
  )
  expect story.told_by(2) == [
    "gains elm at position 2: off the market -> $5 in Old Town",
    "updates elm at position 3: $5 in Old Town -> $6 in Old Town",
    "ends with 1 home",
  ]
  expect story.time_of("#2 gains") - story.time_of("#3 is done") <= 150ms
  expect story.time_of("#2 updates") - story.time_of("#4 is done") <= 150ms
  expect story.told_by(1) == story.told_by(2) and story.delays_of(1) == [2s, 2s]
}

test "batches are timed from the first answer, however long that took" {
  story = story_of(
    each(1..=100),
    "delay notices 300ms; list elm 5 Riverside; watch every 2s; heal; list oak 7 Riverside; "
      + "wait 3s",
  )
  expect story.time_of("#2 is answered") - story.time_of("#2 watch") > 250ms
  expect story.text.contains("shows 1 home:\n               elm: $5 in Riverside\n")
  expect story.told_by(2)
    == ["gains oak at position 3: off the market -> $7 in Riverside", "ends with 2 homes"]
  expect story.delays_of(2) == [2s]
}

test "a batched watch tells what it has saved as it begins to end" {
  (ending, moment) = each(("; unwatch 1", "unwatch 1"), ("", "#4 is done"))
  story = story_of(
    each(1..=100),
    "watch every 60s; list elm 5 Riverside; withdraw elm; list oak 7 Riverside{ending}",
  )
  gains_oak = "gains oak at position 4: off the market -> $7 in Riverside"
  expect story.told_by(1) == [gains_elm, loses_elm, gains_oak, "ends with 1 home"]
  expect story.place_of(moment) < story.place_of("#1 gains")
  expect story.time_of("#1 ends") - story.time_of(moment) <= 50ms
}

const saved_outage = "list elm 5 Riverside; wait 500ms; crash n3; crash n4; crash n5"

test "doubt isn't saved up, and brings no batch forward" {
  story = story_of(each(1..=100), "watch every 10s; {saved_outage}; wait 2s; restart; wait 9s")
  expect story.told_by(1) == ["is in doubt", "is sure again", gains_elm, "ends with 1 home"]
  expect story.time_of("#1 is in doubt") - story.time_of("crash n5") <= 1s
  expect story.time_of("#1 is sure again") - story.time_of("restart") <= 100ms
  expect story.delays_of(1) == [10s]
}

test "a watch that ends in doubt has told what it had saved" {
  story = story_of(each(1..=100), "watch every 60s; {saved_outage}; unwatch 1", patience: 5s)
  expect story.told_by(1) == [gains_elm, "is in doubt", "ends in doubt"]
  expect story.place_of("#1 gains") == story.place_of("unwatch 1") + 1
  expect story.time_of("#1 gains") == story.time_of("unwatch 1")
  expect story.time_of("#1 ends") - story.time_of("unwatch 1") == 5s
}

test "a batched watch doesn't show a withdrawn home for more than a second" (seed: Int, pause: u8) {
  // After the others, the withdrawal would be no change to its results.
  loss = each("withdraw elm", "list elm 9 Old; withdraw elm", "list elm 5 Hilltop; withdraw elm")
  story = story_of(
    seed,
    "list elm 5 Old; watch every 3s ..8 in Old; wait {pause}ms; {loss}; list oak 7 Old; wait 4s",
  )
  expect 850ms <= story.time_of("#2 loses elm") - story.time_of("#3 is done") <= 1s
  expect story.told_by(2).size == 3 and story.delays_of(2)[1] == 3s
}

// Each listing may be pending when the watch asks, which keeps that round from confirming its time.
test "a batched watch tells a loss 750ms to 1s after its commit, whatever came just before" (
  seed: Int,
  node_count: FewNodes,
) {
  set_time_limit(120s)
  loss = each(Errand.withdraw("elm"), :list("elm", riverside(9)))
  var simulation = play(seed, "nodes {node_count}; list elm 5 Riverside; watch every 60s ..8")
  var rng = random.new(seed)
  for number in 0..rng.below(40) {
    simulation.run(:request(:list("home-{number}", riverside(6)), false))
  }

  simulation.run(:wait(Duration.from_ms(rng.below(120))))
  position = committed_in(simulation) + 1
  simulation.run(:request(loss, true))
  while committed_in(simulation) < position { simulation.run(:wait(1ms)) }
  committed_at = simulation.now
  simulation.run(:wait(1s))
  told = events_in(simulation).filter(event => event.what is :altered(_, _) | :reviewed(_, _))
  expect told.last()?.what is some(:altered(_, Alteration { effect: :loses, .. }))
  expect told.all(event => event.at - committed_at >= 750ms)
}

test "an early loss brings the gain just before it along" {
  story = story_of(
    each(1..=100),
    "list elm 5 R; watch every 60s; wait 103ms; list oak 6 R; wait 100ms; withdraw elm; wait 2s",
  )
  expect story.time_of("#2 gains oak") == story.time_of("#2 loses elm")
  expect 740ms <= story.time_of("#2 loses elm") - story.time_of("#4 is done") <= 1s
}

test "a loss waits for its batch if that's soon enough, or if the home was never shown" (
  seed: Int,
) {
  (script, delays): (Str, List<Duration>) = each(
    ("list elm 5 Old; watch every 800ms; withdraw elm", [800ms]),
    ("list elm 5 Old; watch every 3s; wait 2200ms; withdraw elm", [3s]),
    ("list oak 5 Old; watch every 3s; list elm 5 Old; withdraw elm", [3s, 3s]),
  )
  story = story_of(seed, "{script}; wait 4s")
  expect story.delays_of(2) == delays and not story.told_by(2).has("is in doubt")
}

test "a batched watch that's in doubt tells a withdrawal before it's sure again" (seed: Int) {
  story =
    story_of(seed, "list elm 5 Riverside; watch every 60s; delay notices 3s; withdraw elm; wait 5s")
  expect story.told_by(2) == ["is in doubt", loses_elm, "is sure again", "ends with no homes"]
  expect story.time_of("#2 loses") == story.time_of("#2 is sure again")
}

test "a batch comes on time while its watch is in doubt" (seed: Int) {
  story = story_of(seed, "watch every 2s; {saved_outage}; wait 3s", patience: 5s)
  expect story.told_by(1) == ["is in doubt", gains_elm, "ends in doubt"]
  expect story.delays_of(1) == [2s]
}

test "a watch that's ending saves nothing, even if its first answer was still due" (seed: Int) {
  rest = "delay notices 300ms; list elm 5 Riverside; unwatch 1 &; list oak 7 Riverside; wait 1s"
  (start, ampersand) = each(("heal", ""), ("slow n2 50ms; slow n3 50ms", " &"))
  plain = story_of(seed, "{start}; watch{ampersand}; {rest}")
  batched = story_of(seed, "{start}; watch every 9s{ampersand}; {rest}")
  expect batched.text.replace(" every 9000ms", "") == plain.text
}

test "the longest interval never comes round" {
  story = story_of(1, "watch every 1152921504606846ms; list elm 5 Riverside; wait 2s; unwatch 1")
  expect story.time_of("#1 gains") == story.time_of("unwatch 1")
}

test "after an outage, a batched watch tells a loss later than a plain one, but within 1s" {
  story = story_of(
    each(1..=100),
    "list elm 5 R; watch every 60s; watch; lose 100%; withdraw elm &; wait 2s; heal; wait 3s",
    patience: 5s,
  )
  loss = "loses elm at position {story.position_of(4)}: $5 in R -> off the market"
  for id in [2, 3] {
    expect story.told_by(id) == ["is in doubt", "is sure again", loss, "ends with no homes"]
  }

  expect story.time_of("#3 loses") < story.time_of("#2 loses") <= story.time_of("#4 is done") + 1s
}
