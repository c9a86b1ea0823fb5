// What watches tell, from a scenario's text to the story's.
import ./scenario
import ./simulation { Load, Simulation }

// The first line of each event, and when it happened.
data Story { lines: List<(Duration, Text)>, load: Load }

// The script's steps are separated by semicolons.
fn story_of(seed: Int, script: Str, patience: Duration = 5s) -> Story {
  parsed = scenario.parse(script.replace("; ", "\n"))
  var simulation = Simulation(parsed.node_count, seed, patience)
  for step in parsed.steps { simulation.run(step) }
  simulation.run(:wait_for_requests)
  lines = simulation.take_events().map(event => (event.at, lines_of(event)[0]))
  Story { lines, load: simulation.load }
}

// What the watch told after its first answer.
fn Story.told_by(self, id: Int) -> List<Text> {
  @lines.filter_map(((_, line)) => Text(try line.strip_prefix("#{id} ")))[2..]
}

fn Story.place_of(self, start: Str) -> Int {
  @lines.find_where(((_, line)) => line.starts_with(start)) else panic("no line begins so")
}

fn Story.time_of(self, start: Str) -> Duration { @lines[@place_of(start)].0 }

test "a watch tells each change that alters its results" {
  story = story_of(
    each(1..=100),
    "list elm 500 Riverside; watch ..600 in Riverside; list oak 380 Riverside; "
      + "list oak 350 Riverside; list oak 350 Riverside; list pine 900 Hilltop; "
      + "list elm 700 Riverside; withdraw oak; wait 150ms",
  )
  expect story.told_by(2) == [
    "gains oak at position 3: off the market -> $380 in Riverside",
    "updates oak at position 4: $380 in Riverside -> $350 in Riverside",
    "loses elm at position 7: $500 in Riverside -> $700 in Riverside",
    "loses oak at position 8: $350 in Riverside -> off the market",
  ]
  expect story.load.leader_reports == 0
}

test "a quiet watch is cheap, and still prompt" {
  story = story_of(each(1..=100), "watch; wait 10s; list elm 5 Riverside; wait 1s")
  expect story.told_by(1) == ["gains elm at position 2: off the market -> $5 in Riverside"]
  expect story.time_of("#1 gains") - story.time_of("#2 is done") <= 150ms
  expect story.load.follower_reports <= 460 and story.load.leader_reports == 0
}

// The commit comes after the change starts, so this is stricter than 150ms from the commit.
test "a change is told within 150ms, wherever it falls between two rounds" (seed: Int, pause: u8) {
  story = story_of(seed, "nodes {each(3, 5)}; watch; wait {pause}ms; list elm 5 Riverside; wait 1s")
  expect story.time_of("#1 gains") - story.time_of("#2 list") <= 150ms
}

test "a watch outlasts the patience, and holds up no step" (seed: Int) {
  story = story_of(seed, "watch &; wait; wait 1s; list elm 5 Riverside; wait 1s", 50ms)
  expect story.time_of("#2 list") == story.time_of("#1 is answered") + 1s
  expect story.told_by(1)[0].starts_with("gains elm")
}

test "a watch with no first answer is over" (seed: Int) {
  story = story_of(seed, "lose 100%; watch; heal; wait 1s; list elm 5 Riverside; wait 2s", 100ms)
  expect story.time_of("#1 has no answer") == story.time_of("#1 watch") + 100ms
  expect story.told_by(1) == [] and story.load == Load {}
}

test "a watch leaves the leader alone while enough followers answer" (seed: Int) {
  trouble = each(
    "watch; crash n5",
    "watch; slow n5 2s",
    "watch; slow n2 90ms; slow n3 90ms",
    "watch; isolate n1",
    "watch; isolate n2 n3",
    "watch; delay notices 9s; list elm 5 Riverside",
    "nodes 3; watch; elect n2",
  )
  expect story_of(seed, "{trouble}; wait 3s").load.leader_reports == 0
}

test "a watch falls back on the leader when too few followers answer" (seed: Int) {
  story = story_of(seed, "watch; slow n2 9s; slow n3 9s; delay notices 9s; list elm 5 Old; wait 1s")
  expect story.told_by(1)[0].starts_with("gains elm") and 0 < story.load.leader_reports <= 5
}

test "only the watch that a delayed change affects is in doubt, until it has told that change" {
  story = story_of(
    each(1..=100),
    "list elm 5 Riverside; watch in Riverside; watch in Hilltop; delay notices 3s; withdraw elm; "
      + "wait 5s",
  )
  expect story.told_by(2) == [
    "is in doubt",
    "loses elm at position 3: $5 in Riverside -> off the market",
    "is sure again",
  ]
  expect story.time_of("#2 is in doubt") - story.time_of("#4 is done") <= 1s
  expect story.told_by(3) == [] and story.load.leader_reports == 0
}

const outage = "watch; crash n3; crash n4; crash n5; wait 10s"

test "a watch is in doubt for as long as it has no majority" {
  story = story_of(each(1..=100), "{outage}; restart; list elm 5 Riverside; wait 2s")
  gain = "gains elm at position 2: off the market -> $5 in Riverside"

  // If the restarted nodes first reply while the listing is pending, it has to be told first.
  expect story.told_by(1).sorted() == [gain, "is in doubt", "is sure again"]
  expect story.time_of("#1 is in doubt") - story.time_of("crash n5") <= 1s
  expect 0s < story.time_of("#1 is sure again") - story.time_of("restart") <= 150ms
}

test "with nothing pending, a watch is sure again within 30ms of a majority's return" (seed: Int) {
  story = story_of(seed, "{outage}; restart; wait 1s")
  expect story.time_of("#1 is sure again") - story.time_of("restart") <= 30ms
}

test "a watch that needs the leader for its majority is never in doubt" {
  story =
    story_of(each(1..=100), "nodes 3; crash n3; watch; wait 10s; list elm 5 Riverside; wait 1s")
  expect story.told_by(1) == ["gains elm at position 2: off the market -> $5 in Riverside"]
}

test "a sure watch stays sure while a majority is healthy and nothing relevant is pending" (
  seed: Int,
) {
  trouble = each(
    "crash n1",
    "crash n1; crash n2",
    "crash n4; crash n5",
    "slow n4 700ms; slow n5 700ms",
    "isolate n1 n2; wait 1s; crash n2",
    "elect n3; crash n4; crash n5",
    "delay commits 9s; list elm 5 Riverside &",
    "delay notices 9s; list elm 5 Riverside",
  )
  expect story_of(seed, "watch in Hilltop; {trouble}; wait 4s").told_by(1) == []
}

test "a steady stream of changes that each settle in time leaves a watch sure" (seed: Int) {
  stream = List.filled_by(40, price => "list elm {price} Riverside; wait 60ms").join("; ")
  told = story_of(seed, "watch; delay notices 600ms; {stream}; wait 1s").told_by(1)
  expect told.size == 40 and not told.has("is in doubt")
}

test "a first answer that took over a second is in doubt from the start" (seed: Int) {
  story = story_of(seed, "delay notices 2s; list elm 5 Riverside; watch; wait 1s")
  expect story.told_by(2) == ["is in doubt", "is sure again"]
  expect story.time_of("#2 is in doubt") == story.time_of("#2 is answered")
  expect story.time_of("#2 is sure again") - story.time_of("#2 is answered") <= 10ms
}
