// What watches tell, from a scenario's text to the story's.
import ./scenario
import ./simulation { Load, Simulation }

// The first line of each event, and when it happened.
data Story { lines: List<(Duration, Text)>, load: Load }

// The script's steps are separated by semicolons.
fn story_of(seed: Int, script: Str, patience: Duration = 5s) -> Story {
  parsed = scenario.parse(script.replace("; ", "\n"))
  var simulation = Simulation(parsed.node_count, seed, patience)
  for step in parsed.steps { simulation.run(step) }
  simulation.run(:wait_for_requests)
  lines = simulation.take_events().map(event => (event.at, lines_of(event)[0]))
  Story { lines, load: simulation.load }
}

// What the watch told after its first answer.
fn Story.told_by(self, id: Int) -> List<Text> {
  @lines.filter_map(((_, line)) => Text(try line.strip_prefix("#{id} ")))[2..]
}

fn Story.place_of(self, start: Str) -> Int {
  @lines.find_where(((_, line)) => line.starts_with(start)) else panic("no line begins so")
}

fn Story.time_of(self, start: Str) -> Duration { @lines[@place_of(start)].0 }

test "a watch tells each change that alters its results" {
  story = story_of(
    each(1..=100),
    "list elm 500 Riverside; watch ..600 in Riverside; list oak 380 Riverside; "
      + "list oak 350 Riverside; list oak 350 Riverside; list pine 900 Hilltop; "
      + "list elm 700 Riverside; withdraw oak; wait 150ms",
  )
  expect story.told_by(2) == [
    "gains oak at position 3: off the market -> $380 in Riverside",
    "updates oak at position 4: $380 in Riverside -> $350 in Riverside",
    "loses elm at position 7: $500 in Riverside -> $700 in Riverside",
    "loses oak at position 8: $350 in Riverside -> off the market",
  ]
  expect story.load.leader_reports == 0
}

test "a quiet watch is cheap, and still prompt" {
  story = story_of(each(1..=100), "watch; wait 10s; list elm 5 Riverside; wait 1s")
  expect story.told_by(1) == ["gains elm at position 2: off the market -> $5 in Riverside"]
  expect story.time_of("#1 gains") - story.time_of("#2 is done") <= 150ms
  expect story.load.follower_reports <= 460 and story.load.leader_reports == 0
}

// The commit comes after the change starts, so this is stricter than 150ms from the commit.
test "a change is told within 150ms, wherever it falls between two rounds" (seed: Int, pause: u8) {
  story = story_of(seed, "nodes {each(3, 5)}; watch; wait {pause}ms; list elm 5 Riverside; wait 1s")
  expect story.time_of("#1 gains") - story.time_of("#2 list") <= 150ms
}

test "a watch outlasts the patience, and holds up no step" (seed: Int) {
  story = story_of(seed, "watch &; wait; wait 1s; list elm 5 Riverside; wait 1s", 50ms)
  expect story.time_of("#2 list") == story.time_of("#1 is answered") + 1s
  expect story.told_by(1)[0].starts_with("gains elm")
}

test "a watch with no first answer is over" (seed: Int) {
  story = story_of(seed, "lose 100%; watch; heal; wait 1s; list elm 5 Riverside; wait 2s", 100ms)
  expect story.time_of("#1 has no answer") == story.time_of("#1 watch") + 100ms
  expect story.told_by(1) == [] and story.load == Load {}
}

test "a watch leaves the leader alone while enough followers answer" (seed: Int) {
  trouble = each(
    "watch; crash n5",
    "watch; slow n5 2s",
    "watch; slow n2 90ms; slow n3 90ms",
    "watch; isolate n1",
    "watch; isolate n2 n3",
    "watch; delay notices 9s; list elm 5 Riverside",
    "nodes 3; watch; elect n2",
  )
  expect story_of(seed, "{trouble}; wait 3s").load.leader_reports == 0
}

test "a watch falls back on the leader when too few followers answer" (seed: Int) {
  story = story_of(seed, "watch; slow n2 9s; slow n3 9s; delay notices 9s; list elm 5 Old; wait 1s")
  expect story.told_by(1)[0].starts_with("gains elm") and 0 < story.load.leader_reports <= 5
}
