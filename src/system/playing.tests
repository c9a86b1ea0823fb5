// How a test plays a scenario, and reads what happened. The tests in this folder are of the whole
// system: the servers and the client, on the simulated network and under the audit.
import random
import /src/batch { Interval }
import /src/chaos { invent }
import /src/cluster { NodeId }
import /src/journal { Position, RequestId, Term }
import /src/listing { Query }
import /src/scenario { NodeCount, Scenario, Step, Target }
import /src/simulation { Event, Fate, Load, Simulation, events_in }
import /src/story { tell }

pub type FewNodes = Int where 3 <= it <= 7

// It's shorter than the command's, so that a request that's slow to end fails its test.
const usual_patience = 2s

// Tests part their steps by semicolons, and a script has one on each line.
pub fn script_of(steps: Str) -> Text { steps.replace("; ", "\n") }

// Takes the steps, and waits for the open requests. Watches stay open, so a test can carry on.
pub fn play(seed: Int, steps: Str, patience: Duration = usual_patience) -> Simulation {
  parsed = scenario.parse(script_of(steps))
  var simulation = Simulation(parsed.node_count, seed, patience)
  for step in parsed.steps { simulation.run(step) }
  simulation.run(:wait_for_requests)
  simulation
}

// With this patience, every request outlasts an invented scenario's faults.
pub const ample_patience = 1m

pub fn invented(seed: Int, node_count: NodeCount) -> Text { invent(seed, node_count, 50).script() }

// An invented scenario whose pauses are stretched, so that faults can outlast a second. Given an
// interval, its first watch has that one and the rest have their own. Otherwise they're all plain.
pub fn stretched(seed: Int, node_count: NodeCount, interval: Interval? = none) -> Text {
  var steps: List<Step> = [:request(:watch(Query {}, interval), false)]
  for step in invent(seed, node_count, 50).steps {
    steps.push(match step {
      :wait(span) => :wait(min(span * 5, 1500ms))
      :unwatch(id, in_background) => :unwatch(id + 1, in_background)
      :request(:watch(query, _), in_background) if interval is none =>
        :request(:watch(query, none), in_background)
      else => step
    })
  }

  // The last `heal` shows when the remaining watches begin to end.
  steps.append([:wait_for_requests, :heal])
  Scenario { node_count, steps }.script()
}

// Slows each of the nodes, cuts it off alone or with the others, crashes it or restarts it.
pub fn trouble(edit simulation: Simulation, nodes: [NodeId], edit rng: random.Rng) {
  if rng.chance(0.3) { simulation.run(:isolate(nodes.map(id => Target.node(id)))) }
  for id in nodes {
    match rng.below(5) {
      0 => simulation.run(:isolate([:node(id)]))
      1 | 2 => simulation.run(:slow(:node(id), Duration.from_ms(rng.below(600))))
      else => simulation.run(:crash(:node(id)))
    }

    if rng.chance(0.3) { simulation.run(:restart) }
  }
}

pub fn recover(edit simulation: Simulation) {
  for step in [Step.heal, :restart] { simulation.run(step) }
}

// What a search showed, or none if it gave up, and what became of each change that it waited for.
pub data Found { homes: List<Text>?, fates: List<Fate> = [] }

pub fn found_in(simulation: Simulation) -> List<Found> {
  events_in(simulation).filter_map(event => {
    :searched(_, answer, waits) = event.what else return none
    homes = answer.map(given => given.snapshot.homes.keys().sorted())
    Found { homes, fates: waits.map(wait => wait.fate) }
  })
}

// How long the change took and where it landed, if the client was told that it's done.
pub fn receipt_in(simulation: Simulation, id: RequestId) -> (Duration, Position)? {
  events_in(simulation)
    .filter_map(event => {
      :changed(ended, took, some(receipt)) = event.what else return none
      if ended == id { (took, receipt.position) } else { none }
    })
    .first()
}

pub fn is_done_within(simulation: Simulation, id: RequestId, limit: Duration) -> Bool {
  receipt_in(simulation, id) is some((took, _)) and took <= limit
}

pub fn supersessions_in(simulation: Simulation) -> List<(RequestId, RequestId)> {
  events_in(simulation)
    .filter_map(event => if event.what is :superseded(id, _, by) { (id, by) } else { none })
}

pub fn elections_in(simulation: Simulation) -> List<(NodeId, Term)> {
  events_in(simulation)
    .filter_map(event => if event.what is :elected(id, term) { (id, term) } else { none })
}

pub data Story {
  events: List<Event>,
  lines: List<(Duration, Text)>,  // each event's time, and its first line
  text: Text,
  load: Load,
}

// Plays the steps to the very end, as the command does.
pub fn story_of(seed: Int, steps: Str, patience: Duration = usual_patience) -> Story {
  var simulation = play(seed, steps, patience)
  simulation.conclude()
  events = simulation.take_events()
  lines = events.map(event => (event.at, first_line_of(event)))
  Story { events, lines, text: events.map(event => tell(event)).join(""), load: simulation.load }
}

fn first_line_of(event: Event) -> Text {
  tell(event).lines()[0].cut_text("ms  ").1 else panic("a line begins with its time")
}

// What the watch told after its first answer.
pub fn Story.told_by(self, id: Int) -> List<Text> {
  @lines.filter_map(((_, line)) => Text(try line.strip_prefix("#{id} ")))[2..]
}

pub fn Story.place_of(self, start: Str) -> Int {
  @lines.find_where(((_, line)) => line.starts_with(start)) else panic("no line begins so")
}

pub fn Story.time_of(self, start: Str) -> Duration { @lines[@place_of(start)].0 }

// How long after its first answer the watch told each line about a change.
pub fn Story.delays_of(self, id: Int) -> List<Duration> {
  answered_at = @time_of("#{id} is answered")
  @lines
    .filter(((_, line)) => line.starts_with("#{id} ") and line.contains(" at position "))
    .map(((at, _)) => at - answered_at)
}

// What follows "is done after so long, ".
pub fn Story.receipt_of(self, id: Int) -> Text {
  @lines[@place_of("#{id} is done")].1.cut_text("ms, ").1 else panic("it says how long it took")
}

pub fn Story.position_of(self, id: Int) -> Int {
  @receipt_of(id).trim_prefix("at position ").cut(',').0.to_int() else panic("it has a position")
}
