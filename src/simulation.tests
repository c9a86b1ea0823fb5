import ./scenario

// What a search showed, or none if it gave up, and what became of each change that it waited for.
data Found { homes: List<Text>?, fates: List<Fate> = [] }

fn play(seed: Int, lines: [Str]) -> Simulation {
  script = scenario.parse(lines.join("\n"))
  var simulation = Simulation(script.node_count, seed, 2s)
  for step in script.steps { simulation.run(step) }
  simulation.run(:wait_for_requests)
  simulation
}

fn Simulation.found(self) -> List<Found> {
  @events.filter_map(event => {
    :searched(_, answer, waits) = event.what else return none
    homes = answer.map(given => given.snapshot.homes.keys().sorted())
    Found { homes, fates: waits.map(wait => wait.fate) }
  })
}

test "a search waits for a completed withdrawal that no follower has applied" (seed: Int) {
  simulation = play(seed, [
    "list elm 400 Riverside",
    "list oak 900 Hilltop",
    "wait 20ms",
    "delay notices 300ms",
    "withdraw elm",
    "search in Riverside &",
    "search in Hilltop &",
  ])
  expect simulation.found() == [Found { homes: ["oak"] }, Found { homes: [], fates: [:committed] }]
  expect simulation.load.leader_reports == 0
}

test "a search waits for a cut-off leader's change only until it's discarded" (seed: Int) {
  // With n5 down, the search's majority has to include n2, which has the change.
  simulation = play(seed, [
    "isolate n1 n2",
    "crash n5",
    "list elm 400 Riverside &",
    "wait 20ms",
    "search &",
    "wait 40ms",
    "restart",
    "elect n3",
  ])
  expect simulation.found() is [Found { homes: some(_), fates: [:discarded] }]
}

test "a deposed leader's followers can't bring back a withdrawn home" (seed: Int) {
  simulation = play(seed, [
    "list elm 400 Riverside",
    "wait 20ms",
    "isolate n1 n2",
    "elect n3",
    "withdraw elm",
    "slow n3 50ms",
    "slow n4 50ms",
    "slow n5 50ms",
    "search",
  ])
  expect simulation.found().map(found => found.homes) == [[]]
}

test "searches go on with no leader, and fall back on the leader with too few followers" (
  seed: Int,
) {
  start = ["nodes 3", "list elm 400 Riverside", "wait 20ms"]
  leaderless = play(seed, start + ["crash leader", "search"])
  expect leaderless.found() == [Found { homes: ["elm"] }] and leaderless.now < 100ms

  fallback = play(seed, start + ["crash follower", "search"])
  expect fallback.found() == [Found { homes: ["elm"] }] and fallback.load.leader_reports == 1
}

test "a search gives up rather than answer from a minority, or past an unsettled change" (
  seed: Int,
) {
  expect play(seed, ["nodes 3", "crash n1", "crash n2", "search"]).found()
    == [Found { homes: none }]
  expect play(seed, ["delay commits 9s", "list elm 400 Riverside &", "wait 20ms", "search"]).found()
    == [Found { homes: none, fates: [:undecided] }]
}

test "a step whose node isn't there is skipped, and says so" {
  simulation = play(1, ["crash leader", "crash leader", "elect n1"])
  expect simulation.events.map(event => event.what).last_items(3)
    is [:took(:crash(:node(0))), :skipped(:crash(:leader)), :skipped(:elect(:node(0)))]
}
