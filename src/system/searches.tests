// What a search waits for, whom it asks and what it shows.
import /src/listing { Query }
import /src/simulation { servers_in }
import ./playing { Found, found_in, play }

test "a search waits for a completed withdrawal that no follower has applied" (seed: Int) {
  simulation = play(
    seed,
    "list elm 400 Riverside; list oak 900 Hilltop; wait 20ms; delay notices 300ms; withdraw elm; "
      + "search in Riverside &; search in Hilltop &",
  )
  expect found_in(simulation)
    == [Found { homes: ["oak"] }, Found { homes: [], fates: [:committed] }]
  expect simulation.load.leader_reports == 0
}

// That's the 20ms until the search next asks, and 5ms each way.
test "however long a search has waited, it's answered within 30ms of a follower's commit" (
  seed: Int,
) {
  delay = "delay {each("commits", "notices")} {each(60, 450, 1800)}ms"
  var simulation = play(seed, "nodes 3; list elm 400 Riverside; wait 20ms; {delay}")
  simulation.run(:request(:withdraw("elm"), true))
  simulation.run(:wait(15ms))
  simulation.run(:request(:search(Query {}), true))
  while [1, 2].all(follower => servers_in(simulation)[follower].node.journal.applied < 3) {
    expect found_in(simulation) == []
    simulation.run(:wait(1ms))
  }

  simulation.run(:wait(30ms))
  expect found_in(simulation) == [Found { homes: [], fates: [:committed] }]
}

test "a search waits for a cut-off leader's change only until it's discarded" (seed: Int) {
  // With n5 down, the search's majority has to include n2, which has the change.
  simulation = play(
    seed,
    "isolate n1 n2; crash n5; list elm 400 Riverside &; wait 20ms; search &; wait 40ms; restart; "
      + "elect n3",
  )
  expect found_in(simulation) is [Found { homes: some(_), fates: [:discarded] }]
}

test "a change beyond the end of a later leader's log counts as discarded" (seed: Int) {
  simulation = play(
    seed,
    "wait 20ms; isolate n1 n2; crash n5; list elm 400 Riverside &; list oak 900 Hilltop &; "
      + "wait 20ms; search &; wait 40ms; restart; elect n3",
  )
  expect found_in(simulation) is [Found { homes: some(_), fates: [:discarded, :discarded] }]
}

test "a deposed leader's followers can't bring back a withdrawn home" (seed: Int) {
  simulation = play(
    seed,
    "list elm 400 Riverside; wait 20ms; isolate n1 n2; elect n3; withdraw elm; slow n3 50ms; "
      + "slow n4 50ms; slow n5 50ms; search",
  )
  expect found_in(simulation).map(found => found.homes) == [[]]
}

test "searches go on with no leader, and fall back on the leader with too few followers" (
  seed: Int,
) {
  start = "nodes 3; list elm 400 Riverside; wait 20ms"
  leaderless = play(seed, "{start}; crash leader; search")
  expect found_in(leaderless) == [Found { homes: ["elm"] }] and leaderless.now < 100ms

  fallback = play(seed, "{start}; crash follower; search")
  expect found_in(fallback) == [Found { homes: ["elm"] }] and fallback.load.leader_reports == 1
}

test "once a new leader has confirmed a change, searches go round it at once" (seed: Int) {
  var simulation =
    play(seed, "nodes 3; wait 20ms; elect n2; wait 20ms; list elm 400 Riverside; wait 20ms")

  // Asking the leader first would take a second round, 20ms later.
  simulation.run(:request(:search(Query {}), true))
  simulation.run(:wait(10ms))
  expect found_in(simulation) == [Found { homes: ["elm"] }] and simulation.load.leader_reports == 0
}

test "a search gives up rather than answer from a minority, or past an unsettled change" (
  seed: Int,
) {
  expect found_in(play(seed, "nodes 3; crash n1; crash n2; search")) == [Found { homes: none }]
  expect found_in(play(seed, "delay commits 9s; list elm 400 Riverside &; wait 20ms; search"))
    == [Found { homes: none, fates: [:undecided] }]
}
