// When a leader stays, and how soon a lost one is replaced.
import random
import /src/cluster { NodeId }
import /src/journal { Term }
import /src/scenario { Target }
import /src/simulation { Simulation, committed_in, leader_in, servers_in }
import ./playing {
  FewNodes, elections_in, is_done_within, play, receipt_in, recover, story_of, trouble,
}

test "a very slow follower doesn't unseat the leader" {
  simulation = play(each(1..=100), "slow n5 400ms; wait 20s; list elm 5 Riverside")
  expect elections_in(simulation) == [(0, 1)] and is_done_within(simulation, 1, 25ms)
}

test "a follower that was cut off doesn't unseat the leader, and counts toward its majority" {
  simulation = play(
    each(1..=100),
    "isolate n5; list elm 5 Riverside; wait 2s; heal; wait 1s; crash n3; crash n4; withdraw elm",
  )
  expect elections_in(simulation) == [(0, 1)] and is_done_within(simulation, 2, 25ms)
}

test "a node that was told to stand while it was cut off still counts toward a majority" {
  simulation = play(
    each(1..=100),
    "nodes 3; wait 20ms; elect n2; wait 100ms; isolate n3; elect n3; wait 1s; heal; wait 2s; "
      + "crash n1; list elm 5 Riverside",
  )
  expect elections_in(simulation)[..2] == [(0, 1), (1, 2)] and receipt_in(simulation, 1) is not none
}

// test/leader.sh has the seeds up to 1,000.
test "two followers that come back in different terms don't unseat the leader" {
  set_time_limit(120s)
  away = "isolate n4; isolate n5; elect n4; elect n5; elect n5; wait 1s; heal"
  mishap = each(
    "wait 100ms; crash n2; crash n3",
    "wait 50ms; crash n2; crash n3",
    "wait 50ms; crash n2",
    "wait 50ms; slow n2 200ms; slow n3 200ms",
  )
  simulation = play(each(each(1..=20), 188), "{away}; {mishap}; wait 2s")
  expect elections_in(simulation).all(((id, _)) => id == 0) and leader_in(simulation) == 0
}

fn has_caught_up(simulation: Simulation) -> Bool {
  servers_in(simulation).all(server => server.node.journal.applied == committed_in(simulation))
}

test "a leader with a healthy majority stays, whatever befalls the rest" (
  seed: Int,
  node_count: FewNodes,
) {
  var simulation = play(seed, "nodes {node_count}"), rng = random.new(seed)
  var followers = List.filled_by(node_count - 1, at => NodeId(at + 1))
  for _ in 0..10 {
    rng.shuffle(edit followers)
    trouble(edit simulation, followers[..(node_count - 1) / 2], edit rng)
    simulation.run(:request(:withdraw("elm"), false))

    // A heartbeat reaches each healthy node before the trouble moves on.
    simulation.run(:wait(Duration.from_ms(rng.between(35, 700))))
    recover(edit simulation)
  }

  simulation.run(:wait(100ms))
  expect elections_in(simulation) == [(0, 1)] and has_caught_up(simulation)
}

// Cuts the nodes off, alone or together, and has each stand a few times where no other node hears.
fn stand_while_away(edit simulation: Simulation, nodes: [NodeId], edit rng: random.Rng) {
  simulation.run(:isolate(nodes.map(id => Target.node(id))))
  for id in nodes {
    if rng.chance(0.7) { simulation.run(:isolate([:node(id)])) }
    for _ in 0..rng.below(4) { simulation.run(:elect(:node(id))) }
    if rng.chance(0.15) { simulation.run(:crash(:node(id))) }
  }
}

test "a leader with a healthy majority stays, however often the rest stood while they were away" (
  seed: Int,
  node_count: FewNodes,
) {
  set_time_limit(120s)
  var simulation = play(seed, "nodes {node_count}"), rng = random.new(seed)
  var followers = List.filled_by(node_count - 1, at => NodeId(at + 1))
  minority = (node_count - 1) / 2
  for _ in 0..6 {
    rng.shuffle(edit followers)
    stand_while_away(edit simulation, followers[..minority], edit rng)
    simulation.run(:wait(Duration.from_ms(rng.between(35, 400))))
    recover(edit simulation)

    // Then the leader may need those very nodes, and others come back that haven't heard it lately.
    simulation.run(:wait(Duration.from_ms(max(0, rng.between(-50, 100)))))
    trouble(edit simulation, followers.last_items(rng.between(1, minority)), edit rng)
    simulation.run(:wait(Duration.from_ms(rng.between(35, 400))))
    recover(edit simulation)
  }

  simulation.run(:wait(300ms))
  expect elections_in(simulation).all(((id, _)) => id == 0)
  expect leader_in(simulation) == 0 and has_caught_up(simulation)
}

test "a leader with a healthy majority stays, while the nodes that stand keep changing" (
  seed: Int,
  node_count: FewNodes,
) {
  set_time_limit(120s)
  var simulation = play(seed, "nodes {node_count}"), rng = random.new(seed)
  var followers = List.filled_by(node_count - 1, at => NodeId(at + 1))
  for _ in 0..30 {
    rng.shuffle(edit followers)
    away = followers[..(node_count - 1) / 2]
    if rng.chance(0.5) {
      stand_while_away(edit simulation, away, edit rng)
    } else {
      trouble(edit simulation, away, edit rng)
    }

    simulation.run(:wait(Duration.from_ms(max(35, rng.below(130)))))
    recover(edit simulation)
  }

  simulation.run(:wait(300ms))
  expect elections_in(simulation).all(((id, _)) => id == 0)
  expect leader_in(simulation) == 0 and has_caught_up(simulation)
}

test "a node that stood in an outage, and is only heard later, doesn't cost a healthy leader" (
  seed: Int,
  node_count: FewNodes,
) {
  var simulation = play(seed, "nodes {node_count}"), rng = random.new(seed)
  simulation.run(:isolate([:leader]))
  while servers_in(simulation).all(server => server.node.term == 1) { simulation.run(:wait(1ms)) }

  // The outage ends in the middle of the election, which some nodes then drop out of.
  simulation.run(:wait(Duration.from_ms(rng.below(4))))
  joined =
    servers_in(simulation).filter(server => server.node.term > 1).map(server => server.node.id)
  dropouts = joined.first_items((node_count - 1) / 2)
  recover(edit simulation)
  simulation.run(:isolate(dropouts.map(id => Target.node(id))))
  simulation.run(:request(:withdraw("elm"), false))
  simulation.run(:wait(1s))
  leader = leader_in(simulation)

  _ = simulation.take_events()
  recover(edit simulation)
  trouble(edit simulation, dropouts, edit rng)
  simulation.run(:wait(1s))
  recover(edit simulation)
  simulation.run(:wait(1s))
  expect leader_in(simulation) == leader and has_caught_up(simulation)
  expect elections_in(simulation).all(((id, _)) => id == leader)
}

// The rest split the vote, and need a second timeout.
test "a lost leader is nearly always replaced within the longest election timeout" {
  start = each("nodes 3", "nodes 5", "slow n5 400ms", "isolate n5")
  loss = each("crash n1", "isolate n1")
  var prompt_count = 0
  for seed in 1..=100 {
    if elections_in(play(seed, "{start}; wait 1s; {loss}; wait 310ms")).size == 2 {
      prompt_count += 1
    }
  }

  expect prompt_count >= 90
}

test "a leader that's lost as followers come back in later terms is nearly always replaced in time" {
  set_time_limit(120s)
  away = "isolate n4; isolate n5; elect n4; elect n5; elect n5; wait 300ms"
  loss = each("crash n1", "isolate n1")
  var prompt_count = 0
  for seed in 1..=100 {
    var simulation = play(seed, "{away}; heal; wait {seed / 2}ms; {loss}")
    _ = simulation.take_events()
    simulation.run(:wait(310ms))
    if elections_in(simulation).any(((id, _)) => id != 0) { prompt_count += 1 }
  }

  expect prompt_count >= 90
}

test "a leader that crashes comes back as a follower, with its log" {
  simulation = play(1, "list elm 400 Riverside; crash leader; restart")
  expect leader_in(simulation) is none and servers_in(simulation)[0].node.journal.applied == 2
}

test "the story has a leader whose votes arrive after a later term has begun" {
  simulation = play(1, "nodes 3; wait 20ms; slow n2 40ms; elect n2; wait 60ms; elect n3; wait 30ms")
  expect servers_in(simulation)[1].node.is_leader()
  expect elections_in(simulation) == [(0, 1), (2, 3), (1, 2)]
}

// A term's first entry is in its leader's log before any other's.
test "the story names the leader of every term that reaches a log, once" (seed: Int) {
  var simulation = play(seed, "nodes 5"), rng = random.new(seed)
  var leaders = Map<Term, NodeId>.of_pairs([(1, 0)])
  for _ in 0..2000 {
    if rng.chance(0.05) {
      simulation.run(:slow(:node(rng.below(5)), Duration.from_ms(rng.below(30))))
    }

    if rng.chance(0.04) { simulation.run(:elect(:node(rng.below(5)))) }
    simulation.run(:wait(1ms))
    for server in servers_in(simulation) {
      term = server.node.journal.last_stamp().term
      if not leaders.has(term) { leaders[term] = server.node.id }
    }
  }

  for term, id in leaders {
    expect elections_in(simulation).filter(((_, led)) => led == term) == [(id, term)]
  }
}

test "an `elect` whose first requests are all lost doesn't unseat the leader" {
  steps = "lose 100%; elect n2; heal; wait 1s; list elm 5 R"
  simulation = play(each(1..=100), steps)
  expect elections_in(simulation) == [(0, 1), (0, 3)] and receipt_in(simulation, 1) is some((_, 3))
}

test "an incumbent doesn't count as `leader`, and is elected again once it has a majority" {
  story = story_of(
    each(1..=100),
    "isolate n5; elect n5; crash n2; crash n3; crash n4; wait 500ms; heal; wait 500ms; "
      + "crash leader; restart; list elm 5 R",
  )
  expect story.text.contains("  crash leader: skipped, as no such node is running\n")
  expect story.place_of("restart") < story.place_of("n1 leads term 3")
  expect story.text.count(" leads ") == story.text.count(" n1 leads ")
  expect story.position_of(1) == 3
}
