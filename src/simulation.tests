import ./listing { Query }
import ./news { News, news_in }
import ./node { Message, Node }
import ./report { Report, report_on }
import ./samples { listed, riverside }
import ./server { Reply }
import ./system/playing {
  FewNodes, Found, elections_in, found_in, is_done_within, play, receipt_in, supersessions_in,
}

// These let the tests in system/ look inside a simulation.

pub fn events_in(simulation: Simulation) -> [Event] { simulation.events }

pub fn node_in(simulation: Simulation, id: NodeId) -> read Node { simulation.servers[id].node }

// The packet arrives at once, though nobody sent it.
pub fn forge(edit simulation: Simulation, packet: Packet) { simulation.deliver(packet) }

test "a step whose node isn't there is skipped, and says so" {
  simulation = play(1, "crash leader; crash leader; elect n1")
  expect simulation.events.map(event => event.what).last_items(3)
    is [:took(:crash(:node(0))), :skipped(:crash(:leader)), :skipped(:elect(:node(0)))]
}

test "an isolation is skipped whole if one of its nodes isn't there" {
  simulation = play(1, "crash leader; isolate n2 leader")
  expect simulation.events.last()?.what is some(:skipped(:isolate(_)))
}

test "`leader` is the one with the latest term, and `follower` the first that's running" {
  simulation = play(1, "wait 20ms; isolate n1; elect n3; wait 20ms; crash n2")
  expect simulation.servers[0].node.is_leader()
  expect simulation.find(:leader) == 2 and simulation.find(:follower) == 3
}

test "the story has a leader whose votes arrive after a later term has begun" {
  simulation = play(1, "nodes 3; wait 20ms; slow n2 40ms; elect n2; wait 60ms; elect n3; wait 30ms")
  expect simulation.servers[1].node.is_leader()
  expect elections_in(simulation) == [(0, 1), (2, 3), (1, 2)]
}

// A term's first entry is in its leader's log before any other's.
test "the story names the leader of every term that reaches a log, once" (seed: Int) {
  var simulation = play(seed, "nodes 5"), rng = random.new(seed)
  var leaders = Map<Term, NodeId>.of_pairs([(1, 0)])
  for _ in 0..2000 {
    if rng.chance(0.05) {
      simulation.run(:slow(:node(rng.below(5)), Duration.from_ms(rng.below(30))))
    }

    if rng.chance(0.04) { simulation.run(:elect(:node(rng.below(5)))) }
    simulation.advance()
    for server in simulation.servers {
      term = server.node.journal.last_stamp().term
      if not leaders.has(term) { leaders[term] = server.node.id }
    }
  }

  for term, id in leaders {
    expect elections_in(simulation).filter(((_, led)) => led == term) == [(id, term)]
  }
}

test "a very slow follower doesn't unseat the leader" {
  simulation = play(each(1..=100), "slow n5 400ms; wait 20s; list elm 5 Riverside")
  expect elections_in(simulation) == [(0, 1)] and is_done_within(simulation, 1, 25ms)
}

test "a follower that was cut off doesn't unseat the leader, and counts toward its majority" {
  simulation = play(
    each(1..=100),
    "isolate n5; list elm 5 Riverside; wait 2s; heal; wait 1s; crash n3; crash n4; withdraw elm",
  )
  expect elections_in(simulation) == [(0, 1)] and is_done_within(simulation, 2, 25ms)
}

test "a node that was told to stand while it was cut off still counts toward a majority" {
  simulation = play(
    each(1..=100),
    "nodes 3; wait 20ms; elect n2; wait 100ms; isolate n3; elect n3; wait 1s; heal; wait 2s; "
      + "crash n1; list elm 5 Riverside",
  )
  expect elections_in(simulation)[..2] == [(0, 1), (1, 2)] and receipt_in(simulation, 1) is not none
}

// test/leader.sh has the seeds up to 1,000.
test "two followers that come back in different terms don't unseat the leader" {
  set_time_limit(120s)
  away = "isolate n4; isolate n5; elect n4; elect n5; elect n5; wait 1s; heal"
  trouble = each(
    "wait 100ms; crash n2; crash n3",
    "wait 50ms; crash n2; crash n3",
    "wait 50ms; crash n2",
    "wait 50ms; slow n2 200ms; slow n3 200ms",
  )
  simulation = play(each(each(1..=20), 188), "{away}; {trouble}; wait 2s")
  expect elections_in(simulation).all(((id, _)) => id == 0) and simulation.find(:leader) == 0
}

// Slows each of the nodes, cuts it off alone or with the others, crashes it or restarts it.
fn Simulation.trouble(edit self, nodes: [NodeId], edit rng: random.Rng) {
  if rng.chance(0.3) { @run(:isolate(nodes.map(id => Target.node(id)))) }
  for id in nodes {
    match rng.below(5) {
      0 => @run(:isolate([:node(id)]))
      1 | 2 => @run(:slow(:node(id), Duration.from_ms(rng.below(600))))
      else => @run(:crash(:node(id)))
    }

    if rng.chance(0.3) { @run(:restart) }
  }
}

fn Simulation.recover(edit self) {
  for step in [Step.heal, :restart] { @run(step) }
}

fn Simulation.has_caught_up(self) -> Bool {
  @servers.all(server => server.node.journal.applied == @audit.committed())
}

test "a leader with a healthy majority stays, whatever befalls the rest" (
  seed: Int,
  node_count: FewNodes,
) {
  var simulation = play(seed, "nodes {node_count}"), rng = random.new(seed)
  var followers = List.filled_by(node_count - 1, at => NodeId(at + 1))
  for _ in 0..10 {
    rng.shuffle(edit followers)
    simulation.trouble(followers[..(node_count - 1) / 2], edit rng)
    simulation.run(:request(:withdraw("elm"), false))

    // A heartbeat reaches each healthy node before the trouble moves on.
    simulation.run(:wait(Duration.from_ms(rng.between(35, 700))))
    simulation.recover()
  }

  simulation.run(:wait(100ms))
  expect elections_in(simulation) == [(0, 1)] and simulation.has_caught_up()
}

// Cuts the nodes off, alone or together, and has each stand a few times where no other node hears.
fn Simulation.stand_while_away(edit self, nodes: [NodeId], edit rng: random.Rng) {
  @run(:isolate(nodes.map(id => Target.node(id))))
  for id in nodes {
    if rng.chance(0.7) { @run(:isolate([:node(id)])) }
    for _ in 0..rng.below(4) { @run(:elect(:node(id))) }
    if rng.chance(0.15) { @run(:crash(:node(id))) }
  }
}

test "a leader with a healthy majority stays, however often the rest stood while they were away" (
  seed: Int,
  node_count: FewNodes,
) {
  set_time_limit(120s)
  var simulation = play(seed, "nodes {node_count}"), rng = random.new(seed)
  var followers = List.filled_by(node_count - 1, at => NodeId(at + 1))
  minority = (node_count - 1) / 2
  for _ in 0..6 {
    rng.shuffle(edit followers)
    simulation.stand_while_away(followers[..minority], edit rng)
    simulation.run(:wait(Duration.from_ms(rng.between(35, 400))))
    simulation.recover()

    // Then the leader may need those very nodes, and others come back that haven't heard it lately.
    simulation.run(:wait(Duration.from_ms(max(0, rng.between(-50, 100)))))
    simulation.trouble(followers.last_items(rng.between(1, minority)), edit rng)
    simulation.run(:wait(Duration.from_ms(rng.between(35, 400))))
    simulation.recover()
  }

  simulation.run(:wait(300ms))
  expect elections_in(simulation).all(((id, _)) => id == 0)
  expect simulation.find(:leader) == 0 and simulation.has_caught_up()
}

test "nor is it lost while the nodes that stand keep changing" (seed: Int, node_count: FewNodes) {
  set_time_limit(120s)
  var simulation = play(seed, "nodes {node_count}"), rng = random.new(seed)
  var followers = List.filled_by(node_count - 1, at => NodeId(at + 1))
  for _ in 0..30 {
    rng.shuffle(edit followers)
    away = followers[..(node_count - 1) / 2]
    if rng.chance(0.5) {
      simulation.stand_while_away(away, edit rng)
    } else {
      simulation.trouble(away, edit rng)
    }

    simulation.run(:wait(Duration.from_ms(max(35, rng.below(130)))))
    simulation.recover()
  }

  simulation.run(:wait(300ms))
  expect elections_in(simulation).all(((id, _)) => id == 0)
  expect simulation.find(:leader) == 0 and simulation.has_caught_up()
}

test "a watch stays sure while a majority is healthy, whatever befalls the rest" (
  seed: Int,
  node_count: FewNodes,
) {
  var simulation = play(seed, "nodes {node_count}"), rng = random.new(seed)
  simulation.run(:request(:watch(Query { neighborhood: "Hilltop" }, none), false))
  var nodes = List.filled_by(node_count, at => NodeId(at))
  for price in 0..6 {
    rng.shuffle(edit nodes)
    simulation.trouble(nodes[..(node_count - 1) / 2], edit rng)
    simulation.run(:request(:list("elm", riverside(price)), true))
    simulation.run(:wait(Duration.from_ms(rng.below(1500))))
    simulation.recover()
  }

  expect simulation.events.all(event => event.what is not :told(_, _))
}

test "a quiet watch costs at most 40 reports in any second, with its first answer" (seed: Int) {
  var simulation = play(seed, "watch &")
  var counts: List<Int> = [0]
  for _ in 0..2500 {
    simulation.advance()
    counts.push(simulation.load.follower_reports)
    expect counts[counts.size - 1] - counts[max(counts.size - 1001, 0)] <= 40
  }
}

// Each listing may be pending when the watch asks, which keeps that round from confirming its time.
test "a batched watch tells a loss 750ms to 1s after its commit, whatever came just before" (
  seed: Int,
  node_count: FewNodes,
) {
  set_time_limit(120s)
  loss = each(Errand.withdraw("elm"), :list("elm", riverside(9)))
  var simulation = play(seed, "nodes {node_count}; list elm 5 Riverside; watch every 60s ..8")
  var rng = random.new(seed)
  for number in 0..rng.below(40) {
    simulation.run(:request(:list("home-{number}", riverside(6)), false))
  }

  simulation.run(:wait(Duration.from_ms(rng.below(120))))
  position = simulation.audit.committed() + 1
  _ = simulation.start(loss)
  while simulation.audit.committed() < position { simulation.advance() }
  committed_at = simulation.now
  simulation.run(:wait(1s))
  told = simulation.events.filter(event => event.what is :told(_, _))
  expect told.last()?.what is some(:told(_, :altered(Alteration { effect: :loses, .. })))
  expect told.all(event => event.at - committed_at >= 750ms)
}

test "a node that stood in an outage, and is only heard later, doesn't cost a healthy leader" (
  seed: Int,
  node_count: FewNodes,
) {
  var simulation = play(seed, "nodes {node_count}"), rng = random.new(seed)
  simulation.run(:isolate([:leader]))
  while simulation.servers.all(server => server.node.term == 1) { simulation.advance() }

  // The outage ends in the middle of the election, which some nodes then drop out of.
  simulation.run(:wait(Duration.from_ms(rng.below(4))))
  joined = simulation.servers.filter(server => server.node.term > 1).map(server => server.node.id)
  dropouts = joined.first_items((node_count - 1) / 2)
  simulation.recover()
  simulation.run(:isolate(dropouts.map(id => Target.node(id))))
  simulation.run(:request(:withdraw("elm"), false))
  simulation.run(:wait(1s))
  leader = simulation.find(:leader)

  _ = simulation.take_events()
  simulation.recover()
  simulation.trouble(dropouts, edit rng)
  simulation.run(:wait(1s))
  simulation.recover()
  simulation.run(:wait(1s))
  expect simulation.find(:leader) == leader and simulation.has_caught_up()
  expect elections_in(simulation).all(((id, _)) => id == leader)
}

// The rest split the vote, and need a second timeout.
test "a lost leader is nearly always replaced within the longest election timeout" {
  start = each("nodes 3", "nodes 5", "slow n5 400ms", "isolate n5")
  loss = each("crash n1", "isolate n1")
  var prompt_count = 0
  for seed in 1..=100 {
    if elections_in(play(seed, "{start}; wait 1s; {loss}; wait 310ms")).size == 2 {
      prompt_count += 1
    }
  }

  expect prompt_count >= 90
}

test "so is one that's lost as followers come back in later terms" {
  set_time_limit(120s)
  away = "isolate n4; isolate n5; elect n4; elect n5; elect n5; wait 300ms"
  loss = each("crash n1", "isolate n1")
  var prompt_count = 0
  for seed in 1..=100 {
    var simulation = play(seed, "{away}; heal; wait {seed / 2}ms; {loss}")
    _ = simulation.take_events()
    simulation.run(:wait(310ms))
    if elections_in(simulation).any(((id, _)) => id != 0) { prompt_count += 1 }
  }

  expect prompt_count >= 90
}

test "a leader that crashes comes back as a follower, with its log" {
  simulation = play(1, "list elm 400 Riverside; crash leader; restart")
  expect simulation.find(:leader) is none and simulation.servers[0].node.journal.applied == 2
}

// Real nodes never break a rule, so the tests below forge packets to see that the audit is asked.

fn with_elm_listed() -> Simulation { play(1, "nodes 3; list elm 400 Riverside; wait 20ms") }

// Starts a search that only forged copies of this report will answer.
fn Simulation.search_with_forgery(edit self, report: Report) {
  for node in 0..3 { @run(:crash(:node(node))) }
  id = @start(:search(Query {}))
  for node in [1, 2] { @network.send(:reply(node, :report(id, report)), @now) }
  @run(:wait_for_requests)
}

test "an answer that misses the last change before the search stops the run" {
  var simulation = with_elm_listed()
  before_withdrawal = report_on(simulation.servers[1].node.journal, Query {})
  simulation.run(:request(:withdraw("elm"), false))
  expect simulation.search_with_forgery(before_withdrawal) fails :stale_read

  // The story has the answer that broke the rule.
  expect found_in(simulation) == [Found { homes: ["elm"] }]
}

test "an answer that shows an uncommitted change stops the run" {
  var simulation = with_elm_listed()
  var journal = copy simulation.servers[1].node.journal
  journal.append(listed(1, "oak", 900))
  journal.apply_up_to(3)
  expect simulation.search_with_forgery(report_on(journal, Query {})) fails :uncommitted_read
}

test "a receipt for a change that's uncommitted, or somewhere else, stops the run" {
  var simulation = with_elm_listed()
  simulation.run(:inject(:delay_commits(1s)))
  id = simulation.start(:withdraw("elm"))
  simulation.network.send(:reply(0, :done(id, Receipt { position: each(2, 3) })), simulation.now)
  expect simulation.run(:wait_for_requests) fails :false_receipt
}

test "a receipt that's wrong about whether the home was on the market stops the run" {
  (home, missing_home): (Text, Text?) = each(("elm", "elm"), ("oak", none))
  var simulation = with_elm_listed()
  id = simulation.start(:withdraw(home))
  while simulation.audit.committed() < 3 { simulation.advance() }
  forgery = Reply.done(id, Receipt { position: 3, missing_home })
  expect simulation.deliver(:reply(0, forgery)) fails :wrong_missing_home
}

test "calling a change superseded, by one that isn't committed, stops the run" {
  var simulation = with_elm_listed()
  simulation.run(:inject(:delay_commits(1s)))
  id = simulation.start(:withdraw("elm"))
  later = simulation.start(:withdraw("elm"))
  simulation.network.send(:reply(0, :superseded(id, later)), simulation.now)
  expect simulation.run(:wait_for_requests) fails :falsely_superseded
  expect supersessions_in(simulation) == [(id, later)]
}

// Watch #2 shows elm, which has been withdrawn, and the watch hears nothing but forgeries.
fn with_withdrawal_untold() -> Simulation {
  var simulation = with_elm_listed()
  simulation.run(:request(:watch(Query {}, none), false))
  simulation.run(:request(:withdraw("elm"), false))
  for node in 0..3 { simulation.run(:crash(:node(node))) }
  simulation
}

fn Simulation.forge_news(edit self, news: News) {
  for node in [1, 2] {
    @network.send(:reply(node, :news(2, @now + 1ms, news)), @now)
  }
}

test "a watch that tells a wrong change stops the run" {
  var simulation = with_withdrawal_untold()
  var news = news_in(simulation.servers[0].node.journal, Query {}, 2)
  news.alterations[0].home = "oak"
  simulation.forge_news(news)
  expect simulation.run(:wait(5ms)) fails :wrong_line

  // The story has the line that broke the rule.
  expect simulation.events.last()?.what is some(:told(2, :altered(_)))
}

test "a watch that misses a withdrawal stops the run, when it ends or a second later" {
  var simulation = with_withdrawal_untold()
  silence = News { ..news_in(simulation.servers[0].node.journal, Query {}, 2), alterations: [] }
  var ending = copy simulation
  ending.forge_news(silence)
  expect ending.conclude() fails :missing_line

  simulation.forge_news(silence)
  expect simulation.run(:wait(1s)) fails :stale_watch
}

test "a second leader in one term stops the run" {
  var simulation = with_elm_listed()
  for candidate in [1, 2] {
    simulation.campaign(candidate)
    simulation.deliver(:peer(Message { from: 0, to: candidate, term: 2, body: :vote }))
  }

  expect simulation.run(:wait(1ms)) fails :two_leaders
}

test "a commit that isn't on a majority stops the run" {
  var simulation = with_elm_listed()
  simulation.run(:isolate([:leader]))
  simulation.run(:request(:withdraw("elm"), true))
  simulation.run(:wait(10ms))
  simulation.deliver(:peer(Message { from: 1, to: 0, term: 1, body: :stored(3) }))
  expect simulation.run(:wait(1ms)) fails :not_on_majority
}
