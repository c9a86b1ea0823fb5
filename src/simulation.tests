import ./listing { Query }
import ./news { News, news_in }
import ./node { Message }
import ./report { Report, report_on }
import ./samples { listed, riverside }
import ./server { Reply }
import ./system/playing { FewNodes, play }

// What a search showed, or none if it gave up, and what became of each change that it waited for.
data Found { homes: List<Text>?, fates: List<Fate> = [] }

fn Simulation.found(self) -> List<Found> {
  @events.filter_map(event => {
    :searched(_, answer, waits) = event.what else return none
    homes = answer.map(given => given.snapshot.homes.keys().sorted())
    Found { homes, fates: waits.map(wait => wait.fate) }
  })
}

test "a search waits for a completed withdrawal that no follower has applied" (seed: Int) {
  simulation = play(
    seed,
    "list elm 400 Riverside; list oak 900 Hilltop; wait 20ms; delay notices 300ms; withdraw elm; "
      + "search in Riverside &; search in Hilltop &",
  )
  expect simulation.found() == [Found { homes: ["oak"] }, Found { homes: [], fates: [:committed] }]
  expect simulation.load.leader_reports == 0
}

// That's the 20ms until the search next asks, and 5ms each way.
test "however long a search has waited, it's answered within 30ms of a follower's commit" (
  seed: Int,
) {
  delay = "delay {each("commits", "notices")} {each(60, 450, 1800)}ms"
  var simulation = play(seed, "nodes 3; list elm 400 Riverside; wait 20ms; {delay}")
  simulation.run(:request(:withdraw("elm"), true))
  simulation.run(:wait(15ms))
  id = simulation.start(:search(Query {}))
  while simulation.servers[1..].all(follower => follower.node.journal.applied < 3) {
    expect simulation.client.is_open(id)
    simulation.advance()
  }

  simulation.run(:wait(30ms))
  expect simulation.found() == [Found { homes: [], fates: [:committed] }]
}

test "a search waits for a cut-off leader's change only until it's discarded" (seed: Int) {
  // With n5 down, the search's majority has to include n2, which has the change.
  simulation = play(
    seed,
    "isolate n1 n2; crash n5; list elm 400 Riverside &; wait 20ms; search &; wait 40ms; restart; "
      + "elect n3",
  )
  expect simulation.found() is [Found { homes: some(_), fates: [:discarded] }]
}

test "a deposed leader's followers can't bring back a withdrawn home" (seed: Int) {
  simulation = play(
    seed,
    "list elm 400 Riverside; wait 20ms; isolate n1 n2; elect n3; withdraw elm; slow n3 50ms; "
      + "slow n4 50ms; slow n5 50ms; search",
  )
  expect simulation.found().map(found => found.homes) == [[]]
}

test "searches go on with no leader, and fall back on the leader with too few followers" (
  seed: Int,
) {
  start = "nodes 3; list elm 400 Riverside; wait 20ms"
  leaderless = play(seed, "{start}; crash leader; search")
  expect leaderless.found() == [Found { homes: ["elm"] }] and leaderless.now < 100ms

  fallback = play(seed, "{start}; crash follower; search")
  expect fallback.found() == [Found { homes: ["elm"] }] and fallback.load.leader_reports == 1
}

test "once a new leader has confirmed a change, searches go round it at once" (seed: Int) {
  var simulation =
    play(seed, "nodes 3; wait 20ms; elect n2; wait 20ms; list elm 400 Riverside; wait 20ms")

  // Asking the leader first would take a second round, 20ms later.
  simulation.run(:request(:search(Query {}), true))
  simulation.run(:wait(10ms))
  expect simulation.found() == [Found { homes: ["elm"] }] and simulation.load.leader_reports == 0
}

test "a search gives up rather than answer from a minority, or past an unsettled change" (
  seed: Int,
) {
  expect play(seed, "nodes 3; crash n1; crash n2; search").found() == [Found { homes: none }]
  expect play(seed, "delay commits 9s; list elm 400 Riverside &; wait 20ms; search").found()
    == [Found { homes: none, fates: [:undecided] }]
}

test "a withdrawal whose `&` has no space before it takes the home off the market" {
  simulation = play(1, "list elm 400 Riverside; withdraw elm&; wait; search")
  expect simulation.found().map(found => found.homes) == [[]]
}

// The homes that each search showed, with their prices.
fn Simulation.prices(self) -> List<List<(Text, Int)>> {
  @events.filter_map(event => {
    :searched(_, some(answer), _) = event.what else return none
    answer.snapshot.homes.map((home, listing) => (home, Int(listing.price))).sorted()
  })
}

// How long the change took and where it landed, if the client was told that it's done.
fn Simulation.receipt(self, id: RequestId) -> (Duration, Position)? {
  @events
    .filter_map(event => {
      :changed(ended, took, some(receipt)) = event.what else return none
      if ended == id { (took, receipt.position) } else { none }
    })
    .first()
}

fn Simulation.is_done_within(self, id: RequestId, limit: Duration) -> Bool {
  @receipt(id) is some((took, _)) and took <= limit
}

fn Simulation.is_unconfirmed(self, id: RequestId) -> Bool {
  @events.any(event => event.what is :changed(ended, _, none) and ended == id)
}

fn Simulation.supersessions(self) -> List<(RequestId, RequestId)> {
  @events.filter_map(event => if event.what is :superseded(id, _, by) { (id, by) } else { none })
}

test "a listing can't undo the withdrawal that was asked for after it" {
  simulation = play(each(1..=100), "list elm 5 Riverside &; withdraw elm; wait; search")
  expect simulation.prices() == [[]]
  if simulation.supersessions() == [(1, 2)] {
    expect simulation.receipt(1) is none and simulation.receipt(2) is some((_, 2))
  } else {
    expect simulation.receipt(1) is some((_, 2)) and simulation.receipt(2) is some((_, 3))
  }
}

test "nor can a listing that the client gave up on" {
  simulation = play(
    each(1..=100),
    "nodes 3; slow n1 100ms; list elm 5 Riverside; heal; withdraw elm; wait 500ms; search",
    patience: 40ms,
  )
  expect simulation.is_unconfirmed(1) and simulation.receipt(2) is not none
  expect simulation.prices() == [[]]
}

const slow_listing = "nodes 3; slow n1 30ms; list elm 500 Riverside &; heal"

test "an old price can't replace a new one, which isn't held back for it" {
  simulation = play(each(1..=100), "{slow_listing}; list elm 400 Riverside; wait; search")
  expect simulation.is_done_within(2, 25ms) and simulation.prices() == [[("elm", 400)]]
  expect simulation.supersessions() == [(1, 2)]
}

test "changes to different homes may commit in either order" {
  simulation = play(each(1..=100), "{slow_listing}; list oak 400 Riverside; wait; search")
  expect simulation.receipt(1) is some((_, 3)) and simulation.receipt(2) is some((_, 2))
  expect simulation.prices() == [[("elm", 500), ("oak", 400)]]
}

test "a home stays withdrawn when its leader restarts, until it's listed again" {
  simulation = play(
    each(1..=100),
    "nodes 3; slow n1 2s; list elm 5 Riverside; heal; withdraw elm; crash n1; restart; elect n1; "
      + "wait 3s; search; list elm 7 Riverside; search",
    patience: 40ms,
  )
  expect simulation.elections() == [(0, 1), (0, 2)]
  expect simulation.prices() == [[], [("elm", 7)]]
}

test "a change that took effect is done, though a later one's receipt came first" {
  simulation = play(
    each(1..=100),
    "nodes 3; delay commits 30ms; list elm 5 Riverside &; wait 20ms; lose 100%; wait 35ms; heal; "
      + "withdraw elm; wait",
  )
  expect simulation.events.map(event => event.what).last_items(2) is [
    :changed(2, _, some(Receipt { position: 3, .. })),
    :changed(1, _, some(Receipt { position: 2, .. })),
  ]
  expect simulation.supersessions() == []
}

test "a change isn't superseded by one that's discarded" (seed: Int) {
  // Only n1 has the withdrawal, and it's cut off. The next leader takes the listing.
  var simulation = play(seed, "nodes 3; wait 20ms; isolate n1; slow n1 30ms")
  id = simulation.start(:list("elm", riverside(5)))
  _ = simulation.servers[0].serve(:submit(Change { id: id + 1, home: "elm", listing: none }))
  simulation.run(:wait_for_requests)
  expect simulation.receipt(id) is some((_, 3)) and simulation.servers[0].node.is_leader()
}

test "a change is superseded even while its home's newest change is always pending" (seed: Int) {
  var simulation = play(seed, "nodes 3; slow n1 30ms")
  id = simulation.start(:withdraw("elm"))
  for step in [Step.heal, :inject(:delay_commits(20ms))] { simulation.run(step) }
  for price in 0..10 {
    simulation.run(:request(:list("elm", riverside(price)), true))
    simulation.run(:wait(10ms))
  }

  expect simulation.supersessions() == [(id, id + 1)]
}

test "a step whose node isn't there is skipped, and says so" {
  simulation = play(1, "crash leader; crash leader; elect n1")
  expect simulation.events.map(event => event.what).last_items(3)
    is [:took(:crash(:node(0))), :skipped(:crash(:leader)), :skipped(:elect(:node(0)))]
}

test "an isolation is skipped whole if one of its nodes isn't there" {
  simulation = play(1, "crash leader; isolate n2 leader")
  expect simulation.events.last()?.what is some(:skipped(:isolate(_)))
}

test "`leader` is the one with the latest term, and `follower` the first that's running" {
  simulation = play(1, "wait 20ms; isolate n1; elect n3; wait 20ms; crash n2")
  expect simulation.servers[0].node.is_leader()
  expect simulation.find(:leader) == 2 and simulation.find(:follower) == 3
}

fn Simulation.elections(self) -> List<(NodeId, Term)> {
  @events.filter_map(event => if event.what is :elected(id, term) { (id, term) } else { none })
}

test "the story has a leader whose votes arrive after a later term has begun" {
  simulation = play(1, "nodes 3; wait 20ms; slow n2 40ms; elect n2; wait 60ms; elect n3; wait 30ms")
  expect simulation.servers[1].node.is_leader()
  expect simulation.elections() == [(0, 1), (2, 3), (1, 2)]
}

// A term's first entry is in its leader's log before any other's.
test "the story names the leader of every term that reaches a log, once" (seed: Int) {
  var simulation = play(seed, "nodes 5"), rng = random.new(seed)
  var leaders = Map<Term, NodeId>.of_pairs([(1, 0)])
  for _ in 0..2000 {
    if rng.chance(0.05) {
      simulation.run(:slow(:node(rng.below(5)), Duration.from_ms(rng.below(30))))
    }

    if rng.chance(0.04) { simulation.run(:elect(:node(rng.below(5)))) }
    simulation.advance()
    for server in simulation.servers {
      term = server.node.journal.last_stamp().term
      if not leaders.has(term) { leaders[term] = server.node.id }
    }
  }

  for term, id in leaders {
    expect simulation.elections().filter(((_, led)) => led == term) == [(id, term)]
  }
}

test "a very slow follower doesn't unseat the leader" {
  simulation = play(each(1..=100), "slow n5 400ms; wait 20s; list elm 5 Riverside")
  expect simulation.elections() == [(0, 1)] and simulation.is_done_within(1, 25ms)
}

test "a follower that was cut off doesn't unseat the leader, and counts toward its majority" {
  simulation = play(
    each(1..=100),
    "isolate n5; list elm 5 Riverside; wait 2s; heal; wait 1s; crash n3; crash n4; withdraw elm",
  )
  expect simulation.elections() == [(0, 1)] and simulation.is_done_within(2, 25ms)
}

test "a node that was told to stand while it was cut off still counts toward a majority" {
  simulation = play(
    each(1..=100),
    "nodes 3; wait 20ms; elect n2; wait 100ms; isolate n3; elect n3; wait 1s; heal; wait 2s; "
      + "crash n1; list elm 5 Riverside",
  )
  expect simulation.elections()[..2] == [(0, 1), (1, 2)] and simulation.receipt(1) is not none
}

// test/leader.sh has the seeds up to 1,000.
test "two followers that come back in different terms don't unseat the leader" {
  set_time_limit(120s)
  away = "isolate n4; isolate n5; elect n4; elect n5; elect n5; wait 1s; heal"
  trouble = each(
    "wait 100ms; crash n2; crash n3",
    "wait 50ms; crash n2; crash n3",
    "wait 50ms; crash n2",
    "wait 50ms; slow n2 200ms; slow n3 200ms",
  )
  simulation = play(each(each(1..=20), 188), "{away}; {trouble}; wait 2s")
  expect simulation.elections().all(((id, _)) => id == 0) and simulation.find(:leader) == 0
}

// Slows each of the nodes, cuts it off alone or with the others, crashes it or restarts it.
fn Simulation.trouble(edit self, nodes: [NodeId], edit rng: random.Rng) {
  if rng.chance(0.3) { @run(:isolate(nodes.map(id => Target.node(id)))) }
  for id in nodes {
    match rng.below(5) {
      0 => @run(:isolate([:node(id)]))
      1 | 2 => @run(:slow(:node(id), Duration.from_ms(rng.below(600))))
      else => @run(:crash(:node(id)))
    }

    if rng.chance(0.3) { @run(:restart) }
  }
}

fn Simulation.recover(edit self) {
  for step in [Step.heal, :restart] { @run(step) }
}

fn Simulation.has_caught_up(self) -> Bool {
  @servers.all(server => server.node.journal.applied == @audit.committed())
}

test "a leader with a healthy majority stays, whatever befalls the rest" (
  seed: Int,
  node_count: FewNodes,
) {
  var simulation = play(seed, "nodes {node_count}"), rng = random.new(seed)
  var followers = List.filled_by(node_count - 1, at => NodeId(at + 1))
  for _ in 0..10 {
    rng.shuffle(edit followers)
    simulation.trouble(followers[..(node_count - 1) / 2], edit rng)
    simulation.run(:request(:withdraw("elm"), false))

    // A heartbeat reaches each healthy node before the trouble moves on.
    simulation.run(:wait(Duration.from_ms(rng.between(35, 700))))
    simulation.recover()
  }

  simulation.run(:wait(100ms))
  expect simulation.elections() == [(0, 1)] and simulation.has_caught_up()
}

// Cuts the nodes off, alone or together, and has each stand a few times where no other node hears.
fn Simulation.stand_while_away(edit self, nodes: [NodeId], edit rng: random.Rng) {
  @run(:isolate(nodes.map(id => Target.node(id))))
  for id in nodes {
    if rng.chance(0.7) { @run(:isolate([:node(id)])) }
    for _ in 0..rng.below(4) { @run(:elect(:node(id))) }
    if rng.chance(0.15) { @run(:crash(:node(id))) }
  }
}

test "a leader with a healthy majority stays, however often the rest stood while they were away" (
  seed: Int,
  node_count: FewNodes,
) {
  set_time_limit(120s)
  var simulation = play(seed, "nodes {node_count}"), rng = random.new(seed)
  var followers = List.filled_by(node_count - 1, at => NodeId(at + 1))
  minority = (node_count - 1) / 2
  for _ in 0..6 {
    rng.shuffle(edit followers)
    simulation.stand_while_away(followers[..minority], edit rng)
    simulation.run(:wait(Duration.from_ms(rng.between(35, 400))))
    simulation.recover()

    // Then the leader may need those very nodes, and others come back that haven't heard it lately.
    simulation.run(:wait(Duration.from_ms(max(0, rng.between(-50, 100)))))
    simulation.trouble(followers.last_items(rng.between(1, minority)), edit rng)
    simulation.run(:wait(Duration.from_ms(rng.between(35, 400))))
    simulation.recover()
  }

  simulation.run(:wait(300ms))
  expect simulation.elections().all(((id, _)) => id == 0)
  expect simulation.find(:leader) == 0 and simulation.has_caught_up()
}

test "nor is it lost while the nodes that stand keep changing" (seed: Int, node_count: FewNodes) {
  set_time_limit(120s)
  var simulation = play(seed, "nodes {node_count}"), rng = random.new(seed)
  var followers = List.filled_by(node_count - 1, at => NodeId(at + 1))
  for _ in 0..30 {
    rng.shuffle(edit followers)
    away = followers[..(node_count - 1) / 2]
    if rng.chance(0.5) {
      simulation.stand_while_away(away, edit rng)
    } else {
      simulation.trouble(away, edit rng)
    }

    simulation.run(:wait(Duration.from_ms(max(35, rng.below(130)))))
    simulation.recover()
  }

  simulation.run(:wait(300ms))
  expect simulation.elections().all(((id, _)) => id == 0)
  expect simulation.find(:leader) == 0 and simulation.has_caught_up()
}

test "a watch stays sure while a majority is healthy, whatever befalls the rest" (
  seed: Int,
  node_count: FewNodes,
) {
  var simulation = play(seed, "nodes {node_count}"), rng = random.new(seed)
  simulation.run(:request(:watch(Query { neighborhood: "Hilltop" }, none), false))
  var nodes = List.filled_by(node_count, at => NodeId(at))
  for price in 0..6 {
    rng.shuffle(edit nodes)
    simulation.trouble(nodes[..(node_count - 1) / 2], edit rng)
    simulation.run(:request(:list("elm", riverside(price)), true))
    simulation.run(:wait(Duration.from_ms(rng.below(1500))))
    simulation.recover()
  }

  expect simulation.events.all(event => event.what is not :told(_, _))
}

test "a quiet watch costs at most 40 reports in any second, with its first answer" (seed: Int) {
  var simulation = play(seed, "watch &")
  var counts: List<Int> = [0]
  for _ in 0..2500 {
    simulation.advance()
    counts.push(simulation.load.follower_reports)
    expect counts[counts.size - 1] - counts[max(counts.size - 1001, 0)] <= 40
  }
}

// Each listing may be pending when the watch asks, which keeps that round from confirming its time.
test "a batched watch tells a loss 750ms to 1s after its commit, whatever came just before" (
  seed: Int,
  node_count: FewNodes,
) {
  set_time_limit(120s)
  loss = each(Errand.withdraw("elm"), :list("elm", riverside(9)))
  var simulation = play(seed, "nodes {node_count}; list elm 5 Riverside; watch every 60s ..8")
  var rng = random.new(seed)
  for number in 0..rng.below(40) {
    simulation.run(:request(:list("home-{number}", riverside(6)), false))
  }

  simulation.run(:wait(Duration.from_ms(rng.below(120))))
  position = simulation.audit.committed() + 1
  _ = simulation.start(loss)
  while simulation.audit.committed() < position { simulation.advance() }
  committed_at = simulation.now
  simulation.run(:wait(1s))
  told = simulation.events.filter(event => event.what is :told(_, _))
  expect told.last()?.what is some(:told(_, :altered(Alteration { effect: :loses, .. })))
  expect told.all(event => event.at - committed_at >= 750ms)
}

test "a node that stood in an outage, and is only heard later, doesn't cost a healthy leader" (
  seed: Int,
  node_count: FewNodes,
) {
  var simulation = play(seed, "nodes {node_count}"), rng = random.new(seed)
  simulation.run(:isolate([:leader]))
  while simulation.servers.all(server => server.node.term == 1) { simulation.advance() }

  // The outage ends in the middle of the election, which some nodes then drop out of.
  simulation.run(:wait(Duration.from_ms(rng.below(4))))
  joined = simulation.servers.filter(server => server.node.term > 1).map(server => server.node.id)
  dropouts = joined.first_items((node_count - 1) / 2)
  simulation.recover()
  simulation.run(:isolate(dropouts.map(id => Target.node(id))))
  simulation.run(:request(:withdraw("elm"), false))
  simulation.run(:wait(1s))
  leader = simulation.find(:leader)

  _ = simulation.take_events()
  simulation.recover()
  simulation.trouble(dropouts, edit rng)
  simulation.run(:wait(1s))
  simulation.recover()
  simulation.run(:wait(1s))
  expect simulation.find(:leader) == leader and simulation.has_caught_up()
  expect simulation.elections().all(((id, _)) => id == leader)
}

// The rest split the vote, and need a second timeout.
test "a lost leader is nearly always replaced within the longest election timeout" {
  start = each("nodes 3", "nodes 5", "slow n5 400ms", "isolate n5")
  loss = each("crash n1", "isolate n1")
  var prompt_count = 0
  for seed in 1..=100 {
    if play(seed, "{start}; wait 1s; {loss}; wait 310ms").elections().size == 2 {
      prompt_count += 1
    }
  }

  expect prompt_count >= 90
}

test "so is one that's lost as followers come back in later terms" {
  set_time_limit(120s)
  away = "isolate n4; isolate n5; elect n4; elect n5; elect n5; wait 300ms"
  loss = each("crash n1", "isolate n1")
  var prompt_count = 0
  for seed in 1..=100 {
    var simulation = play(seed, "{away}; heal; wait {seed / 2}ms; {loss}")
    _ = simulation.take_events()
    simulation.run(:wait(310ms))
    if simulation.elections().any(((id, _)) => id != 0) { prompt_count += 1 }
  }

  expect prompt_count >= 90
}

test "a leader that crashes comes back as a follower, with its log" {
  simulation = play(1, "list elm 400 Riverside; crash leader; restart")
  expect simulation.find(:leader) is none and simulation.servers[0].node.journal.applied == 2
}

test "a change beyond the end of a later leader's log counts as discarded" (seed: Int) {
  simulation = play(
    seed,
    "wait 20ms; isolate n1 n2; crash n5; list elm 400 Riverside &; list oak 900 Hilltop &; "
      + "wait 20ms; search &; wait 40ms; restart; elect n3",
  )
  expect simulation.found() is [Found { homes: some(_), fates: [:discarded, :discarded] }]
}

// Real nodes never break a rule, so the tests below forge packets to see that the audit is asked.

fn with_elm_listed() -> Simulation { play(1, "nodes 3; list elm 400 Riverside; wait 20ms") }

// Starts a search that only forged copies of this report will answer.
fn Simulation.search_with_forgery(edit self, report: Report) {
  for node in 0..3 { @run(:crash(:node(node))) }
  id = @start(:search(Query {}))
  for node in [1, 2] { @network.send(:reply(node, :report(id, report)), @now) }
  @run(:wait_for_requests)
}

test "an answer that misses the last change before the search stops the run" {
  var simulation = with_elm_listed()
  before_withdrawal = report_on(simulation.servers[1].node.journal, Query {})
  simulation.run(:request(:withdraw("elm"), false))
  expect simulation.search_with_forgery(before_withdrawal) fails :stale_read

  // The story has the answer that broke the rule.
  expect simulation.found() == [Found { homes: ["elm"] }]
}

test "an answer that shows an uncommitted change stops the run" {
  var simulation = with_elm_listed()
  var journal = copy simulation.servers[1].node.journal
  journal.append(listed(1, "oak", 900))
  journal.apply_up_to(3)
  expect simulation.search_with_forgery(report_on(journal, Query {})) fails :uncommitted_read
}

test "a receipt for a change that's uncommitted, or somewhere else, stops the run" {
  var simulation = with_elm_listed()
  simulation.run(:inject(:delay_commits(1s)))
  id = simulation.start(:withdraw("elm"))
  simulation.network.send(:reply(0, :done(id, Receipt { position: each(2, 3) })), simulation.now)
  expect simulation.run(:wait_for_requests) fails :false_receipt
}

test "a receipt that's wrong about whether the home was on the market stops the run" {
  (home, missing_home): (Text, Text?) = each(("elm", "elm"), ("oak", none))
  var simulation = with_elm_listed()
  id = simulation.start(:withdraw(home))
  while simulation.audit.committed() < 3 { simulation.advance() }
  forgery = Reply.done(id, Receipt { position: 3, missing_home })
  expect simulation.deliver(:reply(0, forgery)) fails :wrong_missing_home
}

test "calling a change superseded, by one that isn't committed, stops the run" {
  var simulation = with_elm_listed()
  simulation.run(:inject(:delay_commits(1s)))
  id = simulation.start(:withdraw("elm"))
  later = simulation.start(:withdraw("elm"))
  simulation.network.send(:reply(0, :superseded(id, later)), simulation.now)
  expect simulation.run(:wait_for_requests) fails :falsely_superseded
  expect simulation.supersessions() == [(id, later)]
}

// Watch #2 shows elm, which has been withdrawn, and the watch hears nothing but forgeries.
fn with_withdrawal_untold() -> Simulation {
  var simulation = with_elm_listed()
  simulation.run(:request(:watch(Query {}, none), false))
  simulation.run(:request(:withdraw("elm"), false))
  for node in 0..3 { simulation.run(:crash(:node(node))) }
  simulation
}

fn Simulation.forge_news(edit self, news: News) {
  for node in [1, 2] {
    @network.send(:reply(node, :news(2, @now + 1ms, news)), @now)
  }
}

test "a watch that tells a wrong change stops the run" {
  var simulation = with_withdrawal_untold()
  var news = news_in(simulation.servers[0].node.journal, Query {}, 2)
  news.alterations[0].home = "oak"
  simulation.forge_news(news)
  expect simulation.run(:wait(5ms)) fails :wrong_line

  // The story has the line that broke the rule.
  expect simulation.events.last()?.what is some(:told(2, :altered(_)))
}

test "a watch that misses a withdrawal stops the run, when it ends or a second later" {
  var simulation = with_withdrawal_untold()
  silence = News { ..news_in(simulation.servers[0].node.journal, Query {}, 2), alterations: [] }
  var ending = copy simulation
  ending.forge_news(silence)
  expect ending.conclude() fails :missing_line

  simulation.forge_news(silence)
  expect simulation.run(:wait(1s)) fails :stale_watch
}

test "a second leader in one term stops the run" {
  var simulation = with_elm_listed()
  for candidate in [1, 2] {
    simulation.campaign(candidate)
    simulation.deliver(:peer(Message { from: 0, to: candidate, term: 2, body: :vote }))
  }

  expect simulation.run(:wait(1ms)) fails :two_leaders
}

test "a commit that isn't on a majority stops the run" {
  var simulation = with_elm_listed()
  simulation.run(:isolate([:leader]))
  simulation.run(:request(:withdraw("elm"), true))
  simulation.run(:wait(10ms))
  simulation.deliver(:peer(Message { from: 1, to: 0, term: 1, body: :stored(3) }))
  expect simulation.run(:wait(1ms)) fails :not_on_majority
}
