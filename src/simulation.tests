// Real nodes never break a rule, so these tests forge packets to see that the audit is asked.
import ./listing { Query }
import ./news { News, news_in }
import ./node { Message }
import ./report { Report, report_on }
import ./samples { listed, riverside }
import ./server { Reply }
import ./system/playing { Found, found_in, play, supersessions_in }

fn with_elm_listed() -> Simulation { play(1, "nodes 3; list elm 400 Riverside; wait 20ms") }

// Starts a search that only forged copies of this report will answer.
fn Simulation.search_with_forgery(edit self, report: Report) {
  for node in 0..3 { @run(:crash(:node(node))) }
  id = @start(:search(Query {}))
  for node in [1, 2] { @network.send(:reply(node, :report(id, report)), @now) }
  @run(:wait_for_requests)
}

test "an answer that misses the last change before the search stops the run" {
  var simulation = with_elm_listed()
  before_withdrawal = report_on(simulation.servers[1].node.journal, Query {})
  simulation.run(:request(:withdraw("elm"), false))
  expect simulation.search_with_forgery(before_withdrawal) fails :stale_read

  // The story has the answer that broke the rule.
  expect found_in(simulation) == [Found { homes: ["elm"] }]
}

test "an answer that shows an uncommitted change stops the run" {
  var simulation = with_elm_listed()
  var journal = copy simulation.servers[1].node.journal
  journal.append(listed(1, "oak", 900))
  journal.apply_up_to(3)
  expect simulation.search_with_forgery(report_on(journal, Query {})) fails :uncommitted_read
}

test "a receipt for a change that's uncommitted, or somewhere else, stops the run" {
  var simulation = with_elm_listed()
  simulation.run(:inject(:delay_commits(1s)))
  id = simulation.start(:withdraw("elm"))
  simulation.network.send(:reply(0, :done(id, Receipt { position: each(2, 3) })), simulation.now)
  expect simulation.run(:wait_for_requests) fails :false_receipt
}

test "a receipt that's wrong about whether the home was on the market stops the run" {
  (home, missing_home): (Text, Text?) = each(("elm", "elm"), ("oak", none))
  var simulation = with_elm_listed()
  id = simulation.start(:withdraw(home))
  while simulation.audit.committed() < 3 { simulation.advance() }
  forgery = Reply.done(id, Receipt { position: 3, missing_home })
  expect simulation.deliver(:reply(0, forgery)) fails :wrong_missing_home
}

test "calling a change superseded, by one that isn't committed, stops the run" {
  var simulation = with_elm_listed()
  simulation.run(:inject(:delay_commits(1s)))
  id = simulation.start(:withdraw("elm"))
  later = simulation.start(:withdraw("elm"))
  simulation.network.send(:reply(0, :superseded(id, later)), simulation.now)
  expect simulation.run(:wait_for_requests) fails :falsely_superseded
  expect supersessions_in(simulation) == [(id, later)]
}

// Watch #2 shows elm, which has been withdrawn, and the watch hears nothing but forgeries.
fn with_withdrawal_untold() -> Simulation {
  var simulation = with_elm_listed()
  simulation.run(:request(:watch(Query {}, none), false))
  simulation.run(:request(:withdraw("elm"), false))
  for node in 0..3 { simulation.run(:crash(:node(node))) }
  simulation
}

fn Simulation.forge_news(edit self, news: News) {
  for node in [1, 2] {
    @network.send(:reply(node, :news(2, @now + 1ms, news)), @now)
  }
}

test "a watch that tells a wrong change stops the run" {
  var simulation = with_withdrawal_untold()
  var news = news_in(simulation.servers[0].node.journal, Query {}, 2)
  news.alterations[0].home = "oak"
  simulation.forge_news(news)
  expect simulation.run(:wait(5ms)) fails :wrong_line

  // The story has the line that broke the rule.
  expect simulation.events.last()?.what is some(:altered(2, _))
}

test "a watch that misses a withdrawal stops the run, when it ends or a second later" {
  var simulation = with_withdrawal_untold()
  silence = News { ..news_in(simulation.servers[0].node.journal, Query {}, 2), alterations: [] }
  var ending = copy simulation
  ending.forge_news(silence)
  expect ending.conclude() fails :missing_line

  simulation.forge_news(silence)
  expect simulation.run(:wait(1s)) fails :stale_watch
}

test "a second leader in one term stops the run" {
  var simulation = with_elm_listed()
  for candidate in [1, 2] {
    simulation.campaign(candidate)
    simulation.deliver(:peer(Message { from: 0, to: candidate, term: 2, body: :vote }))
  }

  expect simulation.run(:wait(1ms)) fails :two_leaders
}

test "a commit that isn't on a majority stops the run" {
  var simulation = with_elm_listed()
  simulation.run(:isolate([:leader]))
  simulation.run(:request(:withdraw("elm"), true))
  simulation.run(:wait(10ms))
  simulation.deliver(:peer(Message { from: 1, to: 0, term: 1, body: :stored(3) }))
  expect simulation.run(:wait(1ms)) fails :not_on_majority
}

// The rest lets the tests in system/ look inside a simulation.

pub fn events_in(simulation: Simulation) -> [Event] { simulation.events }

pub fn servers_in(simulation: Simulation) -> [Server] { simulation.servers }

pub fn leader_in(simulation: Simulation) -> NodeId? { simulation.find(:leader) }

pub fn committed_in(simulation: Simulation) -> Position { simulation.audit.committed() }

// The packet arrives at once, though nobody sent it.
pub fn forge(edit simulation: Simulation, packet: Packet) { simulation.deliver(packet) }
