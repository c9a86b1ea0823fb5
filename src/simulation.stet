// Runs servers and a client on the simulated network, a millisecond at a time, under the audit.
// The same seed and steps always give the same run.
import random
import ./audit { Audit, View, Violation }
import ./client { Client, OpenSearch, Opening, Outcome }
import ./cluster { NodeId }
import ./journal { Change, Position, Receipt, RequestId, Term }
import ./network { Network }
import ./news { Alteration }
import ./report { Pending }
import ./scenario { Errand, NodeCount, Step, Target }
import ./search { Answer, is_settled }
import ./server { Packet, Server }
import ./watch { Notice }

pub data Event { at: Duration, what: Happening }

pub type Happening =
  | took(Step)     // with each role replaced by its node, and without its `&`
  | skipped(Step)  // no running node fits its target, or its watch is over or ending
  | elected(NodeId, Term)
  | started(RequestId, Errand)
  | changed(id: RequestId, took: Duration, receipt: Receipt?)
  | superseded(id: RequestId, took: Duration, by: RequestId)
  | searched(search: OpenSearch, answer: Answer?, waits: List<Wait>)
  | altered(id: RequestId, Alteration)
  | reviewed(id: RequestId, Notice)

// A change that a search waited for, and what had become of it when the search ended.
pub data Wait { change: Pending, fate: Fate }
pub type Fate = committed | discarded | undecided

pub data Load { follower_reports: Size = 0, leader_reports: Size = 0 }

pub type Simulation {
  pub readonly now: Duration = 0s,
  pub readonly load: Load = Load {},
  servers: List<Server>,
  is_down: List<Bool>,
  network: Network,
  client: Client,
  audit: Audit,
  committed_at_start: Map<RequestId, Position> = Map(),  // for each open search
  events: List<Event> = [],
}

// Nothing here swallows a violation: a call that the audit objects to fails.
spec fn audit_has_passed() -> Bool {
  Audit.observe never failed
    and Audit.check_receipt never failed
    and Audit.check_superseded never failed
    and Audit.check_answer never failed
    and Audit.check_alteration never failed
    and Audit.check_notice never failed
    and Audit.check_watches never failed
}

// The cluster starts with n1 as its leader, so that a script can name nodes whatever the seed.
pub fn Simulation.new(node_count: NodeCount, seed: Int, patience: Duration) -> Simulation {
  claim if succeeds { audit_has_passed() }

  var simulation = Simulation {
    servers: List.filled_by(node_count, id => Server(id, node_count, random.stream(seed, id + 1))),
    is_down: List.filled(node_count, false),
    network: Network(node_count, random.stream(seed, 0)),
    client: Client(node_count, patience),
    audit: Audit(node_count),
  }

  simulation.campaign(0)
  while simulation.servers.any(server => server.node.journal.applied == 0) { simulation.advance() }
  simulation
}

// Returns what has happened since the last call.
pub fn Simulation.take_events(edit self) -> List<Event> { replace(edit @events, []) }

pub fn Simulation.run(edit self, step: Step) fails Violation {
  claim if succeeds { audit_has_passed() }

  match step {
    :request(errand, in_background) => {
      id = @start(errand)
      while not in_background and @client.is_open(id) { @advance() }
    }
    :unwatch(id, in_background) => {
      saved = @unwatch(id) else return @note(:skipped(:unwatch(id, false)))
      @note(:took(:unwatch(id, false)))
      @finish(:altered(id, saved))
      while not in_background and @client.is_open(id) { @advance() }
    }
    :wait(span) => {
      end = @now + span
      while @now < end { @advance() }
    }
    :wait_for_requests => while not @client.is_idle() { @advance() }
    :inject(fault) => {
      @network.inject(fault)
      @note(:took(step))
    }
    :heal => {
      @network.heal()
      @note(:took(step))
    }
    :restart => {
      for id in 0..@servers.size {
        if replace(edit @is_down[id], false) { @servers[id].restart(@now) }
      }

      @note(:took(step))
    }
    :slow(target, lag) => {
      id = @find(target) else return @note(:skipped(step))
      @network.slow(id, lag)
      @note(:took(:slow(:node(id), lag)))
    }
    :isolate(targets) => {
      ids = targets.filter_map(target => @find(target))
      if ids.size < targets.size { return @note(:skipped(step)) }
      @network.isolate(ids)
      @note(:took(:isolate(ids.map(id => Target.node(id)))))
    }
    :crash(target) => {
      id = @find_running(target) else return @note(:skipped(step))
      @is_down[id] = true
      @note(:took(:crash(:node(id))))
    }
    :elect(target) => {
      id = @find_running(target) else return @note(:skipped(step))
      @campaign(id)
      @note(:took(:elect(:node(id))))
    }
  }
}

// After the last step, the open requests end, and then all of the remaining watches do.
pub fn Simulation.conclude(edit self) fails Violation {
  claim if succeeds { audit_has_passed() }

  @run(:wait_for_requests)
  for id in @client.watches.keys() {
    if @unwatch(id) is some(saved) { @finish(:altered(id, saved)) }
  }

  @run(:wait_for_requests)
}

// A leader that's cut off may not know that it was replaced, so the one with the latest term
// counts.
fn Simulation.find(self, target: Target) -> NodeId? {
  running =
    @servers.filter_map(server => if @is_down[server.node.id] { none } else { server.node.id })
  match target {
    :node(id) => id
    :leader =>
      running.filter(id => @servers[id].node.is_leader()).max_by(id => @servers[id].node.term)
    :follower => running.first_where(id => not @servers[id].node.is_leader())
  }
}

fn Simulation.find_running(self, target: Target) -> NodeId? {
  id = try @find(target)
  if @is_down[id] { none } else { id }
}

fn Simulation.campaign(edit self, id: NodeId) {
  packets = @servers[id].campaign(@now)
  @send(packets)
}

fn Simulation.start(edit self, errand: Errand) -> RequestId {
  claim if errand is :search(_) | :watch(_, _) {
    @committed_at_start.get(result) == @audit.committed()
  }

  id = @client.last_id + 1
  @note(:started(id, errand))
  packets = match errand {
    :list(home, listing) => @client.start_change(Change { id, home, listing }, @now)
    :withdraw(home) => @client.start_change(Change { id, home, listing: none }, @now)
    :search(query) => @client.start_search(id, query, @now)
    :watch(query, interval) => @client.start_search(id, query, @now, Opening { interval })
  }

  if errand is :search(_) | :watch(_, _) { @committed_at_start[id] = @audit.committed() }
  @send(packets)
  id
}

// Returns the lines that the watch had saved, or none if it's already over or ending.
fn Simulation.unwatch(edit self, id: RequestId) -> List<Alteration>? {
  saved = try @client.unwatch(id, @now)
  @audit.unwatch(id)
  saved
}

fn Simulation.advance(edit self) {
  claim if succeeds {
    Audit.observe called and Audit.check_watches called and audit_has_passed()
  }

  @now += 1ms
  arrivals = @network.arrivals(@now)
  for packet in take arrivals { @deliver(packet) }

  for id in 0..@servers.size {
    if @is_down[id] { continue }
    packets = @servers[id].tick(@now)
    @send(packets)
  }

  @observe()
  var outcomes = @client.give_up(@now)
  outcomes.append(@client.tell_batches(@now))
  outcomes.append(@client.review_watches(@now))
  for outcome in take outcomes { @finish(outcome) }
  @audit.check_watches(@now)
  retries = @client.retry(@now)
  @send(retries)
  questions = @client.ask_for_news(@now)
  @send(questions)
}

fn Simulation.deliver(edit self, take packet: Packet) {
  claim if succeeds { audit_has_passed() }

  match take packet {
    :peer(message) => {
      if @is_down[message.to] { return }
      was_leader = @servers[message.to].node.is_leader()
      reply = @servers[message.to].receive(message, @now)
      if not was_leader and @servers[message.to].node.is_leader() {
        @note(:elected(message.to, message.term))
      }

      if reply is some(answer) { @network.send(:peer(answer), @now) }
    }
    :request(to, request) => {
      if @is_down[to] { return }
      reply = @servers[to].serve(request) else return
      if reply is :report(_, _) | :news(_, _, _) {
        if @servers[to].node.is_leader() {
          @load.leader_reports += 1
        } else {
          @load.follower_reports += 1
        }
      }

      @network.send(:reply(to, reply), @now)
    }
    :reply(from, reply) => {
      if reply is :news(id, _, news) { @audit.hear_news(id, news.stamp.position) }
      outcome = @client.receive(from, reply, @now) else return
      @finish(outcome)
    }
  }
}

fn Simulation.observe(edit self) {
  views = @servers.map(server => View {
    journal: server.node.journal,
    leads: if server.node.is_leader() { server.node.term } else { none },
  })

  @audit.observe(views, @now)
}

// The event is noted before it's checked, so that the story shows an answer that breaks a rule.
fn Simulation.finish(edit self, take outcome: Outcome) {
  claim if succeeds { audit_has_passed() }

  // The audit checks each receipt,
  claim if succeeds and old outcome is :changed(open, some(receipt)) {
    any Audit.check_receipt(_, change, given) returned _ {
      change == open.change and given == receipt
    }
  }

  // each change that's called superseded,
  claim if succeeds and old outcome is :superseded(open, by) {
    any Audit.check_superseded(_, change, named) returned _ {
      change == open.change and named == by
    }
  }

  // and each answer, against what was committed when its search started.
  claim if succeeds and old outcome is :searched(open, some(answer)) {
    any Audit.check_answer(_, query, snapshot, committed) returned _ {
      query == open.query
        and identical(snapshot, answer.snapshot)
        and committed == (old @committed_at_start).get(open.id)
    }
  }

  match take outcome {
    :changed(open, receipt) => {
      @note(:changed(open.change.id, @now - open.started, receipt))
      if receipt is some(given) { @audit.check_receipt(open.change, given) }
    }
    :superseded(open, by) => {
      @note(:superseded(open.change.id, @now - open.started, by))
      @audit.check_superseded(open.change, by)
    }
    :searched(open, answer) => {
      var waits = List<Wait>()
      if open.quorum is some(quorum) {
        waits = quorum.awaited.map(change => Wait { change, fate: @fate_of(change) })
      }

      @note(:searched(open, answer, waits))
      committed = @committed_at_start.swap_remove(open.id) else panic("the search was started")
      given = answer else return
      @audit.check_answer(open.query, given.snapshot, committed)
      if open.watch is some(opening) {
        position = given.snapshot.stamp.position
        @audit.open_watch(open.id, open.query, opening.interval, position, @now)
      }
    }
    :altered(id, alterations) => for alteration in alterations {
      @note(:altered(id, alteration))
      @audit.check_alteration(id, alteration, @now)
    }
    :reviewed(id, notice) => {
      @note(:reviewed(id, notice))
      @audit.check_notice(id, notice)
    }
  }
}

fn Simulation.fate_of(self, change: Pending) -> Fate {
  if @audit.is_committed(change.stamp) { return :committed }
  if is_settled(change.stamp, @audit.newest()) { :discarded } else { :undecided }
}

fn Simulation.send(edit self, take packets: List<Packet>) {
  for packet in take packets { @network.send(packet, @now) }
}

fn Simulation.note(edit self, take what: Happening) { @events.push(Event { at: @now, what }) }
