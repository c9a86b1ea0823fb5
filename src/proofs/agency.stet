// The real client, joined to a World of real servers. An Agency is any state that they can reach,
// when requests and replies too may be lost, delayed, reordered and repeated.
import /src/client { Client, Outcome }
import /src/cluster { NodeId }
import /src/journal { Change, Entry, RequestId, is_superseded }
import /src/listing { Query }
import /src/server { Packet, Reply, Request }
import ./freshness {
  Start, answer_is_fresh, is_committed, is_fresh, new_report_fits, report_fits, same_results,
  search_fits,
}
import ./past { growth_chains, history_grows, history_is_well_formed }
import ./world { Action, World, one_history }

pub type Step =
  | cluster(Action)
  | change(Change)
  | search(RequestId, Query)
  | retry
  | give_up
  | deliver(index: Size)  // any request or reply that was ever sent

pub type Agency {
  pub readonly world: World,
  pub readonly client: Client,
  pub readonly packets: List<Packet> = [],
  // All the requests that were ever started.
  changes: ProofOnly<SpecMap<RequestId, Change>> = proof_only(SpecMap()),
  pub readonly searches: ProofOnly<SpecMap<RequestId, Start>> = proof_only(SpecMap()),
}
  claim @client.node_count == @world.servers.size
  claim every id: RequestId {
    id <= @client.last_id or (@changes.get(id) is none and @searches.get(id) is none)
  }
  // Everywhere, an id stands for the one change that the client started with it.
  claim every id, open in @client.changes { @changes.get(id) == open.change }
  claim every change in @world.submitted { @changes.get(change.id) == change }
  claim every packet in @packets {
    if packet is :request(_, :submit(change)) { @changes.get(change.id) == change }
  }
  // A receipt stays true, however late it arrives.
  claim every packet in @packets {
    if packet is :reply(_, :done(id, position)) { @world.is_done(id, position) }
  }
  // So does the news that a change is superseded.
  claim every packet in @packets { supersedes_rightly(packet, @changes, @world.history()) }
  claim every id: RequestId {
    if @searches.get(id) is some(start) {
      start.past.is_sound() and start.past.grows_into(@world.past)
    }
  }
  // Whatever has a search's id was made for that search, after it started.
  claim every packet in @packets { belongs_to_its_search(packet, @searches, @world.history()) }
  claim every id, open in @client.searches {
    @searches.get(id) is some(start)
      and start.query == open.query
      and search_fits(open.search, start, @world.history())
  }

spec fn supersedes_rightly(
  packet: Packet,
  changes: SpecMap<RequestId, Change>,
  history: [Entry],
) -> Bool {
  :reply(_, :superseded(id, by)) = packet else return true
  changes.get(id) is some(change) and is_superseded(history, change, by)
}

spec fn belongs_to_its_search(
  packet: Packet,
  searches: SpecMap<RequestId, Start>,
  history: [Entry],
) -> Bool {
  match packet {
    :request(_, :search(id, query, _)) => searches.get(id) is some(start) and start.query == query
    :reply(from, :report(id, report)) =>
      searches.get(id) is some(start) and report_fits(report, from, start, history)
    else => true
  }
}

pub spec fn Agency.history(self) -> [Entry] { @world.history() }

pub spec fn Agency.is_right(self, outcome: Outcome) -> Bool {
  history = @history()
  match outcome {
    // A receipt names the committed position of the very change that the client started.
    :changed(open, some(position)) =>
      1 <= position <= history.size and history[position - 1].change == open.change
    :superseded(open, by) => is_superseded(history, open.change, by)
    :searched(open, some(answer)) => @searches.get(open.id) is some(start)
      and is_committed(answer.snapshot, start.query, history)
      and is_fresh(answer.snapshot, start.query, history, start.completed().size)
    :changed(_, none) | :searched(_, none) | :altered(_, _) | :reviewed(_, _) => true
  }
}

pub fn Agency.new(node_count: Size, seed: Int, patience: Duration) -> Agency {
  require node_count >= 3

  Agency { world: World(node_count, seed), client: Client(node_count, patience) }
}

// Returns the requests that ended. A step with a used id, or with no such packet, does nothing.
pub fn Agency.step(edit self, step: Step, now: Duration) -> List<Outcome> {
  claim every outcome in result { @is_right(outcome) }

  // What's committed stays so.
  claim (old @world).leads_to(@world)

  // A search's start is recorded as it starts, and never changes.
  claim identical(
    @searches,
    if step is :search(id, query) and id > old @client.last_id {
      (old @searches).with_entry(id, Start { query, past: old @world.past })
    } else {
      old @searches
    },
  )

  match step {
    :cluster(action) => @act(action, now)
    :change(change) => if change.id > @client.last_id { @start_change(change, now) }
    :search(id, query) => if id > @client.last_id { @start_search(id, query, now) }
    :retry => @retry(now)
    :give_up => return @give_up(now)
    :deliver(index) => match @packets.get(index) {
      some(:request(to, request)) if to < @world.servers.size => @serve(to, request)
      some(:reply(from, reply)) => if @receive(from, reply, now) is some(outcome) {
        return [outcome]
      }
      else => {}
    }
  }

  []
}

fn Agency.act(edit self, action: Action, now: Duration) {
  claim (old @world).leads_to(@world)

  spec before = self
  sent = @world.act(action, now)
  proof searches_still_fit(before, @world)
  proof supersessions_last(before, @world)
  @packets.append(sent.filter(packet => packet is :reply(_, _)))
}

fn Agency.start_change(edit self, change: Change, now: Duration) {
  proved require change.id > @client.last_id
  claim identical(@world, old @world)

  sent = @client.start_change(change, now)
  @packets.append(sent)
  @changes = proof_only(@changes.with_entry(change.id, change))
}

fn Agency.start_search(edit self, id: RequestId, query: Query, now: Duration) {
  proved require id > @client.last_id
  claim identical(@world, old @world)

  sent = @client.start_search(id, query, now)
  @packets.append(sent)
  @searches = proof_only(@searches.with_entry(id, Start { query, past: @world.past }))
}

fn Agency.retry(edit self, now: Duration) {
  claim identical(@world, old @world)

  sent = @client.retry(now)
  @packets.append(sent)
}

fn Agency.give_up(edit self, now: Duration) -> List<Outcome> {
  claim identical(@world, old @world) and every outcome in result { @is_right(outcome) }

  @client.give_up(now)
}

fn Agency.serve(edit self, to: NodeId, request: Request) {
  proved require to < @world.servers.size
  proved require any packet in @packets { packet is :request(_, sent) and sent == request }
  claim (old @world).leads_to(@world)

  spec before = self
  served = @world.serve(to, request)
  proof searches_still_fit(before, @world)
  proof supersessions_last(before, @world)
  reply = served else return
  if reply is :report(id, report) {
    proof one_history(@world)
    prove @searches.get(id) is some(start) and report_fits(report, to, start, @world.history()) by {
      if @searches.get(id) is some(begun) {
        new_report_fits(report, @world.servers[to].node, begun, @world.past)
      }
    }
  }

  @packets.push(:reply(to, reply))
}

fn Agency.receive(edit self, from: NodeId, reply: Reply, now: Duration) -> Outcome? {
  proved require any packet in @packets {
    packet is :reply(sender, sent) and sender == from and identical(sent, reply)
  }

  claim identical(@world, old @world)
  claim if result is some(outcome) { @is_right(outcome) }

  outcome = @client.receive(from, reply, now)
  if outcome is some(:searched(open, some(answer))) {
    proof history_is_well_formed(@world.past)

    // Only a report ends a search with an answer. Saying so keeps the next step quick.
    prove reply is :report(id, report)
      and id == open.id
      and @searches.get(id) is some(start)
      and report_fits(report, from, start, @world.history())
    prove @is_right(:searched(open, answer)) by {
      if @searches.get(open.id) is some(start) {
        history_grows(start.past, @world.past)
        answer_is_fresh(open.search, answer.snapshot, start, @world.history())
      }
    }
  }

  outcome
}

// What's true of a search stays so as the cluster carries on.
proof fn searches_still_fit(agency: Agency, later: World) {
  require agency.world.leads_to(later)
  claim every id: RequestId {
    if agency.searches.get(id) is some(start) { start.past.grows_into(later.past) }
  } by {
    if agency.searches.get(id) is some(begun) {
      growth_chains(begun.past, agency.world.past, later.past)
    }
  }

  claim every packet in agency.packets {
    belongs_to_its_search(packet, agency.searches, later.history())
  } by {
    if packet is :reply(_, :report(id, report)) and agency.searches.get(id) is some(start) {
      same_results(report.snapshot, start.query, agency.history(), later.history())
    }
  }

  claim every id, open in agency.client.searches {
    agency.searches.get(id) is some(start) and search_fits(open.search, start, later.history())
  } by {
    if open.search.latest is some(latest) {
      same_results(latest.snapshot, open.query, agency.history(), later.history())
    }
  }
}

proof fn supersessions_last(agency: Agency, later: World) {
  require agency.world.leads_to(later)
  claim every packet in agency.packets {
    supersedes_rightly(packet, agency.changes, later.history())
  }

  // The later history keeps each home's order, so it has no place left for such a change.
  one_history(later)
}
