// The real client, joined to a World of real servers. An Agency is any state that they can reach,
// when requests and replies too may be lost, delayed, reordered and repeated.
import /src/client { Client, Outcome }
import /src/cluster { NodeId }
import /src/journal { Change, Entry, RequestId }
import /src/listing { Query }
import /src/server { Packet, Reply, Request }
import ./world { Action, World }

pub type Step =
  | cluster(Action)
  | change(Change)
  | search(RequestId, Query)
  | retry
  | give_up
  | deliver(index: Size)  // any request or reply that was ever sent

pub type Agency {
  pub readonly world: World,
  pub readonly client: Client,
  pub readonly packets: List<Packet> = [],
  changes: ProofOnly<SpecMap<RequestId, Change>> = proof_only(SpecMap()),  // all that were started
}
  claim @client.node_count == @world.servers.size
  claim every id: RequestId { id <= @client.last_id or @changes.get(id) is none }
  // Everywhere, an id stands for the one change that the client started with it.
  claim every id, open in @client.changes { @changes.get(id) == open.change }
  claim every change in @world.submitted { @changes.get(change.id) == change }
  claim every packet in @packets {
    if packet is :request(_, :submit(change)) { @changes.get(change.id) == change }
  }
  // A receipt stays true, however late it arrives.
  claim every packet in @packets {
    if packet is :reply(_, :done(id, position)) { @world.is_done(id, position) }
  }

pub spec fn Agency.history(self) -> [Entry] { @world.history() }

// A receipt names the committed position of the very change that the client started.
pub spec fn Agency.is_right(self, outcome: Outcome) -> Bool {
  if outcome is :changed(open, some(position)) {
    1 <= position <= @history().size and @history()[position - 1].change == open.change
  } else {
    true
  }
}

pub fn Agency.new(node_count: Size, seed: Int, patience: Duration) -> Agency {
  require node_count >= 3

  Agency { world: World(node_count, seed), client: Client(node_count, patience) }
}

// Returns the requests that ended. A step with a used id, or with no such packet, does nothing.
pub fn Agency.step(edit self, step: Step, now: Duration) -> List<Outcome> {
  claim every outcome in result { @is_right(outcome) }

  // What's committed stays so.
  claim (old @world).leads_to(@world)

  match step {
    :cluster(action) => @act(action, now)
    :change(change) => if change.id > @client.last_id { @start_change(change, now) }
    :search(id, query) => if id > @client.last_id { @start_search(id, query, now) }
    :retry => @retry(now)
    :give_up => return @give_up(now)
    :deliver(index) => match @packets.get(index) {
      some(:request(to, request)) if to < @world.servers.size => @serve(to, request)
      some(:reply(from, reply)) => if @receive(from, reply, now) is some(outcome) {
        return [outcome]
      }
      else => {}
    }
  }

  []
}

fn Agency.act(edit self, action: Action, now: Duration) {
  claim (old @world).leads_to(@world)

  sent = @world.act(action, now)
  @packets.append(sent)
}

fn Agency.start_change(edit self, change: Change, now: Duration) {
  proved require change.id > @client.last_id
  claim identical(@world, old @world)

  sent = @client.start_change(change, now)
  @packets.append(sent)
  @changes = proof_only(@changes.with_entry(change.id, change))
}

fn Agency.start_search(edit self, id: RequestId, query: Query, now: Duration) {
  proved require id > @client.last_id
  claim identical(@world, old @world)

  sent = @client.start_search(id, query, now)
  @packets.append(sent)
}

fn Agency.retry(edit self, now: Duration) {
  claim identical(@world, old @world)

  sent = @client.retry(now)
  @packets.append(sent)
}

fn Agency.give_up(edit self, now: Duration) -> List<Outcome> {
  claim identical(@world, old @world) and every outcome in result { @is_right(outcome) }

  @client.give_up(now)
}

fn Agency.serve(edit self, to: NodeId, request: Request) {
  proved require to < @world.servers.size
  proved require any packet in @packets { packet is :request(_, sent) and sent == request }
  claim (old @world).leads_to(@world)

  if @world.serve(to, request) is some(reply) { @packets.push(:reply(to, reply)) }
}

fn Agency.receive(edit self, from: NodeId, reply: Reply, now: Duration) -> Outcome? {
  proved require any packet in @packets {
    packet is :reply(sender, sent) and sender == from and identical(sent, reply)
  }

  claim identical(@world, old @world)
  claim if result is some(outcome) { @is_right(outcome) }

  @client.receive(from, reply, now)
}
