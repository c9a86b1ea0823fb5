// The proof that nodes agree. A World is any state that a cluster of real servers can reach, when
// the network may lose, delay, reorder and repeat messages, any server may restart or campaign,
// clients may ask anything, and the clock may say anything.
import random
import /src/cluster { NodeId }
import /src/journal {
  Change, Entry, Receipt, RequestId, Term, agree_up_to, is_receipt_in, is_superseded,
  keeps_request_order, repeats_no_change,
}
import /src/news { is_news_in }
import /src/node { Message }
import /src/report { is_report_on }
import /src/server { Packet, Reply, Request, Server, has_applied }
import ./fit { is_fair_step, message_fits, message_still_fits, node_fits, node_still_fits }
import ./past { Past, Record, history_grows, history_has_commit }
import ./serving { come_from, packets_fit }

// With World.serve, these are all the calls that change a Server.
pub type Action =
  | restart(NodeId)
  | campaign(NodeId)
  | tick(NodeId)
  | deliver(index: Size)  // any message that one server ever sent to another

pub type World {
  pub readonly servers: List<Server>,
  pub readonly sent: List<Packet>,
  pub readonly submitted: List<Change>,  // every change that any server was asked to make
  pub readonly past: ProofOnly<Past>,
}
  claim all_fit(@past, @servers, @sent)
  // No server makes up a change, or alters one.
  claim every server in @servers { hold_only(server.node.journal.entries, @submitted) }
  claim every packet in @sent {
    if packet is :peer(message) { hold_only(message.entries(), @submitted) }
  }

spec fn hold_only(entries: [Entry], changes: [Change]) -> Bool {
  every entry in entries {
    if entry.change is some(change) { changes.has(change) }
  }
}

spec fn all_fit(past: Past, servers: [Server], sent: [Packet]) -> Bool {
  past.is_sound()
    and servers.size == past.records.size
    and servers.size > 0
    and (every id, server in servers { server.node.id == id and node_fits(past, server.node) })
    and packets_fit(past, sent)
}

pub spec fn World.history(self) -> [Entry] { @past.history() }

// A change that was submitted with this id is committed, and this is its receipt.
pub spec fn World.is_done(self, id: RequestId, receipt: Receipt) -> Bool {
  1 <= receipt.position <= @history().size
    and @history()[receipt.position - 1].change is some(change)
    and change.id == id
    and is_receipt_in(receipt, @history())
    and @submitted.has(change)
}

// A term has at most one leader, at once or one after another, since a World leads to itself.
pub proof fn one_leader_ever(world: World, later: World, a: Server, b: Server) {
  require world.leads_to(later), world.servers.has(a), later.servers.has(b)
  claim if a.node.is_leader() and b.node.is_leader() and a.node.term == b.node.term {
    a.node.id == b.node.id
  }
}

// What each node has applied is the start of one history, in which no change appears twice.
pub proof fn one_history(world: World) {
  claim every server in world.servers {
    agree_up_to(server.node.journal.entries, world.history(), server.node.journal.applied)
  }

  claim repeats_no_change(world.history())

  // No change to a home is committed after one with a higher number.
  claim keeps_request_order(world.history())

  prove every term: Term {
    agree_up_to(world.history(), world.past.log(term), world.past.commit(term))
  } by {
    history_has_commit(world.past, term)
  }
}

pub fn World.new(node_count: Size, seed: Int) -> World {
  require node_count > 0
  claim result.servers.size == node_count and result.history().size == 0

  spec blank = Record { term: 0, bids: SpecMap(), votes: SpecMap(), acks: SpecMap() }
  spec past = Past {
    records: range_list(0, node_count).map(_ => blank),
    leaders: SpecMap(),
    logs: SpecMap(),
    commits: SpecMap(),
    newest: 0,
  }

  servers = List.filled_by(node_count, id => Server(id, node_count, random.stream(seed, id + 1)))
  World { servers, sent: [], submitted: [], past: proof_only(past) }
}

// Nothing that's committed is ever changed or lost.
pub spec fn World.leads_to(self, later: World) -> Bool {
  agree_up_to(@history(), later.history(), @history().size)
    and @past.grows_into(later.past)
    and later.servers.size == @servers.size
}

// Each step claims `leads_to`, so it holds across any number of them, or none.
pub proof fn leads_to_chains(first: World, second: World, third: World) {
  require first.leads_to(second), second.leads_to(third)
  claim first.leads_to(first) and first.leads_to(third)
}

// Returns what the server sent. An action that names no server or message does nothing.
pub fn World.act(edit self, action: Action, now: Duration) -> List<Packet> {
  claim (old self).leads_to(self) and @submitted == old @submitted

  // All that a server tells a client unasked is that a change is done, and then it is.
  claim every packet in result {
    packet is :peer(_) or (packet is :reply(_, :done(id, receipt)) and @is_done(id, receipt))
  }

  id = match action {
    :restart(actor) | :campaign(actor) | :tick(actor) => actor
    :deliver(index) => if @sent.get(index) is some(:peer(message)) { message.to } else { return [] }
  }

  if id >= @servers.size { return [] }

  var actor = copy @servers[id], past = copy @past
  packets = perform(edit actor, edit past, action, @sent, now)
  @accept(id, actor, packets, past)
  proof one_history(self)
  packets
}

pub fn World.serve(edit self, id: NodeId, request: Request) -> Reply? {
  require id < @servers.size
  claim (old self).leads_to(self)
  claim @submitted
    == if request is :submit(change) { old @submitted + [change] } else { old @submitted }

  // A server says that a change is done only if it is.
  claim if result is some(:done(change, receipt)) { @is_done(change, receipt) }

  // Nor does it call one superseded unless it is.
  claim if result is some(:superseded(answered, by)) {
    request is :submit(change) and answered == change.id and is_superseded(@history(), change, by)
  }

  claim if result is some(:report(answered, report)) {
    request is :search(asked, query, _)
      and answered == asked
      and is_report_on(report, @servers[id].node.journal, query)
  }

  claim if result is some(:news(answered, asked_at, news)) {
    request is :watch(question, _)
      and answered == question.id
      and asked_at == question.asked_at
      and is_news_in(news, @servers[id].node.journal, question.query)
  }

  if request is :submit(change) { @submitted.push(change) }
  var actor = copy @servers[id], past = copy @past
  reply = serving.serve(edit actor, edit past, request)
  @accept(id, actor, [], past)
  proof one_history(self)
  reply
}

// One server's fair step leaves every other server, and every message, fitting the past.
fn World.accept(edit self, id: NodeId, actor: Server, packets: [Packet], past: ProofOnly<Past>) {
  proved require id < @servers.size
  proved require is_fair_step(@past, past, @servers[id].node, actor.node)
    and packets_fit(past, packets)
  proved require hold_only(actor.node.journal.entries, @submitted)
    and come_from(packets, actor.node)
  claim (old self).leads_to(self) and @submitted == old @submitted
  claim identical(@servers[id], actor)

  spec before = @past
  prove every server in @servers { server.node.id == id or node_fits(past, server.node) } by {
    if server.node.id != id { node_still_fits(before, past, id, server.node) }
  }

  prove every packet in @sent {
    if packet is :peer(message) { message_fits(past, message) }
  } by {
    if packet is :peer(sent) { message_still_fits(before, past, sent) }
  }

  proof history_grows(before, past)
  @servers[id] = actor
  @sent.extend(packets)
  @past = past
}

fn perform(
  edit server: Server,
  edit past: ProofOnly<Past>,
  action: Action,
  sent: [Packet],
  now: Duration,
) -> List<Packet> {
  proved require past.is_sound() and node_fits(past, server.node) and packets_fit(past, sent)
  proved require if action is :deliver(index) {
    index < sent.size and sent[index] is :peer(message) and message.to == server.node.id
  }

  claim is_fair_step(old past, past, old server.node, server.node) and packets_fit(past, result)
  claim come_from(result, server.node)
  claim every entry in server.node.journal.entries {
    entry.change is none
      or (old server).node.journal.entries.has(entry)
      or (action is :deliver(index)
        and sent[index] is :peer(message)
        and message.entries().has(entry))
  }

  match action {
    :restart(_) => serving.restart(edit server, past, now)
    :campaign(_) => return serving.campaign(edit server, edit past, now)
    :tick(_) => return serving.tick(edit server, edit past, now)
    :deliver(index) => if sent[index] is :peer(message) {
      if serving.receive(edit server, edit past, message, now) is some(reply) {
        return [:peer(reply)]
      }
    }
  }

  []
}
