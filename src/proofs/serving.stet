// Runs each of a server's methods, and proves that it's a fair step of its node. Where a rule is
// already proved of a bare node, a twin takes that step, and ends up the same as the server's node.
import /src/journal { Change }
import /src/node { Message, Node }
import /src/server { Packet, Reply, Request, Server, has_only_sent, is_news_of }
import ./fit { is_fair_step, message_fits, node_fits }
import ./leading
import ./past { Past }
import ./receiving { can_receive, reply_fits }

pub spec fn packets_fit(past: Past, packets: [Packet]) -> Bool {
  every packet in packets {
    if packet is :peer(message) { message_fits(past, message) }
  }
}

pub fn restart(edit server: Server, past: ProofOnly<Past>, now: Duration) {
  proved require past.is_sound() and node_fits(past, server.node)
  claim is_fair_step(past, past, old server.node, server.node)

  server.restart(now)
}

pub fn campaign(edit server: Server, edit past: ProofOnly<Past>, now: Duration) -> List<Packet> {
  proved require past.is_sound() and node_fits(past, server.node)
  claim is_fair_step(old past, past, old server.node, server.node) and packets_fit(past, result)

  var twin = copy server.node
  _ = leading.campaign(edit twin, edit past)
  server.campaign(now)
}

pub fn tick(edit server: Server, edit past: ProofOnly<Past>, now: Duration) -> List<Packet> {
  proved require past.is_sound() and node_fits(past, server.node)
  claim is_fair_step(old past, past, old server.node, server.node) and packets_fit(past, result)

  if server.node.is_leader() { return lead(edit server, past, now) }
  var twin = copy server.node
  packets = server.tick(now)
  if server.node.term > twin.term { _ = leading.campaign(edit twin, edit past) }
  packets
}

fn lead(edit server: Server, past: ProofOnly<Past>, now: Duration) -> List<Packet> {
  proved require past.is_sound() and node_fits(past, server.node) and server.node.is_leader()
  claim is_fair_step(past, past, old server.node, server.node) and packets_fit(past, result)
  claim never panics

  server.tick(now)
}

pub fn receive(
  edit server: Server,
  edit past: ProofOnly<Past>,
  message: Message,
  now: Duration,
) -> Message? {
  proved require can_receive(past, server.node, message)
  claim is_fair_step(old past, past, old server.node, server.node) and reply_fits(past, result)

  var twin = copy server.node
  _ = receiving.receive(edit twin, edit past, message)
  server.receive(message, now)
}

pub fn serve(edit server: Server, edit past: ProofOnly<Past>, request: Request) -> Reply? {
  proved require past.is_sound() and node_fits(past, server.node)
  claim is_fair_step(old past, past, old server.node, server.node)

  var twin = copy server.node
  if request is :submit(change) and twin.is_leader() {
    _ = leading.propose(edit twin, edit past, change)
  }

  server.serve(request)
}
