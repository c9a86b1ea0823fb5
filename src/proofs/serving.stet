// Runs each of a server's methods, and proves that it's a fair step of its node. Where a rule is
// already proved of a bare node, a twin takes that step, and ends up the same as the server's node.
import /src/journal { is_superseded }
import /src/news { is_news_in }
import /src/node { Message, Node }
import /src/report { is_report_on }
import /src/server { Packet, Reply, Request, Server, has_applied }
import ./fit { is_fair_step, message_fits, node_fits }
import ./leading
import ./past { Past }
import ./receiving { can_receive, reply_fits }

pub spec fn packets_fit(past: Past, packets: [Packet]) -> Bool {
  every packet in packets {
    if packet is :peer(message) { message_fits(past, message) }
  }
}

// The packets carry only entries of the node's log, and receipts for changes that it has applied.
pub spec fn come_from(packets: [Packet], node: Node) -> Bool {
  every packet in packets {
    match packet {
      :peer(message) => every entry in message.entries() { node.journal.entries.has(entry) }
      :reply(_, :done(id, receipt)) => has_applied(node, id, receipt)
      else => false
    }
  }
}

pub fn restart(edit server: Server, past: ProofOnly<Past>, now: Duration) {
  proved require past.is_sound() and node_fits(past, server.node)
  claim is_fair_step(past, past, old server.node, server.node)
  claim server.node.journal.entries == old server.node.journal.entries

  server.restart(now)
}

pub fn campaign(edit server: Server, edit past: ProofOnly<Past>, now: Duration) -> List<Packet> {
  proved require past.is_sound() and node_fits(past, server.node)
  claim is_fair_step(old past, past, old server.node, server.node) and packets_fit(past, result)
  claim server.node.journal.entries == old server.node.journal.entries
    and come_from(result, server.node)

  var twin = copy server.node
  _ = leading.campaign(edit twin, edit past, :forced)
  server.campaign(now)
}

pub fn tick(edit server: Server, edit past: ProofOnly<Past>, now: Duration) -> List<Packet> {
  proved require past.is_sound() and node_fits(past, server.node)
  claim is_fair_step(old past, past, old server.node, server.node) and packets_fit(past, result)
  claim server.node.journal.entries == old server.node.journal.entries
    and come_from(result, server.node)

  if server.node.is_leader() { return lead(edit server, past, now) }
  var twin = copy server.node
  packets = server.tick(now)
  if server.node.term > twin.term { _ = leading.campaign(edit twin, edit past, :polled) }
  packets
}

fn lead(edit server: Server, past: ProofOnly<Past>, now: Duration) -> List<Packet> {
  proved require past.is_sound() and node_fits(past, server.node) and server.node.is_leader()
  claim is_fair_step(past, past, old server.node, server.node) and packets_fit(past, result)
  claim server.node.journal.entries == old server.node.journal.entries
    and come_from(result, server.node)
  claim never panics

  server.tick(now)
}

pub fn receive(
  edit server: Server,
  edit past: ProofOnly<Past>,
  message: Message,
  now: Duration,
) -> Message? {
  proved require can_receive(past, server.node, message)
  claim is_fair_step(old past, past, old server.node, server.node) and reply_fits(past, result)
  claim every entry in server.node.journal.entries {
    entry.change is none
      or (old server).node.journal.entries.has(entry)
      or message.entries().has(entry)
  }

  claim if result is some(reply) { reply.entries().is_empty() }

  var twin = copy server.node
  match server.reception_of(message, now) {
    :ignore => {}
    :defend_lead(_) => receiving.notice_term(edit twin, edit past, message.term)
    :hear_leader(_) | :hear_candidate | :hear =>
      _ = receiving.receive(edit twin, edit past, message)
  }

  server.receive(message, now)
}

pub fn serve(edit server: Server, edit past: ProofOnly<Past>, request: Request) -> Reply? {
  proved require past.is_sound() and node_fits(past, server.node)
  claim is_fair_step(old past, past, old server.node, server.node)
  claim every entry in server.node.journal.entries {
    (old server).node.journal.entries.has(entry)
      or (request is :submit(change) and entry.change == change)
  }

  claim if result is some(:done(id, receipt)) { has_applied(server.node, id, receipt) }
  claim if result is some(:superseded(id, by)) {
    request is :submit(change)
      and id == change.id
      and is_superseded(server.node.journal.entries[..server.node.journal.applied], change, by)
  }

  claim if result is some(:report(answered, report)) {
    request is :search(asked, query, _)
      and answered == asked
      and is_report_on(report, server.node.journal, query)
  }

  claim if result is some(:news(answered, asked_at, news)) {
    request is :watch(question, _)
      and answered == question.id
      and asked_at == question.asked_at
      and is_news_in(news, server.node.journal, question.query)
  }

  var twin = copy server.node
  if request is :submit(change) and twin.is_leader() {
    _ = leading.propose(edit twin, edit past, change)
  }

  server.serve(request)
}
