// The proof that nodes agree. A World is any state that a cluster of real nodes can reach, when the
// network may lose, delay, reorder and repeat messages, and any node may restart or campaign.
import /src/cluster { NodeId }
import /src/journal { Change, Entry, Term, agree_up_to, repeats_no_change }
import /src/node { Message, Node }
import ./fit { is_fair_step, message_fits, message_still_fits, node_fits, node_still_fits }
import ./leading
import ./past { Past, Record, history_grows, history_has_commit }
import ./receiving

// Every call that changes a Node. One that names no node or message does nothing.
pub type Action =
  | restart(NodeId)
  | campaign(NodeId)
  | propose(NodeId, Change)
  | send_entries(from: NodeId, to: NodeId)
  | commit_notice(from: NodeId, to: NodeId)
  | deliver(index: Size)  // any message that was ever sent

pub type World {
  pub readonly nodes: List<Node>,
  sent: List<Message>,
  pub readonly past: ProofOnly<Past>,
}
  claim all_fit(@past, @nodes, @sent)

spec fn all_fit(past: Past, nodes: [Node], sent: [Message]) -> Bool {
  past.is_sound()
    and nodes.size == past.records.size
    and nodes.size > 0
    and (every id, node in nodes { node.id == id and node_fits(past, node) })
    and every message in sent { message_fits(past, message) }
}

pub spec fn World.history(self) -> [Entry] { @past.history() }

// A term has at most one leader.
pub proof fn one_leader(world: World, a: Node, b: Node) {
  require world.nodes.has(a), world.nodes.has(b)
  claim if a.is_leader() and b.is_leader() and a.term == b.term { a.id == b.id }
}

// What each node has applied is the start of one history, in which no change appears twice.
pub proof fn one_history(world: World) {
  claim every node in world.nodes {
    agree_up_to(node.journal.entries, world.history(), node.journal.applied)
  }

  claim repeats_no_change(world.history())

  prove every term: Term {
    agree_up_to(world.history(), world.past.log(term), world.past.commit(term))
  } by {
    history_has_commit(world.past, term)
  }
}

pub fn World.new(node_count: Size) -> World {
  require node_count > 0
  claim result.nodes.size == node_count and result.history().size == 0

  spec blank = Record { term: 0, bids: SpecMap(), votes: SpecMap(), acks: SpecMap() }
  spec past = Past {
    records: range_list(0, node_count).map(_ => blank),
    leaders: SpecMap(),
    logs: SpecMap(),
    commits: SpecMap(),
    newest: 0,
  }

  nodes = List.filled_by(node_count, id => Node(id, node_count))
  World { nodes, sent: [], past: proof_only(past) }
}

pub fn World.act(edit self, action: Action) {
  // Nothing that's committed is ever changed or lost.
  claim agree_up_to((old self).history(), @history(), (old self).history().size)
  claim (old @past).grows_into(@past) and @nodes.size == (old @nodes).size

  spec before = @past
  id = match action {
    :restart(actor) | :campaign(actor) | :propose(actor, _) => actor
    :send_entries(actor, _) | :commit_notice(actor, _) => actor
    :deliver(index) => @sent.get(index)?.to else return
  }

  if id >= @nodes.size { return }

  var actor = copy @nodes[id], past = @past
  messages = perform(edit actor, edit past, action, @sent)
  prove every node in @nodes { node.id == id or node_fits(past, node) } by {
    if node.id != id { node_still_fits(before, past, id, node) }
  }

  prove every message in @sent { message_fits(past, message) } by {
    message_still_fits(before, past, message)
  }

  proof history_grows(before, past)
  @nodes[id] = actor
  @sent.append(messages)
  @past = past
}

fn perform(
  edit node: Node,
  edit past: ProofOnly<Past>,
  action: Action,
  sent: [Message],
) -> List<Message> {
  proved require past.is_sound() and node_fits(past, node)
  proved require every message in sent { message_fits(past, message) }
  proved require if action is :deliver(index) { index < sent.size and sent[index].to == node.id }
  claim is_fair_step(old past, past, old node, node)
  claim every message in result { message_fits(past, message) }

  match action {
    :restart(_) => leading.restart(edit node, past)
    :campaign(_) => return leading.campaign(edit node, edit past)
    :propose(_, change) => if node.is_leader() { _ = leading.propose(edit node, edit past, change) }
    :send_entries(_, to) => if node.is_leader() and to < node.node_count {
      return [leading.send_entries(edit node, past, to)]
    }
    :commit_notice(_, to) => return [leading.commit_notice(node, past, to)]
    :deliver(index) => if receiving.receive(edit node, edit past, sent[index]) is some(reply) {
      return [reply]
    }
  }

  []
}
