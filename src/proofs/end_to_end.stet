// Joins the proof that nodes agree to the proof of a search, so that neither assumes the other.
import /src/cluster { NodeId }
import /src/journal { agree_up_to }
import /src/listing { Query }
import /src/node { Node }
import /src/report { Snapshot, are_results }
import ./fit { node_fits }
import ./freshness { Reply, Truth, search_through }
import ./past { Past, chosen_is_kept, choice_lasts, growth_chains, history_is_well_formed }
import ./world { Action, World, one_history }

// While a search is open, the cluster carries on, and now and then a node reports to it.
pub type Turn = act(Action, now: Duration) | report(NodeId)

// Starts a search in any reachable World, and runs it through any turns.
pub fn search_during(edit world: World, query: Query, turns: [Turn]) -> Snapshot? {
  // An answer is exactly the matching homes at the committed position that it names.
  claim if result is some(answer) {
    answer.stamp.position <= world.history().size
      and are_results(answer.homes, query, world.history(), answer.stamp.position)
  }

  // It's also exactly those at a committed position that's no earlier than the search's start.
  claim if result is some(answer) {
    are_results(
      answer.homes,
      query,
      world.history(),
      max(answer.stamp.position, (old world).history().size),
    )
  }

  spec start = world.past
  var replies = List<Reply>()
  for turn in turns {
    invariant agree_up_to(start.history(), world.history(), start.history().size)

    // Each reply has applied only history, and a holder's has all that was there at the start.
    invariant every reply in replies {
      reply.from < world.servers.size
        and agree_up_to(reply.journal.entries, world.history(), reply.journal.applied)
        and (not holders(start)[reply.from]
          or agree_up_to(reply.journal.entries, start.history(), start.history().size))
    }

    match turn {
      :act(action, now) => {
        spec before = world.past
        _ = world.act(action, now)
        proof growth_chains(start, before, world.past)
      }
      :report(from) => if from < world.servers.size {
        proof one_history(world)
        proof holder_keeps_history(start, world.past, world.servers[from].node)
        replies.push(Reply { from, journal: world.servers[from].node.journal })
      }
    }
  }

  proof history_is_well_formed(world.past)
  proof holders_are_a_majority(start)
  spec truth = Truth {
    history: world.history(),
    completed: start.history().size,
    holders: holders(start),
  }

  search_through(query, world.servers.size, replies, proof_only(truth))
}

// By node, whether it has acknowledged the end of the history.
spec fn holders(past: Past) -> [Bool] {
  past.records.map(record => record.ack(past.newest) >= past.commit(past.newest))
}

proof fn holders_are_a_majority(past: Past) {
  require past.is_sound(), past.records.size > 0
  claim 2 * holders(past).count(holds => holds) > past.records.size

  prove past.is_sound_in(past.newest)
}

proof fn holder_keeps_history(start: Past, now: Past, node: Node) {
  require start.is_sound(), start.grows_into(now), now.is_sound(), node_fits(now, node)
  claim if holders(start)[node.id] {
    agree_up_to(node.journal.entries, start.history(), start.history().size)
  }

  spec term = start.newest
  spec end = start.commit(term)
  if holders(start)[node.id] and end > 0 {
    choice_lasts(start, now, term, end)
    chosen_is_kept(now, node.journal.entries, term, end)
  }
}
