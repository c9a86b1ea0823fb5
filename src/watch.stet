// The client's rule for a watch that has had its first answer: whom to ask, and what to tell.
import ./cluster { NodeId, is_majority }
import ./journal { RequestId, Stamp }
import ./listing { Catalog, Query }
import ./news { Alteration, News }
import ./report { Snapshot }
import ./search { last_resort_after, search_retry_interval }
import ./server { Packet, Question }

// A change is told within 150ms, and four followers make fewer than 40 reports a second.
const round_interval = 120ms

// A line that a watch tells after its first answer.
pub type Notice = altered(Alteration)

// A reply to a later round counts toward this one too.
data Round { started: Duration, repliers: Set<NodeId> = Set() }

pub type Watch {
  pub readonly id: RequestId,
  pub readonly query: Query,
  // What it has told adds up to these homes, which are the results at this committed entry.
  pub readonly stamp: Stamp,
  pub readonly homes: Catalog,
  node_count: Size,
  round_at: Duration,
  retry_at: Duration = 0s,
  unanswered: Round? = none,  // a round that has had no majority yet
}

pub fn Watch.new(
  id: RequestId,
  query: Query,
  answer: Snapshot,
  node_count: Size,
  started: Duration,
) -> Watch {
  Watch {
    id,
    query,
    stamp: answer.stamp,
    homes: answer.homes,
    node_count,
    round_at: started + round_interval,
  }
}

// A round asks every follower. Until it has a majority, it's retried like a search, but only on the
// nodes that are silent.
pub fn Watch.ask(edit self, leader: NodeId, now: Duration) -> List<Packet> {
  is_new_round = now >= @round_at
  if is_new_round {
    @round_at = now + round_interval
    if @unanswered is none { @unanswered = Round { started: now } }
  }

  round = @unanswered else return []
  if not is_new_round and now < @retry_at { return [] }
  @retry_at = now + search_retry_interval
  is_last_resort = now - round.started >= last_resort_after
  question = Question { id: @id, query: @query, since: @stamp.position, asked_at: now }
  var packets = List<Packet>()
  for node in 0..@node_count {
    if (is_last_resort or node != leader) and (is_new_round or not round.repliers.has(node)) {
      packets.push(:request(node, :watch(question, is_last_resort)))
    }
  }

  packets
}

// Returns the changes to tell. The news has to answer one of this watch's questions, so it begins
// no later than the watch's position, and leaves no gap.
pub fn Watch.hear(edit self, from: NodeId, asked_at: Duration, news: News) -> List<Alteration> {
  if edit @unanswered is some(round) and asked_at >= round.started {
    round.repliers.add(from)
    if is_majority(round.repliers.size, @node_count) { @unanswered = none }
  }

  @catch_up(news)
}

fn Watch.catch_up(edit self, news: News) -> List<Alteration> {
  if news.stamp.position <= @stamp.position { return [] }
  untold = news.alterations.filter(alteration => alteration.position > @stamp.position)
  for alteration in untold {
    if alteration.effect is not :loses and alteration.after is some(listing) {
      @homes[alteration.home] = listing
    } else {
      @homes.swap_remove(alteration.home)
    }
  }

  @stamp = news.stamp
  untold
}
