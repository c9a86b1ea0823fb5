// The client's rule for a watch that has had its first answer: whom to ask, and what to tell.
import ./cluster { NodeId }
import ./journal { RequestId, Stamp }
import ./listing { Catalog, Query }
import ./news { Alteration, News }
import ./report { Snapshot }
import ./server { Packet, Question }

// A change is told within 150ms, and four followers make fewer than 40 reports a second.
const round_interval = 120ms

// A line that a watch tells after its first answer.
pub type Notice = altered(Alteration)

pub type Watch {
  pub readonly id: RequestId,
  pub readonly query: Query,
  // What it has told adds up to these homes, which are the results at this committed entry.
  pub readonly stamp: Stamp,
  pub readonly homes: Catalog,
  node_count: Size,
  round_at: Duration,
}

pub fn Watch.new(
  id: RequestId,
  query: Query,
  answer: Snapshot,
  node_count: Size,
  started: Duration,
) -> Watch {
  Watch {
    id,
    query,
    stamp: answer.stamp,
    homes: answer.homes,
    node_count,
    round_at: started + round_interval,
  }
}

pub fn Watch.ask(edit self, leader: NodeId, now: Duration) -> List<Packet> {
  if now < @round_at { return [] }
  @round_at = now + round_interval
  question = Question { id: @id, query: @query, since: @stamp.position }
  var packets = List<Packet>()
  for node in 0..@node_count {
    if node != leader { packets.push(:request(node, :watch(question))) }
  }

  packets
}

// Returns the changes to tell. The news has to answer one of this watch's questions, so it begins
// no later than the watch's position, and leaves no gap.
pub fn Watch.hear(edit self, news: News) -> List<Alteration> {
  if news.stamp.position <= @stamp.position { return [] }
  untold = news.alterations.filter(alteration => alteration.position > @stamp.position)
  for alteration in untold {
    if alteration.effect is not :loses and alteration.after is some(listing) {
      @homes[alteration.home] = listing
    } else {
      @homes.swap_remove(alteration.home)
    }
  }

  @stamp = news.stamp
  untold
}
