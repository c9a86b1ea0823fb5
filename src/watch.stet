// The client's rule for a watch that has had its first answer: whom to ask, what to tell, and when
// to doubt.
import ./cluster { NodeId, is_majority }
import ./journal { RequestId, Stamp }
import ./listing { Home, Query }
import ./news { Alteration, News, shown_after }
import ./report { Snapshot }
import ./search { is_settled, last_resort_after, search_retry_interval }
import ./server { Packet, Question }

// A change is told within 150ms, and four followers make fewer than 40 reports a second.
const round_interval = 120ms
const doubt_after = 1s

// What a watch says about itself after its first answer. A line about a change is an Alteration.
pub type Notice =
  | in_doubt
  | sure_again
  | ended(home_count: Size?)  // It's none if the watch ends in doubt.

// A reply to a later round counts toward this one too.
data Round { started: Duration, repliers: Set<NodeId> = Set() }

pub type Watch {
  pub readonly id: RequestId,
  pub readonly query: Query,
  pub readonly shown: Snapshot,  // what its first answer and its lines add up to
  // By node, the time of the latest question whose reply left no relevant change unsettled.
  pub readonly confirmed: List<Duration>,
  // Replies that will confirm such a time, once this node's pending change is settled.
  pub readonly held: Map<(NodeId, Stamp), Duration> = Map(),
  pub readonly is_in_doubt: Bool = false,
  pub readonly unwatched_at: Duration? = none,
  round_at: Duration,
  retry_at: Duration = 0s,
  unanswered: Round? = none,  // a round that has had no majority yet
}
  claim every (node, _), _ in @held { node < @confirmed.size }
  claim if @unanswered is some(round) { 2 * round.repliers.size <= @confirmed.size }

// However long the first answer took, it may miss what was committed after the watch started.
pub fn Watch.new(
  id: RequestId,
  query: Query,
  answer: Snapshot,
  node_count: Size,
  started: Duration,
) -> Watch {
  Watch {
    id,
    query,
    shown: answer,
    confirmed: List.filled(node_count, started),
    round_at: started + round_interval,
  }
}

// The watch begins to end. Only questions after this can make it sure, so it asks at once.
pub fn Watch.unwatch(edit self, now: Duration) {
  @unwatched_at = now
  @round_at = now
}

// It has heard nothing since.
pub spec fn Watch.knows_the_same_as(self, was: Watch) -> Bool {
  @id == was.id
    and @query == was.query
    and identical(@shown, was.shown)
    and @confirmed == was.confirmed
    and identical(@held, was.held)
}

// The packet is this watch's question, and leaves the leader alone unless a round has had no
// majority for 200ms.
pub spec fn Watch.may_send(self, packet: Packet, leader: NodeId, now: Duration) -> Bool {
  :request(to, :watch(question, is_last_resort)) = packet else return false
  is_overdue = @unanswered is some(round) and now - round.started >= 200ms
  question.id == @id
    and question.query == @query
    and question.since == @shown.stamp.position
    and question.asked_at == now
    and (is_overdue or (to != leader and not is_last_resort))
}

// A round asks every follower. Until it has a majority, it's retried like a search, but only on the
// nodes that are silent.
pub fn Watch.ask(edit self, leader: NodeId, now: Duration) -> List<Packet> {
  claim every packet in result { @may_send(packet, leader, now) }

  // A round's time runs from when it asked every follower.
  claim identical(@unanswered, old @unanswered)
    or (old @unanswered is none
      and @unanswered?.started == now
      and every node in 0..@confirmed.size {
        node == leader or any packet in result { packet is :request(to, _) and to == node }
      })

  is_new_round = now >= @round_at
  if is_new_round {
    @round_at = now + if @unwatched_at is none { round_interval } else { search_retry_interval }
    if @unanswered is none { @unanswered = Round { started: now } }
  }

  round = @unanswered else return []
  if not is_new_round and now < @retry_at { return [] }
  @retry_at = now + search_retry_interval
  is_last_resort = now - round.started >= last_resort_after
  question = Question { id: @id, query: @query, since: @shown.stamp.position, asked_at: now }
  var packets = List<Packet>()
  for node in 0..@confirmed.size {
    if (is_last_resort or node != leader) and (is_new_round or not round.repliers.has(node)) {
      packets.push(:request(node, :watch(question, is_last_resort)))
    }
  }

  packets
}

// It has told the part of the news that follows its old position, and shows what that adds up to.
pub spec fn Watch.has_caught_up(self, was: Watch, news: News, told: [Alteration]) -> Bool {
  position = was.shown.stamp.position
  news.since <= position
    and if news.stamp.position <= position {
      told.is_empty() and identical(@shown, was.shown)
    } else {
      told == news.alterations.filter(alteration => alteration.position > position)
        and @shown.stamp == news.stamp
        and every home: Home {
          @shown.homes.get(home) == shown_after(was.shown.homes, told, home)
        }
    }
}

// Every time that it keeps is from this reply, or it had it already. None is confirmed while the
// change that it was held for is unsettled.
pub spec fn Watch.has_recorded(
  self,
  was: Watch,
  from: NodeId,
  asked_at: Duration,
  awaited: Stamp?,
) -> Bool {
  @confirmed.size == was.confirmed.size
    and (every (node, change), time in @held {
      was.held.get((node, change)) == time
        or (node == from and time == asked_at and awaited == change)
    })
    and every node, time in @confirmed {
      time == was.confirmed[node]
        or (node == from
          and time == asked_at
          and (awaited is none or (awaited is some(change) and is_settled(change, @shown.stamp))))
        or any (holder, change), held_time in was.held {
          holder == node and held_time == time and is_settled(change, @shown.stamp)
        }
    }
}

// Returns the changes to tell. The news has to answer one of this watch's questions, or it could
// leave a gap.
pub fn Watch.hear(edit self, from: NodeId, asked_at: Duration, news: News) -> List<Alteration> {
  require from < @confirmed.size, news.since <= @shown.stamp.position
  claim @has_caught_up(old self, news, result)
  claim @has_recorded(old self, from, asked_at, news.awaited) and @is_in_doubt == old @is_in_doubt

  // A reply confirms its question's time at once, unless it has a relevant change to wait for.
  claim if news.awaited is none
      or (news.awaited is some(change) and is_settled(change, @shown.stamp)) {
    @confirmed[from] >= asked_at
  }

  // Each reply to a round, or to a later one, counts toward that round's majority.
  claim if @unanswered is some(round) {
    old @unanswered is some(was)
      and round.started == was.started
      and round.repliers.has_all(was.repliers)
      and (asked_at < round.started or round.repliers.has(from))
  }

  if edit @unanswered is some(round) and asked_at >= round.started {
    round.repliers.add(from)
    if is_majority(round.repliers.size, @confirmed.size) { @unanswered = none }
  }

  untold = @catch_up(news)
  if news.awaited is some(change) {
    edit latest = @held.get_or_insert((from, change), asked_at)
    latest = max(latest, asked_at)
  } else {
    @confirmed[from] = max(@confirmed[from], asked_at)
  }

  @release_settled()
  untold
}

// A committed change is on a majority, and so on one of any majority that has confirmed a later
// time.
pub fn Watch.reflects_commits_until(self, time: Duration) -> Bool {
  is_majority(@confirmed.count(confirmed => confirmed > time), @confirmed.size)
}

pub fn Watch.is_sure(self, now: Duration) -> Bool { @reflects_commits_until(now - doubt_after) }

// Until then, no change that it has yet to hear of can be a second old.
pub spec fn Watch.is_sure_until(self, limit: Duration) -> Bool {
  every time: Duration { limit - time <= 1s or @reflects_commits_until(time) }
}

pub fn Watch.sure_until(self) -> Duration {
  claim @is_sure_until(result)

  agreed = @confirmed.filter(time => {
    is_majority(@confirmed.count(confirmed => confirmed >= time), @confirmed.size)
  })

  (agreed.max() else panic("every node has confirmed the earliest time")) + doubt_after
}

// Returns the watch's last line, once that's due.
pub fn Watch.ending(self, patience: Duration, now: Duration) -> Notice? {
  unwatched_at = try @unwatched_at
  if @reflects_commits_until(unwatched_at) { return :ended(@shown.homes.size) }
  if now - unwatched_at >= patience { :ended(none) } else { none }
}

// Returns a line if the watch has fallen into doubt, or is sure again.
pub fn Watch.review(edit self, now: Duration) -> Notice? {
  is_in_doubt = not @is_sure(now)
  if replace(edit @is_in_doubt, is_in_doubt) == is_in_doubt { return none }
  if is_in_doubt { :in_doubt } else { :sure_again }
}

fn Watch.catch_up(edit self, news: News) -> List<Alteration> {
  if news.stamp.position <= @shown.stamp.position { return [] }
  untold = news.alterations.filter(alteration => alteration.position > @shown.stamp.position)
  for at, alteration in untold {
    invariant every home: Home {
      @shown.homes.get(home) == shown_after((old @shown).homes, untold[..at], home)
    }

    if alteration.effect is not :loses and alteration.after is some(listing) {
      @shown.homes[alteration.home] = listing
    } else {
      @shown.homes.swap_remove(alteration.home)
    }
  }

  @shown.stamp = news.stamp
  untold
}

// Each reply waits only for its own changes, so a steady stream of new ones can't starve the watch.
fn Watch.release_settled(edit self) {
  claim @confirmed.size == (old @confirmed).size
  claim every node, time in old @confirmed { @confirmed[node] >= time }
  claim every (node, change), time in old @held {
    if is_settled(change, @shown.stamp) { @confirmed[node] >= time }
  }

  claim every key, time in @held { (old @held).get(key) == time }
  claim every node, time in @confirmed {
    time == (old @confirmed)[node] or any (holder, change), held_time in old @held {
      holder == node and held_time == time and is_settled(change, @shown.stamp)
    }
  }

  for (node, change), asked_at in @held {
    if is_settled(change, @shown.stamp) { @confirmed[node] = max(@confirmed[node], asked_at) }
  }

  @held.retain(((_, change), _) => not is_settled(change, @shown.stamp))
}
