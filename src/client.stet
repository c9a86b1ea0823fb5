// The agency's client: whom it asks, when it asks again, and when it gives up. This file has
// changes, and what all requests share. The parts in client/ have the rest.
import ./batch { Batch, Interval, Saved, lines_of }
import ./cluster { NodeId }
import ./journal { Change, Receipt, RequestId }
import ./listing { Query }
import ./news { Alteration, News }
import ./report { Pending, Report, Snapshot }
import ./search { Answer, Search, last_resort_after, search_retry_interval }
import ./server { Packet, Reply, Request }
import ./watch { Notice, Watch }

part client/searches, client/watches, client/batches

const change_retry_interval = 50ms

pub data OpenChange { change: Change, started: Duration, retry_at: Duration }

// How a request ended. The receipt or answer is none if the client gave up, and such a change may
// still happen. A watch has a search's outcome, and then any number of its own.
pub type Outcome =
  | changed(OpenChange, Receipt?)
  | superseded(OpenChange, by: RequestId)
  | searched(OpenSearch, Answer?)
  | altered(RequestId, List<Alteration>)
  | reviewed(RequestId, Notice)

pub type Client {
  pub readonly node_count: Size,
  patience: Duration,
  leader: NodeId = 0,  // only a guess
  pub readonly last_id: RequestId = 0,
  pub readonly changes: Map<RequestId, OpenChange> = Map(),
  pub readonly searches: Map<RequestId, OpenSearch> = Map(),
  pub readonly watches: Map<RequestId, Watch> = Map(),  // those that have had their first answer
  pub readonly batches: Map<RequestId, Batch> = Map(),  // for those that save up their lines
}
  // A search never stays open once it has heard enough to be answered.
  claim every _, open in @searches { not open.search.is_ready() }
  claim every id, open in @changes { open.change.id == id }
  claim every id, open in @searches {
    open.id == id and (open.quorum is not none) == open.search.has_majority()
  }
  // Nothing can give a watch a second first answer.
  claim every id, _ in @searches { id <= @last_id }
  claim every id, watch in @watches { watch.id == id and id <= @last_id and not @searches.has(id) }
  // A watch that's ending or over has nothing saved up.
  claim every id, _ in @batches {
    @watches.get(id) is some(watch) and watch.unwatched_at is none
  }

pub fn Client.new(node_count: Size, patience: Duration) -> Client {
  require node_count >= 3

  Client { node_count, patience }
}

// A watch counts only until its first answer, and while it's ending.
pub fn Client.is_open(self, id: RequestId) -> Bool {
  @changes.has(id) or @searches.has(id) or @watches.get(id)?.unwatched_at is not none
}

pub fn Client.is_idle(self) -> Bool {
  @changes.is_empty()
    and @searches.is_empty()
    and @watches.all((_, watch) => watch.unwatched_at is none)
}

// The id has to be new, or the leader would take the change for a repeat of an earlier one.
pub fn Client.start_change(edit self, change: Change, now: Duration) -> List<Packet> {
  require change.id > @last_id

  @last_id = change.id
  @changes[change.id] = OpenChange { change, started: now, retry_at: now + change_retry_interval }
  [:request(@leader, :submit(change))]
}

pub fn Client.receive(edit self, from: NodeId, take reply: Reply, now: Duration) -> Outcome? {
  // The leader is taken to be whichever node last ended a change or declined a request.
  claim @leader
    == if result is some(:changed(_, _) | :superseded(_, _)) or old reply is :leading(_) {
      from
    } else {
      old @leader
    }

  // No report for an open search is ignored.
  claim if old reply is :report(id, report) and (old @searches).get(id) is some(was) {
    if @searches.get(id) is some(open) {
      has_heard(was.search, open.search, from, report)
    } else {
      result is some(:searched(ended, some(_))) and ended.id == id
    }
  }

  // A search learns nothing but what its own reports say.
  claim every _, open in @searches { (old self).explains(open, from, old reply) }
  claim if result is some(:searched(open, _)) { (old self).explains(open, from, old reply) }

  // No reply puts off a search's next round.
  claim every id, open in @searches {
    (old @searches).get(id) is some(was)
      and open.retry_at == was.retry_at
      and open.started == was.started
  }

  // A watch begins with its search's answer, and is sure of nothing later than that search's start.
  claim if result is some(:searched(open, some(answer))) and open.watch is not none {
    not (old @watches).has(open.id)
      and @watches.get(open.id) is some(watch)
      and watch.query == open.query
      and identical(watch.shown, answer.snapshot)
      and not watch.is_in_doubt
      and watch.held.is_empty()
      and watch.confirmed.size == @node_count
      and (every time in watch.confirmed { time == open.started })
      and @has_other_watches_of(old self, open.id)
  } else {
    old reply is :news(_, _, _) or identical(@watches, old @watches)
  }

  // Only news adds to what a watch has saved.
  claim old reply is :news(_, _, _)
    or every id: RequestId { @saved_by(id) == (old self).saved_by(id) }

  // A watch that's plain stays so.
  claim every id, _ in @batches { (old @batches).has(id) or not (old @watches).has(id) }

  match take reply {
    :done(id, receipt) => {
      open = try @changes.swap_remove(id)
      @leader = from
      :changed(open, receipt)
    }
    :superseded(id, by) => {
      open = try @changes.swap_remove(id)
      @leader = from
      :superseded(open, by)
    }
    :report(id, report) => @hear(id, from, report, now)
    :news(id, asked_at, news) => :altered(id, try @hear_news(id, from, asked_at, news))
    :leading(_) => {
      @leader = from
      none
    }
  }
}

// Each open request was open before, and has heard nothing since.
pub spec fn Client.has_only_requests_of(self, earlier: Client) -> Bool {
  (every id, open in @changes {
    earlier.changes.get(id) is some(was) and open.change == was.change
  })
    and every id, open in @searches {
      earlier.searches.get(id) is some(was)
        and open.query == was.query
        and open.started == was.started
        and open.watch == was.watch
        and identical(open.search, was.search)
    }
}

// The packet repeats a request that's open.
pub spec fn Client.may_send(self, packet: Packet, now: Duration) -> Bool {
  :request(to, request) = packet else return false
  match request {
    :submit(change) => any _, open in @changes { open.change == change }
    :search(id, query, is_last_resort) => @searches.get(id) is some(open)
      and query == open.query
      and (is_overdue(open, now) or (to != @leader and not is_last_resort))
    :watch(_, _) => false
  }
}

// Any message can be lost, and the leader may have changed, so a retry goes to more nodes.
pub fn Client.retry(edit self, now: Duration) -> List<Packet> {
  // A search never slows down, however old it is.
  claim every id, was in old @searches {
    @searches.get(id) is some(open) and keeps_asking(was, open, @followers(), result, now)
  }

  // It leaves the leader alone, unless it has had no majority for 200ms.
  claim every packet in result { (old self).may_send(packet, now) }
  claim @has_only_requests_of(old self)

  var packets = List<Packet>()
  everyone = List.filled_by(@node_count, id => NodeId(id))
  followers = @followers()
  for _, edit open in @changes {
    if now < open.retry_at { continue }
    open.retry_at = now + change_retry_interval
    packets.append(to_each(everyone, :submit(open.change)))
  }

  for _, edit open in @searches {
    invariant every packet in packets { (old self).may_send(packet, now) }
    invariant every id, was in old @searches {
      _rest.has(id)
        or (@searches.get(id) is some(done) and keeps_asking(was, done, followers, packets, now))
    }

    if now < open.retry_at { continue }
    packets.append(open.ask_again(everyone, followers, now))
  }

  packets
}

// Ends the requests that have been open for too long. A search never falls back on an old answer.
pub fn Client.give_up(edit self, now: Duration) -> List<Outcome> {
  claim every outcome in result { outcome is :changed(_, none) | :searched(_, none) }
  claim @has_only_requests_of(old self)

  // A request stays open for just as long as the client's patience.
  claim every id, was in old @changes { @changes.has(id) == (was.started > now - @patience) }
  claim every id, was in old @searches { @searches.has(id) == (was.started > now - @patience) }

  cutoff = now - @patience
  var outcomes = List<Outcome>()
  for _, open in @changes {
    if open.started <= cutoff { outcomes.push(:changed(open, none)) }
  }

  for _, open in @searches {
    if open.started <= cutoff { outcomes.push(:searched(open, none)) }
  }

  if not outcomes.is_empty() {
    @changes.retain((_, open) => open.started > cutoff)
    @searches.retain((_, open) => open.started > cutoff)
  }

  outcomes
}

fn Client.followers(self) -> List<NodeId> {
  claim every node: NodeId { result.has(node) == (node < @node_count and node != @leader) }

  List.filled_by(@node_count, id => NodeId(id)).filter(id => id != @leader)
}

fn to_each(nodes: [NodeId], request: Request) -> List<Packet> {
  nodes.map(to => Packet.request(to, request))
}
