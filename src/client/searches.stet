// A search, from its first questions to its answer. search.stet decides when that's ready.
part of client

pub data OpenSearch {
  id: RequestId,
  query: Query,
  started: Duration,
  retry_at: Duration,
  search: Search,
  quorum: Quorum? = none,
  has_asked_leader: Bool = false,
  watch: Opening? = none,  // the watch whose first answer this will be
}

// When a majority had replied, and what was then left to wait for.
pub data Quorum { at: Duration, awaited: List<Pending> }

// The id has to be new, or a report from before the search started could be taken for a fresh one.
pub fn Client.start_search(
  edit self,
  id: RequestId,
  query: Query,
  now: Duration,
  watch: Opening? = none,
) -> List<Packet> {
  require id > @last_id
  claim @searches.get(id) is some(open) and open.started == now and open.retry_at == now + 20ms

  // It begins with followers alone.
  claim every packet in result {
    packet is :request(to, request) and to != @leader and request == :search(id, query, false)
  }

  @last_id = id
  retry_at = now + search_retry_interval
  search = Search(@node_count)
  @searches[id] = OpenSearch { id, query, started: now, retry_at, search, watch }

  // Each search begins with a different follower, to spread the load.
  followers = @followers()
  majority = List.filled_by(@node_count / 2 + 1, at => followers[(id + at) % followers.size])
  to_each(majority, :search(id, query, false))
}

// The report counts toward a majority if there was none, and can end the wait.
spec fn has_heard(was: Search, search: Search, from: NodeId, report: Report) -> Bool {
  (was.has_majority() or search.reports.get(from) is some(some(_)))
    and search.latest is some(latest)
    and latest.snapshot.stamp.position >= report.snapshot.stamp.position
}

// The search was open, and has heard nothing since but this reply, if that's a report for it.
pub spec fn Client.explains(self, open: OpenSearch, from: NodeId, reply: Reply) -> Bool {
  was = @searches.get(open.id) else return false
  if reply is :report(id, report) and id == open.id {
    open.query == was.query and open.search.has_only_heard(was.search, from, report)
  } else {
    identical(open, was)
  }
}

fn Client.hear(
  edit self,
  id: RequestId,
  from: NodeId,
  take report: Report,
  now: Duration,
) -> Outcome? {
  edit open = try @searches.get(id)
  open.search.hear(from, report)
  if open.quorum is none and open.search.has_majority() {
    open.quorum = Quorum { at: now, awaited: open.search.unsettled() }
  }

  answer = try open.search.answer()
  finished = @searches.swap_remove(id) else panic("the search was open")
  @open_watch(finished, answer.snapshot, now)
  :searched(finished, answer)
}

spec fn asks(packets: [Packet], node: NodeId, id: RequestId) -> Bool {
  any packet in packets {
    packet is :request(to, :search(asked, _, _)) and to == node and asked == id
  }
}

// A search that's due asks every follower, and is due again in 20ms. Any other keeps its time.
spec fn keeps_asking(
  was: OpenSearch,
  open: OpenSearch,
  followers: [NodeId],
  sent: [Packet],
  now: Duration,
) -> Bool {
  if now < was.retry_at { return open.retry_at == was.retry_at }
  open.retry_at == now + 20ms and every node in followers { asks(sent, node, was.id) }
}

spec fn is_overdue(open: OpenSearch, now: Duration) -> Bool {
  not open.search.has_majority() and now - open.started >= 200ms
}

fn OpenSearch.ask_again(
  edit self,
  everyone: [NodeId],
  followers: [NodeId],
  now: Duration,
) -> List<Packet> {
  proved require every node in followers { everyone.has(node) }
  claim every node in followers { asks(result, node, @id) }

  @retry_at = now + search_retry_interval
  is_last_resort = @quorum is none and now - @started >= last_resort_after
  if is_last_resort { @has_asked_leader = true }
  to_each(if is_last_resort { everyone } else { followers }, :search(@id, @query, is_last_resort))
}
