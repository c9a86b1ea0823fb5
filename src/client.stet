// The agency's client: whom it asks, when it asks again, and when it gives up.
import ./batch { Batch, Interval, Saved, lines_of }
import ./cluster { NodeId }
import ./journal { Change, Receipt, RequestId }
import ./listing { Query }
import ./news { Alteration, News }
import ./report { Pending, Report }
import ./search { Answer, Search, last_resort_after, search_retry_interval }
import ./server { Packet, Reply, Request }
import ./watch { Notice, Watch }

const change_retry_interval = 50ms

pub data OpenChange { change: Change, started: Duration, retry_at: Duration }

pub data OpenSearch {
  id: RequestId,
  query: Query,
  started: Duration,
  retry_at: Duration,
  search: Search,
  quorum: Quorum? = none,
  has_asked_leader: Bool = false,
  watch: Opening? = none,  // the watch whose first answer this will be
}

// A watch that hasn't had its first answer. If it has an interval, it will save up its lines.
pub data Opening { interval: Interval? = none, unwatched_at: Duration? = none }

// When a majority had replied, and what was then left to wait for.
pub data Quorum { at: Duration, awaited: List<Pending> }

// How a request ended. The receipt or answer is none if the client gave up, and such a change may
// still happen. A watch has a search's outcome, and then any number of its own.
pub type Outcome =
  | changed(OpenChange, Receipt?)
  | superseded(OpenChange, by: RequestId)
  | searched(OpenSearch, Answer?)
  | altered(RequestId, List<Alteration>)
  | reviewed(RequestId, Notice)

pub type Client {
  pub readonly node_count: Size,
  patience: Duration,
  leader: NodeId = 0,  // only a guess
  pub readonly last_id: RequestId = 0,
  pub readonly changes: Map<RequestId, OpenChange> = Map(),
  pub readonly searches: Map<RequestId, OpenSearch> = Map(),
  pub readonly watches: Map<RequestId, Watch> = Map(),  // those that have had their first answer
  pub readonly batches: Map<RequestId, Batch> = Map(),  // for those that save up their lines
}
  // A search never stays open once it has heard enough to be answered.
  claim every _, open in @searches { not open.search.is_ready() }
  claim every id, open in @changes { open.change.id == id }
  claim every id, open in @searches {
    open.id == id and (open.quorum is not none) == open.search.has_majority()
  }
  // Nothing can give a watch a second first answer.
  claim every id, _ in @searches { id <= @last_id }
  claim every id, watch in @watches { watch.id == id and id <= @last_id and not @searches.has(id) }
  // A watch that's ending or over has nothing saved up.
  claim every id, _ in @batches {
    @watches.get(id) is some(watch) and watch.unwatched_at is none
  }

pub spec fn Client.saved_by(self, id: RequestId) -> [Saved] {
  if @batches.get(id) is some(batch) { batch.saved } else { [] }
}

// What the watch tells of changes, in these outcomes.
pub spec fn lines_in(outcomes: [Outcome], id: RequestId) -> [Alteration] {
  claim result.is_empty() or any outcome in outcomes { outcome is :altered(_, _) }

  last = outcomes.last() else return []
  earlier = lines_in(outcomes[..outcomes.size - 1], id)
  if last is :altered(teller, lines) and teller == id { earlier + lines } else { earlier }
}

// The watch has told these of its saved lines, which are the first, and has kept the rest.
pub spec fn Client.has_passed_on(self, earlier: Client, id: RequestId, told: [Alteration]) -> Bool {
  saved = earlier.saved_by(id)
  told.size <= saved.size
    and told == lines_of(saved[..told.size])
    and @saved_by(id) == saved[told.size..]
}

// No watch that's sure still shows a home whose loss may be a second old.
pub spec fn Client.has_told_stale_losses(self, now: Duration) -> Bool {
  every id, batch in @batches {
    @watches.get(id) is some(watch) and not (watch.is_sure(now) and batch.has_stale_loss(now))
  }
}

pub fn Client.new(node_count: Size, patience: Duration) -> Client {
  require node_count >= 3

  Client { node_count, patience }
}

// A watch counts only until its first answer, and while it's ending.
pub fn Client.is_open(self, id: RequestId) -> Bool {
  @changes.has(id) or @searches.has(id) or @watches.get(id)?.unwatched_at is not none
}

pub fn Client.is_idle(self) -> Bool {
  @changes.is_empty()
    and @searches.is_empty()
    and @watches.all((_, watch) => watch.unwatched_at is none)
}

// The id has to be new, or the leader would take the change for a repeat of an earlier one.
pub fn Client.start_change(edit self, change: Change, now: Duration) -> List<Packet> {
  require change.id > @last_id

  @last_id = change.id
  @changes[change.id] = OpenChange { change, started: now, retry_at: now + change_retry_interval }
  [:request(@leader, :submit(change))]
}

// The id has to be new, or a report from before the search started could be taken for a fresh one.
pub fn Client.start_search(
  edit self,
  id: RequestId,
  query: Query,
  now: Duration,
  watch: Opening? = none,
) -> List<Packet> {
  require id > @last_id
  claim @searches.get(id) is some(open) and open.started == now and open.retry_at == now + 20ms

  // It begins with followers alone.
  claim every packet in result {
    packet is :request(to, request) and to != @leader and request == :search(id, query, false)
  }

  @last_id = id
  retry_at = now + search_retry_interval
  search = Search(@node_count)
  @searches[id] = OpenSearch { id, query, started: now, retry_at, search, watch }

  // Each search begins with a different follower, to spread the load.
  followers = @followers()
  majority = List.filled_by(@node_count / 2 + 1, at => followers[(id + at) % followers.size])
  to_each(majority, :search(id, query, false))
}

// Begins to end a watch, which is a plain one from now on. Returns the lines that it had saved, or
// none if it's already over or ending.
pub fn Client.unwatch(edit self, id: RequestId, now: Duration) -> List<Alteration>? {
  claim (result else []) == lines_of((old self).saved_by(id)) and not @batches.has(id)
  claim every other: RequestId {
    other == id or @saved_by(other) == (old self).saved_by(other)
  }

  if edit @searches.get(id) is some(open)
      and edit open.watch is some(opening)
      and opening.unwatched_at is none {
    opening.unwatched_at = now
    return []
  }

  if edit @watches.get(id) is some(watch) and watch.unwatched_at is none {
    watch.unwatch(now)
    batch = @batches.swap_remove(id) else return []
    return batch.lines()
  }

  none
}

// The report counts toward a majority if there was none, and can end the wait.
spec fn has_heard(was: Search, search: Search, from: NodeId, report: Report) -> Bool {
  (was.has_majority() or search.reports.get(from) is some(some(_)))
    and search.latest is some(latest)
    and latest.snapshot.stamp.position >= report.snapshot.stamp.position
}

pub fn Client.receive(edit self, from: NodeId, take reply: Reply, now: Duration) -> Outcome? {
  // The leader is taken to be whichever node last ended a change or declined a request.
  claim @leader
    == if result is some(:changed(_, _) | :superseded(_, _)) or old reply is :leading(_) {
      from
    } else {
      old @leader
    }

  // No report for an open search is ignored.
  claim if old reply is :report(id, report) and (old @searches).get(id) is some(was) {
    if @searches.get(id) is some(open) {
      has_heard(was.search, open.search, from, report)
    } else {
      result is some(:searched(ended, some(_))) and ended.id == id
    }
  }

  // No reply puts off a search's next round.
  claim every id, open in @searches {
    (old @searches).get(id) is some(was)
      and open.retry_at == was.retry_at
      and open.started == was.started
  }

  // A watch begins with its search's answer, and is sure of nothing later than that search's start.
  claim if result is some(:searched(open, some(answer))) and open.watch is not none {
    not (old @watches).has(open.id)
      and @watches.get(open.id) is some(watch)
      and watch.query == open.query
      and identical(watch.shown, answer.snapshot)
      and not watch.is_in_doubt
      and watch.held.is_empty()
      and watch.confirmed.size == @node_count
      and (every time in watch.confirmed { time == open.started })
      and @has_other_watches_of(old self, open.id)
  } else {
    old reply is :news(_, _, _) or identical(@watches, old @watches)
  }

  // Only news adds to what a watch has saved.
  claim old reply is :news(_, _, _)
    or every id: RequestId { @saved_by(id) == (old self).saved_by(id) }

  match take reply {
    :done(id, receipt) => {
      open = try @changes.swap_remove(id)
      @leader = from
      :changed(open, receipt)
    }
    :superseded(id, by) => {
      open = try @changes.swap_remove(id)
      @leader = from
      :superseded(open, by)
    }
    :report(id, report) => @hear(id, from, report, now)
    :news(id, asked_at, news) => :altered(id, try @hear_news(id, from, asked_at, news))
    :leading(_) => {
      @leader = from
      none
    }
  }
}

spec fn asks(packets: [Packet], node: NodeId, id: RequestId) -> Bool {
  any packet in packets {
    packet is :request(to, :search(asked, _, _)) and to == node and asked == id
  }
}

// A search that's due asks every follower, and is due again in 20ms. Any other keeps its time.
spec fn keeps_asking(
  was: OpenSearch,
  open: OpenSearch,
  followers: [NodeId],
  sent: [Packet],
  now: Duration,
) -> Bool {
  if now < was.retry_at { return open.retry_at == was.retry_at }
  open.retry_at == now + 20ms and every node in followers { asks(sent, node, was.id) }
}

// Each open request was open before, and has heard nothing since.
pub spec fn Client.has_only_requests_of(self, earlier: Client) -> Bool {
  (every id, open in @changes {
    earlier.changes.get(id) is some(was) and open.change == was.change
  })
    and every id, open in @searches {
      earlier.searches.get(id) is some(was)
        and open.query == was.query
        and open.started == was.started
        and open.watch == was.watch
        and identical(open.search, was.search)
    }
}

// The packet repeats a request that's open.
pub spec fn Client.may_send(self, packet: Packet, now: Duration) -> Bool {
  :request(to, request) = packet else return false
  match request {
    :submit(change) => any _, open in @changes { open.change == change }
    :search(id, query, is_last_resort) => @searches.get(id) is some(open)
      and query == open.query
      and (is_overdue(open, now) or (to != @leader and not is_last_resort))
    :watch(_, _) => false
  }
}

spec fn is_overdue(open: OpenSearch, now: Duration) -> Bool {
  not open.search.has_majority() and now - open.started >= 200ms
}

// Any message can be lost, and the leader may have changed, so a retry goes to more nodes.
pub fn Client.retry(edit self, now: Duration) -> List<Packet> {
  // A search never slows down, however old it is.
  claim every id, was in old @searches {
    @searches.get(id) is some(open) and keeps_asking(was, open, @followers(), result, now)
  }

  // It leaves the leader alone, unless it has had no majority for 200ms.
  claim every packet in result { (old self).may_send(packet, now) }
  claim @has_only_requests_of(old self)

  var packets = List<Packet>()
  everyone = List.filled_by(@node_count, id => NodeId(id))
  followers = @followers()
  for _, edit open in @changes {
    if now < open.retry_at { continue }
    open.retry_at = now + change_retry_interval
    packets.append(to_each(everyone, :submit(open.change)))
  }

  for _, edit open in @searches {
    invariant every packet in packets { (old self).may_send(packet, now) }
    invariant every id, was in old @searches {
      _rest.has(id)
        or (@searches.get(id) is some(done) and keeps_asking(was, done, followers, packets, now))
    }

    if now < open.retry_at { continue }
    packets.append(open.ask_again(everyone, followers, now))
  }

  packets
}

fn OpenSearch.ask_again(
  edit self,
  everyone: [NodeId],
  followers: [NodeId],
  now: Duration,
) -> List<Packet> {
  proved require every node in followers { everyone.has(node) }
  claim every node in followers { asks(result, node, @id) }

  @retry_at = now + search_retry_interval
  is_last_resort = @quorum is none and now - @started >= last_resort_after
  if is_last_resort { @has_asked_leader = true }
  to_each(if is_last_resort { everyone } else { followers }, :search(@id, @query, is_last_resort))
}

// Each watch was open before, and has heard nothing since.
pub spec fn Client.has_only_watches_of(self, earlier: Client) -> Bool {
  every id, watch in @watches {
    earlier.watches.get(id) is some(was) and watch.knows_the_same_as(was)
  }
}

// The same is true of each watch but one.
pub spec fn Client.has_other_watches_of(self, earlier: Client, moved: RequestId) -> Bool {
  every id, watch in @watches {
    id == moved or (earlier.watches.get(id) is some(was) and watch.knows_the_same_as(was))
  }
}

pub fn Client.ask_for_news(edit self, now: Duration) -> List<Packet> {
  claim every id, watch in @watches { (old @watches).get(id)?.is_in_doubt == watch.is_in_doubt }
  claim @has_only_watches_of(old self)
  claim every packet in result {
    any _, watch in @watches { watch.may_send(packet, @leader, now) }
  }

  var packets = List<Packet>()
  for _, edit watch in @watches { packets.append(watch.ask(@leader, now)) }
  packets
}

// Has each watch tell the saved lines that are due. This comes before the review, so that a watch
// has told its stale losses when it says that it's sure again.
pub fn Client.tell_batches(edit self, now: Duration) -> List<Outcome> {
  claim every outcome in result { outcome is :altered(id, _) and @batches.has(id) }
  claim every id: RequestId { @has_passed_on(old self, id, lines_in(result, id)) }
  claim @has_told_stale_losses(now)

  var outcomes = List<Outcome>()
  for id, edit batch in @batches {
    invariant every done, kept in @batches {
      _rest.has(done) or not (@watches[done].is_sure(now) and kept.has_stale_loss(now))
    }

    lines = batch.take_due(@watches[id].is_sure(now), now)
    if not lines.is_empty() { outcomes.push(:altered(id, lines)) }
  }

  outcomes
}

spec fn says(outcomes: [Outcome], id: RequestId, notice: Notice) -> Bool {
  any outcome in outcomes {
    outcome is :reviewed(teller, told) and teller == id and told == notice
  }
}

// Has each watch say whether it has fallen into doubt, is sure again, or has ended.
pub fn Client.review_watches(edit self, now: Duration) -> List<Outcome> {
  claim @has_only_watches_of(old self)
  claim every outcome in result { outcome is :reviewed(_, _) }

  // A watch is in doubt just when a majority hasn't confirmed the last second,
  claim every _, watch in @watches { watch.is_in_doubt != watch.reflects_commits_until(now - 1s) }

  // and it says so each time that changes.
  claim every id, watch in @watches {
    if (old @watches).get(id)?.is_in_doubt != watch.is_in_doubt {
      says(result, id, if watch.is_in_doubt { :in_doubt } else { :sure_again })
    }
  }

  // Whether or not it's in doubt, it has nothing saved when it ends.
  claim every outcome in result {
    if outcome is :reviewed(id, :ended(_)) { (old self).saved_by(id).is_empty() }
  }

  // It ends with a count only if a majority has confirmed a time after its `unwatch`.
  claim every outcome in result {
    if outcome is :reviewed(id, :ended(some(count))) {
      (old @watches).get(id) is some(was)
        and was.unwatched_at is some(at)
        and was.reflects_commits_until(at)
        and count == was.shown.homes.size
    }
  }

  var outcomes = List<Outcome>()
  for id, edit watch in @watches {
    if watch.review(now) is some(notice) { outcomes.push(:reviewed(id, notice)) }
    if watch.ending(@patience, now) is some(notice) { outcomes.push(:reviewed(id, notice)) }
  }

  if not outcomes.is_empty() {
    @watches.retain((_, watch) => watch.ending(@patience, now) is none)
  }

  outcomes
}

// Ends the requests that have been open for too long. A search never falls back on an old answer.
pub fn Client.give_up(edit self, now: Duration) -> List<Outcome> {
  claim every outcome in result { outcome is :changed(_, none) | :searched(_, none) }
  claim @has_only_requests_of(old self)

  // A request stays open for just as long as the client's patience.
  claim every id, was in old @changes { @changes.has(id) == (was.started > now - @patience) }
  claim every id, was in old @searches { @searches.has(id) == (was.started > now - @patience) }

  cutoff = now - @patience
  var outcomes = List<Outcome>()
  for _, open in @changes {
    if open.started <= cutoff { outcomes.push(:changed(open, none)) }
  }

  for _, open in @searches {
    if open.started <= cutoff { outcomes.push(:searched(open, none)) }
  }

  if not outcomes.is_empty() {
    @changes.retain((_, open) => open.started > cutoff)
    @searches.retain((_, open) => open.started > cutoff)
  }

  outcomes
}

fn Client.hear(
  edit self,
  id: RequestId,
  from: NodeId,
  take report: Report,
  now: Duration,
) -> Outcome? {
  edit open = try @searches.get(id)
  open.search.hear(from, report)
  if open.quorum is none and open.search.has_majority() {
    open.quorum = Quorum { at: now, awaited: open.search.unsettled() }
  }

  answer = try open.search.answer()
  finished = @searches.swap_remove(id) else panic("the search was open")
  if finished.watch is some(opening) {
    var watch = Watch(id, finished.query, answer.snapshot, @node_count, finished.started)
    if opening.unwatched_at is some(at) {
      watch.unwatch(at)
    } else if opening.interval is some(interval) {
      @batches[id] = Batch(interval, now)
    }

    @watches[id] = watch
  }

  :searched(finished, answer)
}

// The watch has told the lines that are new to it, or has put them after those that it had saved.
pub spec fn Client.has_heard_news(
  self,
  earlier: Client,
  id: RequestId,
  news: News,
  told: [Alteration],
) -> Bool {
  was = earlier.watches.get(id) else return false
  (kept, saved) = (earlier.saved_by(id), @saved_by(id))
  kept.size <= saved.size
    and saved[..kept.size] == kept
    and (if earlier.batches.has(id) { told.is_empty() } else { saved.is_empty() })
    and (every each in saved[kept.size..] { was.is_sure_until(each.stale_at) })
    and @watches.get(id) is some(watch)
    and watch.has_caught_up(was, news, told + lines_of(saved[kept.size..]))
}

// Returns the lines to tell at once, or none if the watch is over.
fn Client.hear_news(
  edit self,
  id: RequestId,
  from: NodeId,
  asked_at: Duration,
  news: News,
) -> List<Alteration>? {
  claim if result is some(told) {
    @has_heard_news(old self, id, news, told)
      and (old @watches).get(id) is some(was)
      and @watches.get(id) is some(watch)
      and watch.query == was.query
      and watch.has_recorded(was, from, asked_at, news.awaited)
      and @has_other_watches_of(old self, id)
      and every other: RequestId {
        other == id or @saved_by(other) == (old self).saved_by(other)
      }
  } else {
    identical(self, old self)
  }

  edit watch = try @watches.get(id)
  edit batch = @batches.get(id) else return watch.hear(from, asked_at, news)
  stale_at = watch.sure_until()
  lines = watch.hear(from, asked_at, news)
  batch.save_all(lines, stale_at)
  []
}

fn Client.followers(self) -> List<NodeId> {
  claim every node: NodeId { result.has(node) == (node < @node_count and node != @leader) }

  List.filled_by(@node_count, id => NodeId(id)).filter(id => id != @leader)
}

fn to_each(nodes: [NodeId], request: Request) -> List<Packet> {
  nodes.map(to => Packet.request(to, request))
}
