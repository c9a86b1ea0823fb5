// The real client, joined to a World of real servers. An Agency is any state that they can reach,
// when requests and replies too may be lost, delayed, reordered and repeated.
import /src/batch { lines_of }
import /src/client { Client, OpenSearch, Opening, Outcome, lines_in }
import /src/cluster { NodeId }
import /src/journal {
  Change, Entry, RequestId, is_receipt_in, is_superseded, same_listing, terms_never_fall,
}
import /src/listing { Query }
import /src/news { Alteration, News, alterations_in }
import /src/server { Packet, Reply, Request }
import ./freshness {
  Start, answer_is_fresh, is_committed, is_fresh, new_report_fits, report_fits, same_results,
  search_fits,
}
import ./past { growth_chains, history_grows, history_is_well_formed }
import ./saving {
  is_last_stretch, is_young_until, new_lines_are_young, stretch_splits, told_position,
}
import ./sureness { Mark, hearing_keeps_fit, new_news_vouches, new_watch_fits, vouches, watch_fits }
import ./telling { is_committed_news, news_is_told, same_alterations, stretches_join }
import ./world { Action, World, one_history }

pub type Step =
  | cluster(Action)
  | change(Change)
  | search(id: RequestId, query: Query, watch: Opening?)
  | unwatch(RequestId)
  | retry
  | ask_for_news
  | tell_batches
  | review_watches
  | give_up
  | deliver(index: Size)  // any request or reply that was ever sent

pub type Agency {
  pub readonly world: World,
  pub readonly client: Client,
  pub readonly packets: List<Packet> = [],
  // All the requests that were ever started.
  changes: ProofOnly<SpecMap<RequestId, Change>> = proof_only(SpecMap()),
  pub readonly searches: ProofOnly<SpecMap<RequestId, Start>> = proof_only(SpecMap()),
  // The mark changes nothing that happens, so what's proved of it holds of every time.
  pub readonly mark: ProofOnly<Mark>,
}
  claim @client.node_count == @world.servers.size
  claim every id: RequestId {
    id <= @client.last_id or (@changes.get(id) is none and @searches.get(id) is none)
  }
  // Everywhere, an id stands for the one change that the client started with it.
  claim every id, open in @client.changes { @changes.get(id) == open.change }
  claim every change in @world.submitted { @changes.get(change.id) == change }
  claim every packet in @packets {
    if packet is :request(_, :submit(change)) { @changes.get(change.id) == change }
  }
  // A receipt stays true, however late it arrives.
  claim every packet in @packets {
    if packet is :reply(_, :done(id, receipt)) { @world.is_done(id, receipt) }
  }
  // So does the news that a change is superseded.
  claim every packet in @packets { supersedes_rightly(packet, @changes, @world.history()) }
  claim every id: RequestId {
    if @searches.get(id) is some(start) {
      start.past.is_sound() and start.past.grows_into(@world.past)
    }
  }
  // Whatever has a search's id was made for that search, after it started.
  claim every packet in @packets { belongs_to_its_search(packet, @searches, @world.history()) }
  claim every id, open in @client.searches {
    @searches.get(id) is some(start)
      and start.query == open.query
      and search_fits(open.search, start, @world.history())
  }
  // A watch shows exactly the matching homes at one committed position.
  claim every id, watch in @client.watches {
    @searches.get(id) is some(start)
      and start.query == watch.query
      and is_committed(watch.shown, watch.query, @world.history())
  }
  // Whatever has a time after the mark was made after it.
  claim if @mark.past is some(past) { past.is_sound() and past.grows_into(@world.past) }
  claim every packet in @packets { fits_mark(packet, @searches, @mark) }
  claim every id, open in @client.searches {
    open.started <= @mark.time
      or (@mark.past is some(past)
        and @searches.get(id) is some(start)
        and past.history().size <= start.completed().size)
  }
  claim every _, watch in @client.watches {
    watch.confirmed.size == @world.servers.size and watch_fits(watch, @mark)
  }
  // What a watch has saved is the end of what it has heard.
  claim every id, watch in @client.watches {
    is_last_stretch(
      lines_of(@client.saved_by(id)),
      watch.query,
      @world.history(),
      watch.shown.stamp.position,
    )
  }
  claim every id, _ in @client.watches {
    every saved in @client.saved_by(id) {
      is_young_until(saved.line.position, saved.stale_at, @mark)
    }
  }

spec fn fits_mark(packet: Packet, searches: SpecMap<RequestId, Start>, mark: Mark) -> Bool {
  match packet {
    :request(_, :watch(question, _)) => mark.allows(question.asked_at)
    :reply(from, :news(id, asked_at, news)) => searches.get(id) is some(start)
      and vouches(mark, start.query, from, asked_at, news.stamp.position, news.awaited)
    else => true
  }
}

spec fn supersedes_rightly(
  packet: Packet,
  changes: SpecMap<RequestId, Change>,
  history: [Entry],
) -> Bool {
  :reply(_, :superseded(id, by)) = packet else return true
  changes.get(id) is some(change) and is_superseded(history, change, by)
}

spec fn belongs_to_its_search(
  packet: Packet,
  searches: SpecMap<RequestId, Start>,
  history: [Entry],
) -> Bool {
  match packet {
    :request(_, :search(id, query, _)) => searches.get(id) is some(start) and start.query == query
    :reply(from, :report(id, report)) =>
      searches.get(id) is some(start) and report_fits(report, from, start, history)
    :request(_, :watch(question, _)) =>
      searches.get(question.id) is some(start) and start.query == question.query
    :reply(_, :news(id, _, news)) =>
      searches.get(id) is some(start) and is_committed_news(news, start.query, history)
    else => true
  }
}

pub spec fn Agency.history(self) -> [Entry] { @world.history() }

pub spec fn Agency.is_right(self, outcome: Outcome) -> Bool {
  history = @history()
  match outcome {
    // A receipt names the committed position of the very change that the client started.
    :changed(open, some(receipt)) => 1 <= receipt.position <= history.size
      and history[receipt.position - 1].change == open.change
      and is_receipt_in(receipt, history)
    :superseded(open, by) => is_superseded(history, open.change, by)
    :searched(open, some(answer)) => @searches.get(open.id) is some(start)
      and is_committed(answer.snapshot, start.query, history)
      and is_fresh(answer.snapshot, start.query, history, start.completed().size)
    :changed(_, none) | :searched(_, none) | :altered(_, _) | :reviewed(_, _) => true
  }
}

// A watch begins by showing its first answer. From then on, it moves only by its own news.
pub spec fn Agency.moves_watches_rightly(self, earlier: Client, outcomes: [Outcome]) -> Bool {
  if outcomes is [:altered(told_id, _)] and earlier.watches.has(told_id) {
    @client.watches.has(told_id) and @client.has_other_watches_of(earlier, told_id)
  } else if outcomes is [:searched(open, some(answer))] and open.watch is not none {
    not earlier.watches.has(open.id)
      and @client.watches.get(open.id) is some(watch)
      and identical(watch.shown, answer.snapshot)
      and @client.has_other_watches_of(earlier, open.id)
  } else {
    @client.has_only_watches_of(earlier)
  }
}

// What a watch tells, and then what it keeps saved, is what it had saved and then every alteration
// on its way. One that's new or over tells nothing, and has nothing saved.
pub spec fn Agency.tells_rightly(self, earlier: Client, id: RequestId, told: [Alteration]) -> Bool {
  (kept, saved) = (lines_of(earlier.saved_by(id)), lines_of(@client.saved_by(id)))
  if earlier.watches.get(id) is some(was) and @client.watches.get(id) is some(watch) {
    (from, to) = (was.shown.stamp.position, watch.shown.stamp.position)
    from <= to
      and told + saved == kept + alterations_in(was.query, @history(), from, to)
      and (earlier.batches.has(id) or not @client.batches.has(id))
  } else {
    told.is_empty() and kept.is_empty() and saved.is_empty()
  }
}

pub fn Agency.new(
  node_count: Size,
  seed: Int,
  patience: Duration,
  marked_time: Duration = 0s,
) -> Agency {
  require node_count >= 3

  spec mark = Mark { time: marked_time, past: none }
  Agency {
    world: World(node_count, seed),
    client: Client(node_count, patience),
    mark: proof_only(mark),
  }
}

// Returns the requests that ended. A step with a used id, or with no such packet, does nothing.
pub fn Agency.step(edit self, step: Step, now: Duration) -> List<Outcome> {
  claim every outcome in result { @is_right(outcome) }
  claim @moves_watches_rightly(old @client, result)
  claim every id: RequestId { @tells_rightly(old @client, id, lines_in(result, id)) }
  claim step is not :tell_batches or @client.has_told_stale_losses(now)

  // What's committed stays so.
  claim (old @world).leads_to(@world)

  // A search's start is recorded as it starts, and never changes.
  claim identical(
    @searches,
    if step is :search(id, query, _) and id > old @client.last_id {
      (old @searches).with_entry(id, Start { query, past: old @world.past })
    } else {
      old @searches
    },
  )

  claim identical(@mark, (old @mark).after_reading(now, old @world.past))

  @read_clock(now)
  match step {
    :cluster(action) => @act(action, now)
    :change(change) => if change.id > @client.last_id { @start_change(change, now) }
    :search(id, query, watch) => if id > @client.last_id { @start_search(id, query, watch, now) }
    :unwatch(id) => return @unwatch(id, now)
    :retry => @retry(now)
    :ask_for_news => @ask_for_news(now)
    :tell_batches => return @tell_batches(now)
    :review_watches => return @review_watches(now)
    :give_up => return @give_up(now)
    :deliver(index) => match @packets.get(index) {
      some(:request(to, request)) if to < @world.servers.size => @serve(to, request)
      some(:reply(from, :news(id, asked_at, news))) => if @receive_news(
        from, id, asked_at, news, now,
      ) is some(outcome) {
        return [outcome]
      }
      some(:reply(from, reply)) => if @receive(from, reply, now) is some(outcome) {
        return [outcome]
      }
      else => {}
    }
  }

  []
}

fn Agency.read_clock(edit self, now: Duration) {
  claim identical(@mark, (old @mark).after_reading(now, @world.past))

  @mark = proof_only(@mark.after_reading(now, @world.past))
}

fn Agency.act(edit self, action: Action, now: Duration) {
  claim (old @world).leads_to(@world)

  spec before = self
  sent = @world.act(action, now)
  proof searches_still_fit(before, @world)
  proof receipts_last(before, @world)
  proof supersessions_last(before, @world)
  @packets.append(sent.filter(packet => packet is :reply(_, _)))
}

fn Agency.start_change(edit self, change: Change, now: Duration) {
  proved require change.id > @client.last_id
  claim identical(@world, old @world)

  sent = @client.start_change(change, now)
  @packets.append(sent)
  @changes = proof_only(@changes.with_entry(change.id, change))
}

fn Agency.start_search(edit self, id: RequestId, query: Query, watch: Opening?, now: Duration) {
  proved require id > @client.last_id and @mark.allows(now)
  claim identical(@world, old @world)

  proof mark_precedes_history(self)
  sent = @client.start_search(id, query, now, watch)
  @packets.append(sent)
  @searches = proof_only(@searches.with_entry(id, Start { query, past: @world.past }))
}

fn Agency.retry(edit self, now: Duration) {
  claim identical(@world, old @world)

  sent = @client.retry(now)
  @packets.append(sent)
}

fn Agency.unwatch(edit self, id: RequestId, now: Duration) -> List<Outcome> {
  claim identical(@world, old @world) and every outcome in result { @is_right(outcome) }
  claim @moves_watches_rightly(old @client, result)
  claim every each: RequestId { @tells_rightly(old @client, each, lines_in(result, each)) }

  saved = @client.unwatch(id, now) else return []
  [:altered(id, saved)]
}

fn Agency.tell_batches(edit self, now: Duration) -> List<Outcome> {
  claim identical(@world, old @world) and every outcome in result { @is_right(outcome) }
  claim @moves_watches_rightly(old @client, result) and @client.has_told_stale_losses(now)
  claim every id: RequestId { @tells_rightly(old @client, id, lines_in(result, id)) }

  spec earlier = @client
  outcomes = @client.tell_batches(now)
  prove every id, watch in @client.watches {
    is_last_stretch(
      lines_of(@client.saved_by(id)),
      watch.query,
      @world.history(),
      watch.shown.stamp.position,
    )
  } by {
    stretch_splits(
      watch.query,
      @world.history(),
      told_position(lines_of(earlier.saved_by(id)), watch.shown.stamp.position),
      watch.shown.stamp.position,
      lines_in(outcomes, id),
      lines_of(@client.saved_by(id)),
    )
  }

  outcomes
}

fn Agency.ask_for_news(edit self, now: Duration) {
  proved require @mark.allows(now)
  claim identical(@world, old @world) and @client.has_only_watches_of(old @client)

  sent = @client.ask_for_news(now)
  @packets.append(sent)
}

fn Agency.review_watches(edit self, now: Duration) -> List<Outcome> {
  claim identical(@world, old @world) and every outcome in result { @is_right(outcome) }
  claim @moves_watches_rightly(old @client, result)
  claim every id: RequestId { @tells_rightly(old @client, id, lines_in(result, id)) }

  @client.review_watches(now)
}

fn Agency.give_up(edit self, now: Duration) -> List<Outcome> {
  claim identical(@world, old @world) and every outcome in result { @is_right(outcome) }
  claim every id: RequestId { @tells_rightly(old @client, id, lines_in(result, id)) }

  @client.give_up(now)
}

fn Agency.serve(edit self, to: NodeId, request: Request) {
  proved require to < @world.servers.size
  proved require any packet in @packets { packet is :request(_, sent) and sent == request }
  claim (old @world).leads_to(@world)

  spec before = self
  served = @world.serve(to, request)
  proof searches_still_fit(before, @world)
  proof receipts_last(before, @world)
  proof supersessions_last(before, @world)
  reply = served else return
  if reply is :report(id, report) {
    proof one_history(@world)
    prove @searches.get(id) is some(start) and report_fits(report, to, start, @world.history()) by {
      if @searches.get(id) is some(begun) {
        new_report_fits(report, @world.servers[to].node, begun, @world.past)
      }
    }
  }

  if reply is :news(id, asked_at, news) {
    proof new_news_vouches(
      news,
      @world.servers[to].node,
      @searches[id].query,
      asked_at,
      @mark,
      @world.past,
    )
    proof one_history(@world)
    prove @searches.get(id) is some(start)
        and is_committed_news(news, start.query, @world.history()) by {
      if @searches.get(id) is some(begun) {
        same_alterations(
          begun.query,
          @world.servers[to].node.journal.entries,
          @world.history(),
          news.since,
          news.stamp.position,
        )
      }
    }
  }

  @packets.push(:reply(to, reply))
}

fn Agency.receive_news(
  edit self,
  from: NodeId,
  id: RequestId,
  asked_at: Duration,
  news: News,
  now: Duration,
) -> Outcome? {
  proved require any packet in @packets {
    packet is :reply(sender, sent) and sender == from and identical(sent, :news(id, asked_at, news))
  }

  claim identical(@world, old @world)
  claim if result is some(outcome) {
    outcome is :altered(_, _) and @moves_watches_rightly(old @client, [outcome])
  } else {
    @client.has_only_watches_of(old @client)
  }

  claim every each: RequestId {
    @tells_rightly(
      old @client,
      each,
      if result is some(outcome) { lines_in([outcome], each) } else { [] },
    )
  }

  spec before = self
  spec earlier = @client
  outcome = @client.receive(from, :news(id, asked_at, news), now)
  if outcome is some(:altered(_, told)) {
    proof news_is_saved(before, @client, id, news, told)
    proof mark_precedes_history(before)
    proof hearing_keeps_fit(
      earlier.watches[id],
      @client.watches[id],
      from,
      asked_at,
      news,
      @mark,
      @world.history(),
    )
  }

  outcome
}

fn Agency.receive(edit self, from: NodeId, reply: Reply, now: Duration) -> Outcome? {
  proved require any packet in @packets {
    packet is :reply(sender, sent) and sender == from and identical(sent, reply)
  }

  proved require reply is not :news(_, _, _)
  claim identical(@world, old @world)
  claim if result is some(outcome) { @is_right(outcome) }
  claim if result is some(outcome) {
    @moves_watches_rightly(old @client, [outcome])
  } else {
    @client.has_only_watches_of(old @client)
  }

  claim every id: RequestId { @tells_rightly(old @client, id, []) }
  claim result is not some(:altered(_, _))

  proof mark_precedes_history(self)
  spec before = self
  outcome = @client.receive(from, reply, now)
  prove every id, open in @client.searches {
    search_fits(open.search, @searches[id], @world.history())
  } by {
    reply_keeps_fit(before, open, from, reply)
  }

  if outcome is some(:searched(open, some(answer))) {
    spec start = @searches[open.id]
    proof reply_keeps_fit(before, open, from, reply)
    proof history_grows(start.past, @world.past)
    proof answer_is_fresh(open.search, answer.snapshot, start, @world.history())
    if open.watch is not none {
      proof new_watch_fits(@client.watches[open.id], open.started, @mark, @world.history())
    }
  }

  outcome
}

proof fn reply_keeps_fit(agency: Agency, open: OpenSearch, from: NodeId, reply: Reply) {
  require any packet in agency.packets {
    packet is :reply(sender, sent) and sender == from and identical(sent, reply)
  }

  require agency.client.explains(open, from, reply)
  claim agency.searches.get(open.id) is some(start)
    and start.query == open.query
    and search_fits(open.search, start, agency.history())
}

proof fn news_is_saved(
  agency: Agency,
  client: Client,
  id: RequestId,
  news: News,
  told: [Alteration],
) {
  require client.has_heard_news(agency.client, id, news, told)

  spec (was, watch) = (agency.client.watches[id], client.watches[id])
  spec (from, to) = (was.shown.stamp.position, watch.shown.stamp.position)
  spec (kept, saved) = (agency.client.saved_by(id), client.saved_by(id))
  spec history = agency.history()

  require is_committed_news(news, was.query, history)

  claim from <= to and is_committed(watch.shown, was.query, history)
  claim told + lines_of(saved) == lines_of(kept) + alterations_in(was.query, history, from, to)
  claim is_last_stretch(lines_of(saved), was.query, history, to)
  claim every each in saved {
    is_young_until(each.line.position, each.stale_at, agency.mark)
  }

  news_is_told(was, watch, news, told + lines_of(saved[kept.size..]), history)
  spec start = told_position(lines_of(kept), from)
  stretches_join(was.query, history, start, from, to)
  stretch_splits(was.query, history, start, to, told, lines_of(saved))
  mark_precedes_history(agency)
  prove every each in saved[kept.size..] {
    is_young_until(each.line.position, each.stale_at, agency.mark)
  } by {
    new_lines_are_young(was, each.stale_at, to, agency.mark, history)
  }
}

pub proof fn mark_precedes_history(agency: Agency) {
  claim agency.mark.precedes(agency.history()) and terms_never_fall(agency.history())

  // The history is a leader's log, so its terms never fall.
  history_is_well_formed(agency.world.past)
  if agency.mark.past is some(past) { history_grows(past, agency.world.past) }
}

// What's true of a search stays so as the cluster carries on.
proof fn searches_still_fit(agency: Agency, later: World) {
  require agency.world.leads_to(later)
  claim if agency.mark.past is some(past) { past.grows_into(later.past) }
  claim every id: RequestId {
    if agency.searches.get(id) is some(start) { start.past.grows_into(later.past) }
  } by {
    if agency.searches.get(id) is some(begun) {
      growth_chains(begun.past, agency.world.past, later.past)
    }
  }

  claim every packet in agency.packets {
    belongs_to_its_search(packet, agency.searches, later.history())
  } by {
    if packet is :reply(_, :report(id, report)) and agency.searches.get(id) is some(start) {
      same_results(report.snapshot, start.query, agency.history(), later.history())
    }

    if packet is :reply(_, :news(id, _, news)) and agency.searches.get(id) is some(start) {
      same_alterations(
        start.query,
        agency.history(),
        later.history(),
        news.since,
        news.stamp.position,
      )
    }
  }

  claim every _, watch in agency.client.watches {
    is_committed(watch.shown, watch.query, later.history())
  } by {
    same_results(watch.shown, watch.query, agency.history(), later.history())
  }

  claim every id, watch in agency.client.watches {
    is_last_stretch(
      lines_of(agency.client.saved_by(id)),
      watch.query,
      later.history(),
      watch.shown.stamp.position,
    )
  } by {
    same_alterations(
      watch.query,
      agency.history(),
      later.history(),
      told_position(lines_of(agency.client.saved_by(id)), watch.shown.stamp.position),
      watch.shown.stamp.position,
    )
  }

  claim every id, open in agency.client.searches {
    agency.searches.get(id) is some(start) and search_fits(open.search, start, later.history())
  } by {
    if open.search.latest is some(latest) {
      same_results(latest.snapshot, open.query, agency.history(), later.history())
    }
  }
}

proof fn receipts_last(agency: Agency, later: World) {
  require agency.world.leads_to(later)
  claim every packet in agency.packets {
    if packet is :reply(_, :done(_, receipt)) { is_receipt_in(receipt, later.history()) }
  } by {
    if packet is :reply(_, :done(_, given))
        and agency.history()[given.position - 1].change is some(change) {
      same_listing(agency.history(), later.history(), given.position - 1, change.home)
    }
  }
}

proof fn supersessions_last(agency: Agency, later: World) {
  require agency.world.leads_to(later)
  claim every packet in agency.packets {
    supersedes_rightly(packet, agency.changes, later.history())
  }

  // The later history keeps each home's order, so it has no place left for such a change.
  one_history(later)
}
