// The client's watches, from their first answers to their endings. watch.stet has the rules for
// one.
part of client

// A watch that hasn't had its first answer. If it has an interval, it will save up its lines.
pub data Opening { interval: Interval? = none, unwatched_at: Duration? = none }

// What the watch tells of changes, in these outcomes.
pub spec fn lines_in(outcomes: [Outcome], id: RequestId) -> [Alteration] {
  claim result.is_empty() or any outcome in outcomes { outcome is :altered(_, _) }

  last = outcomes.last() else return []
  earlier = lines_in(outcomes[..outcomes.size - 1], id)
  if last is :altered(teller, lines) and teller == id { earlier + lines } else { earlier }
}

// Each watch was open before, and has heard nothing since.
pub spec fn Client.has_only_watches_of(self, earlier: Client) -> Bool {
  every id, watch in @watches {
    earlier.watches.get(id) is some(was) and watch.knows_the_same_as(was)
  }
}

// The same is true of each watch but one.
pub spec fn Client.has_other_watches_of(self, earlier: Client, moved: RequestId) -> Bool {
  every id, watch in @watches {
    id == moved or (earlier.watches.get(id) is some(was) and watch.knows_the_same_as(was))
  }
}

// Opens the watch whose first answer this is, if the search has one.
fn Client.open_watch(edit self, search: OpenSearch, answer: Snapshot, now: Duration) {
  proved require search.id <= @last_id
    and not @searches.has(search.id)
    and not @watches.has(search.id)

  opening = search.watch else return
  var watch = Watch(search.id, search.query, answer, @node_count, search.started)
  if opening.unwatched_at is some(at) {
    watch.unwatch(at)
  } else if opening.interval is some(interval) {
    @batches[search.id] = Batch(interval, now)
  }

  @watches[search.id] = watch
}

pub fn Client.ask_for_news(edit self, now: Duration) -> List<Packet> {
  claim every id, watch in @watches { (old @watches).get(id)?.is_in_doubt == watch.is_in_doubt }
  claim @has_only_watches_of(old self)
  claim every packet in result {
    any _, watch in @watches { watch.may_send(packet, @leader, now) }
  }

  var packets = List<Packet>()
  for _, edit watch in @watches { packets.append(watch.ask(@leader, now)) }
  packets
}

// The watch has told the lines that are new to it, or has put them after those that it had saved.
pub spec fn Client.has_heard_news(
  self,
  earlier: Client,
  id: RequestId,
  news: News,
  told: [Alteration],
) -> Bool {
  was = earlier.watches.get(id) else return false
  (kept, saved) = (earlier.saved_by(id), @saved_by(id))
  kept.size <= saved.size
    and saved[..kept.size] == kept
    and (if earlier.batches.has(id) { told.is_empty() } else { saved.is_empty() })
    and (every each in saved[kept.size..] { was.is_sure_until(each.stale_at) })
    and @watches.get(id) is some(watch)
    and watch.has_caught_up(was, news, told + lines_of(saved[kept.size..]))
}

// Returns the lines to tell at once, or none if the watch is over.
fn Client.hear_news(
  edit self,
  id: RequestId,
  from: NodeId,
  asked_at: Duration,
  news: News,
) -> List<Alteration>? {
  claim if result is some(told) {
    @has_heard_news(old self, id, news, told)
      and (old @watches).get(id) is some(was)
      and @watches.get(id) is some(watch)
      and watch.query == was.query
      and watch.has_recorded(was, from, asked_at, news.awaited)
      and @has_other_watches_of(old self, id)
      and every other: RequestId {
        other == id or @saved_by(other) == (old self).saved_by(other)
      }
  } else {
    identical(self, old self)
  }

  edit watch = try @watches.get(id)
  edit batch = @batches.get(id) else return watch.hear(from, asked_at, news)
  stale_at = watch.sure_until()
  lines = watch.hear(from, asked_at, news)
  batch.save_all(lines, stale_at)
  []
}

// Begins to end a watch, which is a plain one from now on. Returns the lines that it had saved, or
// none if it's already over or ending.
pub fn Client.unwatch(edit self, id: RequestId, now: Duration) -> List<Alteration>? {
  claim (result else []) == lines_of((old self).saved_by(id)) and not @batches.has(id)
  claim every other: RequestId {
    other == id or @saved_by(other) == (old self).saved_by(other)
  }

  if edit @searches.get(id) is some(open)
      and edit open.watch is some(opening)
      and opening.unwatched_at is none {
    opening.unwatched_at = now
    return []
  }

  if edit @watches.get(id) is some(watch) and watch.unwatched_at is none {
    watch.unwatch(now)
    batch = @batches.swap_remove(id) else return []
    return batch.lines()
  }

  none
}

spec fn says(outcomes: [Outcome], id: RequestId, notice: Notice) -> Bool {
  any outcome in outcomes {
    outcome is :reviewed(teller, told) and teller == id and told == notice
  }
}

// Has each watch say whether it has fallen into doubt, is sure again, or has ended.
pub fn Client.review_watches(edit self, now: Duration) -> List<Outcome> {
  claim @has_only_watches_of(old self)
  claim every outcome in result { outcome is :reviewed(_, _) }

  // A watch is in doubt just when a majority hasn't confirmed the last second,
  claim every _, watch in @watches { watch.is_in_doubt != watch.reflects_commits_until(now - 1s) }

  // and it says so each time that changes.
  claim every id, watch in @watches {
    if (old @watches).get(id)?.is_in_doubt != watch.is_in_doubt {
      says(result, id, if watch.is_in_doubt { :in_doubt } else { :sure_again })
    }
  }

  // Whether or not it's in doubt, it has nothing saved when it ends.
  claim every outcome in result {
    if outcome is :reviewed(id, :ended(_)) { (old self).saved_by(id).is_empty() }
  }

  // It ends with a count only if a majority has confirmed a time after its `unwatch`.
  claim every outcome in result {
    if outcome is :reviewed(id, :ended(some(count))) {
      (old @watches).get(id) is some(was)
        and was.unwatched_at is some(at)
        and was.reflects_commits_until(at)
        and count == was.shown.homes.size
    }
  }

  var outcomes = List<Outcome>()
  for id, edit watch in @watches {
    if watch.review(now) is some(notice) { outcomes.push(:reviewed(id, notice)) }
    if watch.ending(@patience, now) is some(notice) { outcomes.push(:reviewed(id, notice)) }
  }

  if not outcomes.is_empty() {
    @watches.retain((_, watch) => watch.ending(@patience, now) is none)
  }

  outcomes
}
