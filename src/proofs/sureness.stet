// Why a sure watch isn't stale. It's the argument of freshness.stet, with a time in place of a
// search's start: a reply to a later question was made later, so it misses nothing from before.
import /src/cluster { NodeId }
import /src/journal { Entry, Stamp, agree_up_to, term_in, terms_never_fall }
import /src/listing { Query }
import /src/news { News, is_news_in }
import /src/node { Node }
import /src/report { matters }
import /src/search { is_settled }
import /src/watch { Watch }
import ./fit { node_fits }
import ./freshness {
  Start, holder_keeps_history, holders_are_a_majority, majorities_meet, same_changes_matter,
}
import ./past { Past, count_follows }

// Any one time, and all that had happened when the clock first passed it.
pub spec data Mark { time: Duration, past: Past? }

pub spec fn Mark.allows(self, reading: Duration) -> Bool { reading <= @time or @past is not none }

pub spec fn Mark.after_reading(self, reading: Duration, past: Past) -> Mark {
  if @allows(reading) { self } else { Mark { time: @time, past } }
}

// No change that matters, among those completed, comes after both the position and what's awaited.
spec fn misses_only(start: Start, position: Int, awaited: Stamp?) -> Bool {
  every later in position + 1..=start.completed().size {
    if matters(start.query, start.completed(), later) {
      awaited is some(last)
        and last.position >= later
        and last.term >= term_in(start.completed(), later)
    }
  }
}

// That's so of a reply to a question after the mark, if its node held the completed changes.
pub spec fn vouches(
  mark: Mark,
  query: Query,
  node: Int,
  asked_at: Duration,
  position: Int,
  awaited: Stamp?,
) -> Bool {
  opaque
  if asked_at <= mark.time { return true }
  past = mark.past else return false
  start = Start { query, past }
  start.holders().get(node) != true or misses_only(start, position, awaited)
}

pub spec fn watch_fits(watch: Watch, mark: Mark) -> Bool {
  position = watch.shown.stamp.position
  (every node, time in watch.confirmed { vouches(mark, watch.query, node, time, position, none) })
    and every (node, change), time in watch.held {
      vouches(mark, watch.query, node, time, position, change)
    }
}

// No change that matters lies between the watch's position and this one.
pub spec fn is_up_to(watch: Watch, history: [Entry], completed: Int) -> Bool {
  every later in watch.shown.stamp.position + 1..=completed {
    not matters(watch.query, history, later)
  }
}

pub proof fn new_news_vouches(
  news: News,
  node: Node,
  query: Query,
  asked_at: Duration,
  mark: Mark,
  now: Past,
) {
  require mark.allows(asked_at), now.is_sound(), node_fits(now, node)
  require if mark.past is some(past) { past.is_sound() and past.grows_into(now) }
  require is_news_in(news, node.journal, query)
  claim vouches(mark, query, node.id, asked_at, news.stamp.position, news.awaited)

  if mark.past is some(past) {
    spec start = Start { query, past }
    if start.holders()[node.id] {
      holder_keeps_history(start, now, node)
      same_changes_matter(query, node.journal.entries, start.completed())
    }
  }
}

// What's been committed at the mark is the start of the history.
pub spec fn Mark.precedes(self, history: [Entry]) -> Bool {
  past = @past else return true
  agree_up_to(history, past.history(), past.history().size)
}

pub proof fn new_watch_fits(watch: Watch, started: Duration, mark: Mark, history: [Entry]) {
  require watch.held.is_empty(), every time in watch.confirmed { time == started }
  require mark.precedes(history)
  require started <= mark.time
    or (mark.past is some(past) and is_up_to(watch, history, past.history().size))
  claim watch_fits(watch, mark)

  if mark.past is some(past) { same_changes_matter(watch.query, history, past.history()) }
}

// Terms never fall along the history, so once the awaited change is settled, the watch's position
// has passed every completed change that it stood for.
pub proof fn hearing_keeps_fit(
  was: Watch,
  watch: Watch,
  from: NodeId,
  asked_at: Duration,
  news: News,
  mark: Mark,
  history: [Entry],
) {
  spec stamp = watch.shown.stamp
  spec query = was.query

  require mark.precedes(history), terms_never_fall(history), watch_fits(was, mark)
  require vouches(mark, query, from, asked_at, news.stamp.position, news.awaited)
  require watch.query == query, watch.has_recorded(was, from, asked_at, news.awaited)
  require max(was.shown.stamp.position, news.stamp.position) <= stamp.position <= history.size
  require stamp.term == term_in(history, stamp.position)

  claim watch_fits(watch, mark)
}

pub proof fn sure_is_up_to_date(watch: Watch, time: Duration, mark: Mark, history: [Entry]) {
  require watch_fits(watch, mark), mark.precedes(history)
  require if mark.past is some(past) {
    past.is_sound() and past.records.size == watch.confirmed.size
  }

  require time >= mark.time, watch.reflects_commits_until(time)
  claim mark.past is some(past) and is_up_to(watch, history, past.history().size)

  if mark.past is some(past) {
    spec start = Start { query: watch.query, past }
    holders_are_a_majority(start)
    majorities_meet(watch.confirmed, start.holders(), at => at > time)
    same_changes_matter(watch.query, history, past.history())
  }
}
