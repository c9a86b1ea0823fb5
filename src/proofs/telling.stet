// Why a watch's lines are right. News is a stretch of the one committed history, and a watch tells
// the part of it that follows its own position.
import /src/journal { Entry, Position, agree_up_to, same_listing, term_in }
import /src/listing { Catalog, Home, Query }
import /src/news { Alteration, News, alteration_at, alterations_in, shown_after }
import /src/report { are_results, shown_at }
import /src/watch { Watch }
import ./freshness { is_committed }

// The news has just the alterations of the committed stretch that it names.
pub spec fn is_committed_news(news: News, query: Query, history: [Entry]) -> Bool {
  position = news.stamp.position
  position <= history.size
    and news.stamp.term == term_in(history, position)
    and news.alterations == alterations_in(query, history, news.since, position)
}

pub proof fn same_alterations(query: Query, a: [Entry], b: [Entry], from: Position, to: Position) {
  require agree_up_to(a, b, to)
  claim alterations_in(query, a, from, to) == alterations_in(query, b, from, to)

  if from < to {
    same_alterations(query, a, b, from, to - 1)
    if a[to - 1].change is some(change) { same_listing(a, b, to - 1, change.home) }
  }
}

pub proof fn stretches_join(query: Query, log: [Entry], a: Position, b: Position, c: Position) {
  require a <= b <= c
  claim alterations_in(query, log, a, b) + alterations_in(query, log, b, c)
    == alterations_in(query, log, a, c)

  if b < c { stretches_join(query, log, a, b, c - 1) }
}

proof fn untold_part(query: Query, log: [Entry], since: Position, told: Position, to: Position) {
  require since <= told
  claim alterations_in(query, log, since, to).filter(alteration => alteration.position > told)
    == alterations_in(query, log, told, to)

  if since < to { untold_part(query, log, since, told, to - 1) }
}

// The results at one position, with the alterations up to another, are the results there.
pub proof fn alterations_add_up(
  homes: Catalog,
  query: Query,
  log: [Entry],
  from: Position,
  to: Position,
  home: Home,
) {
  require from <= to <= log.size, homes.get(home) == shown_at(query, log, from, home)
  claim shown_after(homes, alterations_in(query, log, from, to), home)
    == shown_at(query, log, to, home)

  if from < to { alterations_add_up(homes, query, log, from, to - 1, home) }
}

// The watch has moved forward, if at all, and has told every alteration on the way and no other.
pub spec fn has_told(was: Watch, watch: Watch, told: [Alteration], history: [Entry]) -> Bool {
  from = was.shown.stamp.position
  to = watch.shown.stamp.position
  from <= to and told == alterations_in(was.query, history, from, to)
}

pub proof fn news_is_told(
  was: Watch,
  watch: Watch,
  news: News,
  told: [Alteration],
  history: [Entry],
) {
  require is_committed(was.shown, was.query, history), is_committed_news(news, was.query, history)
  require watch.has_caught_up(was, news, told)
  claim has_told(was, watch, told, history) and is_committed(watch.shown, was.query, history)

  spec from = was.shown.stamp.position
  spec to = watch.shown.stamp.position
  untold_part(was.query, history, news.since, from, news.stamp.position)
  prove every home: Home {
    watch.shown.homes.get(home) == shown_at(was.query, history, to, home)
  } by {
    alterations_add_up(was.shown.homes, was.query, history, from, to, home)
  }
}
