// What a replica tells a client who is watching a search.
import ./journal { Entry, Journal, Position, Stamp, listing_at, term_in }
import ./listing { Catalog, Home, Listing, Query }
import ./report { matters, pending_in, shown_at }

pub type Effect = gains | updates | loses

// A committed change that alters a search's results.
pub data Alteration {
  effect: Effect,
  position: Position,
  home: Home,
  before: Listing?,
  after: Listing?,
}

pub data News {
  since: Position,                // where the watch was when it asked
  stamp: Stamp,                   // the applied position
  alterations: List<Alteration>,  // those in between
  // The last pending change that could affect the search. Whatever settles it settles the others.
  awaited: Stamp?,
}

// What the entry that ends at the position does to the results, if they differ across it.
pub spec fn alteration_at(query: Query, log: [Entry], position: Position) -> Alteration? {
  if position == 0 or position > log.size { return none }
  change = log[position - 1].change else return none
  home = change.home
  was = shown_at(query, log, position - 1, home)
  shown = shown_at(query, log, position, home)
  if was == shown { return none }
  Alteration {
    effect: if was is none { :gains } else if shown is none { :loses } else { :updates },
    position,
    home,
    before: listing_at(log, position - 1, home),
    after: listing_at(log, position, home),
  }
}

// Every alteration after one position and up to another, once each and in the log's order.
pub spec fn alterations_in(
  query: Query,
  log: [Entry],
  from: Position,
  to: Position,
) -> [Alteration] {
  if to <= from { return [] }
  earlier = alterations_in(query, log, from, to - 1)
  if alteration_at(query, log, to) is some(alteration) { earlier + [alteration] } else { earlier }
}

// What a reader takes a home's listing to be, after an answer and these lines.
pub spec fn shown_after(homes: Catalog, told: [Alteration], home: Home) -> Listing? {
  last = told.last() else return homes.get(home)
  if last.home != home { return shown_after(homes, told[..told.size - 1], home) }
  if last.effect is :loses { none } else { last.after }
}

pub spec fn is_news_in(news: News, journal: Journal, query: Query) -> Bool {
  log = journal.entries
  news.stamp.position == journal.applied
    and news.stamp.term == term_in(log, journal.applied)
    and news.alterations == alterations_in(query, log, news.since, journal.applied)
    // No pending change that matters comes after the one that's awaited.
    and (every position in journal.applied + 1..=log.size {
      if matters(query, log, position) { news.awaited is some(last) and last.position >= position }
    })
    // That one is pending, and matters.
    and if news.awaited is some(last) {
      last.position > journal.applied
        and matters(query, log, last.position)
        and last.term == term_in(log, last.position)
    } else {
      true
    }
}

pub fn news_in(journal: Journal, query: Query, since: Position) -> News {
  claim result.since == since and is_news_in(result, journal, query)

  var alterations = List<Alteration>()
  for index in since..journal.applied {
    invariant alterations == alterations_in(query, journal.entries, since, index)

    change = journal.entries[index].change else continue
    before = journal.replaced[index]
    effect = effect_on(query, before, change.listing) else continue
    alterations.push(Alteration {
      effect,
      position: index + 1,
      home: change.home,
      before,
      after: change.listing,
    })
  }

  (pending, _) = pending_in(journal, query)
  stamp = journal.stamp_at(journal.applied)
  News { since, stamp, alterations, awaited: pending.last()?.stamp }
}

// Returns none if the results stay as they were.
fn effect_on(query: Query, before: Listing?, after: Listing?) -> Effect? {
  match (query.matches(before), query.matches(after)) {
    (false, true) => :gains
    (true, false) => :loses
    (true, true) if before != after => :updates
    else => none
  }
}
