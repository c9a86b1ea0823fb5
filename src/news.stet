// What a replica tells a client who is watching a search.
import ./journal { Journal, Position, Stamp }
import ./listing { Home, Listing, Query }
import ./report { pending_in }

pub type Effect = gains | updates | loses

// A committed change that alters a search's results.
pub data Alteration {
  effect: Effect,
  position: Position,
  home: Home,
  before: Listing?,
  after: Listing?,
}

pub data News {
  stamp: Stamp,                   // the applied position
  alterations: List<Alteration>,  // those up to there, from where the watch was when it asked
  // The last pending change that could affect the search. Whatever settles it settles the others.
  awaited: Stamp?,
}

pub fn news_in(journal: Journal, query: Query, since: Position) -> News {
  var alterations = List<Alteration>()
  for index in since..journal.applied {
    change = journal.entries[index].change else continue
    before = journal.replaced[index]
    effect = effect_on(query, before, change.listing) else continue
    alterations.push(Alteration {
      effect,
      position: index + 1,
      home: change.home,
      before,
      after: change.listing,
    })
  }

  (pending, _) = pending_in(journal, query)
  News { stamp: journal.stamp_at(journal.applied), alterations, awaited: pending.last()?.stamp }
}

// Returns none if the results stay as they were.
fn effect_on(query: Query, before: Listing?, after: Listing?) -> Effect? {
  match (query.matches(before), query.matches(after)) {
    (false, true) => :gains
    (true, false) => :loses
    (true, true) if before != after => :updates
    else => none
  }
}
