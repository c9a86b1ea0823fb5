// What a user can rely on, said of the real Client and Servers without the terms of the proof.
import /src/client { OpenChange }
import /src/journal { Position, RequestId, listing_at }
import /src/listing { Query }
import /src/report { Snapshot, are_results }
import ./agency { Agency, Step }
import ./world { one_history }

// A step, and what the clock says then.
pub data Turn { step: Step, now: Duration }

// Starts a search in any reachable Agency, and takes any turns until it's answered.
pub fn search_during(edit agency: Agency, query: Query, now: Duration, turns: [Turn]) -> Snapshot? {
  // An answer is exactly the matching homes at the committed position that it names.
  claim if result is some(answer) {
    answer.stamp.position <= agency.history().size
      and are_results(answer.homes, query, agency.history(), answer.stamp.position)
  }

  // It's also exactly those at a committed position that's no earlier than the search's start.
  claim if result is some(answer) {
    are_results(
      answer.homes,
      query,
      agency.history(),
      max(answer.stamp.position, (old agency).history().size),
    )
  }

  id = agency.client.last_id + 1
  spec completed = agency.history().size
  _ = agency.step(:search(id, query), now)
  for turn in turns {
    invariant agency.searches.get(id) is some(start)
      and start.query == query
      and start.completed().size == completed

    outcomes = agency.step(turn.step, turn.now)
    for outcome in outcomes {
      if outcome is :searched(open, some(answer)) and open.id == id { return answer.snapshot }
    }
  }

  none
}

// Once a change is done, its home stays as it left it at every later position, until a
// higher-numbered change to that home is committed.
pub proof fn done_stays_done(agency: Agency, later: Agency, open: OpenChange, at: Position) {
  require agency.is_right(:changed(open, at)), agency.world.leads_to(later.world)

  spec history = later.history()
  spec change = open.change
  claim every position in at..=history.size {
    listing_at(history, position, change.home) == change.listing or any index in at..position {
      history[index].change is some(next) and next.home == change.home and next.id > change.id
    }
  }

  one_history(later.world)
}

// A superseded change is never committed, and the one that was named stays so.
pub proof fn superseded_never_happens(
  agency: Agency,
  later: Agency,
  open: OpenChange,
  by: RequestId,
) {
  require agency.is_right(:superseded(open, by)), agency.world.leads_to(later.world)
  claim every entry in later.history() { entry.change != open.change }
  claim by > open.change.id and any entry in later.history() {
    entry.change?.id == by and entry.change?.home == open.change.home
  }

  one_history(later.world)
}
