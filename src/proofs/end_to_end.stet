// What a search can rely on, said of the real Client and Servers without the terms of the proof.
import /src/listing { Query }
import /src/report { Snapshot, are_results }
import ./agency { Agency, Step }

// A step, and what the clock says then.
pub data Turn { step: Step, now: Duration }

// Starts a search in any reachable Agency, and takes any turns until it's answered.
pub fn search_during(edit agency: Agency, query: Query, now: Duration, turns: [Turn]) -> Snapshot? {
  // An answer is exactly the matching homes at the committed position that it names.
  claim if result is some(answer) {
    answer.stamp.position <= agency.history().size
      and are_results(answer.homes, query, agency.history(), answer.stamp.position)
  }

  // It's also exactly those at a committed position that's no earlier than the search's start.
  claim if result is some(answer) {
    are_results(
      answer.homes,
      query,
      agency.history(),
      max(answer.stamp.position, (old agency).history().size),
    )
  }

  id = agency.client.last_id + 1
  spec completed = agency.history().size
  _ = agency.step(:search(id, query), now)
  for turn in turns {
    invariant agency.searches.get(id) is some(start)
      and start.query == query
      and start.completed().size == completed

    outcomes = agency.step(turn.step, turn.now)
    for outcome in outcomes {
      if outcome is :searched(open, some(answer)) and open.id == id { return answer.snapshot }
    }
  }

  none
}
