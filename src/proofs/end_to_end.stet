// What a user can rely on, said of the real Client and Servers without the terms of the proof.
import /src/client { OpenChange }
import /src/journal { Position, RequestId, listing_at }
import /src/listing { Home, Query }
import /src/news { Alteration, alterations_in, shown_after }
import /src/report { Snapshot, are_results, shown_at }
import ./agency { Agency, Step }
import ./freshness { is_committed, same_results }
import ./telling { alterations_add_up, same_alterations, stretches_join }
import ./world { one_history }

// A step, and what the clock says then.
pub data Turn { step: Step, now: Duration }

// Starts a search or a watch in any reachable Agency, and takes any turns until it's answered.
pub fn search_during(
  edit agency: Agency,
  query: Query,
  now: Duration,
  turns: [Turn],
  is_watch: Bool = false,
) -> Snapshot? {
  // An answer is exactly the matching homes at the committed position that it names.
  claim if result is some(answer) {
    answer.stamp.position <= agency.history().size
      and are_results(answer.homes, query, agency.history(), answer.stamp.position)
  }

  // It's also exactly those at a committed position that's no earlier than the search's start.
  claim if result is some(answer) {
    are_results(
      answer.homes,
      query,
      agency.history(),
      max(answer.stamp.position, (old agency).history().size),
    )
  }

  id = agency.client.last_id + 1
  spec completed = agency.history().size
  _ = agency.step(:search(id, query, is_watch), now)
  for turn in turns {
    invariant agency.searches.get(id) is some(start)
      and start.query == query
      and start.completed().size == completed

    outcomes = agency.step(turn.step, turn.now)
    for outcome in outcomes {
      if outcome is :searched(open, some(answer)) and open.id == id { return answer.snapshot }
    }
  }

  none
}

// The changes that a watch has told, and the position that it has reached.
pub data Told { lines: List<Alteration>, position: Position }

// Takes any turns, for as long as a watch stays open.
pub fn watch_during(edit agency: Agency, id: RequestId, turns: [Turn]) -> Told {
  require agency.client.watches.has(id)

  spec query = (old agency).client.watches[id].query
  spec first = (old agency).client.watches[id].shown

  // Its position is committed, and never goes back.
  claim first.stamp.position <= result.position <= agency.history().size

  // It has told each change to its results up to there, once and in order, and nothing else.
  claim result.lines
    == alterations_in(query, agency.history(), first.stamp.position, result.position)

  // So what it showed, with those lines, is exactly the matching homes there.
  claim every home: Home {
    shown_after(first.homes, result.lines, home)
      == shown_at(query, agency.history(), result.position, home)
  } by {
    alterations_add_up(
      first.homes,
      query,
      agency.history(),
      first.stamp.position,
      result.position,
      home,
    )
  }

  var told = Told { lines: [], position: agency.client.watches[id].shown.stamp.position }
  for turn in turns {
    invariant agency.client.watches.get(id) is some(watch)
      and watch.query == query
      and watch.shown.stamp.position == told.position
    invariant first.stamp.position <= told.position and is_committed(first, query, agency.history())
    invariant told.lines
      == alterations_in(query, agency.history(), first.stamp.position, told.position)

    spec earlier = agency.history()
    outcomes = agency.step(turn.step, turn.now)
    proof same_results(first, query, earlier, agency.history())
    proof same_alterations(query, earlier, agency.history(), first.stamp.position, told.position)
    if outcomes is [:altered(told_id, lines)] and told_id == id { told.lines.extend(lines) }
    watch = agency.client.watches.get(id) else break
    proof stretches_join(
      query,
      agency.history(),
      first.stamp.position,
      told.position,
      watch.shown.stamp.position,
    )
    told.position = watch.shown.stamp.position
  }

  told
}

// Once a change is done, its home stays as it left it at every later position, until a
// higher-numbered change to that home is committed.
pub proof fn done_stays_done(agency: Agency, later: Agency, open: OpenChange, at: Position) {
  require agency.is_right(:changed(open, at)), agency.world.leads_to(later.world)

  spec history = later.history()
  spec change = open.change
  claim every position in at..=history.size {
    listing_at(history, position, change.home) == change.listing or any index in at..position {
      history[index].change is some(next) and next.home == change.home and next.id > change.id
    }
  }

  one_history(later.world)
}

// A superseded change is never committed, and the one that was named stays so.
pub proof fn superseded_never_happens(
  agency: Agency,
  later: Agency,
  open: OpenChange,
  by: RequestId,
) {
  require agency.is_right(:superseded(open, by)), agency.world.leads_to(later.world)
  claim every entry in later.history() { entry.change != open.change }
  claim by > open.change.id and any entry in later.history() {
    entry.change?.id == by and entry.change?.home == open.change.home
  }

  one_history(later.world)
}
