// What a user can rely on, said of the real Client and Servers without the terms of the proof.
import /src/batch { lines_of }
import /src/client { Client, OpenChange, Opening, Outcome, lines_in }
import /src/journal { Entry, Position, Receipt, RequestId, listing_at }
import /src/listing { Home, Query }
import /src/news { Alteration, alterations_in, shown_after }
import /src/report { Snapshot, are_results, shown_at }
import /src/watch { Watch }
import ./agency { Agency, Step, mark_precedes_history }
import ./freshness { is_committed, same_results, unrelated_changes_are_unseen }
import ./saving { shown_home_stays, stretch_splits, told_position }
import ./sureness { is_up_to, sure_is_up_to_date }
import ./telling { alterations_add_up, same_alterations, stretches_join }
import ./world { one_history }

// A step, and what the clock says then.
pub data Turn { step: Step, now: Duration }

// Starts a search or a watch in any reachable Agency, and takes any turns until it's answered.
pub fn search_during(
  edit agency: Agency,
  query: Query,
  now: Duration,
  turns: [Turn],
  watch: Opening? = none,
) -> Snapshot? {
  // An answer is exactly the matching homes at the committed position that it names.
  claim if result is some(answer) {
    answer.stamp.position <= agency.history().size
      and are_results(answer.homes, query, agency.history(), answer.stamp.position)
  }

  // It's also exactly those at a committed position that's no earlier than the search's start.
  claim if result is some(answer) {
    are_results(
      answer.homes,
      query,
      agency.history(),
      max(answer.stamp.position, (old agency).history().size),
    )
  }

  id = agency.client.last_id + 1
  spec completed = agency.history().size
  _ = agency.step(:search(id, query, watch), now)
  for turn in turns {
    invariant agency.searches.get(id) is some(start)
      and start.query == query
      and start.completed().size == completed

    outcomes = agency.step(turn.step, turn.now)
    for outcome in outcomes {
      if outcome is :searched(open, some(answer)) and open.id == id { return answer.snapshot }
    }
  }

  none
}

// The changes that a watch has told, those that it has saved up, and how far it has heard.
pub data Told { lines: List<Alteration>, saved: List<Alteration>, heard: Position }

pub spec fn Told.position(self) -> Position { told_position(@saved, @heard) }

// Takes any turns, for as long as a watch stays open. A watch has nothing saved at its first
// answer.
pub fn watch_during(edit agency: Agency, id: RequestId, turns: [Turn]) -> Told {
  require agency.client.watches.has(id)
  proved require agency.client.saved_by(id).is_empty()

  spec query = (old agency).client.watches[id].query
  spec first = (old agency).client.watches[id].shown

  // However it's batched, it has told or saved each change to its results as far as it has heard,
  // once and in order, and nothing else.
  claim result.lines + result.saved
    == alterations_in(query, agency.history(), first.stamp.position, result.heard)

  // It has nothing saved if it's plain, or once it's ending or over.
  claim result.saved.is_empty()
    or ((old agency).client.batches.has(id)
      and agency.client.watches.get(id) is some(watch)
      and watch.unwatched_at is none)

  // The position where its told lines end is committed, and never goes back.
  claim first.stamp.position <= result.position() <= result.heard <= agency.history().size

  // It has told each change to its results up to there, once and in order, and nothing else.
  claim result.lines
    == alterations_in(query, agency.history(), first.stamp.position, result.position())

  // So what it showed, with those lines, is exactly the matching homes there.
  claim every home: Home {
    shown_after(first.homes, result.lines, home)
      == shown_at(query, agency.history(), result.position(), home)
  } by {
    alterations_add_up(
      first.homes,
      query,
      agency.history(),
      first.stamp.position,
      result.position(),
      home,
    )
  }

  var told = Told { lines: [], saved: [], heard: agency.client.watches[id].shown.stamp.position }
  for turn in turns {
    invariant agency.client.watches.get(id) is some(watch)
      and watch.query == query
      and watch.shown.stamp.position == told.heard
    invariant told.saved == lines_of(agency.client.saved_by(id))
    invariant (old agency).client.batches.has(id) or not agency.client.batches.has(id)
    invariant first.stamp.position <= told.heard and is_committed(first, query, agency.history())
    invariant told.lines + told.saved
      == alterations_in(query, agency.history(), first.stamp.position, told.heard)

    spec earlier = agency.history()
    outcomes = agency.step(turn.step, turn.now)
    proof same_results(first, query, earlier, agency.history())
    proof same_alterations(query, earlier, agency.history(), first.stamp.position, told.heard)
    told.lines.extend(lines_among(outcomes, id))
    watch = agency.client.watches.get(id) else break
    proof stretches_join(
      query,
      agency.history(),
      first.stamp.position,
      told.heard,
      watch.shown.stamp.position,
    )
    told.heard = watch.shown.stamp.position
    told.saved = if agency.client.batches.get(id) is some(batch) { batch.lines() } else { [] }
  }

  proof stretch_splits(
    query,
    agency.history(),
    first.stamp.position,
    told.heard,
    told.lines,
    told.saved,
  )
  told
}

fn lines_among(outcomes: [Outcome], id: RequestId) -> List<Alteration> {
  claim result == lines_in(outcomes, id)

  var lines = List<Alteration>()
  for outcome in outcomes {
    if outcome is :altered(teller, told) and teller == id { lines.extend(told) }
  }

  lines
}

// The watch has told or saved each line of the first `completed` entries, and they add up to the
// matching homes at a position that's no earlier.
pub spec fn is_current(watch: Watch, history: [Entry], completed: Int) -> Bool {
  is_up_to(watch, history, completed)
    and are_results(
      watch.shown.homes,
      watch.query,
      history,
      max(watch.shown.stamp.position, completed),
    )
}

// Each home that the watch's first answer and told lines show has stayed in its results ever since,
// as far as the first `completed` entries go. So none of those has withdrawn it.
pub spec fn shows_no_lost_home(
  watch: Watch,
  saved: [Alteration],
  history: [Entry],
  completed: Int,
) -> Bool {
  told = told_position(saved, watch.shown.stamp.position)
  every position in told..=completed {
    every home: Home {
      shown_at(watch.query, history, told, home) is none
        or shown_at(watch.query, history, position, home) is not none
    }
  }
}

// The client after it has reviewed its watches, and what they said.
pub data Review { client: Client, outcomes: List<Outcome> }

// Begins in any reachable Agency whose clock hasn't passed the marked time, so all that it has
// committed was committed by then. Takes any turns, and then has the client tell its due batches
// and review its watches.
pub fn review_after(edit agency: Agency, turns: [Turn], now: Duration) -> Review {
  proved require agency.mark.past is none

  spec time = (old agency).mark.time
  spec completed = (old agency).history().size

  // A second later, a watch that isn't in doubt reflects all of that.
  claim every _, watch in result.client.watches {
    if now - time >= 1s and not watch.is_in_doubt { is_current(watch, agency.history(), completed) }
  } by {
    sure_watches_are_current(agency, now - 1s, completed)
  }

  // However it's batched, it shows no home that was withdrawn by then.
  claim every id, watch in result.client.watches {
    if now - time >= 1s and not watch.is_in_doubt {
      shows_no_lost_home(watch, lines_of(result.client.saved_by(id)), agency.history(), completed)
    }
  } by {
    if now - time >= 1s and not watch.is_in_doubt {
      stale_losses_are_told(agency, id, now, completed)
    }
  }

  // One that was unwatched then or later reflects it all too, if it ends with a count.
  claim every outcome in result.outcomes {
    if outcome is :reviewed(id, :ended(some(count))) {
      agency.client.watches.get(id) is some(watch)
        and count == watch.shown.homes.size
        and watch.unwatched_at is some(at)
        and (at < time or is_current(watch, agency.history(), completed))
    }
  } by {
    if outcome is :reviewed(ended, _)
        and agency.client.watches.get(ended)?.unwatched_at is some(asked) {
      sure_watches_are_current(agency, asked, completed)
    }
  }

  for turn in turns {
    invariant agency.mark.time == time and completed <= agency.history().size

    _ = agency.step(turn.step, turn.now)
  }

  _ = agency.step(:tell_batches, now)
  var client = copy agency.client
  outcomes = client.review_watches(now)
  Review { client, outcomes }
}

proof fn stale_losses_are_told(agency: Agency, id: RequestId, now: Duration, completed: Int) {
  require agency.client.watches.has(id), agency.client.has_told_stale_losses(now)

  spec watch = agency.client.watches[id]
  spec saved = agency.client.saved_by(id)
  spec history = agency.history()

  require now - agency.mark.time >= 1s, watch.is_sure(now), is_up_to(watch, history, completed)
  require completed <= history.size
  require if agency.mark.past is some(past) { completed <= past.history().size }

  claim shows_no_lost_home(watch, lines_of(saved), history, completed)

  spec heard = watch.shown.stamp.position
  spec told = told_position(lines_of(saved), heard)
  prove every position in told..=completed {
    every home: Home {
      shown_at(watch.query, history, told, home) is none
        or shown_at(watch.query, history, position, home) is not none
    }
  } by {
    if shown_at(watch.query, history, told, home) is not none {
      shown_home_stays(saved, watch.query, history, told, min(position, heard), heard, home)
      unrelated_changes_are_unseen(watch.query, history, min(position, heard), position, home)
    }
  }
}

proof fn sure_watches_are_current(agency: Agency, time: Duration, completed: Int) {
  require if agency.mark.past is some(past) { completed <= past.history().size }
  claim every _, watch in agency.client.watches {
    if time >= agency.mark.time and watch.reflects_commits_until(time) {
      is_current(watch, agency.history(), completed)
    }
  } by {
    if time >= agency.mark.time and watch.reflects_commits_until(time) {
      mark_precedes_history(agency)
      sure_is_up_to_date(watch, time, agency.mark, agency.history())
      spec from = watch.shown.stamp.position
      spec to = max(from, completed)
      prove every home: Home {
        shown_at(watch.query, agency.history(), from, home)
          == shown_at(watch.query, agency.history(), to, home)
      } by {
        unrelated_changes_are_unseen(watch.query, agency.history(), from, to, home)
      }
    }
  }
}

// Once a change is done, its home stays as it left it at every later position, until a
// higher-numbered change to that home is committed.
pub proof fn done_stays_done(agency: Agency, later: Agency, open: OpenChange, receipt: Receipt) {
  require agency.is_right(:changed(open, receipt)), agency.world.leads_to(later.world)

  spec at = receipt.position
  spec history = later.history()
  spec change = open.change
  claim every position in at..=history.size {
    listing_at(history, position, change.home) == change.listing or any index in at..position {
      history[index].change is some(next) and next.home == change.home and next.id > change.id
    }
  }

  one_history(later.world)
}

// A withdrawal is told that its home wasn't on the market exactly when it wasn't, just before the
// withdrawal's position. No other change is told so.
pub proof fn missing_home_is_told(agency: Agency, open: OpenChange, receipt: Receipt) {
  require agency.is_right(:changed(open, receipt))

  spec change = open.change
  spec before = listing_at(agency.history(), receipt.position - 1, change.home)
  claim if change.listing is none and before is none {
    receipt.missing_home == change.home
  } else {
    receipt.missing_home is none
  }
}

// A superseded change is never committed, and the one that was named stays so.
pub proof fn superseded_never_happens(
  agency: Agency,
  later: Agency,
  open: OpenChange,
  by: RequestId,
) {
  require agency.is_right(:superseded(open, by)), agency.world.leads_to(later.world)
  claim every entry in later.history() { entry.change != open.change }
  claim by > open.change.id and any entry in later.history() {
    entry.change?.id == by and entry.change?.home == open.change.home
  }

  one_history(later.world)
}
