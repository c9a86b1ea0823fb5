// The audit of one watch, from its first answer to its last line.
import /src/audit { Violation }
import /src/journal { Position }
import /src/listing { Query }
import /src/news { Alteration }
import /src/watch { Notice }
import ./history { History, is_shown }

pub type Watched {
  query: Query,
  position: Position,      // no change up to here is still to be told
  fresh_up_to: Position,   // no change up to here makes it stale, given what it has told
  batching: Batching?,     // none for a plain watch
  owed: Position? = none,  // once it's ending, what was committed before that began
  is_in_doubt: Bool = false,
}

data Batching {
  interval: Duration,
  answered_at: Duration,
  heard: Position,               // a plain watch would have told every change up to here
  hurried_at: Duration? = none,  // when it last had a reason to tell lines early
}

pub fn Watched.new(
  query: Query,
  interval: Duration?,
  position: Position,
  now: Duration,
) -> Watched {
  batching = interval.map(span => Batching { interval: span, answered_at: now, heard: position })
  Watched { query, position, fresh_up_to: position, batching }
}

pub fn Watched.hear_news(edit self, position: Position) {
  if edit @batching is some(batching) { batching.heard = max(batching.heard, position) }
}

pub fn Watched.unwatch(edit self, owed: Position) { @owed = owed }

pub fn Watched.check_alteration(edit self, told: Alteration, history: History, now: Duration) {
  @check_not_early(history, now)
  @skip_to_next_line(history)
  if told != history.alteration_at(@query, @position + 1) {
    if told != history.alteration_at(@query, told.position) { fail Violation.wrong_line }
    if told.position <= @position { fail Violation.repeated_line }
    fail Violation.missing_line
  }

  @position = told.position

  // The line may put a home on show, whose saved loss then has to be looked at again.
  @fresh_up_to = told.position
}

pub fn Watched.check_notice(edit self, notice: Notice, history: History) {
  match notice {
    :in_doubt => if replace(edit @is_in_doubt, true) { fail Violation.repeated_line }
    :sure_again => if not replace(edit @is_in_doubt, false) { fail Violation.repeated_line }
    :ended(home_count) => {
      @check_nothing_is_saved(history)
      owed = @owed else fail Violation.wrong_line
      count = home_count else return
      @skip_to_next_line(history)
      if @position < owed { fail Violation.missing_line }
      if count != history.results(@query, @position).size { fail Violation.wrong_line }
    }
  }
}

// Checks that by now, it has told all that it had to.
pub fn Watched.check_not_late(edit self, history: History, now: Duration) {
  if @position >= history.end() { return }
  if @is_batch_due(now) { @check_nothing_is_saved(history) }
  if not @is_in_doubt { @check_not_stale(history, now) }
}

// The watch has told each change that's a second old, or else may keep it saved.
fn Watched.check_not_stale(edit self, history: History, now: Duration) {
  @skip_to_next_line(history)
  @fresh_up_to = max(@fresh_up_to, @position)
  while history.commit_times.get(@fresh_up_to) is some(committed_at) and now - committed_at >= 1s {
    untold = history.alteration_at(@query, @fresh_up_to + 1)
    if untold is some(change) and not @may_keep(change, history) { fail Violation.stale_watch }
    @fresh_up_to += 1
  }
}

// Only a batched watch saves lines, and only those that it has heard of.
fn Watched.may_keep(self, change: Alteration, history: History) -> Bool {
  @batching is some(batching)
    and change.position <= batching.heard
    and not @loses_shown_home(change, history)
}

// Between its batches, a watch tells lines only if it has saved the loss of a home that's on show.
fn Watched.check_not_early(edit self, history: History, now: Duration) {
  batching = @batching else return
  if @is_batch_due(now) or batching.hurried_at == now { return }
  if not @has_shown_loss_up_to(batching.heard, history) { fail Violation.early_line }
  @batching = Batching { ..batching, hurried_at: now }
}

fn Watched.check_nothing_is_saved(edit self, history: History) {
  heard = @batching?.heard else return
  @skip_to_next_line(history)
  if @position < min(heard, history.end()) { fail Violation.late_line }
}

// A watch that's ending may save nothing, so its batch is always due.
fn Watched.is_batch_due(self, now: Duration) -> Bool {
  batching = @batching else return false
  (now - batching.answered_at).ms() % batching.interval.ms() == 0 or @owed is not none
}

fn Watched.has_shown_loss_up_to(self, heard: Position, history: History) -> Bool {
  for position in @position + 1..=heard {
    change = history.alteration_at(@query, position) else continue
    if @loses_shown_home(change, history) { return true }
  }

  false
}

// The home is among the watch's first answer and the lines that it has told.
fn Watched.loses_shown_home(self, change: Alteration, history: History) -> Bool {
  change.effect is :loses and is_shown(@query, history.listing_at(change.home, @position))
}

// Moves past the entries that there's nothing to tell of.
fn Watched.skip_to_next_line(edit self, history: History) {
  while @position < history.end() and history.effect_at(@query, @position + 1) is none {
    @position += 1
  }
}
