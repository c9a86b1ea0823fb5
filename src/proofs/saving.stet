// Why saving lines up is safe. A watch's saved lines are the last stretch of what it has heard, and
// none was committed more than a second before it's stale.
import /src/batch { Batch, Saved, is_gained, lines_of, loses_shown_home }
import /src/journal { Entry, Position }
import /src/listing { Home, Query }
import /src/news { Alteration, alteration_at, alterations_in }
import /src/report { matters, shown_at }
import /src/watch { Watch }
import ./sureness { Mark, sure_is_up_to_date, watch_fits }
import ./telling { stretches_join }

// Where the told lines end, if a watch has heard as far as a position and has saved these.
pub spec fn told_position(saved: [Alteration], heard: Position) -> Position {
  if saved.first() is some(first) { max(first.position - 1, 0) } else { heard }
}

pub spec fn is_last_stretch(
  saved: [Alteration],
  query: Query,
  log: [Entry],
  heard: Position,
) -> Bool {
  from = told_position(saved, heard)
  from <= heard and saved == alterations_in(query, log, from, heard)
}

// However a stretch is cut in two, the cut is at a position.
pub proof fn stretch_splits(
  query: Query,
  log: [Entry],
  from: Position,
  to: Position,
  told: [Alteration],
  saved: [Alteration],
) {
  require from <= to, told + saved == alterations_in(query, log, from, to)
  claim from <= told_position(saved, to) and is_last_stretch(saved, query, log, to)
  claim told == alterations_in(query, log, from, told_position(saved, to))

  if from < to and saved.size > 0 {
    if alteration_at(query, log, to) is none {
      stretch_splits(query, log, from, to - 1, told, saved)
    } else {
      stretch_splits(query, log, from, to - 1, told, saved[..saved.size - 1])
    }
  }
}

// A line that's stale over a second after the mark is of a change that was committed after the
// mark.
pub spec fn is_young_until(position: Position, stale_at: Duration, mark: Mark) -> Bool {
  stale_at - mark.time <= 1s or (mark.past is some(past) and position > past.history().size)
}

pub proof fn lines_matter(query: Query, log: [Entry], from: Position, to: Position) {
  claim every line in alterations_in(query, log, from, to) {
    from < line.position <= to and matters(query, log, line.position)
  }

  if from < to { lines_matter(query, log, from, to - 1) }
}

pub proof fn new_lines_are_young(
  was: Watch,
  stale_at: Duration,
  to: Position,
  mark: Mark,
  history: [Entry],
) {
  require watch_fits(was, mark), mark.precedes(history), was.is_sure_until(stale_at)
  require if mark.past is some(past) { past.is_sound() and past.records.size == was.confirmed.size }
  claim every line in alterations_in(was.query, history, was.shown.stamp.position, to) {
    is_young_until(line.position, stale_at, mark)
  }

  // Each new line is of a change that matters, and the watch had missed none from before the mark.
  lines_matter(was.query, history, was.shown.stamp.position, to)
  if stale_at - mark.time > 1s { sure_is_up_to_date(was, mark.time, mark, history) }
}

// A home that's on show stays in the results up to the first saved loss of such a home.
pub proof fn shown_home_stays(
  saved: [Saved],
  query: Query,
  log: [Entry],
  from: Position,
  to: Position,
  heard: Position,
  home: Home,
) {
  require from <= to <= heard <= log.size,
    lines_of(saved) == alterations_in(query, log, from, heard)
  require every at, each in saved { each.line.position > to or not loses_shown_home(saved, at) }
  require shown_at(query, log, from, home) is not none
  claim shown_at(query, log, to, home) is not none
  claim not is_gained(saved, alterations_in(query, log, from, to).size, home)

  if from < to {
    shown_home_stays(saved, query, log, from, to - 1, heard, home)
    stretches_join(query, log, from, to, heard)
  }
}
