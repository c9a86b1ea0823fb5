// The lines that a `watch every TIME` has saved up, and when it tells them.
//
// No watch may show a withdrawn home for more than a second, unless it's in doubt, and that
// outranks the interval. Any loss of a home that's on show counts, since a watch that has lost a
// home would never hear of its withdrawal.
import ./listing { Home }
import ./network { Span }
import ./news { Alteration }

pub type Interval = Span where it > 0s

// From `stale_at` on, the line's change may have been committed a second or more ago.
pub data Saved { line: Alteration, stale_at: Duration }

pub type Batch {
  pub readonly saved: List<Saved> = [],
  interval: Interval,
  next_at: Duration,
  gained: Set<Home> = Set(),    // the homes that a saved line gains
  urgent_at: Duration? = none,  // when the loss of a home that's on show is first stale
}

pub fn Batch.new(interval: Interval, answered_at: Duration) -> Batch {
  Batch { interval, next_at: answered_at + interval }
}

pub fn Batch.save(edit self, line: Alteration, stale_at: Duration) {
  if line.effect is :gains { @gained.add(line.home) }
  if line.effect is :loses and not @gained.has(line.home) {
    @urgent_at = min(@urgent_at else stale_at, stale_at)
  }

  @saved.push(Saved { line, stale_at })
}

pub fn Batch.lines(self) -> List<Alteration> { @saved.map(saved => saved.line) }

// Returns the lines to tell now. Call it each millisecond, once the watch has heard its replies.
pub fn Batch.take_due(edit self, is_sure: Bool, now: Duration) -> List<Alteration> {
  if now >= @next_at {
    @next_at += @interval
    return @take_first(@saved.size)
  }

  is_urgent = @urgent_at is some(at) and at <= now
  if not (is_sure and is_urgent) { return [] }

  // These lines may put a home on show, so no stale loss at all is left behind.
  last = @saved.find_last_where(saved => saved.line.effect is :loses and saved.stale_at <= now)
    else panic("an urgent loss is saved")
  @take_first(last + 1)
}

fn Batch.take_first(edit self, count: Size) -> List<Alteration> {
  rest = @saved.split_off(count)
  lines = @lines()
  self = Batch { interval: @interval, next_at: @next_at }
  for saved in rest { @save(saved.line, saved.stale_at) }
  lines
}
