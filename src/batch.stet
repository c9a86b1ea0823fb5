// The lines that a `watch every TIME` has saved up, and when it tells them.
//
// No watch may show a withdrawn home for more than a second, unless it's in doubt, and that
// outranks the interval. Any loss of a home that's on show counts, since a watch that has lost a
// home would never hear of its withdrawal.
import ./listing { Home }
import ./network { Span }
import ./news { Alteration }

pub type Interval = Span where it > 0s

// From `stale_at` on, the line's change may have been committed a second or more ago.
pub data Saved { line: Alteration, stale_at: Duration }

pub type Batch {
  pub readonly saved: List<Saved> = [],
  interval: Interval,
  next_at: Duration,
  gained: Set<Home> = Set(),    // the homes that a saved line gains
  urgent_at: Duration? = none,  // when the loss of a home that's on show is first stale
}
  claim every home: Home { @gained.has(home) == is_gained(@saved, @saved.size, home) }
  claim every at, saved in @saved {
    if loses_shown_home(@saved, at) { @urgent_at is some(time) and time <= saved.stale_at }
  }
  claim if @urgent_at is some(time) {
    any at, saved in @saved { loses_shown_home(@saved, at) and saved.stale_at == time }
  }

pub spec fn lines_of(saved: [Saved]) -> [Alteration] { saved.map(each => each.line) }

// One of the first so many lines gains the home.
pub spec fn is_gained(saved: [Saved], count: Int, home: Home) -> Bool {
  any at, each in saved {
    at < count and each.line.effect is :gains and each.line.home == home
  }
}

// This line loses a home that no earlier one gains, so the buyer has been shown it.
pub spec fn loses_shown_home(saved: [Saved], at: Int) -> Bool {
  saved.get(at) is some(each)
    and each.line.effect is :loses
    and not is_gained(saved, at, each.line.home)
}

pub spec fn Batch.has_stale_loss(self, now: Duration) -> Bool {
  any at, saved in @saved { loses_shown_home(@saved, at) and saved.stale_at <= now }
}

pub fn Batch.new(interval: Interval, answered_at: Duration) -> Batch {
  Batch { interval, next_at: answered_at + interval }
}

pub fn Batch.save_all(edit self, lines: [Alteration], stale_at: Duration) {
  claim @saved == old @saved + lines.map(line => Saved { line, stale_at })

  for line in lines { @save(line, stale_at) }
}

fn Batch.save(edit self, line: Alteration, stale_at: Duration) {
  claim @saved == old @saved + [Saved { line, stale_at }]

  if line.effect is :gains { @gained.add(line.home) }
  if line.effect is :loses and not @gained.has(line.home) {
    @urgent_at = min(@urgent_at else stale_at, stale_at)
  }

  @saved.push(Saved { line, stale_at })
}

pub fn Batch.lines(self) -> List<Alteration> { @saved.map(saved => saved.line) }

// Returns the lines to tell now. Call it each millisecond, once the watch has heard its replies.
pub fn Batch.take_due(edit self, is_sure: Bool, now: Duration) -> List<Alteration> {
  // No line is dropped, repeated or moved.
  claim result.size <= (old @saved).size
    and result == lines_of((old @saved)[..result.size])
    and @saved == (old @saved)[result.size..]

  // A batch has every saved line, and the next is one interval later.
  claim if now >= old @next_at {
    @saved.is_empty() and @next_at == old @next_at + @interval
  } else {
    @next_at == old @next_at
  }

  // Between batches, lines are told only for a stale loss, and a sure watch is left with none.
  claim now >= old @next_at or result.is_empty() or (is_sure and (old self).has_stale_loss(now))
  claim not (is_sure and @has_stale_loss(now))

  if now >= @next_at {
    @next_at += @interval
    return @take_first(@saved.size)
  }

  is_urgent = @urgent_at is some(at) and at <= now
  if not (is_sure and is_urgent) { return [] }

  // These lines may put a home on show, so no stale loss at all is left behind.
  last = @saved.find_last_where(saved => saved.line.effect is :loses and saved.stale_at <= now)
    else panic("an urgent loss is saved")
  @take_first(last + 1)
}

fn Batch.take_first(edit self, count: Size) -> List<Alteration> {
  require count <= @saved.size
  claim result == lines_of((old @saved)[..count]) and @saved == (old @saved)[count..]
  claim @interval == old @interval and @next_at == old @next_at

  was = replace(edit self, Batch { interval: @interval, next_at: @next_at })
  for saved in was.saved[count..] { @save(saved.line, saved.stale_at) }
  was.saved[..count].map(saved => saved.line)
}
