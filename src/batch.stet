// The lines that a `watch every TIME` has saved up, and when it tells them.
import ./network { Span }
import ./news { Alteration }

pub type Interval = Span where it > 0s

pub type Batch { pub readonly lines: List<Alteration> = [], interval: Interval, next_at: Duration }

pub fn Batch.new(interval: Interval, answered_at: Duration) -> Batch {
  Batch { interval, next_at: answered_at + interval }
}

pub fn Batch.save(edit self, lines: [Alteration]) { @lines.extend(lines) }

// Returns the lines to tell now. Call it each millisecond, once the watch has heard its replies.
pub fn Batch.take_due(edit self, now: Duration) -> List<Alteration> {
  if now < @next_at { return [] }
  @next_at += @interval
  replace(edit @lines, [])
}
