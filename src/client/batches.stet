// The lines that the client's watches have saved up. batch.stet decides when one watch's are due.
part of client

pub spec fn Client.saved_by(self, id: RequestId) -> [Saved] {
  if @batches.get(id) is some(batch) { batch.saved } else { [] }
}

// The watch has told these of its saved lines, which are the first, and has kept the rest.
pub spec fn Client.has_passed_on(self, earlier: Client, id: RequestId, told: [Alteration]) -> Bool {
  saved = earlier.saved_by(id)
  told.size <= saved.size
    and told == lines_of(saved[..told.size])
    and @saved_by(id) == saved[told.size..]
}

// No watch that's sure still shows a home whose loss may be a second old.
pub spec fn Client.has_told_stale_losses(self, now: Duration) -> Bool {
  every id, batch in @batches {
    @watches.get(id) is some(watch) and not (watch.is_sure(now) and batch.has_stale_loss(now))
  }
}

// Has each watch tell the saved lines that are due. This comes before the review, so that a watch
// has told its stale losses when it says that it's sure again.
pub fn Client.tell_batches(edit self, now: Duration) -> List<Outcome> {
  claim every outcome in result { outcome is :altered(id, _) and @batches.has(id) }
  claim every id: RequestId { @has_passed_on(old self, id, lines_in(result, id)) }
  claim @has_told_stale_losses(now)

  var outcomes = List<Outcome>()
  for id, edit batch in @batches {
    invariant every done, kept in @batches {
      _rest.has(done) or not (@watches[done].is_sure(now) and kept.has_stale_loss(now))
    }

    lines = batch.take_due(@watches[id].is_sure(now), now)
    if not lines.is_empty() { outcomes.push(:altered(id, lines)) }
  }

  outcomes
}
