import ./journal { Entry }
import ./listing { Listing }
import ./samples { journal_of, riverside }

fn entry(id: RequestId, home: Str, listing: Listing?) -> Entry {
  Entry { term: 1, change: Change { id, home, listing } }
}

fn audit_of(journals: [Journal], committed_at: Duration = 0s) -> Audit {
  var audit = Audit(journals.size)
  audit.observe(journals.map(journal => View { journal, leads: none }), committed_at)
  audit
}

fn snapshot(position: Position, homes: [Str]) -> Snapshot {
  Snapshot {
    stamp: Stamp { position, term: 1 },
    homes: Map.of(homes, home => (Text(home), riverside(400))),
  }
}

test "the audit refuses stale and uncommitted answers, and accepts the right ones" {
  log = [
    entry(1, "elm", riverside(400)),
    entry(2, "oak", riverside(900)),
    entry(3, "elm", none),
    entry(4, "ash", riverside(400)),
  ]
  audit = audit_of([journal_of(log, 3)])
  query = Query { highest: 500 }
  expect audit.check_answer(query, snapshot(3, []), 3) succeeds
  expect audit.check_answer(query, snapshot(1, ["elm"]), 2) succeeds
  expect audit.check_answer(query, snapshot(2, ["elm"]), 3) fails :stale_read
  expect audit.check_answer(query, snapshot(3, ["ash"]), 3) fails :uncommitted_read
  expect audit.check_answer(query, snapshot(4, []), 3) fails :uncommitted_read
}

test "the audit refuses a receipt for a change that isn't committed" {
  audit = audit_of([journal_of([entry(1, "elm", none), entry(2, "elm", none)], 1)])
  receipt = Receipt { position: 1, missing_home: "elm" }
  expect audit.check_receipt(Change { id: 1, home: "elm", listing: none }, receipt) succeeds
  expect audit.check_receipt(
    Change { id: 2, home: "elm", listing: none },
    Receipt { ..receipt, position: 2 },
  ) fails :false_receipt
}

test "the audit wants a receipt to name a home just when a withdrawal didn't find it" {
  log = [
    entry(1, "elm", riverside(400)),
    entry(2, "oak", none),
    entry(3, "elm", none),
    entry(4, "elm", none),
    entry(5, "oak", riverside(400)),
  ]
  right: List<Home?> = [none, "oak", none, "elm", none]
  audit = audit_of([journal_of(log, 5)])
  index = each(0..5)
  change = log[index].change else panic("each entry has one")
  receipt = Receipt { position: index + 1, missing_home: each(none, "elm", "oak") }
  if receipt.missing_home == right[index] {
    expect audit.check_receipt(change, receipt) succeeds
  } else {
    expect audit.check_receipt(change, receipt) fails :wrong_missing_home
  }
}

test "the audit notices each way that replication could go wrong" {
  elm = entry(1, "elm", none)
  expect audit_of([journal_of([elm], 1), journal_of([entry(2, "oak", none)], 1)]) fails :logs_differ
  expect audit_of([journal_of([elm], 1), Journal()]) fails :not_on_majority
  expect audit_of([journal_of([elm, elm], 2)]) fails :change_repeated
  expect audit_of([journal_of([Entry { term: 2 }, elm], 2)]) fails :term_fell

  var audit = Audit(2)
  journal = Journal()
  expect audit.observe(
    [View { journal, leads: 1 }, View { journal, leads: 1 }],
    0s,
  ) fails :two_leaders
}

test "the audit refuses a home's changes out of order, and lets different homes' be" {
  first = entry(1, "elm", riverside(400))
  withdrawal = entry(3, "elm", none)
  oak = entry(2, "oak", none)
  expect audit_of([journal_of([withdrawal, oak, first], 3)]) fails :out_of_order
  expect audit_of([journal_of([first, withdrawal, entry(2, "elm", none)], 3)]) fails :out_of_order
  expect audit_of([journal_of([oak, first, withdrawal], 3)]) succeeds
}

test "the audit lets only a committed, higher-numbered change to its home supersede a change" {
  log = [entry(2, "elm", none), entry(4, "elm", none), entry(5, "oak", none), entry(6, "elm", none)]
  audit = audit_of([journal_of(log, 3)])
  expect audit.check_superseded(Change { id: 1, home: "elm", listing: none }, each(2, 4)) succeeds
  expect audit.check_superseded(
    Change { id: 3, home: "elm", listing: none },
    each(2, 3, 5, 6, 7),
  ) fails :falsely_superseded

  // This one took effect.
  expect audit.check_superseded(
    Change { id: 2, home: "elm", listing: none },
    4,
  ) fails :falsely_superseded
}

test "the audit compares every part of an answer, a receipt and an entry" {
  audit =
    audit_of([journal_of([entry(1, "elm", riverside(400)), entry(2, "elm", riverside(450))], 2)])
  expect audit.check_answer(Query {}, snapshot(1, ["elm"]), 1) succeeds
  expect audit.check_answer(Query {}, snapshot(2, ["elm"]), 2) fails :uncommitted_read
  expect audit.check_answer(Query {}, snapshot(1, ["elm"]), 2) fails :stale_read
  expect audit.check_answer(Query {}, snapshot(0, []), 1) fails :stale_read
  expect audit.check_receipt(
    Change { id: 1, home: "elm", listing: none },
    Receipt { position: 1 },
  ) fails :false_receipt
  expect audit_of([
    journal_of([Entry { term: 1 }], 1),
    journal_of([Entry { term: 2 }], 1),
  ]) fails :logs_differ
}

// Watch 9 is of prices up to 500, and its first answer shows elm, at position 1.
fn watching(committed_at: Duration = 0s, interval: Duration? = none) -> Audit {
  log = [
    entry(1, "elm", riverside(400)),
    entry(2, "oak", riverside(900)),
    entry(3, "oak", riverside(300)),
    entry(4, "elm", riverside(400)),
    entry(5, "elm", riverside(450)),
    entry(6, "elm", none),
    entry(7, "oak", none),
  ]
  var audit = audit_of([journal_of(log, 6)], committed_at)
  audit.open_watch(9, Query { highest: 500 }, interval, 1, 0s)
  audit
}

const gain = Alteration {
  effect: :gains,
  position: 3,
  home: "oak",
  before: riverside(900),
  after: riverside(300),
}

const update = Alteration {
  effect: :updates,
  position: 5,
  home: "elm",
  before: riverside(400),
  after: riverside(450),
}

const loss = Alteration {
  effect: :loses,
  position: 6,
  home: "elm",
  before: riverside(450),
  after: none,
}

fn Audit.hear(edit self, lines: [Alteration], now: Duration = 0s) {
  for line in lines { @check_alteration(9, line, now) }
}

test "the audit accepts a watch's right lines, and nothing after the last" {
  var audit = watching()
  audit.unwatch(9)
  audit.hear([gain])
  audit.check_notice(9, :in_doubt)
  audit.hear([update, loss])
  audit.check_notice(9, :sure_again)
  audit.check_notice(9, :ended(1))
  expect audit.check_notice(9, each(:in_doubt, :ended(1))) fails :wrong_line
  expect audit.hear([loss]) fails :wrong_line
}

test "the audit refuses a line that's wrong in any part, uncommitted or no alteration" {
  var audit = watching()
  wrong = each(
    Alteration { ..gain, effect: :updates },
    Alteration { ..gain, position: each(0, 2) },
    Alteration { ..gain, home: "elm" },
    Alteration { ..gain, before: none },
    Alteration { ..gain, after: riverside(301) },
    Alteration { ..update, position: 4, after: riverside(400) },
    Alteration { ..loss, position: 7, home: "oak", before: riverside(300) },
  )
  expect audit.hear([wrong]) fails :wrong_line
}

test "the audit refuses a missing or a repeated line" {
  var audit = watching()
  (lines, notices, violation): (List<Alteration>, List<Notice>, Violation) = each(
    ([update], [], :missing_line),
    ([gain, update], [:ended(2)], :missing_line),
    ([gain, gain], [], :repeated_line),
    ([], [:in_doubt, :in_doubt], :repeated_line),
    ([], [:sure_again], :repeated_line),
  )
  audit.unwatch(9)
  var found: Violation? = none
  {
    audit.hear(lines)
    for notice in notices { audit.check_notice(9, notice) }
  } catch objection {
    found = objection
  }

  expect found == violation
}

test "the audit refuses an ending that has the wrong count, or that nobody asked for" {
  var audit = watching()
  audit.hear([gain, update, loss])
  var unasked = copy audit
  expect unasked.check_notice(9, :ended(1)) fails :wrong_line
  audit.unwatch(9)
  expect audit.check_notice(9, :ended(each(0, 2))) fails :wrong_line
}

test "the audit wants an ending to have what was committed at an `unwatch` before the answer" {
  log = [entry(1, "elm", riverside(400)), entry(2, "oak", riverside(400))]
  committed = each(1, 2)
  var audit = audit_of([journal_of(log, committed)])
  audit.unwatch(9)
  audit.observe([View { journal: journal_of(log, 2), leads: none }], 1ms)
  audit.open_watch(9, Query {}, none, 1, 1ms)
  if committed == 1 {
    expect audit.check_notice(9, :ended(1)) succeeds
  } else {
    expect audit.check_notice(9, :ended(1)) fails :missing_line
  }
}

test "the audit refuses a watch that's 1s behind, unless it's in doubt" {
  var audit = watching(committed_at: 5s)
  for now in [5s, 5999ms] { audit.check_watches(now) }
  expect audit.check_watches(6s) fails :stale_watch
  audit.check_notice(9, :in_doubt)
  expect audit.check_watches(6s) succeeds
  audit.hear([gain, update])
  audit.check_notice(9, :sure_again)
  expect audit.check_watches(6s) fails :stale_watch
  audit.hear([loss])
  expect audit.check_watches(9s) succeeds
}

// The same watch has a batch at 3s, 6s and so on. The changes were committed at 1ms, and it has
// heard as far as this position.
fn batching(heard: Position) -> Audit {
  var audit = watching(committed_at: 1ms, interval: 3s)
  for position in [heard, 1] { audit.hear_news(9, position) }
  audit.check_watches(1ms)
  audit
}

test "the audit wants a batch to have all that was heard, at its time and no sooner" {
  var audit = batching(5)
  audit.check_notice(9, :in_doubt)
  expect audit.check_watches(2999ms) succeeds
  var early = copy audit
  expect early.hear([gain], each(2999ms, 3001ms)) fails :early_line
  audit.hear([gain], 3s)
  expect audit.check_watches(3s) fails :late_line
  audit.hear([update], 3s)
  expect audit.check_watches(3s) succeeds
}

test "the audit refuses a watch that has something saved once it's ending, even in doubt" {
  var audit = batching(3)
  audit.unwatch(9)
  var ended = copy audit
  expect ended.check_notice(9, :ended(none)) fails :late_line
  expect audit.check_watches(2ms) fails :late_line
  audit.hear([gain], 2ms)
  audit.check_notice(9, :ended(none))
  expect audit.check_watches(3s) succeeds
}

test "the audit refuses a batched watch that's 1s behind in hearing, or in losing a home" {
  var audit = batching(each(5, 6))
  expect audit.check_watches(1000ms) succeeds
  expect audit.check_watches(1001ms) fails :stale_watch

  var hurried = batching(6)
  hurried.hear([gain, update, loss], 1001ms)
  expect hurried.check_watches(1001ms) succeeds
}

test "the audit lets the loss of a home stay saved, but only as long as its gain does" {
  log = [entry(1, "oak", riverside(900)), entry(2, "ash", none), entry(3, "oak", riverside(300))]
  var audit = audit_of([journal_of(log + [entry(4, "oak", none)], 4)], committed_at: 1ms)
  audit.open_watch(9, Query { highest: 500 }, 3s, 1, 0s)
  audit.hear_news(9, 4)
  for now in [1ms, 2s] { audit.check_watches(now) }
  var early = copy audit
  expect early.hear([gain], 2s) fails :early_line
  audit.hear([gain], 3s)
  expect audit.check_watches(3001ms) fails :stale_watch
}
