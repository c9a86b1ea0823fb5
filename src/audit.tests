import ./samples { journal_of, riverside }

fn entry(id: RequestId, home: Str, listing: Listing?) -> Entry {
  Entry { term: 1, change: Change { id, home, listing } }
}

fn audit_of(journals: [Journal]) -> Audit {
  var audit = Audit(journals.size)
  audit.observe(journals.map(journal => View { journal, leads: none }))
  audit
}

fn snapshot(position: Position, homes: [Str]) -> Snapshot {
  Snapshot {
    stamp: Stamp { position, term: 1 },
    homes: Map.of(homes, home => (Text(home), riverside(400))),
  }
}

test "the audit refuses stale and uncommitted answers, and accepts the right ones" {
  log = [
    entry(1, "elm", riverside(400)),
    entry(2, "oak", riverside(900)),
    entry(3, "elm", none),
    entry(4, "ash", riverside(400)),
  ]
  audit = audit_of([journal_of(log, 3)])
  query = Query { highest: 500 }
  expect audit.check_answer(query, snapshot(3, []), 3) succeeds
  expect audit.check_answer(query, snapshot(1, ["elm"]), 2) succeeds
  expect audit.check_answer(query, snapshot(2, ["elm"]), 3) fails :stale_read
  expect audit.check_answer(query, snapshot(3, ["ash"]), 3) fails :uncommitted_read
  expect audit.check_answer(query, snapshot(4, []), 3) fails :uncommitted_read
}

test "the audit refuses a receipt for a change that isn't committed" {
  audit = audit_of([journal_of([entry(1, "elm", none), entry(2, "elm", none)], 1)])
  expect audit.check_receipt(Change { id: 1, home: "elm", listing: none }, 1) succeeds
  expect audit.check_receipt(Change { id: 2, home: "elm", listing: none }, 2) fails :false_receipt
}

test "the audit notices each way that replication could go wrong" {
  elm = entry(1, "elm", none)
  expect audit_of([journal_of([elm], 1), journal_of([entry(2, "oak", none)], 1)]) fails :logs_differ
  expect audit_of([journal_of([elm], 1), Journal()]) fails :not_on_majority
  expect audit_of([journal_of([elm, elm], 2)]) fails :change_repeated
  expect audit_of([journal_of([Entry { term: 2 }, elm], 2)]) fails :term_fell

  var audit = Audit(2)
  journal = Journal()
  expect audit.observe([View { journal, leads: 1 }, View { journal, leads: 1 }]) fails :two_leaders
}

test "the audit refuses a home's changes out of order, and lets different homes' be" {
  first = entry(1, "elm", riverside(400))
  withdrawal = entry(3, "elm", none)
  oak = entry(2, "oak", none)
  expect audit_of([journal_of([withdrawal, oak, first], 3)]) fails :out_of_order
  expect audit_of([journal_of([first, withdrawal, entry(2, "elm", none)], 3)]) fails :out_of_order
  expect audit_of([journal_of([oak, first, withdrawal], 3)]) succeeds
}

test "the audit lets only a committed, higher-numbered change to its home supersede a change" {
  log = [entry(2, "elm", none), entry(4, "elm", none), entry(5, "oak", none), entry(6, "elm", none)]
  audit = audit_of([journal_of(log, 3)])
  expect audit.check_superseded(Change { id: 1, home: "elm", listing: none }, each(2, 4)) succeeds
  expect audit.check_superseded(
    Change { id: 3, home: "elm", listing: none },
    each(2, 3, 5, 6, 7),
  ) fails :falsely_superseded

  // This one took effect.
  expect audit.check_superseded(
    Change { id: 2, home: "elm", listing: none },
    4,
  ) fails :falsely_superseded
}

test "the audit compares every part of an answer, a receipt and an entry" {
  audit =
    audit_of([journal_of([entry(1, "elm", riverside(400)), entry(2, "elm", riverside(450))], 2)])
  expect audit.check_answer(Query {}, snapshot(1, ["elm"]), 1) succeeds
  expect audit.check_answer(Query {}, snapshot(2, ["elm"]), 2) fails :uncommitted_read
  expect audit.check_answer(Query {}, snapshot(1, ["elm"]), 2) fails :stale_read
  expect audit.check_answer(Query {}, snapshot(0, []), 1) fails :stale_read
  expect audit.check_receipt(Change { id: 1, home: "elm", listing: none }, 1) fails :false_receipt
  expect audit_of([
    journal_of([Entry { term: 1 }], 1),
    journal_of([Entry { term: 2 }], 1),
  ]) fails :logs_differ
}
