import ./samples { journal_of, listed, riverside, withdrawn }

test "the catalog changes only when an entry is applied" {
  var journal = journal_of([listed(1, "elm", 400), withdrawn(1, "elm")], 1)
  expect journal.catalog == Map.of_pairs([("elm", riverside(400))])
  journal.apply_up_to(2)
  expect journal.catalog.is_empty()

  journal.apply_up_to(1)  // Old news takes nothing back.
  expect journal.applied == 2
}

test "a new leader's entry replaces a conflicting one, and all that follow it" {
  var journal = journal_of([listed(1, "elm", 400), withdrawn(1, "elm"), listed(1, "oak", 1)], 1)
  journal.merge(1, [Entry { term: 2 }])
  expect journal.entries == [listed(1, "elm", 400), Entry { term: 2 }]
  expect journal.has(Stamp { position: 2, term: 2 })
  expect not journal.has(Stamp { position: 2, term: 1 })
  expect not journal.has(Stamp { position: 3, term: 1 })
}

test "a late copy of an earlier message doesn't shorten the log" {
  var journal = journal_of([listed(1, "elm", 400), withdrawn(1, "elm")], 0)
  journal.merge(0, [listed(1, "elm", 400)])
  expect journal.last_stamp() == Stamp { position: 2, term: 1 }
}
