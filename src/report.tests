import ./samples { journal_of, listed, riverside, withdrawn }

const midrange = Query { lowest: 300, highest: 500 }

fn pending_positions(entries: [Entry], applied: Size) -> List<Int> {
  report_on(journal_of(entries, applied), midrange).pending.map(change => change.stamp.position)
}

test "a pending withdrawal is reported, and isn't yet in the snapshot" {
  journal = journal_of([listed(1, "elm", 400), withdrawn(1, "elm"), listed(1, "oak", 900)], 1)
  expect report_on(journal, midrange) == Report {
    snapshot: Snapshot {
      stamp: Stamp { position: 1, term: 1 },
      homes: Map.of_pairs([("elm", riverside(400))]),
    },
    pending: [
      Pending {
        stamp: Stamp { position: 2, term: 1 },
        home: "elm",
        before: riverside(400),
        after: none,
      },
    ],
    unrelated_count: 1,
  }
}

test "a price change matters if it enters or leaves the range, and not if it jumps over it" {
  expect pending_positions([listed(1, "elm", 600), listed(1, "elm", 400)], 1) == [2]
  expect pending_positions([listed(1, "elm", 400), listed(1, "elm", 600)], 1) == [2]
  expect pending_positions([listed(1, "elm", 600), listed(1, "elm", 200)], 1) == []
}

test "a change's old listing comes from the pending changes before it" {
  expect pending_positions([listed(1, "elm", 400), withdrawn(1, "elm")], 0) == [1, 2]
  expect pending_positions([listed(1, "elm", 400), withdrawn(1, "elm"), listed(1, "elm", 900)], 1)
    == [2]
}

test "a new term's opening entry matters to no search" {
  expect pending_positions([listed(1, "elm", 400), Entry { term: 2 }], 1) == []
}
