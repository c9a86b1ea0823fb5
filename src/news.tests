import ./journal { Entry }
import ./samples { journal_of, listed, riverside, withdrawn }

const midrange = Query { lowest: 300, highest: 500 }

fn effects(entries: [Entry], since: Position) -> List<(Int, Effect)> {
  news = news_in(journal_of(entries, entries.size), midrange, since)
  news.alterations.map(told => (Int(told.position), told.effect))
}

test "a home that's gained has its old listing, though that didn't match" {
  journal = journal_of([listed(1, "elm", 900), Entry { term: 2 }, listed(2, "elm", 400)], 3)
  expect news_in(journal, midrange, 2) == News {
    since: 2,
    stamp: Stamp { position: 3, term: 2 },
    alterations: [
      Alteration {
        effect: :gains,
        position: 3,
        home: "elm",
        before: riverside(900),
        after: riverside(400),
      },
    ],
    awaited: none,
  }
}

test "the news has each change that alters the results, after the watch's position" {
  log = [
    listed(1, "elm", 400),
    listed(1, "elm", 400),
    listed(1, "elm", 500),
    listed(1, "elm", 501),
    listed(1, "elm", 299),
    withdrawn(1, "oak"),
    listed(1, "oak", 300),
    withdrawn(1, "oak"),
  ]
  expect effects(log, 0) == [(1, :gains), (3, :updates), (4, :loses), (7, :gains), (8, :loses)]
  expect effects(log, 4) == [(7, :gains), (8, :loses)]
  expect effects(log, each(8, 9)) == []
}

test "a pending change is never an alteration, and only the last relevant one is awaited" {
  log = [listed(1, "elm", 400), withdrawn(1, "elm"), listed(1, "oak", 900)]
  news = news_in(journal_of(log, each(0, 1)), midrange, 1)
  expect news.alterations == [] and news.awaited == Stamp { position: 2, term: 1 }
  expect news_in(journal_of(log, 2), midrange, 1).awaited is none
}
