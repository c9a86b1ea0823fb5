import ./journal { Entry }
import ./listing { Query }
import ./report { report_on }
import ./samples { journal_of, listed, withdrawn }

fn report_of(entries: [Entry], applied: Size) -> Report {
  report_on(journal_of(entries, applied), Query { highest: 500 })
}

fn Search.homes(self) -> List<Text>? { (try @answer()).snapshot.homes.keys() }

fn elm_withdrawn() -> List<Entry> { [listed(1, "elm", 400), withdrawn(1, "elm")] }

test "a search needs a majority of different nodes" {
  var search = Search(3)
  for _ in 0..2 { search.hear(1, report_of([listed(1, "elm", 400)], 1)) }
  expect search.homes() is none
  search.hear(2, report_of([], 0))
  expect search.homes() == ["elm"]
}

test "a search waits for a withdrawal that only one of its majority has" {
  var search = Search(3)
  search.hear(1, report_of([listed(1, "elm", 400)], 1))
  search.hear(2, report_of(elm_withdrawn(), 1))
  expect search.homes() is none
  expect search.unsettled().map(change => change.home) == ["elm"]

  search.hear(2, report_of(elm_withdrawn(), 2))
  expect search.homes() == []
}

test "a search doesn't wait for a change that one of its majority has applied" {
  var search = Search(3)
  search.hear(1, report_of(elm_withdrawn(), 2))
  search.hear(2, report_of(elm_withdrawn(), 1))
  expect search.homes() == [] and search.unsettled().is_empty()
}

test "a search doesn't wait for an unrelated change" {
  var search = Search(3)
  for node in [1, 2] {
    search.hear(node, report_of([listed(1, "elm", 400), listed(1, "oak", 900)], 1))
  }

  expect search.homes() == ["elm"]
}

test "a fallen leader's change is settled by a later term, even beyond the end of the log" {
  opening = Entry { term: each(2, 5) }
  stale = [listed(1, "elm", 400), listed(1, "oak", 900), withdrawn(1, "elm")]
  var search = Search(3)
  search.hear(0, report_of(stale, 1))
  search.hear(1, report_of([listed(1, "elm", 400), opening], 1))
  expect search.homes() is none

  search.hear(1, report_of([listed(1, "elm", 400), opening], 2))
  expect search.homes() == ["elm"]
}

test "a change that's first reported after the majority adds no wait" {
  var search = Search(3)
  for node in [0, 1] { search.hear(node, report_of(elm_withdrawn(), 1)) }
  expect search.unsettled().size == 1

  search.hear(2, report_of(elm_withdrawn() + [listed(1, "oak", 450)], 2))
  expect search.homes() == []
}
