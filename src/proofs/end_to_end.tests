import /src/journal { Change }
import /src/samples { riverside }

// The claims would also hold of a search that never answered.
test "a search in a World waits for a committed change, and then shows it" {
  var world = World(3)
  change = Change { id: 1, home: "elm", listing: riverside(400) }
  actions: List<Action> = [
    :campaign(0),
    :deliver(0),
    :deliver(2),
    :propose(0, change),
    :send_entries(0, 1),
    :deliver(3),
    :deliver(4),
  ]
  for action in actions { world.act(action) }
  expect search_during(edit world, Query {}, [:report(1), :report(2)]) is none

  turns: List<Turn> = [
    :report(1),
    :report(2),
    :act(:commit_notice(0, 1)),
    :act(:deliver(5)),
    :report(1),
  ]
  answer = search_during(edit world, Query {}, turns) else panic("the search has to be answered")
  expect answer.homes.keys() == ["elm"]
}
