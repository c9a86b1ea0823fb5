import /src/journal { Change }
import /src/samples { riverside }

// The claims would also hold of a search that never answered.
test "a search in a World waits for a committed change, and then shows it" {
  var world = World(3, 1)
  for action in [Action.campaign(0), :deliver(0), :deliver(2)] { _ = world.act(action, 0s) }
  _ = world.serve(0, :submit(Change { id: 1, home: "elm", listing: riverside(400) }))
  for action in [Action.tick(0), :deliver(3), :deliver(7)] { _ = world.act(action, 0s) }
  expect search_during(edit world, Query {}, [:report(1), :report(2)]) is none

  turns: List<Turn> = [
    :report(1),
    :report(2),
    :act(:tick(0), 0s),
    :act(:deliver(8), 0s),
    :report(1),
  ]
  answer = search_during(edit world, Query {}, turns) else panic("the search has to be answered")
  expect answer.homes.keys() == ["elm"]
}
