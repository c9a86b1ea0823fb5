// The claims would also hold of a World in which nothing could happen.
test "a World can elect a leader and commit a change" {
  var world = World(3)
  change = Change { id: 1, home: "elm", listing: none }
  actions: List<Action> = [
    :campaign(0),
    :deliver(0),
    :deliver(2),
    :propose(0, change),
    :send_entries(0, 1),
    :deliver(3),
    :deliver(4),
    :commit_notice(0, 1),
    :deliver(5),
  ]
  for action in actions { world.act(action) }
  expect world.nodes.map(node => node.journal.applied) == [2, 2, 0]
}
