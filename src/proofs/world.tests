import /src/journal { Change }

// Delivers what has been sent from this index on, and the replies to that.
fn World.deliver_from(edit self, first: Size) {
  var index = first
  while index < @sent.size {
    _ = @act(:deliver(index), 0s)
    index += 1
  }
}

// The claims would also hold of a World in which nothing could happen.
test "a World can elect a leader and commit a change" {
  var world = World(3, 1)
  _ = world.act(:campaign(0), 0s)
  world.deliver_from(0)
  submit = Request.submit(Change { id: 1, home: "elm", listing: none })
  expect world.serve(0, submit) is none
  for _ in 0..2 {
    first = world.sent.size
    _ = world.act(:tick(0), 0s)
    world.deliver_from(first)
  }

  expect world.servers.map(server => server.node.journal.applied) == [2, 2, 2]
  expect world.serve(0, submit) == :done(1, Receipt { position: 2, missing_home: "elm" })
}
