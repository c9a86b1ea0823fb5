import /src/journal { Receipt }
import /src/samples { riverside }

// Ticks the leader, n1, and then delivers every packet that's new since the agency was `earlier`.
fn Agency.tick_and_deliver(edit self, earlier: Agency) -> List<Outcome> {
  var outcomes = @step(:cluster(:tick(0)), 0s)
  var next_message = earlier.world.sent.size, next_packet = earlier.packets.size
  while next_message < @world.sent.size {
    outcomes.append(@step(:cluster(:deliver(next_message)), 0s))
    next_message += 1
  }

  while next_packet < @packets.size {
    outcomes.append(@step(:deliver(next_packet), 0s))
    next_packet += 1
  }

  outcomes
}

// Returns the requests that ended.
fn Agency.run(edit self, step: Step) -> List<Outcome> {
  var earlier = copy self
  var outcomes = @step(step, 0s)
  for _ in 0..3 {
    outcomes.append(@tick_and_deliver(earlier))
    earlier = self
  }

  outcomes
}

// The claims would also hold of an Agency in which no request ever ended.
test "an Agency's client gets a receipt for its change" {
  var agency = Agency(3, 1, 5s)
  expect agency.run(:cluster(:campaign(0))).is_empty()
  change = Change { id: 1, home: "elm", listing: riverside(400) }
  expect agency.run(:change(change)) is [:changed(_, some(Receipt { position: 2, .. }))]
}

test "an Agency's client hears that a change is superseded" {
  var agency = Agency(3, 1, 5s)
  _ = agency.run(:cluster(:campaign(0)))
  late_copy = agency.packets.size
  _ = agency.step(:change(Change { id: 1, home: "elm", listing: riverside(400) }), 0s)
  expect agency.run(:change(Change { id: 2, home: "elm", listing: none }))
    is [:changed(_, some(Receipt { position: 2, .. }))]
  expect agency.run(:deliver(late_copy)) is [:superseded(_, 2)]
}
