// Which node a step names, and when the step is skipped.
import /src/simulation { events_in, leader_in, servers_in }
import ./playing { play }

test "a step whose node isn't there is skipped, and says so" {
  simulation = play(1, "crash leader; crash leader; elect n1")
  expect events_in(simulation).map(event => event.what).last_items(3)
    is [:took(:crash(:node(0))), :skipped(:crash(:leader)), :skipped(:elect(:node(0)))]
}

test "an isolation is skipped whole if one of its nodes isn't there" {
  simulation = play(1, "crash leader; isolate n2 leader")
  expect events_in(simulation).last()?.what is some(:skipped(:isolate(_)))
}

test "`leader` is the one with the latest term, and `follower` the first that's running" {
  var simulation = play(1, "wait 20ms; isolate n1; elect n3; wait 20ms; crash n2")
  expect servers_in(simulation)[0].node.is_leader()
  expect leader_in(simulation) == 2
  simulation.run(:crash(:follower))
  expect events_in(simulation).last()?.what is some(:took(:crash(:node(3))))
}
