// The order in which changes happen, and what their receipts say.
import /src/journal { Change, Receipt, RequestId }
import /src/samples { riverside }
import /src/scenario { Step }
import /src/simulation { Simulation, events_in, forge, servers_in }
import ./playing {
  elections_in, found_in, is_done_within, play, receipt_in, story_of, supersessions_in,
}

test "a withdrawal whose `&` has no space before it takes the home off the market" {
  simulation = play(1, "list elm 400 Riverside; withdraw elm&; wait; search")
  expect found_in(simulation).map(found => found.homes) == [[]]
}

// The homes that each search showed, with their prices.
fn prices_in(simulation: Simulation) -> List<List<(Text, Int)>> {
  events_in(simulation).filter_map(event => {
    :searched(_, some(answer), _) = event.what else return none
    answer.snapshot.homes.map((home, listing) => (home, Int(listing.price))).sorted()
  })
}

fn is_unconfirmed(simulation: Simulation, id: RequestId) -> Bool {
  events_in(simulation).any(event => event.what is :changed(ended, _, none) and ended == id)
}

test "a listing can't undo the withdrawal that was asked for after it" {
  simulation = play(each(1..=100), "list elm 5 Riverside &; withdraw elm; wait; search")
  expect prices_in(simulation) == [[]]
  if supersessions_in(simulation) == [(1, 2)] {
    expect receipt_in(simulation, 1) is none and receipt_in(simulation, 2) is some((_, 2))
  } else {
    expect receipt_in(simulation, 1) is some((_, 2)) and receipt_in(simulation, 2) is some((_, 3))
  }
}

test "a listing that the client gave up on can't undo a later withdrawal" {
  simulation = play(
    each(1..=100),
    "nodes 3; slow n1 100ms; list elm 5 Riverside; heal; withdraw elm; wait 500ms; search",
    patience: 40ms,
  )
  expect is_unconfirmed(simulation, 1) and receipt_in(simulation, 2) is not none
  expect prices_in(simulation) == [[]]
}

const slow_listing = "nodes 3; slow n1 30ms; list elm 500 Riverside &; heal"

test "an old price can't replace a new one, which isn't held back for it" {
  simulation = play(each(1..=100), "{slow_listing}; list elm 400 Riverside; wait; search")
  expect is_done_within(simulation, 2, 25ms) and prices_in(simulation) == [[("elm", 400)]]
  expect supersessions_in(simulation) == [(1, 2)]
}

test "changes to different homes may commit in either order" {
  simulation = play(each(1..=100), "{slow_listing}; list oak 400 Riverside; wait; search")
  expect receipt_in(simulation, 1) is some((_, 3)) and receipt_in(simulation, 2) is some((_, 2))
  expect prices_in(simulation) == [[("elm", 500), ("oak", 400)]]
}

test "a home stays withdrawn when its leader restarts, until it's listed again" {
  simulation = play(
    each(1..=100),
    "nodes 3; slow n1 2s; list elm 5 Riverside; heal; withdraw elm; crash n1; restart; elect n1; "
      + "wait 3s; search; list elm 7 Riverside; search",
    patience: 40ms,
  )
  expect elections_in(simulation) == [(0, 1), (0, 2)]
  expect prices_in(simulation) == [[], [("elm", 7)]]
}

test "a change that took effect is done, though a later one's receipt came first" {
  simulation = play(
    each(1..=100),
    "nodes 3; delay commits 30ms; list elm 5 Riverside &; wait 20ms; lose 100%; wait 35ms; heal; "
      + "withdraw elm; wait",
  )
  expect events_in(simulation).map(event => event.what).last_items(2) is [
    :changed(2, _, some(Receipt { position: 3, .. })),
    :changed(1, _, some(Receipt { position: 2, .. })),
  ]
  expect supersessions_in(simulation) == []
}

test "a change isn't superseded by one that's discarded" (seed: Int) {
  // Only n1 has the withdrawal, and it's cut off. The next leader takes the listing.
  var simulation = play(seed, "nodes 3; wait 20ms; isolate n1; slow n1 30ms")
  simulation.run(:request(:list("elm", riverside(5)), true))
  forge(edit simulation, :request(0, :submit(Change { id: 2, home: "elm", listing: none })))
  simulation.run(:wait_for_requests)
  expect receipt_in(simulation, 1) is some((_, 3)) and servers_in(simulation)[0].node.is_leader()
}

test "a change is superseded even while its home's newest change is always pending" (seed: Int) {
  var simulation = play(seed, "nodes 3; slow n1 30ms")
  simulation.run(:request(:withdraw("elm"), true))
  for step in [Step.heal, :inject(:delay_commits(20ms))] { simulation.run(step) }
  for price in 0..10 {
    simulation.run(:request(:list("elm", riverside(price)), true))
    simulation.run(:wait(10ms))
  }

  expect supersessions_in(simulation) == [(1, 2)]
}

test "a withdrawal says so if its home wasn't on the market" {
  story = story_of(
    each(1..=100),
    "list elm 5 R; withdraw Elm; search; withdraw elm; withdraw elm; search",
  )
  expect [1, 2, 4, 5].map(id => story.receipt_of(id)) == [
    "at position 2",
    "at position 3, but Elm wasn't on the market",
    "at position 4",
    "at position 5, but elm wasn't on the market",
  ]
  expect story.text.cut_text("#4 withdraw").0
    .contains("shows 1 home:\n               elm: $5 in R\n")
  expect story.text.ends_with("shows no homes.\n")
}

test "a withdrawal that took its home off doesn't say otherwise, however often it's sent" {
  withdrawal = each(
    "duplicate 100%; delay commits 300ms; withdraw elm",
    "withdraw elm &; wait 7ms; crash n1; wait",
  )
  receipt = story_of(each(1..=100), "list elm 5 R; {withdrawal}").receipt_of(2)
  expect receipt.trim_prefix("at position ").to_int() is not none
}

test "a withdrawal that overtakes its home's listing finds no home" {
  story = story_of(each(1..=100), "jitter 40ms; list elm 5 R &; withdraw elm; wait")
  expect story.receipt_of(2).ends_with(", but elm wasn't on the market")
    == story.text.contains("#1 is superseded")
}
