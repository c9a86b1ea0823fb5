import /src/batch { Interval }
import /src/journal { Change }
import /src/samples { riverside }

fn turns_of(steps: [Step]) -> List<Turn> { steps.map(step => Turn { step, now: 20ms }) }

// n1 has committed a new listing. n2 has it as pending, and n3 has never heard of it.
fn with_unannounced_listing() -> Agency {
  var agency = Agency(3, 1, 5s, marked_time: 20ms)
  steps: List<Step> = [
    :cluster(:campaign(0)),
    :cluster(:deliver(0)),
    :cluster(:deliver(2)),
    :change(Change { id: 1, home: "elm", listing: riverside(400) }),
    :deliver(0),
    :cluster(:tick(0)),
    :cluster(:deliver(3)),
    :cluster(:deliver(7)),
  ]
  for step in steps { _ = agency.step(step, 0s) }
  agency
}

// The claims would also hold of a search that never answered.
test "a search in an Agency waits for a committed change, and then shows it" {
  // Packets 1 and 2 ask n2 and n3, and 3 and 4 are their reports.
  hear_majority: List<Step> = [:deliver(1), :deliver(2), :deliver(3), :deliver(4)]
  var agency = with_unannounced_listing()
  expect search_during(edit agency, Query {}, 0s, turns_of(hear_majority)) is none
  expect agency.client.searches[2].quorum is not none

  // n2 hears of the commit, and is asked again.
  settle: List<Step> = [:cluster(:tick(0)), :cluster(:deliver(8)), :deliver(1), :deliver(6)]
  agency = with_unannounced_listing()
  answer = search_during(edit agency, Query {}, 0s, turns_of(hear_majority + settle))
  expect answer?.homes.keys() == ["elm"]
}

// Watch 2 has had its first answer, which shows elm, and n1 has committed elm's withdrawal.
fn with_withdrawal_untold(interval: Interval? = none) -> Agency {
  var agency = with_unannounced_listing()
  answer: List<Step> = [
    :cluster(:tick(0)),
    :cluster(:deliver(8)),
    :deliver(1),
    :deliver(2),
    :deliver(4),
    :deliver(5),
  ]
  expect search_during(edit agency, Query {}, 0s, turns_of(answer), Opening { interval })
    is not none

  _ = agency.step(:change(Change { id: 3, home: "elm", listing: none }), 20ms)
  _ = agency.step(:deliver(agency.packets.size - 1), 20ms)
  var next = agency.world.sent.size
  for _ in 0..2 {
    _ = agency.step(:cluster(:tick(0)), 20ms)
    while next < agency.world.sent.size {
      _ = agency.step(:cluster(:deliver(next)), 20ms)
      next += 1
    }
  }

  agency
}

// The watch asks n2 and n3, and hears their replies.
fn a_round(agency: Agency, now: Duration) -> List<Turn> {
  deliveries = List.filled_by(4, at => Step.deliver(agency.packets.size + at))
  ([Step.ask_for_news] + deliveries).map(step => Turn { step, now })
}

// The claims would also hold of a watch that never told anything.
test "a watch in an Agency tells a withdrawal" {
  var agency = with_withdrawal_untold()
  turns = a_round(agency, 120ms)
  told = watch_during(edit agency, 2, turns)
  expect told.heard == 3 and told.lines is [Alteration { effect: :loses, position: 3, .. }]
}

// They'd also hold of one that was always in doubt, and never ended.
test "a watch in an Agency is in doubt unless it has asked again, and can end with a count" {
  var silent = with_withdrawal_untold()
  expect review_after(edit silent, [], 1020ms).outcomes is [:reviewed(2, :in_doubt)]

  var agency = with_withdrawal_untold()
  turns = turns_of([:unwatch(2)]) + a_round(agency, 120ms)
  expect review_after(edit agency, turns, 1020ms).outcomes is [:reviewed(2, :ended(some(0)))]
}

// And they'd hold of one that never saved a line.
test "a batched watch in an Agency saves a withdrawal, until it's stale or unwatched" {
  var agency = with_withdrawal_untold(60s)
  var turns = a_round(agency, 120ms)
  var waiting = copy agency, reviewed = copy agency
  told = watch_during(edit waiting, 2, turns + [Turn { step: :tell_batches, now: 999ms }])
  expect told.lines == [] and told.saved is [Alteration { effect: :loses, position: 3, .. }]

  client = review_after(edit reviewed, turns, 1020ms).client
  expect not client.watches[2].is_in_doubt and client.batches[2].saved.is_empty()

  turns.push(Turn { step: each(:tell_batches, :unwatch(2)), now: 1s })
  expect watch_during(edit agency, 2, turns) == Told { lines: told.saved, saved: [], heard: 3 }
}
