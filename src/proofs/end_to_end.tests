import /src/journal { Change }
import /src/samples { riverside }

fn turns_of(steps: [Step]) -> List<Turn> { steps.map(step => Turn { step, now: 20ms }) }

// n1 has committed a new listing. n2 has it as pending, and n3 has never heard of it.
fn with_unannounced_listing() -> Agency {
  var agency = Agency(3, 1, 5s)
  steps: List<Step> = [
    :cluster(:campaign(0)),
    :cluster(:deliver(0)),
    :cluster(:deliver(2)),
    :change(Change { id: 1, home: "elm", listing: riverside(400) }),
    :deliver(0),
    :cluster(:tick(0)),
    :cluster(:deliver(3)),
    :cluster(:deliver(7)),
  ]
  for step in steps { _ = agency.step(step, 0s) }
  agency
}

// The claims would also hold of a search that never answered.
test "a search in an Agency waits for a committed change, and then shows it" {
  // Packets 1 and 2 ask n2 and n3, and 3 and 4 are their reports.
  hear_majority: List<Step> = [:deliver(1), :deliver(2), :deliver(3), :deliver(4)]
  var agency = with_unannounced_listing()
  expect search_during(edit agency, Query {}, 0s, turns_of(hear_majority)) is none
  expect agency.client.searches[2].quorum is not none

  // n2 hears of the commit, and is asked again.
  settle: List<Step> = [:cluster(:tick(0)), :cluster(:deliver(8)), :deliver(1), :deliver(6)]
  agency = with_unannounced_listing()
  answer = search_during(edit agency, Query {}, 0s, turns_of(hear_majority + settle))
  expect answer?.homes.keys() == ["elm"]
}
