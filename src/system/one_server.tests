// What a single server would do with the changes that the client has receipts for. It's a model for
// tests to judge by, so it shares no rule with the program or its audit.
import /src/journal { Receipt }
import /src/listing { Listing, Query }
import /src/scenario { Errand }
import /src/simulation { Event }

// What a single server would show, if it made the changes with receipts up to this position.
pub fn model(receipts: Map<Int, Errand>, position: Int, query: Query) -> Map<Text, Listing> {
  var market = Map<Text, Listing>()
  for at in 1..=position {
    match receipts.get(at) {
      some(:list(home, listing)) => market[home] = listing
      some(:withdraw(home)) => _ = market.swap_remove(home)
      else => {}
    }
  }

  market.filter(
    (_, listing) => listing.price >= (query.lowest else 0)
      and listing.price <= (query.highest else listing.price)
      and listing.neighborhood == (query.neighborhood else listing.neighborhood)
  )
}

// When each position's receipt came, which is no earlier than its commit, and what was done there.
pub data Receipts { times: Map<Int, Duration> = Map(), errands: Map<Int, Errand> = Map() }

pub fn receipts_in(events: [Event]) -> Receipts {
  var errands = Map<Int, Errand>(), receipts = Receipts {}
  for event in events {
    if event.what is :started(id, errand) { errands[id] = errand }
    :changed(id, _, some(Receipt { position, .. })) = event.what else continue
    receipts.times[position] = event.at
    receipts.errands[position] = errands[id]
  }

  receipts
}

// The positions after this one at which a single server's results would change.
pub fn Receipts.turns_after(self, position: Int, query: Query) -> List<Int> {
  @errands.keys().sorted().filter(at => {
    at > position and model(@errands, at - 1, query) != model(@errands, at, query)
  })
}
