// Homes, their listings, and what a search asks for.

pub type Home = Text                // a home's name, such as "12-elm"
pub type Price = Int where it >= 0  // in whole dollars

pub data Listing { price: Price, neighborhood: Text }

// The homes that are on the market.
pub type Catalog = Map<Home, Listing>

// A part that's none doesn't narrow the search.
pub data Query { lowest: Price? = none, highest: Price? = none, neighborhood: Text? = none }

// The listing is none for a home that's off the market.
pub fn Query.matches(self, listing: Listing?) -> Bool {
  // A home matches if it's on the market, in the price range (with both its ends) and in the
  // neighborhood.
  claim result
    == (listing is some(listed)
      and listed.price >= (@lowest else listed.price)
      and listed.price <= (@highest else listed.price)
      and (@neighborhood is none or @neighborhood == listed.neighborhood))

  listed = listing else return false
  if @lowest is some(lowest) and listed.price < lowest { return false }
  if @highest is some(highest) and listed.price > highest { return false }
  if @neighborhood is some(wanted) { listed.neighborhood == wanted } else { true }
}

// Both sides count, since a change can take a home out of the results as well as put one in.
pub fn Query.is_affected_by(self, before: Listing?, after: Listing?) -> Bool {
  @matches(before) or @matches(after)
}

pub fn Query.select(self, catalog: Catalog) -> Catalog {
  // The results have every home that matches, and no other.
  claim every home: Home {
    result.get(home) == if @matches(catalog.get(home)) { catalog.get(home) } else { none }
  }

  catalog.filter((_, listing) => @matches(listing))
}
