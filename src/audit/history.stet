// The committed log as the audit has seen it, and what a search or a watch should make of it. This
// looks like report.stet and news.stet on purpose, and has to share no rule with them.
import /src/audit { Violation }
import /src/journal { Entry, Position, RequestId }
import /src/listing { Catalog, Home, Listing, Query }
import /src/news { Alteration, Effect }

data Version { id: RequestId, position: Position, listing: Listing? }

pub type History {
  pub readonly entries: List<Entry> = [],            // every entry that any node has applied
  pub readonly commit_times: List<Duration> = [],    // by entry
  pub readonly homes: Map<RequestId, Home> = Map(),  // the home of each change
  versions: Map<Home, List<Version>> = Map(),
}

pub fn History.new() -> History { History {} }

pub fn History.end(self) -> Position { @entries.size }

pub fn History.record(edit self, entry: Entry, now: Duration) {
  if @entries.last() is some(previous) and previous.term > entry.term { fail Violation.term_fell }
  @entries.push(entry)
  @commit_times.push(now)
  change = entry.change else return
  if @homes.has(change.id) { fail Violation.change_repeated }
  @homes[change.id] = change.home
  edit versions = @versions.get_or_insert(change.home, [])
  if versions.last() is some(latest) and latest.id > change.id { fail Violation.out_of_order }
  versions.push(Version { id: change.id, position: @entries.size, listing: change.listing })
}

// The home has to have a committed change.
pub fn History.listing_at(self, home: Str, position: Int) -> read Listing? {
  versions = @versions[home]
  versions[..versions.partition_point(version => version.position <= position)].last()?.listing
}

pub fn History.results(self, query: Query, position: Position) -> Catalog {
  var homes = Map<Home, Listing>()
  for home, versions in @versions {
    version = versions.last_where(each => each.position <= position) else continue
    if is_shown(query, version.listing) and version.listing is some(listing) {
      homes[home] = listing
    }
  }

  homes
}

// Returns none if the entry that ends at the position leaves the results as they were.
pub fn History.effect_at(self, query: Query, position: Position) -> Effect? {
  change = try @entries.get(position - 1)?.change
  before = @listing_at(change.home, position - 1)
  (was_shown, is_now_shown) = (is_shown(query, before), is_shown(query, change.listing))
  if before == change.listing or not (was_shown or is_now_shown) { return none }
  if not was_shown { :gains } else if is_now_shown { :updates } else { :loses }
}

pub fn History.alteration_at(self, query: Query, position: Position) -> Alteration? {
  effect = try @effect_at(query, position)
  change = @entries[position - 1].change else panic("only a change has an effect")
  before = @listing_at(change.home, position - 1)
  Alteration { effect, position, home: change.home, before, after: change.listing }
}

pub fn is_shown(query: Query, listing: Listing?) -> Bool {
  listed = listing else return false
  is_in_range = (query.lowest else 0) <= listed.price <= (query.highest else Int.max_value())
  is_in_range and (query.neighborhood is none or query.neighborhood == listed.neighborhood)
}
