// One replica's log, and the catalog that its committed entries add up to.
import ./listing { Catalog, Home, Listing }

pub type Term = Size

// Position n is the point just after the log's nth entry, so an empty log ends at 0.
pub type Position = Size

pub type RequestId = Size

// A listing of none withdraws the home.
pub data Change { id: RequestId, home: Home, listing: Listing? }

// An entry with no change opens a leader's term.
pub data Entry { term: Term, change: Change? = none }

// Names an entry. Two logs that have the same stamp are the same up to its position.
pub data Stamp { position: Position, term: Term }

// Where a change is committed. If it withdraws a home that wasn't on the market, that's named.
pub data Receipt { position: Position, missing_home: Home? = none }

// A home's listing at a position, which is whatever the last change to it says.
pub spec fn listing_at(log: [Entry], position: Int, home: Home) -> Listing? {
  if position <= 0 or position > log.size { return none }
  if log[position - 1].change is some(change) and change.home == home { return change.listing }
  listing_at(log, position - 1, home)
}

// The receipt names a home just when its change withdraws that one, and it had no listing before.
pub spec fn is_receipt_in(receipt: Receipt, log: [Entry]) -> Bool {
  change = log.get(receipt.position - 1)?.change else return false
  was_listed = listing_at(log, receipt.position - 1, change.home) is not none
  receipt.missing_home == if change.listing is none and not was_listed { change.home } else { none }
}

pub spec fn term_in(log: [Entry], position: Int) -> Term {
  if 1 <= position <= log.size { log[position - 1].term } else { 0 }
}

// Both logs reach the position, and they're the same up to it.
pub spec fn agree_up_to(a: [Entry], b: [Entry], position: Int) -> Bool {
  position <= a.size and position <= b.size and every i in 0..position { a[i] == b[i] }
}

pub spec fn terms_never_fall(log: [Entry]) -> Bool {
  every j in 0..log.size {
    every i in 0..j { log[i].term <= log[j].term }
  }
}

pub spec fn repeats_no_change(log: [Entry]) -> Bool {
  every j in 0..log.size {
    every i in 0..j {
      log[j].change is none or log[i].change?.id != log[j].change?.id
    }
  }
}

// Each home's changes are in the order of their request numbers.
pub spec fn keeps_request_order(log: [Entry]) -> Bool {
  every j in 0..log.size {
    every i in 0..j {
      if log[i].change is some(first) and log[j].change is some(second) {
        first.home != second.home or first.id < second.id
      }
    }
  }
}

// The entry may come next: it repeats no change, and has a higher number than any to its home.
pub spec fn can_follow(log: [Entry], entry: Entry) -> Bool {
  change = entry.change else return true
  every earlier in log {
    if earlier.change is some(other) {
      other.id != change.id and (other.home != change.home or other.id < change.id)
    }
  }
}

// The log lacks the change, and has the one named, which is to the same home and higher-numbered.
pub spec fn is_superseded(log: [Entry], change: Change, by: RequestId) -> Bool {
  by > change.id and (every entry in log { entry.change != change }) and any entry in log {
    entry.change is some(winner) and winner.id == by and winner.home == change.home
  }
}

// For each of the log's first changes, this has its home's listing just before it.
pub spec fn are_replaced_in(replaced: [Listing?], log: [Entry]) -> Bool {
  replaced.size <= log.size and every index, before in replaced {
    if log[index].change is some(change) { before == listing_at(log, index, change.home) }
  }
}

pub proof fn same_listing(a: [Entry], b: [Entry], position: Int, home: Home) {
  require agree_up_to(a, b, position)
  claim listing_at(a, position, home) == listing_at(b, position, home)
}

// The entries after `applied` are pending. A later leader may still replace them.
pub type Journal {
  pub readonly entries: List<Entry> = [],
  pub readonly applied: Position = 0,
  pub readonly catalog: Catalog = Map(),
  pub readonly replaced: List<Listing?> = [],  // by applied entry, its home's listing until then
}
  claim @applied <= @entries.size
  // The catalog shows every applied change, and no pending one.
  claim every home: Home { @catalog.get(home) == listing_at(@entries, @applied, home) }
  claim @replaced.size == @applied and are_replaced_in(@replaced, @entries)
  // An applied entry is never changed or taken back.
  claim every method {
    @applied >= old @applied and agree_up_to(@entries, old @entries, old @applied)
  }

pub fn Journal.new() -> Journal { Journal {} }

pub fn Journal.stamp_at(self, position: Position) -> Stamp {
  require position <= @entries.size

  Stamp { position, term: if position == 0 { 0 } else { @entries[position - 1].term } }
}

pub fn Journal.last_stamp(self) -> Stamp { @stamp_at(@entries.size) }

pub fn Journal.has(self, stamp: Stamp) -> Bool {
  stamp.position <= @entries.size and @stamp_at(stamp.position) == stamp
}

// There has to be a change at this position.
pub fn Journal.id_at(self, position: Position) -> RequestId {
  @entries[position - 1].change?.id else panic("that entry opens a term")
}

// There has to be an applied change at this position. Its receipt is the same whenever it's made.
pub fn Journal.receipt_at(self, position: Position) -> Receipt {
  claim result.position == position and is_receipt_in(result, @entries)

  change = @entries[position - 1].change else panic("that entry opens a term")
  is_missing = change.listing is none and @replaced[position - 1] is none
  Receipt { position, missing_home: if is_missing { change.home } else { none } }
}

pub fn Journal.append(edit self, take entry: Entry) {
  claim @entries == old @entries + [old entry] and @applied == old @applied

  @entries.push(entry)
}

// Stores the leader's entries, which follow the position `after`. Only a conflict removes entries,
// so a late copy of an earlier message can't shorten the log.
pub fn Journal.merge(edit self, after: Position, entries: [Entry]) {
  require after <= @entries.size
  claim @applied == old @applied

  // Given that entries with the same stamp are the same, a log that has them all is left alone.
  claim if every i in 0..min(entries.size, (old @entries).size - after) {
    (old @entries)[after + i].term != entries[i].term or (old @entries)[after + i] == entries[i]
  } {
    @entries
      == if entries.is_prefix_of((old @entries)[after..]) {
        old @entries
      } else {
        (old @entries)[..after] + entries
      }
  }

  var shared = 0
  while shared < entries.size
      and after + shared < @entries.size
      and @entries[after + shared].term == entries[shared].term {
    shared += 1
  }

  if shared == entries.size { return }
  if after + shared < @applied { panic("a leader's log conflicts with an applied entry") }
  @entries.truncate(after + shared)
  @entries.extend(entries[shared..])
}

// The caller has to know that the position is committed.
pub fn Journal.apply_up_to(edit self, position: Position) {
  require position <= @entries.size
  claim @entries == old @entries and @applied == max(old @applied, position)

  while @applied < position {
    invariant every home: Home { @catalog.get(home) == listing_at(@entries, @applied, home) }
    invariant @replaced.size == @applied and are_replaced_in(@replaced, @entries)

    var before: Listing? = none
    if @entries[@applied].change is some(change) {
      if change.listing is some(listing) {
        before = @catalog.put(change.home, listing)
      } else {
        before = @catalog.swap_remove(change.home)
      }
    }

    @replaced.push(before)
    @applied += 1
  }
}
