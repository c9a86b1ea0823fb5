// Short ways to write the values that several modules' tests need.
import ./journal { Change, Entry, Journal, Position, Term }
import ./listing { Listing, Price }
import ./server { Packet }

pub fn riverside(price: Price) -> Listing { Listing { price, neighborhood: "Riverside" } }

pub fn listed(term: Term, home: Str, price: Price) -> Entry {
  Entry { term, change: Change { id: 0, home, listing: riverside(price) } }
}

pub fn withdrawn(term: Term, home: Str) -> Entry {
  Entry { term, change: Change { id: 0, home, listing: none } }
}

pub fn journal_of(entries: [Entry], applied: Position) -> Journal {
  var journal = Journal()
  journal.merge(0, entries)
  journal.apply_up_to(applied)
  journal
}

pub fn recipients(packets: [Packet]) -> List<Int> {
  packets.filter_map(packet => if packet is :request(to, _) { Int(to) } else { none })
}
