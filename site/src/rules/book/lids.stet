part of book

// This is none for a door that no round calls at.
pub fn Book.address(self, door: DoorId) -> Address? {
  round = try (try @doors.get(door)).round
  Address { station: (try @rounds.get(round)).station, round, door }
}

// The marks that lead to a door, if a round calls there.
pub fn Book.half(self, id: DoorId) -> Half? {
  door = try @doors.get(id)
  round = try @rounds.get(try door.round)
  station = try @stations.get(round.station)
  Half { station: station.mark, round: round.mark, door: door.mark }
}

// The code that's issued to a customer. They have none until both their doors are on rounds.
pub fn Book.lid(self, id: CustomerId) -> Lid? {
  customer = try @customers.get(id)
  Lid { home: try @half(customer.home), office: try @half(customer.office), tin: customer.tin }
}

// Whether everyone has the code that they had, so that no lid needs paint.
pub spec fn has_same_codes(before: Book, after: Book) -> Bool {
  every anyone: CustomerId { after.lid(anyone) == before.lid(anyone) }
}

// No two customers ever have the same lid, whether or not they're paused.
pub proof fn lids_are_unique(book: Book, a: CustomerId, b: CustomerId) {
  require a != b and book.lid(a) is not none

  claim book.lid(a) != book.lid(b)
}
