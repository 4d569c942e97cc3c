part of book

// The marks that lead to a door, if a round calls there.
pub fn Book.half(self, id: DoorId) -> Half? {
  door = try @doors.get(id)
  round = try @rounds.get(try door.round)
  station = try @stations.get(round.station)
  Half { station: station.mark, round: round.mark, door: door.mark }
}

// The code that's issued to a customer. They have none until both their doors are on rounds.
pub fn Book.lid(self, id: CustomerId) -> Lid? {
  claim (result is not none)
    == (@customers.get(id) is some(it)
      and @doors[it.home].round is not none
      and @doors[it.office].round is not none)

  customer = try @customers.get(id)
  Lid { home: try @half(customer.home), office: try @half(customer.office), tin: customer.tin }
}

// Each place on a lid has the mark of the record that it stands for.
pub proof fn a_lid_spells_both_addresses(book: Book, id: CustomerId, lid: Lid) {
  require book.lid(id) == lid

  claim book.customers.get(id) is some(customer)
    and book.round_at(customer.home) is some(home_round)
    and book.round_at(customer.office) is some(office_round)
    and lid.mark(:home_station) == book.stations[home_round.station].mark
    and lid.mark(:home_round) == home_round.mark
    and lid.mark(:home) == book.doors[customer.home].mark
    and lid.mark(:office_station) == book.stations[office_round.station].mark
    and lid.mark(:office_round) == office_round.mark
    and lid.mark(:office) == book.doors[customer.office].mark
    and lid.mark(:tin) == customer.tin
}

// Whether everyone has the code that they had, so that no lid needs paint.
pub spec fn has_same_codes(before: Book, after: Book) -> Bool {
  every anyone: CustomerId { after.lid(anyone) == before.lid(anyone) }
}

// No two customers ever have the same lid, whether or not they're paused.
pub proof fn lids_are_unique(book: Book, a: CustomerId, b: CustomerId) {
  require a != b and book.lid(a) is not none

  claim book.lid(a) != book.lid(b)
}

// A paused customer's lid has to be kept right too, so this counts them.
pub fn Book.lids_at(self, doors: [DoorId]) -> Int {
  @customers.values().count(customer => doors.has(customer.home) or doors.has(customer.office))
}

// How many customers the round calls on, paused or not.
spec fn lids_of(book: Book, round: RoundId) -> Int {
  book.customers.values().count(customer => book.calls_on(round, customer))
}

pub fn Book.lids_on(self, round: RoundId) -> Int {
  claim result == lids_of(self, round)

  @lids_at(@doors_on(round))
}
