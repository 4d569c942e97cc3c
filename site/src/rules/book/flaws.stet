part of book

// This leaves ids for more records than anyone will add.
pub const highest_next_id = 1_000_000_000

// What keeps a copy from being opened: its `next_id`, or the mark of one record.
pub type Flaw = next_id | station(StationId) | round(RoundId) | door(DoorId) | tin(CustomerId)

spec fn Book.has_flaw(self, flaw: Flaw) -> Bool {
  match flaw {
    :next_id => @next_id > 1_000_000_000
    :station(id) => @stations.get(id) is some(it) and not is_paintable(it.mark)
    :round(id) => @rounds.get(id) is some(it) and not is_paintable(it.mark)
    :door(id) => @doors.get(id) is some(it) and not is_paintable(it.mark)
    :tin(id) => @customers.get(id) is some(it) and not is_paintable(it.tin)
  }
}

// These aren't claims on the type, since a book that's already saved has to open even with one.
pub fn Book.first_flaw(self) -> Flaw? {
  claim if result is some(flaw) {
    @has_flaw(flaw)
  } else {
    every flaw: Flaw { not @has_flaw(flaw) }
  }

  if @next_id > highest_next_id { return :next_id }
  for id, station in @stations {
    if not is_paintable(station.mark) { return :station(id) }
  }

  for id, round in @rounds {
    if not is_paintable(round.mark) { return :round(id) }
  }

  for id, door in @doors {
    if not is_paintable(door.mark) { return :door(id) }
  }

  for id, customer in @customers {
    if not is_paintable(customer.tin) { return :tin(id) }
  }

  none
}
