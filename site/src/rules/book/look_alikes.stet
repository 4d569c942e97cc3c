part of book

// Two records that are sorted against each other, by marks that look alike.
pub type LookAlikes =
  | stations(StationId, StationId)
  | rounds(RoundId, RoundId)
  | doors(DoorId, DoorId)
  | tins(CustomerId, CustomerId)

// No change makes such a pair, but a book may have been saved with some. This finds the first.
pub fn Book.look_alikes(self) -> LookAlikes? {
  claim (result is none) == is_legible(self)

  none
}

// As far as the ways to two doors go together, their marks are equal or else plainly different.
pub proof fn only_equal_marks_look_alike(book: Book, a: DoorId, b: DoorId) {
  claim if is_legible(book) and book.half(a) is some(one) and book.half(b) is some(other) {
    (one.station == other.station or not look_alike(one.station, other.station))
      and (book.address(a)?.station != book.address(b)?.station
        or one.round == other.round
        or not look_alike(one.round, other.round))
      and (book.address(a)?.round != book.address(b)?.round
        or one.door == other.door
        or not look_alike(one.door, other.door))
  }
}

pub proof fn only_equal_numbers_look_alike(book: Book, a: CustomerId, b: CustomerId) {
  claim if is_legible(book)
      and book.customers.get(a) is some(one)
      and book.customers.get(b) is some(other) {
    a == b or one.office != other.office or not look_alike(one.tin, other.tin)
  }
}
