part of book

// Two records that are sorted against each other, by marks that look alike.
pub type LookAlikes =
  | stations(StationId, StationId)
  | rounds(RoundId, RoundId)
  | doors(DoorId, DoorId)
  | tins(CustomerId, CustomerId)

// No change makes such a pair, but a book may have been saved with some. This finds the first.
pub fn Book.look_alikes(self) -> LookAlikes? {
  claim (result is none) == is_legible(self)

  if first_pair(@stations, (a, b) => look_alike(a.mark, b.mark)) is some((one, other)) {
    return :stations(one, other)
  }

  if first_pair(@rounds, (a, b) => a.station == b.station and look_alike(a.mark, b.mark))
      is some((one, other)) {
    return :rounds(one, other)
  }

  if first_pair(
    @doors,
    (a, b) => a.round is not none and a.round == b.round and look_alike(a.mark, b.mark),
  ) is some((one, other)) {
    return :doors(one, other)
  }

  (one, other) =
    try first_pair(@customers, (a, b) => a.office == b.office and look_alike(a.tin, b.tin))
  :tins(one, other)
}

fn first_pair<K: Key + Copy, V>(records: Map<K, V>, is_pair: pure fn(V, V) -> Bool) -> (K, K)? {
  claim if result is some((one, other)) {
    one != other and records.get(one) is some(a) and records.get(other) is some(b) and is_pair(a, b)
  } else {
    every i, a in records {
      every j, b in records { i == j or not is_pair(a, b) }
    }
  }

  for i, a in records {
    for j, b in records {
      if i != j and is_pair(a, b) { return (i, j) }
    }
  }

  none
}

// As far as the ways to two doors go together, their marks are equal or else plainly different.
pub proof fn only_equal_marks_look_alike(book: Book, a: DoorId, b: DoorId) {
  claim if is_legible(book) and book.half(a) is some(one) and book.half(b) is some(other) {
    (one.station == other.station or not look_alike(one.station, other.station))
      and (book.address(a)?.station != book.address(b)?.station
        or one.round == other.round
        or not look_alike(one.round, other.round))
      and (book.address(a)?.round != book.address(b)?.round
        or one.door == other.door
        or not look_alike(one.door, other.door))
  }
}

pub proof fn only_equal_numbers_look_alike(book: Book, a: CustomerId, b: CustomerId) {
  claim if is_legible(book)
      and book.customers.get(a) is some(one)
      and book.customers.get(b) is some(other) {
    a == b or one.office != other.office or not look_alike(one.tin, other.tin)
  }
}
