// Everything that the organizer can do to the book, as a value. That lets a form show what a
// change would cost before it's made.
import ./book {
  Book, CustomerEntry, DoorEntry, Refusal, RoundEntry, has_same_codes, is_legible,
  issues_no_held_number,
}
import ./marks { Alphabet, Mark }
import ./promises {
  adds_nothing_else, disturbs_nobody, is_fair, is_made, keeps_most_marks, leaves_the_rest,
  needs_no_paint,
}
import ./records {
  Carrier, CarrierId, Crew, CustomerId, DoorId, RoundId, Spot, StationId, Train, TrainId,
}
import ./repaint { Repaint }
import ./scheme { Kind }

// A customer's home or office may be entered along with them.
pub type Place = known(DoorId) | new(DoorEntry)

// An `id` of none adds a record, and a `mark` of none leaves the choice to the book.
pub type Change =
  | station(id: StationId?, name: Text, spot: Spot, mark: Mark?)
  | round(id: RoundId?, entry: RoundEntry, mark: Mark?)
  | door(id: DoorId?, entry: DoorEntry, mark: Mark?)
  | customer(id: CustomerId?, name: Text, home: Place, office: Place, mark: Mark?)
  | train(id: TrainId?, train: Train)
  | carrier(id: CarrierId?, carrier: Carrier)
  | remove_station(StationId)
  | remove_round(RoundId)
  | remove_door(DoorId)
  | remove_customer(CustomerId)
  | remove_train(TrainId)
  | remove_carrier(CarrierId)
  | pause(id: CustomerId, is_paused: Bool)
  | away(id: CarrierId, is_away: Bool)
  | divide(id: RoundId, leaving: List<DoorId>, name: Text, crew: Crew)
  | join(id: RoundId, chosen: RoundId)
  | alphabet(kind: Kind, alphabet: Alphabet, remarks: Bool)
  | paint(List<Repaint>)
  | replace(Book)

// This works on a copy, so a change that's refused halfway leaves nothing behind.
//
// Its proof covers every promise for every kind of change, and is close to the prover's limit. To
// keep it within reach, `enter_customer` and `tick_off` prove the promises for their own case, and
// `save_train`, `remove_station` and `remove_round` claim when they succeed. If a new rule follows
// from these promises, prove it in a lemma, as `only_picks_are_saved` does, and not here.
pub fn changed(before: Book, change: Change) -> Book fails Refusal {
  claim if is_fair(before, change) { succeeds }
  claim if succeeds { is_made(before, result, change) }
  claim if succeeds and needs_no_paint(before, change) { has_same_codes(before, result) }
  claim if succeeds { keeps_most_marks(before, result, change) }
  claim if succeeds { leaves_the_rest(before, result, change) }
  claim if succeeds and change is not :replace(_) { adds_nothing_else(before, result, change) }
  claim if succeeds and change is not :replace(_) { disturbs_nobody(before, result, change) }
  claim if succeeds and change is not :replace(_) and is_legible(before) { is_legible(result) }
  claim if succeeds and change is not :replace(_) { issues_no_held_number(before, result) }

  var book = copy before
  match change {
    :station(id, name, spot, mark) => book.save_station(id, name, spot, picked: mark)
    :round(id, entry, mark) => book.save_round(id, entry, picked: mark)
    :door(id, entry, mark) => book.save_door(id, entry, picked: mark)
    :customer(id, name, home, office, mark) =>
      enter_customer(edit book, id, name, home, office, mark)
    :train(id, train) => book.save_train(id, train)
    :carrier(id, carrier) => book.save_carrier(id, carrier)
    :remove_station(id) => book.remove_station(id)
    :remove_round(id) => book.remove_round(id)
    :remove_door(id) => book.remove_door(id)
    :remove_customer(id) => book.remove_customer(id)
    :remove_train(id) => book.remove_train(id)
    :remove_carrier(id) => book.remove_carrier(id)
    :pause(id, is_paused) => book.set_paused(id, is_paused)
    :away(id, is_away) => book.set_away(id, is_away)
    :divide(id, leaving, name, crew) => book.divide_round(id, leaving, name, crew)
    :join(id, chosen) => book.join_round(id, chosen)
    :alphabet(kind, alphabet, remarks) => {
      book.set_alphabet(kind, alphabet)
      if remarks { book.remark(kind) }
    }
    :paint(jobs) => tick_off(edit book, jobs)
    :replace(other) => return other
  }

  // Left to itself, the search for these two reaches its limit. `cases` takes one kind at a time.
  prove leaves_the_rest(before, book, change) by { cases change }
  prove adds_nothing_else(before, book, change) by { cases change }
  book
}

// This and `tick_off` repeat the claims on `changed`, to keep its proof within reach.
fn enter_customer(
  edit book: Book,
  id: CustomerId?,
  name: Text,
  home: Place,
  office: Place,
  mark: Mark?,
) {
  spec change = Change.customer(id, name, home, office, mark)
  claim if is_fair(old book, change) { succeeds }
  claim if succeeds { is_made(old book, book, change) }
  claim if succeeds and needs_no_paint(old book, change) { has_same_codes(old book, book) }
  claim if succeeds { keeps_most_marks(old book, book, change) }
  claim if succeeds { leaves_the_rest(old book, book, change) }
  claim if succeeds { adds_nothing_else(old book, book, change) }
  claim disturbs_nobody(old book, book, change)
  claim if is_legible(old book) { is_legible(book) }
  claim issues_no_held_number(old book, book)

  entry = CustomerEntry { name, home: door_at(edit book, home), office: door_at(edit book, office) }
  prove if is_fair(old book, change) and mark is some(number) {
    not book.is_held_against(id, entry.office, number)
  }

  prove if is_fair(old book, change) and mark is some(number) {
    book.is_free(id, entry.office, number)
  }

  book.save_customer(id, entry, picked: mark)
}

fn tick_off(edit book: Book, jobs: List<Repaint>) {
  spec change = Change.paint(jobs)
  claim if is_fair(old book, change) { succeeds }
  claim if succeeds { is_made(old book, book, change) }
  claim has_same_codes(old book, book)
  claim leaves_the_rest(old book, book, change)
  claim adds_nothing_else(old book, book, change)
  claim disturbs_nobody(old book, book, change)
  claim if is_legible(old book) { is_legible(book) }
  claim issues_no_held_number(old book, book)

  for job in jobs { book.record_paint(job.id, job.now) }
}

fn door_at(edit book: Book, place: Place) -> DoorId {
  claim identical(book.customers, old book.customers)
  claim every door, was in old book.doors {
    book.doors.get(door) == was and book.half(door) == (old book).half(door)
  }

  claim has_same_codes(old book, book)
  claim if is_legible(old book) { is_legible(book) }

  match place {
    :known(id) => id
    :new(entry) => book.save_door(none, entry)
  }
}
