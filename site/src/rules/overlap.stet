// A form is filled in from the book as it was `seen` when the form opened, and another tab may have
// saved since then.
import ./book { Book, DoorEntry, Refusal, RoundEntry }
import ./change { Change, changed }
import ./picks { Seen, likeness, picks_of }
import ./promises { is_fair }
import ./records { Carrier, Customer, Door, DoorId, Round, RoundId, Station }
import ./scheme { Kind }

// Makes the change to the book as it is now, unless the record that it's about has changed since,
// or one that it has picked.
pub fn changed_since(seen: Seen, before: Book, change: Change) -> Book fails Refusal {
  claim if succeeds { identical(result, changed(before, change)) }
  claim if identical(seen.book, before)
      and (every pick, picked in seen.picks { picked == likeness(before, pick) })
      and is_fair(before, change) {
    succeeds
  }

  // A division starts from the round as it is now, and `is_handed_over` says what it keeps.
  claim if succeeds and change is not :divide(_, _, _, _) | :join(_, _) | :replace(_) {
    keeps_unseen_work(seen.book, before, result)
  }

  // A join is only made to the rounds that were seen, and `is_joined` says what their doors keep.
  claim if succeeds and change is :join(id, chosen) {
    is_as_seen(seen.book, before, id) and is_as_seen(seen.book, before, chosen)
  }

  // No record is saved in place of one that was picked.
  claim if succeeds {
    every pick in picks_of(before, change) { seen.is_as_picked(before, pick) }
  }

  // These come first, since a record that has gone or moved would be refused for another reason.
  if change is :join(id, chosen)
      and (has_changed(seen.book, before, id) or has_changed(seen.book, before, chosen)) {
    fail Refusal.outdated
  }

  if picks_of(before, change).first_where(pick => not seen.is_as_picked(before, pick))
      is some(lost) {
    if likeness(before, lost) is none { fail Refusal.gone }
    fail Refusal.not_as_picked((seen.likeness(lost) else fail Refusal.outdated).name)
  }

  after = changed(before, change)
  if written_over(seen.book, change) != written_over(before, change) { fail Refusal.outdated }
  after
}

fn has_changed(seen: Book, before: Book, id: RoundId) -> Bool {
  claim result or is_as_seen(seen, before, id)
  claim if identical(seen, before) { not result }

  seen.rounds.get(id) != before.rounds.get(id) or seen.doors_on(id) != before.doors_on(id)
}

spec fn is_as_seen(seen: Book, before: Book, id: RoundId) -> Bool {
  opaque

  before.rounds.get(id) == seen.rounds.get(id) and every door: DoorId {
    (before.doors.get(door)?.round == id) == (seen.doors.get(door)?.round == id)
  }
}

// What a change would write over, as the change that would save it as it stands.
fn written_over(book: Book, change: Change) -> Change? {
  match change {
    :station(some(id), _, _, _) | :remove_station(id) => {
      it = try book.stations.get(id)
      :station(id, it.name, it.spot, none)
    }
    :round(some(id), _, _) | :remove_round(id) => {
      it = try book.rounds.get(id)
      :round(
        id,
        RoundEntry { name: it.name, side: it.side, station: it.station, crew: it.crew },
        none,
      )
    }
    :door(some(id), _, _) | :remove_door(id) => {
      it = try book.doors.get(id)
      :door(id, DoorEntry { name: it.name, side: it.side, round: it.round }, none)
    }
    :customer(some(id), _, _, _, _) | :remove_customer(id) => {
      it = try book.customers.get(id)
      :customer(id, it.name, :known(it.home), :known(it.office), none)
    }
    :carrier(some(id), _) | :remove_carrier(id) => {
      it = try book.carriers.get(id)
      :carrier(id, Carrier { name: it.name, limit: it.limit })
    }
    :train(some(id), _) | :remove_train(id) => :train(id, try book.trains.get(id))
    :alphabet(kind, _, _) => :alphabet(kind, book.scheme.alphabet(kind), false)
    else => none
  }
}

// Whether everything that's in the book was either seen, or is still there afterward. That leaves
// out marks, pauses, paint and absences, which no form remembers.
spec fn keeps_unseen_work(seen: Book, before: Book, after: Book) -> Bool {
  (every id, it in before.stations {
    is_same_station(seen.stations.get(id), it) or is_same_station(after.stations.get(id), it)
  })
    and (every id, it in before.rounds {
      is_same_round(seen.rounds.get(id), it) or is_same_round(after.rounds.get(id), it)
    })
    and (every id, it in before.doors {
      is_same_door(seen.doors.get(id), it) or is_same_door(after.doors.get(id), it)
    })
    and (every id, it in before.customers {
      is_same_customer(seen.customers.get(id), it) or is_same_customer(after.customers.get(id), it)
    })
    and (every id, it in before.carriers {
      is_same_carrier(seen.carriers.get(id), it) or is_same_carrier(after.carriers.get(id), it)
    })
    and (every id, it in before.trains { seen.trains.get(id) == it or after.trains.get(id) == it })
    and every kind: Kind {
      seen.scheme.alphabet(kind) == before.scheme.alphabet(kind)
        or after.scheme.alphabet(kind) == before.scheme.alphabet(kind)
    }
}

spec fn is_same_station(found: Station?, station: Station) -> Bool {
  found is some(it) and it == Station { ..station, mark: it.mark }
}

spec fn is_same_round(found: Round?, round: Round) -> Bool {
  found is some(it) and it == Round { ..round, mark: it.mark }
}

spec fn is_same_door(found: Door?, door: Door) -> Bool {
  found is some(it) and it == Door { ..door, mark: it.mark }
}

spec fn is_same_customer(found: Customer?, customer: Customer) -> Bool {
  found is some(it)
    and it == Customer { ..customer, tin: it.tin, is_paused: it.is_paused, painted: it.painted }
}

spec fn is_same_carrier(found: Carrier?, carrier: Carrier) -> Bool {
  found is some(it) and it == Carrier { ..carrier, is_away: it.is_away }
}
