// The terms of the claims on `changed_since`. They're written apart from `Seen.holds`, so that one
// slip can't change both.
part of overlap

spec fn is_as_seen(seen: Book, before: Book, id: RoundId) -> Bool {
  opaque

  before.rounds.get(id) == seen.rounds.get(id) and every door: DoorId {
    (before.doors.get(door)?.round == id) == (seen.doors.get(door)?.round == id)
  }
}

// Whether everything that's in the book was either seen, or is still there afterward. That leaves
// out marks, pauses, paint and absences, which no form remembers.
spec fn keeps_unseen_work(seen: Book, before: Book, after: Book) -> Bool {
  (every id, it in before.stations {
    is_same_station(seen.stations.get(id), it) or is_same_station(after.stations.get(id), it)
  })
    and (every id, it in before.rounds {
      is_same_round(seen.rounds.get(id), it) or is_same_round(after.rounds.get(id), it)
    })
    and (every id, it in before.doors {
      is_same_door(seen.doors.get(id), it) or is_same_door(after.doors.get(id), it)
    })
    and (every id, it in before.customers {
      is_same_customer(seen.customers.get(id), it) or is_same_customer(after.customers.get(id), it)
    })
    and (every id, it in before.carriers {
      is_same_carrier(seen.carriers.get(id), it) or is_same_carrier(after.carriers.get(id), it)
    })
    and (every id, it in before.trains { seen.trains.get(id) == it or after.trains.get(id) == it })
    and every kind: Kind {
      seen.scheme.alphabet(kind) == before.scheme.alphabet(kind)
        or after.scheme.alphabet(kind) == before.scheme.alphabet(kind)
    }
}

spec fn is_same_station(found: Station?, station: Station) -> Bool {
  found is some(it) and it == Station { ..station, mark: it.mark }
}

spec fn is_same_round(found: Round?, round: Round) -> Bool {
  found is some(it) and it == Round { ..round, mark: it.mark }
}

spec fn is_same_door(found: Door?, door: Door) -> Bool {
  found is some(it) and it == Door { ..door, mark: it.mark }
}

spec fn is_same_customer(found: Customer?, customer: Customer) -> Bool {
  found is some(it)
    and it == Customer { ..customer, tin: it.tin, is_paused: it.is_paused, painted: it.painted }
}

spec fn is_same_carrier(found: Carrier?, carrier: Carrier) -> Bool {
  found is some(it) and it == Carrier { ..carrier, is_away: it.is_away }
}
