part of book

// The alphabet is used for marks that are issued from now on.
pub fn Book.set_alphabet(edit self, kind: Kind, alphabet: Alphabet) {
  claim has_same_codes(old self, self)

  @scheme.chosen[kind] = alphabet
}

// Whether every record is as it was, apart from the marks of one kind.
pub spec fn is_remarked(before: Book, after: Book, kind: Kind) -> Bool {
  identical(after.carriers, before.carriers)
    and identical(after.trains, before.trains)
    and (every id, _ in after.stations { before.stations.has(id) })
    and (every id, _ in after.rounds { before.rounds.has(id) })
    and (every id, _ in after.doors { before.doors.has(id) })
    and (every id, _ in after.customers { before.customers.has(id) })
    and (every id, was in before.stations {
      after.stations.get(id) is some(now)
        and now == Station { ..was, mark: now.mark }
        and (now.mark == was.mark or kind is :station)
    })
    and (every id, was in before.rounds {
      after.rounds.get(id) is some(now)
        and now == Round { ..was, mark: now.mark }
        and (now.mark == was.mark
          or (kind, was.side) is (:home_round, :home) | (:office_round, :office))
    })
    and (every id, was in before.doors {
      after.doors.get(id) is some(now)
        and now == Door { ..was, mark: now.mark }
        and (now.mark == was.mark or (kind, was.side) is (:home, :home) | (:office, :office))
    })
    and every id, was in before.customers {
      after.customers.get(id) is some(now)
        and now == Customer { ..was, tin: now.tin }
        and (now.tin == was.tin or kind is :tin)
    }
}

// Draws every mark of one kind afresh from its alphabet, including any that were picked by hand.
pub fn Book.remark(edit self, kind: Kind) {
  claim succeeds and is_remarked(old self, self, kind)
  claim issues_no_held_number(old self, self)

  alphabet = @scheme.alphabet(kind)
  match kind {
    :station => @remark_stations(alphabet)
    :home_round => @remark_rounds(:home, alphabet)
    :office_round => @remark_rounds(:office, alphabet)
    :home => @remark_doors(:home, alphabet)
    :office => @remark_doors(:office, alphabet)
    :tin => @remark_tins(alphabet)
  }
}

fn Book.remark_stations(edit self, alphabet: Alphabet) {
  claim succeeds and is_remarked(old self, self, :station)

  for id, station in copy @stations {
    invariant is_remarked(old self, self, :station)

    mark = alphabet.first_free(station.name, @station_marks(id))
    @save_station(id, station.name, station.spot, picked: mark)
  }
}

fn Book.remark_rounds(edit self, side: Side, alphabet: Alphabet) {
  claim succeeds and is_remarked(old self, self, Kind.of_round(side))

  for id, round in @rounds.filter((_, round) => round.side == side) {
    invariant is_remarked(old self, self, Kind.of_round(side))

    prove (old @rounds).get(id) == round and round.side == side
    prove @rounds.get(id)?.side == side and @stations.has(round.station)
    mark = alphabet.first_free(round.name, @round_marks(round.station, id))
    entry = RoundEntry { name: round.name, side, station: round.station, crew: round.crew }
    @save_round(id, entry, picked: mark)
  }
}

fn Book.remark_doors(edit self, side: Side, alphabet: Alphabet) {
  claim succeeds and is_remarked(old self, self, Kind.of_door(side))

  for id, door in @doors.filter((_, door) => door.side == side) {
    invariant is_remarked(old self, self, Kind.of_door(side))

    prove (old @doors).get(id) == door and door.side == side
    prove @doors.get(id) is some(now) and now.side == side and now.round == door.round
    prove if door.round is some(round) { @rounds.get(round)?.side == side }
    mark = alphabet.first_free(door.name, @door_marks(door.round, id))
    @save_door(id, DoorEntry { name: door.name, side, round: door.round }, picked: mark)
  }
}

fn Book.remark_tins(edit self, alphabet: Alphabet) {
  claim succeeds and is_remarked(old self, self, :tin)
  claim issues_no_held_number(old self, self)

  // `save_customer` would read every lid again for each customer, which takes seconds.
  before = copy self
  endings = before.painted_endings()
  for id, customer in before.customers {
    invariant is_remarked(before, self, :tin)
    invariant identical(self, Book { ..before, customers: @customers })
    invariant if is_legible(before) { is_legible(self) }
    invariant every other, now in @customers {
      now.tin == before.customers[other].tin
        or not before.is_held_against(other, now.office, now.tin)
    }

    held = before.lids_for(endings, customer.office, id).map(it => it.tin)
    mark = alphabet.first_free(customer.name, @tin_marks(customer.office, id) + held)
    prove not before.is_held_against(id, customer.office, mark)
    prove every other, rival in @customers {
      id == other or rival.office != customer.office or not look_alike(rival.tin, mark)
    }

    @customers[id].tin = mark
  }

  prove every id, now in @customers {
    before.is_held_against(id, now.office, now.tin) == @is_held_against(id, now.office, now.tin)
  } by {
    holds_the_same(before, self, id, id, now.office)
  }
}
