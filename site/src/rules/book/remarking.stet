part of book

// The alphabet is used for marks that are issued from now on.
pub fn Book.set_alphabet(edit self, kind: Kind, alphabet: Alphabet) {
  claim has_same_codes(old self, self)

  @scheme.chosen[kind] = alphabet
}

// Draws every mark of one kind afresh from its alphabet, including any that were picked by hand.
pub fn Book.remark(edit self, kind: Kind) {
  alphabet = @scheme.alphabet(kind)
  match kind {
    :station => @remark_stations(alphabet)
    :home_round => @remark_rounds(:home, alphabet)
    :office_round => @remark_rounds(:office, alphabet)
    :home => @remark_doors(:home, alphabet)
    :office => @remark_doors(:office, alphabet)
    :tin => @remark_tins(alphabet)
  }
}

fn Book.remark_stations(edit self, alphabet: Alphabet) {
  for id, station in copy @stations {
    mark = alphabet.first_free(station.name, @station_marks(id))
    @save_station(id, station.name, station.spot, picked: mark)
  }
}

fn Book.remark_rounds(edit self, side: Side, alphabet: Alphabet) {
  for id, round in @rounds.filter((_, round) => round.side == side) {
    mark = alphabet.first_free(round.name, @round_marks(round.station, id))
    entry = RoundEntry { name: round.name, side, station: round.station, crew: round.crew }
    @save_round(id, entry, picked: mark)
  }
}

fn Book.remark_doors(edit self, side: Side, alphabet: Alphabet) {
  for id, door in @doors.filter((_, door) => door.side == side) {
    mark = alphabet.first_free(door.name, @door_marks(door.round, id))
    @save_door(id, DoorEntry { name: door.name, side, round: door.round }, picked: mark)
  }
}

fn Book.remark_tins(edit self, alphabet: Alphabet) {
  for id, customer in copy @customers {
    mark = alphabet.first_free(customer.name, @tin_marks(customer.office, id))
    entry = CustomerEntry { name: customer.name, home: customer.home, office: customer.office }
    @save_customer(id, entry, picked: mark)
  }
}
