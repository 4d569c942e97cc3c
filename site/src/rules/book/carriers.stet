part of book

pub fn Book.save_carrier(edit self, id: CarrierId?, carrier: Carrier) -> ignorable CarrierId {
  _ = look_up(@carriers, id)
  saved = id else CarrierId(new_id(edit @next_id))
  @carriers[saved] = carrier
  saved
}

pub fn Book.set_away(edit self, id: CarrierId, is_away: Bool) {
  edit carrier = @carriers.get(id) else fail Refusal.gone
  carrier.is_away = is_away
}

// A crew may go on naming a carrier who has left. That counts as naming nobody, since the id is
// never used again.
pub fn Book.remove_carrier(edit self, id: CarrierId) { @carriers.retain((other, _) => other != id) }

// The crew without anyone who has left.
pub fn Book.remaining(self, crew: Crew) -> Crew {
  Crew {
    out: crew.out.filter(id => @carriers.has(id)),
    back: crew.back.filter(id => @carriers.has(id)),
  }
}

pub fn Book.is_at_work(self, id: CarrierId) -> Bool {
  claim result == (@carriers.get(id) is some(carrier) and not carrier.is_away)

  @carriers.get(id)?.is_away == false
}

// Who's in charge of this crew's work on a trip today, if anyone is.
pub fn Book.in_charge(self, crew: Crew, trip: Trip) -> CarrierId? {
  spec listed = if trip is :out { crew.out } else { crew.back }
  claim if result is some(id) {
    @is_at_work(id) and any at in 0..listed.size {
      listed[at] == id and every earlier in 0..at { not @is_at_work(listed[earlier]) }
    }
  } else {
    every id in listed { not @is_at_work(id) }
  }

  crew.on(trip).first_where(id => @is_at_work(id))
}

// Whether nobody is at work on one trip or both.
pub fn Book.is_uncovered(self, crew: Crew) -> Bool {
  Trip.all.any(trip => @in_charge(crew, trip) is none)
}
