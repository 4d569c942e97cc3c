part of book

pub fn Book.save_carrier(edit self, id: CarrierId?, carrier: Carrier) -> ignorable CarrierId {
  _ = look_up(@carriers, id)
  saved = id else CarrierId(new_id(edit @next_id))
  @carriers[saved] = carrier
  saved
}

pub fn Book.set_away(edit self, id: CarrierId, is_away: Bool) {
  edit carrier = @carriers.get(id) else fail Refusal.gone
  carrier.is_away = is_away
}

// A crew may go on naming a carrier who has left. That counts as naming nobody, since the id is
// never used again.
pub fn Book.remove_carrier(edit self, id: CarrierId) { @carriers.retain((other, _) => other != id) }

// The crew with nobody in place of anyone who has left.
pub fn Book.remaining(self, crew: Crew) -> Crew {
  Crew { out: @if_listed(crew.out), back: @if_listed(crew.back) }
}

fn Book.if_listed(self, id: CarrierId?) -> CarrierId? {
  if @carriers.has(try id) { id } else { none }
}

// Who does this crew's work on a trip today, if anyone does.
pub fn Book.on_duty(self, crew: Crew, trip: Trip) -> CarrierId? {
  spec named = if trip is :out { crew.out } else { crew.back }
  claim result
    == if named is some(id) and @carriers.get(id)?.is_away == false { named } else { none }

  id = try crew.on(trip)
  carrier = try @carriers.get(id)
  if carrier.is_away { none } else { id }
}
