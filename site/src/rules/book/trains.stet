part of book

// No lid names a train, so the railway can be rearranged without any paint.
pub fn Book.save_train(edit self, id: TrainId?, train: Train) -> ignorable TrainId {
  claim has_same_codes(old self, self)

  // This keeps the proof of `changed` within reach.
  claim if (if id is some(known) { (old @trains).has(known) })
      and train.calls.size >= 2
      and (every call in train.calls { (old @stations).has(call) }) {
    succeeds
  }

  _ = look_up(@trains, id)
  if train.calls.size < 2 { fail Refusal.too_few_calls }
  if not train.calls.all(call => @stations.has(call)) { fail Refusal.gone }
  saved = id else TrainId(new_id(edit @next_id))
  @trains[saved] = train
  saved
}

pub fn Book.remove_train(edit self, id: TrainId) { @trains.retain((other, _) => other != id) }

// Who has the crate for this round today, if the train runs.
pub fn Book.holder(self, train: Train, trip: Trip, round: RoundId) -> CarrierId? {
  spec given = if trip is :out { train.shares.out.get(round) } else { train.shares.back.get(round) }
  claim result
    == if given is some(id) and @is_at_work(id) { some(id) } else { @in_charge(train.crew, trip) }

  // No crate is left behind by a train that runs, or is with someone who isn't there.
  claim (result is none) == (@in_charge(train.crew, trip) is none)
  claim if result is some(id) { train.crew.on(trip).has(id) and @is_at_work(id) }

  if train.shares.on(trip).get(round) is some(carrier) and @is_at_work(carrier) { return carrier }
  @in_charge(train.crew, trip)
}

// The shares without any round that has gone, or any carrier who has left or is off the crew.
pub fn Book.remaining_shares(self, shares: Shares, crew: Crew) -> Shares {
  Shares {
    out: shares.out.filter((round, _) => @rounds.has(round)),
    back: shares.back.filter((round, _) => @rounds.has(round)),
  }.among(@remaining(crew))
}
