part of book

// No lid names a train, so the railway can be rearranged without any paint.
pub fn Book.save_train(edit self, id: TrainId?, train: Train) -> ignorable TrainId {
  claim has_same_codes(old self, self)

  _ = look_up(@trains, id)
  if train.calls.size < 2 { fail Refusal.too_few_calls }
  if not train.calls.all(call => @stations.has(call)) { fail Refusal.gone }
  saved = id else TrainId(new_id(edit @next_id))
  @trains[saved] = train
  saved
}

pub fn Book.remove_train(edit self, id: TrainId) { @trains.retain((other, _) => other != id) }
