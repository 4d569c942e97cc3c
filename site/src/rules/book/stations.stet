part of book

// Adds a station if `id` is none, and otherwise changes that one. The other `save` methods do the
// same.
pub fn Book.save_station(
  edit self,
  id: StationId?,
  name: Str,
  spot: Spot,
  picked: Mark? = none,
) -> ignorable StationId {
  claim if succeeds {
    @stations.get(result) is some(saved)
      and (id is none or id == result)
      and saved.name == name
      and saved.spot == spot
      and (picked is none or picked == saved.mark)
  }

  // A new name or a new place on the map is never refused, and changes no code.
  claim if picked is none and id is some(known) and (old @stations).has(known) {
    succeeds and has_same_codes(old self, self)
  }

  current = look_up(@stations, id)
  taken = @station_marks(id)
  mark = choose_mark(@scheme.alphabet(:station), name, picked, current?.mark, taken)
  prove every other, rival in @stations {
    if is_legible(self) and id != other { not look_alike(rival.mark, mark) }
  }

  saved = id else StationId(new_id(edit @next_id))
  @stations[saved] = Station { name, spot, mark }
  saved
}

// The marks that this station's has to differ from.
fn Book.station_marks(self, except: StationId?) -> List<Mark> {
  @stations.filter((id, _) => except != id).values().map(station => station.mark)
}

pub fn Book.is_in_use(self, id: StationId) -> Bool {
  @rounds.any((_, round) => round.station == id) or @trains.any((_, train) => train.calls.has(id))
}

pub fn Book.remove_station(edit self, id: StationId) {
  // This keeps the proof of `changed` within reach.
  claim succeeds
    == ((every _, round in old @rounds { round.station != id })
      and every _, train in old @trains { not train.calls.has(id) })

  if @is_in_use(id) { fail Refusal.in_use }
  @stations.retain((other, _) => other != id)
}
