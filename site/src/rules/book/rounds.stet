part of book

// A round's details, without the mark that the book gives it.
pub data RoundEntry { name: Text, side: Side, station: StationId, crew: Crew }

pub fn Book.save_round(
  edit self,
  id: RoundId?,
  entry: RoundEntry,
  picked: Mark? = none,
) -> ignorable RoundId {
  RoundEntry { name, side, station, crew } = entry
  current = look_up(@rounds, id)
  if not @stations.has(station) { fail Refusal.gone }
  if current is some(round) and round.side != side { fail Refusal.wrong_side }

  taken = @round_marks(station, id)
  mark = choose_mark(@scheme.alphabet(Kind.of_round(side)), name, picked, current?.mark, taken)
  saved = id else RoundId(new_id(edit @next_id))
  @rounds[saved] = Round { name, side, station, crew, mark }
  saved
}

fn Book.round_marks(self, station: StationId, except: RoundId?) -> List<Mark> {
  rivals = @rounds.filter((id, round) => except != id and round.station == station)
  rivals.values().map(round => round.mark)
}

// Only an empty round can go, so that no lid loses its code by a slip.
pub fn Book.remove_round(edit self, id: RoundId) {
  if @doors.any((_, door) => door.round == id) { fail Refusal.in_use }
  @rounds.retain((other, _) => other != id)
}
