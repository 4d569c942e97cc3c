part of book

// A round's details, without the mark that the book gives it.
pub data RoundEntry { name: Text, side: Side, station: StationId, crew: Crew }

// At another station a round keeps its mark, unless a round there has one like it.
pub spec fn keeps_round_mark_if_free(before: Book, after: Book, id: RoundId) -> Bool {
  was = before.rounds.get(id) else return false
  now = after.rounds.get(id) else return false
  now.mark == was.mark or any other, rival in before.rounds {
    other != id and rival.station == now.station and look_alike(rival.mark, was.mark)
  }
}

pub fn Book.save_round(
  edit self,
  id: RoundId?,
  entry: RoundEntry,
  picked: Mark? = none,
) -> ignorable RoundId {
  claim if succeeds {
    @rounds.get(result) is some(saved)
      and (id is none or id == result)
      and entry == RoundEntry {
        name: saved.name,
        side: saved.side,
        station: saved.station,
        crew: saved.crew,
      }
      and (picked is none or picked == saved.mark)
  }

  // Finding a stand-in is a daily job. Like a new name, it's never refused and changes no code.
  claim if picked is none
      and id is some(known)
      and (old @rounds).get(known) is some(was)
      and was.station == entry.station
      and was.side == entry.side {
    succeeds and has_same_codes(old self, self)
  }

  claim if succeeds and picked is none and id is some(known) {
    keeps_round_mark_if_free(old self, self, known)
  }

  // Whatever happens to this round, the doors on other rounds keep their marks.
  claim every door, was in old @doors {
    (id is not none and was.round == id) or @half(door) == (old self).half(door)
  }

  RoundEntry { name, side, station, crew } = entry
  current = look_up(@rounds, id)
  if not @stations.has(station) { fail Refusal.gone }
  if current is some(round) and round.side != side { fail Refusal.wrong_side }

  taken = @round_marks(station, id)
  kept = mark_to_keep(current?.mark, current?.station != station, taken)
  mark = choose_mark(@scheme.alphabet(Kind.of_round(side)), name, picked, kept, taken)
  prove every other, rival in @rounds {
    if is_legible(self) and id != other and rival.station == station {
      not look_alike(rival.mark, mark)
    }
  }

  saved = id else RoundId(new_id(edit @next_id))
  @rounds[saved] = Round { name, side, station, crew, mark }
  saved
}

fn Book.round_marks(self, station: StationId, except: RoundId?) -> List<Mark> {
  rivals = @rounds.filter((id, round) => except != id and round.station == station)
  rivals.values().map(round => round.mark)
}

// Only an empty round can go, so that no lid loses its code by a slip.
pub fn Book.remove_round(edit self, id: RoundId) {
  // This keeps the proof of `changed` within reach.
  claim succeeds == every _, door in old @doors { door.round != id }

  if @doors.any((_, door) => door.round == id) { fail Refusal.in_use }
  @rounds.retain((other, _) => other != id)
}
