part of book

// A door's details, without the mark that the book gives it.
pub data DoorEntry { name: Text, side: Side, round: RoundId? }

// The round that calls at a door.
pub spec fn Book.round_at(self, door: DoorId) -> Round? { @rounds.get(try @doors.get(door)?.round) }

// Whether the round calls at either of the customer's doors.
pub spec fn Book.calls_on(self, round: RoundId, customer: Customer) -> Bool {
  @doors.get(customer.home)?.round == round or @doors.get(customer.office)?.round == round
}

// This is none for a door that no round calls at.
pub fn Book.address(self, door: DoorId) -> Address? {
  round = try (try @doors.get(door)).round
  Address { station: (try @rounds.get(round)).station, round, door }
}

pub fn Book.doors_on(self, round: RoundId) -> List<DoorId> {
  @doors.keys().filter(door => @doors[door].round == round)
}

// On another round a door keeps its mark, unless a door there has one like it.
pub spec fn keeps_door_mark_if_free(before: Book, after: Book, id: DoorId) -> Bool {
  was = before.doors.get(id) else return false
  now = after.doors.get(id) else return false
  now.mark == was.mark or any other, rival in before.doors {
    other != id
      and now.round is not none
      and rival.round == now.round
      and look_alike(rival.mark, was.mark)
  }
}

pub fn Book.save_door(
  edit self,
  id: DoorId?,
  entry: DoorEntry,
  picked: Mark? = none,
) -> ignorable DoorId {
  claim if succeeds {
    @doors.get(result) is some(saved)
      and (id is none or id == result)
      and entry == DoorEntry { name: saved.name, side: saved.side, round: saved.round }
      and (picked is none or picked == saved.mark)
  }

  // A new name is never refused, and changes no code.
  claim if picked is none
      and id is some(known)
      and (old @doors).get(known) is some(was)
      and was.round == entry.round
      and was.side == entry.side {
    succeeds and has_same_codes(old self, self)
  }

  claim if succeeds and picked is none and id is some(known) {
    keeps_door_mark_if_free(old self, self, known)
  }

  // No other door's marks change, so a move to a new home leaves the neighbors' lids alone too.
  claim every other, _ in old @doors { id == other or @half(other) == (old self).half(other) }
  claim identical(@customers, old @customers)

  DoorEntry { name, side, round } = entry
  current = look_up(@doors, id)
  if current is some(door) and door.side != side { fail Refusal.wrong_side }
  if look_up(@rounds, round) is some(joined) and joined.side != side { fail Refusal.wrong_side }

  taken = @door_marks(round, id)
  kept = mark_to_keep(current?.mark, current?.round != round, taken)
  mark = choose_mark(@scheme.alphabet(Kind.of_door(side)), name, picked, kept, taken)
  prove every other, rival in @doors {
    if is_legible(self) and id != other and round is not none and rival.round == round {
      not look_alike(rival.mark, mark)
    }
  }

  saved = id else DoorId(new_id(edit @next_id))
  @doors[saved] = Door { name, side, round, mark }
  saved
}

fn Book.door_marks(self, round: RoundId?, except: DoorId?) -> List<Mark> {
  rivals = @doors.filter((id, door) => except != id and round is not none and door.round == round)
  rivals.values().map(door => door.mark)
}

fn move_doors(edit doors: Map<DoorId, Door>, moving: [DoorId], round: RoundId) {
  proved require every id in moving { doors.has(id) }
  claim every id: DoorId {
    doors.get(id)
      == if moving.has(id) { some(Door { ..(old doors)[id], round }) } else { (old doors).get(id) }
  }

  for id in moving { doors[id].round = round }
}

pub fn Book.remove_door(edit self, id: DoorId) {
  if @customers.any((_, customer) => customer.home == id or customer.office == id) {
    fail Refusal.in_use
  }

  @doors.retain((other, _) => other != id)
}
