part of book

// A fair division leaves a door on each of the two rounds.
pub spec fn is_fair_division(book: Book, id: RoundId, leaving: [DoorId]) -> Bool {
  (any door, it in book.doors { it.round == id and leaving.has(door) })
    and any door, it in book.doors { it.round == id and not leaving.has(door) }
}

// The chosen doors are on a round with the chosen name and crew. Every other door's round has the
// name and crew that it had.
pub spec fn is_handed_over(
  before: Book,
  after: Book,
  id: RoundId,
  leaving: [DoorId],
  name: Str,
  crew: Crew,
) -> Bool {
  every door, it in before.doors {
    if before.round_at(door) is some(was) {
      after.round_at(door) is some(now)
        and now.station == was.station
        and if it.round == id and leaving.has(door) {
          now.name == name and now.crew == crew
        } else {
          now.name == was.name and now.crew == was.crew
        }
    }
  }
}

// On every train, the new round's crate is given just as the divided round's was. Nothing else
// about a train changes.
pub spec fn keeps_crates(before: Book, after: Book, id: RoundId) -> Bool {
  every train, was in before.trains {
    after.trains.get(train) is some(now)
      and now.name == was.name
      and now.calls == was.calls
      and now.crew == was.crew
      and every round, _ in after.rounds {
        earlier = if before.rounds.has(round) { round } else { id }
        now.shares.out.get(round) == was.shares.out.get(earlier)
          and now.shares.back.get(round) == was.shares.back.get(earlier)
      }
  }
}

// Only round marks change, only on the divided round, and on at most half of that round's lids.
pub spec fn repaints_little(before: Book, after: Book, id: RoundId) -> Bool {
  repainted = before.customers.keys().count(customer => after.lid(customer) != before.lid(customer))
  identical(after.customers, before.customers)
    and 2 * repainted <= before.customers.values().count(customer => before.calls_on(id, customer))
    and every door, it in before.doors {
      if before.half(door) is some(was) {
        after.half(door) is some(now)
          and now.station == was.station
          and now.door == was.door
          and (it.round == id or now == was)
      }
    }
}

// Gives some of a round's doors to a new round from the same station.
//
// One of the two rounds needs a new mark. It goes to whichever has fewer lids, even if that's the
// one that keeps the old name and carriers.
pub fn Book.divide_round(edit self, id: RoundId, leaving: [DoorId], name: Str, crew: Crew) {
  claim succeeds == is_fair_division(old self, id, leaving)
  claim if succeeds { is_handed_over(old self, self, id, leaving, name, crew) }
  claim if succeeds { keeps_crates(old self, self, id) }
  claim repaints_little(old self, self, id)
  claim every other, was in old @rounds { other == id or @rounds.get(other) == was }
  claim if succeeds { @rounds.size == (old @rounds).size + 1 }
  claim every door, _ in @doors { (old @doors).has(door) }
  claim every train, _ in @trains { (old @trains).has(train) }
  claim every door, was in old @doors {
    @doors.get(door) is some(now)
      and now == Door { ..was, round: now.round }
      and (was.round == id or now.round == was.round)
  }

  if not @rounds.has(id) { fail Refusal.gone }
  going = @doors_on(id).filter(door => leaving.has(door))
  staying = @doors_on(id).filter(door => not leaving.has(door))
  if going.is_empty() or staying.is_empty() { fail Refusal.nothing_divided }

  are_fewer_going = @lids_at(going) <= @lids_at(staying)
  fewer = if are_fewer_going { going } else { staying }
  prove every door, it in @doors {
    fewer.has(door) == (it.round == id and leaving.has(door) == are_fewer_going)
  }

  proof lids_add_up(self, id, going, staying)
  named: Text = if are_fewer_going { name } else { @rounds[id].name }
  added = @split_off(id, fewer, named)
  @hand_over(if are_fewer_going { added } else { id }, name, crew)
  @divide_crates(id, added)
  proof only_these_lids_change(old self, self, fewer)
}

// Moves these doors to a copy of their round that has a new mark, which is drawn for `name`.
fn Book.split_off(edit self, id: RoundId, doors: [DoorId], name: Str) -> RoundId {
  proved require @rounds.has(id) and every door in doors { @doors.get(door)?.round == id }
  claim @rounds.has(result) and @rounds.has(id) and identical(@customers, old @customers)
  claim not (old @rounds).has(result)
    and @rounds[result] == Round { ..(old @rounds)[id], mark: @rounds[result].mark }
  claim every other, round in old @rounds { @rounds.get(other) == round }
  claim @rounds.size == (old @rounds).size + 1
  claim every door, was in old @doors {
    @doors.get(door) == if doors.has(door) { Door { ..was, round: result } } else { was }
  }

  claim every door: DoorId { doors.has(door) or @half(door) == (old self).half(door) }
  claim every door in doors {
    @half(door) is some(after)
      and (old self).half(door) is some(before)
      and after == Half { ..before, round: after.round }
  }

  round = copy @rounds[id]
  taken = @round_marks(round.station, none)
  mark = @scheme.alphabet(Kind.of_round(round.side)).first_free(name, taken)
  prove every _, rival in @rounds {
    rival.station != round.station or not look_alike(rival.mark, mark)
  }

  added = RoundId(new_id(edit @next_id))
  @rounds[added] = Round { ..round, mark }
  move_doors(edit @doors, doors, added)
  added
}

fn Book.hand_over(edit self, id: RoundId, name: Str, crew: Crew) {
  claim identical(@customers, old @customers) and identical(@doors, old @doors)
  claim @rounds.size == (old @rounds).size
  claim every other, was in old @rounds {
    @rounds.get(other) == if other == id { Round { ..was, name, crew } } else { was }
  }

  claim every door: DoorId { @half(door) == (old self).half(door) }

  @rounds[id] = Round { ..@rounds[id], name, crew }
}

spec fn is_divided(was: Train, now: Train, id: RoundId, added: RoundId) -> Bool {
  now.name == was.name
    and now.calls == was.calls
    and now.crew == was.crew
    and every round: RoundId {
      earlier = if round == added { id } else { round }
      now.shares.out.get(round) == was.shares.out.get(earlier)
        and now.shares.back.get(round) == was.shares.back.get(earlier)
    }
}

fn Book.divide_crates(edit self, id: RoundId, added: RoundId) {
  claim identical(self, Book { ..old self, trains: @trains })
  claim every train, _ in @trains { (old @trains).has(train) }
  claim every train, was in old @trains {
    @trains.get(train) is some(now) and is_divided(was, now, id, added)
  }

  before = copy @trains
  for train, was in before {
    invariant identical(self, Book { ..old self, trains: @trains })
    invariant every other, _ in @trains { (old @trains).has(other) }
    invariant every other, it in old @trains {
      @trains.get(other) is some(now) and (_rest.has(other) or is_divided(it, now, id, added))
    }

    shares = Shares {
      out: given_alike(was.shares.out, id, added),
      back: given_alike(was.shares.back, id, added),
    }

    @trains[train] = Train { ..was, shares }
  }
}

fn given_alike(
  given: Map<RoundId, CarrierId>,
  id: RoundId,
  added: RoundId,
) -> Map<RoundId, CarrierId> {
  claim every round: RoundId {
    result.get(round) == given.get(if round == added { id } else { round })
  }

  var both = given.filter((round, _) => round != added)
  if given.get(id) is some(carrier) { both[added] = carrier }
  both
}

// A first try at which doors to give away: the end of the round, cut where the lids are most even.
pub fn Book.even_division(self, round: RoundId) -> List<DoorId> {
  doors = @doors_on(round)
  cuts = List.filled_by(max(doors.size - 1, 0), i => i + 1)
  cut = cuts.min_by(at => (@lids_at(doors[..at]) - @lids_at(doors[at..])).abs()) else return []
  copy doors[cut..]
}

// No customer has both doors on one round, so no lid is counted as both going and staying.
proof fn lids_add_up(book: Book, round: RoundId, one: [DoorId], other: [DoorId]) {
  require every door in one { book.doors.get(door)?.round == round and not other.has(door) }
  require every door in other { book.doors.get(door)?.round == round }

  claim book.lids_at(one) + book.lids_at(other)
    <= book.customers.values().count(customer => book.calls_on(round, customer))
}

proof fn only_these_lids_change(before: Book, after: Book, doors: [DoorId]) {
  require identical(after.customers, before.customers)
  require every door: DoorId { doors.has(door) or after.half(door) == before.half(door) }

  claim after.customers.keys().count(customer => after.lid(customer) != before.lid(customer))
    <= before.lids_at(doors)
}
