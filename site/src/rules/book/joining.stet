part of book

pub spec fn is_fair_join(book: Book, id: RoundId, chosen: RoundId) -> Bool {
  id != chosen
    and book.rounds.get(id) is some(one)
    and book.rounds.get(chosen) is some(other)
    and one.side == other.side
    and one.station == other.station
}

// The round whose mark is on more lids, or the chosen one on a tie.
spec fn mark_keeper(book: Book, id: RoundId, chosen: RoundId) -> RoundId {
  if lids_of(book, chosen) >= lids_of(book, id) { chosen } else { id }
}

// The chosen round is left, with all the doors of both, and with its own name, lists and crates.
// No door is lost, and everyone keeps their home, their office and their tin number.
pub spec fn is_joined(before: Book, after: Book, id: RoundId, chosen: RoundId) -> Bool {
  not after.rounds.has(id)
    and before.rounds.get(chosen) is some(round)
    and before.rounds.get(mark_keeper(before, id, chosen)) is some(keeper)
    and after.rounds.get(chosen) == Round { ..round, mark: keeper.mark }
    and identical(after.trains, before.trains)
    and identical(after.customers, before.customers)
    and every door, was in before.doors {
      after.doors.get(door) is some(now)
        and now.name == was.name
        and now.side == was.side
        and now.round == if was.round == id { some(chosen) } else { was.round }
    }
}

// The codes of at most half of the two rounds' lids change, and no others. None changes on the
// round whose mark stays.
pub spec fn joins_with_little_paint(
  before: Book,
  after: Book,
  id: RoundId,
  chosen: RoundId,
) -> Bool {
  larger = mark_keeper(before, id, chosen)
  smaller = if larger == id { chosen } else { id }
  repainted = before.customers.keys().count(customer => after.lid(customer) != before.lid(customer))
  both =
    before.customers.values().count(it => before.calls_on(id, it) or before.calls_on(chosen, it))
  2 * repainted <= both
    and (every customer, it in before.customers {
      before.calls_on(smaller, it) or after.lid(customer) == before.lid(customer)
    })
    and every door, was in before.doors {
      after.doors.get(door)?.mark == was.mark or must_give_way(before, door, larger, smaller)
    }
}

spec fn has_lids(book: Book, door: DoorId) -> Bool {
  any _, it in book.customers { it.home == door or it.office == door }
}

// A door only loses its mark to one on the other round that looks like it. If it has lids, that one
// has too, and is on the round whose mark stays.
spec fn must_give_way(book: Book, door: DoorId, larger: RoundId, smaller: RoundId) -> Bool {
  book.doors.get(door) is some(it) and any other, rival in book.doors {
    look_alike(it.mark, rival.mark)
      and ((it.round == smaller
          and rival.round == larger
          and (has_lids(book, other) or not has_lids(book, door)))
        or (it.round == larger
          and rival.round == smaller
          and has_lids(book, other)
          and not has_lids(book, door)))
  }
}

// Two different rounds can be joined if they're of one kind, and start from one station.
pub fn Book.can_join(self, id: RoundId, chosen: RoundId) -> Bool {
  claim result == is_fair_join(self, id, chosen)

  one = @rounds.get(id) else return false
  other = @rounds.get(chosen) else return false
  id != chosen and one.side == other.side and one.station == other.station
}

// The round whose mark would stay in a join.
pub fn Book.larger_round(self, id: RoundId, chosen: RoundId) -> RoundId {
  claim result == mark_keeper(self, id, chosen)

  if @lids_on(id) > @lids_on(chosen) { id } else { chosen }
}

// Gives all of a round's doors to the chosen round, and removes it.
//
// The chosen round is the one that's left, so its crates stay as they were given. A train may go on
// naming the other's, as it may for any round that has been removed.
pub fn Book.join_round(edit self, id: RoundId, chosen: RoundId) {
  claim succeeds == is_fair_join(old self, id, chosen)
  claim if succeeds { is_joined(old self, self, id, chosen) }
  claim if succeeds { joins_with_little_paint(old self, self, id, chosen) }
  claim identical(self, Book { ..old self, rounds: @rounds, doors: @doors })
  claim every other, was in old @rounds {
    other == id or other == chosen or @rounds.get(other) == was
  }

  claim every other, _ in @rounds { (old @rounds).has(other) }
  claim every door, was in old @doors {
    was.round == id or was.round == chosen or @doors.get(door) == was
  }

  claim every door, _ in @doors { (old @doors).has(door) }

  if not @can_join(id, chosen) { fail Refusal.not_joinable }

  larger = @larger_round(id, chosen)
  smaller = if larger == id { chosen } else { id }
  @redraw_doors(@doors_giving_way(larger, smaller), id, chosen)
  @merge(id, chosen, larger)
  prove every door: DoorId {
    (old @doors).get(door)?.round == smaller
      or not has_lids(old self, door)
      or @half(door) == (old self).half(door)
  }

  proof only_this_round_changes(old self, self, smaller)
  proof rounds_add_up(old self, id, chosen)
}

// Of two doors whose marks look alike, the smaller round's gives way, since its lids need paint
// anyway. But a door with no lids can be given a new mark for no paint at all.
fn Book.doors_giving_way(self, larger: RoundId, smaller: RoundId) -> List<DoorId> {
  claim every door in result { must_give_way(self, door, larger, smaller) }
  claim every i, a in @doors {
    every j, b in @doors {
      if a.round == larger and b.round == smaller and look_alike(a.mark, b.mark) {
        result.has(i) or result.has(j)
      }
    }
  }

  (staying, arriving) = (@doors_on(larger), @doors_on(smaller))
  in_use = arriving.filter(door => @lids_at([door]) > 0)
  unused = @doors_like(staying, in_use).filter(door => @lids_at([door]) == 0)
  clashing = @doors_like(arriving, staying.filter(door => not unused.has(door)))
  prove every door: DoorId { has_lids(self, door) == (@lids_at([door]) > 0) }
  prove every door in unused { must_give_way(self, door, larger, smaller) }
  prove every door in clashing { must_give_way(self, door, larger, smaller) }
  unused + clashing
}

// Those of the doors whose mark looks like a rival's.
fn Book.doors_like(self, doors: [DoorId], rivals: [DoorId]) -> List<DoorId> {
  proved require (every door in doors { @doors.has(door) })
    and every door in rivals { @doors.has(door) }
  claim every door: DoorId {
    result.has(door)
      == (doors.has(door)
        and any rival in rivals { look_alike(@doors[door].mark, @doors[rival].mark) })
  }

  taken = Set.of(rivals.map(rival => strokes(@doors[rival].mark)))
  doors.filter(door => taken.has(strokes(@doors[door].mark)))
}

spec fn is_redrawn(
  before: Book,
  after: Book,
  doors: [DoorId],
  one: RoundId,
  other: RoundId,
) -> Bool {
  identical(after, Book { ..before, doors: after.doors })
    and (every id, _ in after.doors { before.doors.has(id) })
    and (every id, was in before.doors {
      after.doors.get(id) is some(now)
        and now == Door { ..was, mark: now.mark }
        and (doors.has(id) or now.mark == was.mark)
    })
    and every i, a in after.doors {
      every j, b in after.doors {
        if doors.has(i) and i != j and (b.round == one or b.round == other) {
          not look_alike(a.mark, b.mark)
        }
      }
    }
}

// Gives each of these doors a mark that's free on both rounds, so that it displaces no other.
fn Book.redraw_doors(edit self, doors: [DoorId], one: RoundId, other: RoundId) {
  proved require every id in doors {
    @doors.get(id)?.round == one or @doors.get(id)?.round == other
  }

  claim is_redrawn(old self, self, doors, one, other)

  for at, id in doors {
    invariant is_redrawn(old self, self, doors[..at], one, other)

    door = copy @doors[id]
    taken = @door_marks(one, id) + @door_marks(other, id)
    mark = @scheme.alphabet(Kind.of_door(door.side)).first_free(door.name, taken)
    prove every near, rival in @doors {
      if near != id and (rival.round == one or rival.round == other) {
        not look_alike(rival.mark, mark) and not look_alike(mark, rival.mark)
      }
    }

    prove door.round == one or door.round == other
    @doors[id].mark = mark
  }
}

fn Book.merge(edit self, id: RoundId, chosen: RoundId, larger: RoundId) {
  proved require is_fair_join(self, id, chosen) and (larger == id or larger == chosen)
  proved require every _, a in @doors {
    every _, b in @doors {
      a.round != id or b.round != chosen or not look_alike(a.mark, b.mark)
    }
  }

  claim identical(self, Book { ..old self, rounds: @rounds, doors: @doors })
  claim every round: RoundId {
    @rounds.get(round)
      == if round == id {
        none
      } else if round == chosen {
        some(Round { ..(old @rounds)[chosen], mark: (old @rounds)[larger].mark })
      } else {
        (old @rounds).get(round)
      }
  }

  claim every door, _ in @doors { (old @doors).has(door) }
  claim every door, was in old @doors {
    @doors.get(door) == if was.round == id { Door { ..was, round: chosen } } else { was }
  }

  moving = @doors_on(id)
  joined = Round { ..copy @rounds[chosen], mark: @rounds[larger].mark }
  move_doors(edit @doors, moving, chosen)
  @rounds.retain((other, _) => other != id)
  @rounds[chosen] = joined
}

// No customer has both doors on rounds of one kind, so no lid is counted on both.
proof fn rounds_add_up(book: Book, id: RoundId, chosen: RoundId) {
  require is_fair_join(book, id, chosen)

  claim lids_of(book, id) + lids_of(book, chosen)
    <= book.customers.values().count(it => book.calls_on(id, it) or book.calls_on(chosen, it))
}

proof fn only_this_round_changes(before: Book, after: Book, round: RoundId) {
  require identical(after.customers, before.customers)
  require every door: DoorId {
    before.doors.get(door)?.round == round
      or not has_lids(before, door)
      or after.half(door) == before.half(door)
  }

  claim every id, it in before.customers {
    before.calls_on(round, it) or after.lid(id) == before.lid(id)
  }

  claim before.customers.keys().count(id => after.lid(id) != before.lid(id))
    <= lids_of(before, round)
}
