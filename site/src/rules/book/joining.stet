part of book

pub spec fn is_fair_join(book: Book, id: RoundId, chosen: RoundId) -> Bool {
  id != chosen
    and book.rounds.get(id) is some(one)
    and book.rounds.get(chosen) is some(other)
    and one.side == other.side
    and one.station == other.station
}

// How many customers the round calls on, paused or not.
spec fn lids_of(book: Book, round: RoundId) -> Int {
  book.customers.values().count(customer => book.calls_on(round, customer))
}

// The round whose mark is on more lids, or the chosen one on a tie.
spec fn mark_keeper(book: Book, id: RoundId, chosen: RoundId) -> RoundId {
  if lids_of(book, chosen) >= lids_of(book, id) { chosen } else { id }
}

// The chosen round is left, with all the doors of both, and with its own name, lists and crates.
// No door is lost, and everyone keeps their home, their office and their tin number.
pub spec fn is_joined(before: Book, after: Book, id: RoundId, chosen: RoundId) -> Bool {
  not after.rounds.has(id)
    and before.rounds.get(chosen) is some(round)
    and before.rounds.get(mark_keeper(before, id, chosen)) is some(keeper)
    and after.rounds.get(chosen) == Round { ..round, mark: keeper.mark }
    and identical(after.trains, before.trains)
    and identical(after.customers, before.customers)
    and every door, was in before.doors {
      after.doors.get(door) is some(now)
        and now.name == was.name
        and now.side == was.side
        and now.round == if was.round == id { some(chosen) } else { was.round }
    }
}

// Two different rounds can be joined if they're of one kind, and start from one station.
pub fn Book.can_join(self, id: RoundId, chosen: RoundId) -> Bool {
  one = @rounds.get(id) else return false
  other = @rounds.get(chosen) else return false
  id != chosen and one.side == other.side and one.station == other.station
}

pub fn Book.lids_on(self, round: RoundId) -> Int { @lids_at(@doors_on(round)) }

// The round whose mark would stay in a join.
pub fn Book.larger_round(self, id: RoundId, chosen: RoundId) -> RoundId {
  if @lids_on(id) > @lids_on(chosen) { id } else { chosen }
}

// Gives all of a round's doors to the chosen round, and removes it.
//
// The chosen round is the one that's left, so its crates stay as they were given. A train may go on
// naming the other's, as it may for any round that has been removed.
pub fn Book.join_round(edit self, id: RoundId, chosen: RoundId) {
  if not @can_join(id, chosen) { fail Refusal.not_joinable }

  larger = @larger_round(id, chosen)
  smaller = if larger == id { chosen } else { id }
  @redraw_doors(@doors_giving_way(larger, smaller), id, chosen)
  @merge(id, chosen, larger)
}

// Of two doors whose marks look alike, the smaller round's gives way, since its lids need paint
// anyway. But a door with no lids can be given a new mark for no paint at all.
fn Book.doors_giving_way(self, larger: RoundId, smaller: RoundId) -> List<DoorId> {
  (staying, arriving) = (@doors_on(larger), @doors_on(smaller))
  in_use = arriving.filter(door => @lids_at([door]) > 0)
  unused = @doors_like(staying, in_use).filter(door => @lids_at([door]) == 0)
  unused + @doors_like(arriving, staying.filter(door => not unused.has(door)))
}

// Those of the doors whose mark looks like a rival's.
fn Book.doors_like(self, doors: [DoorId], rivals: [DoorId]) -> List<DoorId> {
  taken = Set.of(rivals.map(rival => strokes(@doors[rival].mark)))
  doors.filter(door => taken.has(strokes(@doors[door].mark)))
}

// Gives each of these doors a mark that's free on both rounds, so that it displaces no other.
fn Book.redraw_doors(edit self, doors: [DoorId], one: RoundId, other: RoundId) {
  for id in doors {
    door = copy @doors[id]
    taken = @door_marks(one, id) + @door_marks(other, id)
    @doors[id].mark = @scheme.alphabet(Kind.of_door(door.side)).first_free(door.name, taken)
  }
}

fn Book.merge(edit self, id: RoundId, chosen: RoundId, larger: RoundId) {
  moving = @doors_on(id)
  joined = Round { ..@rounds[chosen], mark: @rounds[larger].mark }
  move_doors(edit @doors, moving, chosen)
  @rounds.retain((other, _) => other != id)
  @rounds[chosen] = joined
}
