// The sorting points that one tin passes, and the way that it goes at each.
part of sorting

// Whether the turn is one that puts a tin of this pile on this ride.
spec fn boards(shared: Set<StationPile>, pile: StationPile, ride: Ride, turn: Turn) -> Bool {
  if shared.has(pile) {
    turn == Turn { at: :platform(ride.hop.from), way: :by_round(pile) }
      or turn == Turn { at: :shared_pile(pile), way: :train(ride) }
  } else {
    turn == Turn { at: :platform(ride.hop.from), way: :train(ride) }
  }
}

// Whether the tin's route goes this way at this point. An empty tin needs no sorting at its own
// home.
pub spec fn takes(shared: Set<StationPile>, tin: Tin, trip: Trip, turn: Turn) -> Bool {
  route = tin.route(trip) else return false
  match turn.way {
    :train(_) | :by_round(_) => any ride in route.rides {
      boards(shared, pile_of(route, ride), ride, turn)
    }
    :exit => turn.at == :platform(route.to.station)
    :round(round) => turn.at == :yard(route.to.station) and round == route.to.round
    :door(door) => turn.at == :street(route.to.round) and door == route.to.door
    :owner(id) => trip is :out and turn.at == :lobby(route.to.door) and id == tin.id
  }
}

// Every sorting point that a tin passes, in order.
pub fn turns(shared: Set<StationPile>, tin: Tin, trip: Trip) -> List<Turn> {
  claim result.is_empty() == (tin.route(trip) is none)
  claim every turn: Turn { result.has(turn) == takes(shared, tin, trip, turn) }

  route = tin.route(trip) else return []
  to = route.to
  var turns = turns_by_rail(shared, route)
  turns.push(Turn { at: :platform(to.station), way: :exit })
  turns.push(Turn { at: :yard(to.station), way: :round(to.round) })
  turns.push(Turn { at: :street(to.round), way: :door(to.door) })
  if trip is :out {
    turns.push(Turn { at: :lobby(to.door), way: :owner(tin.id) })
  }

  turns
}

fn turns_by_rail(shared: Set<StationPile>, route: Route) -> List<Turn> {
  claim every turn: Turn {
    result.has(turn) == any ride in route.rides { boards(shared, pile_of(route, ride), ride, turn) }
  }

  claim if leads(route.hops(), route.from.station, route.to.station) {
    go_by_rail(result, route.from.station, route.to.station)
  }

  var turns = List<Turn>()
  for at, ride in route.rides {
    invariant if leads(route.hops(), route.from.station, route.to.station) {
      go_by_rail(
        turns,
        route.from.station,
        if at == 0 { route.from.station } else { route.rides[at - 1].hop.to },
      )
    }

    pile = pile_of(route, ride)
    if shared.has(pile) {
      turns.push(Turn { at: :platform(pile.at), way: :by_round(pile) })
      turns.push(Turn { at: :shared_pile(pile), way: :train(ride) })
    } else {
      turns.push(Turn { at: :platform(pile.at), way: :train(ride) })
    }
  }

  turns
}

// Whether these turns join up, and go from one platform to the other.
spec fn go_by_rail(turns: [Turn], from: StationId, to: StationId) -> Bool {
  if turns.is_empty() { return from == to }
  turns[0].at == :platform(from)
    and comes_by_rail(turns[turns.size - 1], :platform(to))
    and every i in 1..turns.size { comes_by_rail(turns[i - 1], turns[i].at) }
}

spec fn comes_by_rail(turn: Turn, next: Point) -> Bool {
  match (turn.at, turn.way) {
    (:platform(station), :train(ride)) =>
      ride.hop.from == station and next == :platform(ride.hop.to)
    (:platform(station), :by_round(pile)) => pile.at == station and next == :shared_pile(pile)
    (:shared_pile(pile), :train(ride)) =>
      ride.hop.from == pile.at and next == :platform(ride.hop.to)
    else => false
  }
}

// Whether a tin that takes this turn comes to that point next, going by the book.
spec fn comes_to(book: Book, turn: Turn, next: Point) -> Bool {
  match (turn.at, turn.way) {
    (:platform(station), :exit) => next == :yard(station)
    (:yard(station), :round(round)) =>
      book.rounds.get(round)?.station == station and next == :street(round)
    (:street(round), :door(door)) => book.doors.get(door)?.round == round and next == :lobby(door)
    else => comes_by_rail(turn, next)
  }
}

// No sorting point is skipped. A tin's turns begin at the station that it's brought to, each leads
// to the next, and the last gives it to its owner or leaves it at their home.
pub proof fn turns_join_up(day: Day, shared: Set<StationPile>, trip: Trip, tin: Tin) {
  require day.tins.has(tin) and tin.status is :travelling(_, _)

  spec all = turns(shared, tin, trip)
  spec start = if trip is :out { tin.customer.home } else { tin.customer.office }
  claim day.book.round_at(start) is some(round) and all.first()?.at == Point.platform(round.station)
  claim every i in 1..all.size { comes_to(day.book, all[i - 1], all[i].at) }
  claim if trip is :out {
    all.last() == Turn { at: :lobby(tin.customer.office), way: :owner(tin.id) }
  } else {
    all.last()?.way == Way.door(tin.customer.home)
  }
}
