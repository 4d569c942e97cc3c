// Which piles leave their platform with several carriers, and so are sorted a second time.
part of sorting

// Whether the carrier takes any tin of this pile away from its platform.
spec fn leaves_with(day: Day, trip: Trip, pile: StationPile, carrier: CarrierId) -> Bool {
  any tin in day.tins {
    tin.route(trip) is some(route)
      and route.to.station == pile.to
      and any ride in route.rides { ride.hop.from == pile.at and ride.carrier == carrier }
  }
}

spec fn is_shared(day: Day, trip: Trip, pile: StationPile) -> Bool {
  any one: CarrierId {
    any other: CarrierId {
      one != other and leaves_with(day, trip, pile, one) and leaves_with(day, trip, pile, other)
    }
  }
}

pub spec fn are_shared_piles(day: Day, trip: Trip, shared: Set<StationPile>) -> Bool {
  every pile: StationPile { shared.has(pile) == is_shared(day, trip, pile) }
}

// The piles that leave with several carriers. They're worked out once, for all the points.
pub fn shared_piles(day: Day, trip: Trip) -> Set<StationPile> {
  claim are_shared_piles(day, trip, result)

  var first = Map<StationPile, CarrierId>(), shared = Set<StationPile>()
  for at, tin in day.tins {
    invariant every pile, carrier in first { leaves_with(day, trip, pile, carrier) }
    invariant every pile in shared { is_shared(day, trip, pile) }
    invariant every done in day.tins[..at] {
      if done.route(trip) is some(it) {
        every ride in it.rides { is_noted(first, shared, pile_of(it, ride), ride.carrier) }
      }
    }

    route = tin.route(trip) else continue
    for stop, ride in route.rides {
      invariant every pile, carrier in first { leaves_with(day, trip, pile, carrier) }
      invariant every pile in shared { is_shared(day, trip, pile) }
      invariant every done in day.tins[..at] {
        if done.route(trip) is some(it) {
          every earlier in it.rides {
            is_noted(first, shared, pile_of(it, earlier), earlier.carrier)
          }
        }
      }

      invariant every earlier in route.rides[..stop] {
        is_noted(first, shared, pile_of(route, earlier), earlier.carrier)
      }

      pile = pile_of(route, ride)
      prove leaves_with(day, trip, pile, ride.carrier)
      if first.get_or_insert(pile, ride.carrier) != ride.carrier { shared.add(pile) }
    }
  }

  prove every pile: StationPile {
    every carrier: CarrierId {
      if leaves_with(day, trip, pile, carrier) { is_noted(first, shared, pile, carrier) }
    }
  }

  shared
}

spec fn is_noted(
  first: Map<StationPile, CarrierId>,
  shared: Set<StationPile>,
  pile: StationPile,
  carrier: CarrierId,
) -> Bool {
  first.get(pile) == carrier or shared.has(pile)
}
