// A route is one trip of one tin: along a round to the station, by rail, and along another round.
import ./book { Book }
import ./railway { Hop, Ways, is_running, leads }
import ./records { Address, CarrierId, Customer, DoorId, RoundId, StationId, Trip }

// A hop, and who has the tin's crate on it.
pub data Ride { hop: Hop, carrier: CarrierId }

pub data Route { from: Address, pickup: CarrierId, rides: List<Ride>, drop: CarrierId, to: Address }

pub spec fn Route.hops(self) -> [Hop] { @rides.map(ride => ride.hop) }

// What stops a trip.
pub type Gap = no_round(DoorId) | no_carrier(RoundId) | no_train(from: StationId, to: StationId)

// The doors that a trip starts and ends at.
pub fn ends(customer: Customer, trip: Trip) -> (DoorId, DoorId) {
  match trip {
    :out => (customer.home, customer.office)
    :back => (customer.office, customer.home)
  }
}

// Whether the route goes from the customer's one door to the other, in the hands of carriers who
// are at work on that trip, with each taking over where the last left off.
pub spec fn is_unbroken(book: Book, customer: Customer, trip: Trip, route: Route) -> Bool {
  (start, end) = if trip is :out {
    (customer.home, customer.office)
  } else {
    (customer.office, customer.home)
  }

  is_served(book, trip, start, route.from, route.pickup)
    and is_served(book, trip, end, route.to, route.drop)
    and is_by_rail(book, trip, route.hops(), route.from.station, route.to.station)
    and every ride in route.rides { is_in_its_crate(book, trip, ride, route.to.round) }
}

spec fn is_in_its_crate(book: Book, trip: Trip, ride: Ride, round: RoundId) -> Bool {
  book.trains.get(ride.hop.train) is some(train) and book.holder(train, trip, round) == ride.carrier
}

spec fn is_served(
  book: Book,
  trip: Trip,
  door: DoorId,
  address: Address,
  carrier: CarrierId,
) -> Bool {
  round = book.rounds.get(address.round) else return false
  address.door == door
    and book.doors.get(door)?.round == address.round
    and round.station == address.station
    and book.in_charge(round.crew, trip) == carrier
}

// Whether this gap really lies on the customer's trip.
pub spec fn is_in_the_way(book: Book, customer: Customer, trip: Trip, gap: Gap) -> Bool {
  (home, office) = (book.doors.get(customer.home)?.round, book.doors.get(customer.office)?.round)
  match gap {
    :no_round(door) =>
      (door == customer.home and home is none) or (door == customer.office and office is none)
    :no_carrier(id) => (home == id or office == id)
      and book.rounds.get(id) is some(round)
      and book.in_charge(round.crew, trip) is none
    :no_train(from, to) => book.round_at(customer.home)?.station
        == (if trip is :out { from } else { to })
      and book.round_at(customer.office)?.station == (if trip is :out { to } else { from })
      and every path: List<Hop> { not is_by_rail(book, trip, path, from, to) }
  }
}

spec fn is_by_rail(book: Book, trip: Trip, path: [Hop], from: StationId, to: StationId) -> Bool {
  leads(path, from, to) and every hop in path { is_running(book, trip, hop) }
}

// The ways to every station on one trip. They're worked out once, and all the tins share them.
pub data Timetable { trip: Trip, ways: Map<StationId, Ways> }

pub spec fn is_timetable_of(book: Book, timetable: Timetable) -> Bool {
  every station, _ in book.stations {
    timetable.ways.get(station) is some(ways)
      and are_all_the_ways(book, timetable.trip, station, ways)
  }
}

spec fn are_all_the_ways(book: Book, trip: Trip, to: StationId, ways: Ways) -> Bool {
  ways.to == to
    and (every _, path in ways.paths {
      every hop in path { is_running(book, trip, hop) }
    })
    and every hop: Hop {
      if is_running(book, trip, hop) and ways.paths.has(hop.to) { ways.paths.has(hop.from) }
    }
}

pub fn Timetable.new(book: Book, trip: Trip) -> Timetable {
  claim result.trip == trip and is_timetable_of(book, result)
  claim every station, found in result.ways {
    identical(found, railway.ways_to(station, railway.running_hops(book, trip)))
  }

  hops = railway.running_hops(book, trip)
  var ways = Map<StationId, Ways>()
  for station, _ in book.stations {
    invariant every done, found in ways { identical(found, railway.ways_to(done, hops)) }
    invariant every done, _ in book.stations {
      _rest.has(done)
        or (ways.get(done) is some(found) and are_all_the_ways(book, trip, done, found))
    }

    ways[station] = railway.ways_to(station, hops)
  }

  Timetable { trip, ways }
}

// Whether the route's hops are the timetable's.
pub spec fn follows(route: Route, timetable: Timetable) -> Bool {
  timetable.ways.get(route.to.station) is some(ways)
    and ways.to == route.to.station
    and ways.paths.get(route.from.station) == route.hops()
}

// Fails with the first gap that the tin would come to.
pub fn find(book: Book, timetable: Timetable, customer: Customer) -> Route fails Gap {
  proved require is_timetable_of(book, timetable)
  claim if succeeds {
    is_unbroken(book, customer, timetable.trip, result) and follows(result, timetable)
  }

  claim if fails {
    every route: Route { not is_unbroken(book, customer, timetable.trip, route) }
  }

  claim if fails gap { is_in_the_way(book, customer, timetable.trip, gap) }

  trip = timetable.trip
  (start, end) = ends(customer, trip)
  from = book.address(start) else fail Gap.no_round(start)
  to = book.address(end) else fail Gap.no_round(end)
  pickup = carrier_of(book, from.round, trip)
  ways = timetable.ways[to.station]
  prove book.stations.has(to.station) and are_all_the_ways(book, trip, to.station, ways)
  prove every path: List<Hop> {
    if is_by_rail(book, trip, path, from.station, to.station) { ways.paths.has(from.station) }
  } by {
    no_way_is_missed(book, trip, ways, path, from.station)
  }

  prove every route: Route {
    if is_unbroken(book, customer, trip, route) {
      is_by_rail(book, trip, route.hops(), from.station, to.station)
    }
  }

  hops = ways.paths.get(from.station) else fail Gap.no_train(from.station, to.station)
  rides = rides_on(book, trip, hops, to.round)
  Route { from, pickup, rides, drop: carrier_of(book, to.round, trip), to }
}

fn rides_on(book: Book, trip: Trip, hops: [Hop], round: RoundId) -> List<Ride> {
  claim result.map(ride => ride.hop) == hops
  claim every ride in result { is_in_its_crate(book, trip, ride, round) }

  hops.map(hop => Ride {
    hop,
    carrier: book.holder(book.trains[hop.train], trip, round) else panic("the train is running"),
  })
}

// If running trains lead to the station at all, then a way to it was found.
proof fn no_way_is_missed(book: Book, trip: Trip, ways: Ways, path: [Hop], from: StationId) {
  require are_all_the_ways(book, trip, ways.to, ways)
  require leads(path, from, ways.to) and every hop in path { is_running(book, trip, hop) }

  claim ways.paths.has(from)

  if path.size > 0 { no_way_is_missed(book, trip, ways, path[1..], path[0].to) }
}

fn carrier_of(book: Book, round: RoundId, trip: Trip) -> CarrierId {
  book.in_charge(book.rounds[round].crew, trip) else fail Gap.no_carrier(round)
}

// Who has the tin on each stretch: along the first round, on each hop, and along the last round.
pub spec fn Route.holders(self) -> [CarrierId] {
  claim every carrier: CarrierId {
    result.has(carrier)
      == (carrier == @pickup or carrier == @drop or any ride in @rides { ride.carrier == carrier })
  }

  [@pickup] + @rides.map(ride => ride.carrier) + [@drop]
}

spec fn without_repeats(holders: [CarrierId]) -> [CarrierId] {
  claim result.first() == holders.first() and result.last() == holders.last()
  claim every carrier: CarrierId { result.has(carrier) == holders.has(carrier) }
  claim every i in 1..result.size { result[i - 1] != result[i] }

  last = holders.last() else return []
  earlier = holders[..holders.size - 1]
  without_repeats(earlier) + if earlier.last() == last { [] } else { [last] }
}

// Everyone who has the tin, in order. A carrier who keeps it from one stretch to the next is there
// once, and one who gets it again later is there again.
pub fn Route.carriers(self) -> List<CarrierId> {
  claim result == without_repeats(@holders())

  // Nobody is left out or made up, and nobody hands the tin to themselves.
  claim result.first() == @pickup and result.last() == @drop
  claim every carrier: CarrierId { result.has(carrier) == @holders().has(carrier) }
  claim every i in 1..result.size { result[i - 1] != result[i] }

  var carriers: List<CarrierId> = [@pickup]
  for at, carrier in @rides.map(ride => ride.carrier) + [@drop] {
    invariant carriers == without_repeats(@holders()[..at + 1])

    if carriers.last() != carrier { carriers.push(carrier) }
  }

  carriers
}
