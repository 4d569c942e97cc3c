// Slow, plain ways to work out what the rules do, for the tests of several files to compare with.
// They're kept apart from the code that they check, so that one slip can't change both.
import ./book { Book }
import ./day { Day, Tin }
import ./lid { Lid }
import ./loads
import ./marks { Mark, look_alike }
import ./records { CarrierId, CustomerId, DoorId, RoundId, Train, Trip }
import ./scheme { Kind }

// Finds a tin's owner as the sorters would, from nothing but the lid.
pub fn owner_by_lid(book: Book, tin: Tin) -> List<CustomerId> {
  lid = tin.lid else return []
  stations = book.stations.filter((_, it) => it.mark == lid.office.station)
  rounds = book.rounds.filter((_, it) => stations.has(it.station) and it.mark == lid.office.round)
  doors = book.doors.filter(
    (_, it) => it.round is some(round) and rounds.has(round) and it.mark == lid.office.door
  )
  book.customers.filter((_, it) => doors.has(it.office) and it.tin == lid.tin).keys()
}

// The doors where the sorters might leave a tin with this paint.
pub fn offices_reached(book: Book, paint: Lid) -> List<DoorId> {
  way = paint.office
  stations = book.stations.filter((_, it) => look_alike(it.mark, way.station))
  rounds =
    book.rounds.filter((_, it) => stations.has(it.station) and look_alike(it.mark, way.round))
  doors = book.doors.filter(
    (_, it) => it.round is some(round) and rounds.has(round) and look_alike(it.mark, way.door)
  )
  doors.keys()
}

pub fn check_loads(day: Day, trip: Trip) {
  hands = day.tins.filter_map(tin => tin.route(trip)).map(route => route.carriers())
  for id, _ in day.book.carriers {
    expect loads.load(day, id, trip) == hands.count(carriers => carriers.has(id))
  }
}

// A slow model of who has a crate: the one it's given to if he's at work, or else the first who is.
pub fn carrier_of_crate(book: Book, train: Train, trip: Trip, round: RoundId) -> CarrierId? {
  at_work =
    train.crew.on(trip).filter(id => book.carriers.has(id) and not book.carriers[id].is_away)
  at_work.first_where(id => train.shares.on(trip).get(round) == id) else try at_work.first()
}

// A record's mark. Those with the same `among` are sorted against each other.
pub data Marked { kind: Kind, name: Text, among: Int?, mark: Mark }

pub fn marked_records(book: Book) -> Map<Int, Marked> {
  var all = Map<Int, Marked>()
  for id, it in book.stations {
    all[Int(id)] = Marked { kind: :station, name: it.name, among: 0, mark: it.mark }
  }

  for id, it in book.rounds {
    kind = Kind.of_round(it.side)
    all[Int(id)] = Marked { kind, name: it.name, among: Int(it.station), mark: it.mark }
  }

  for id, it in book.doors {
    among = it.round.map(round => Int(round))
    all[Int(id)] = Marked { kind: Kind.of_door(it.side), name: it.name, among, mark: it.mark }
  }

  for id, it in book.customers {
    all[Int(id)] = Marked { kind: :tin, name: it.name, among: Int(it.office), mark: it.tin }
  }

  all
}
