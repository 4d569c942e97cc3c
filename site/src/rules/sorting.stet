// The places where tins part ways, and the one mark that's read at each.
import ./book { Book, is_legible }
import ./day { Day, Tin, go_together }
import ./lid { Slot }
import ./marks { Mark, look_alike }
import ./railway { leads }
import ./records { CarrierId, CustomerId, DoorId, RoundId, StationId, Trip }
import ./route { Ride, Route, is_unbroken }

// The tins on one station's platform that are bound for another, as in "Dadar platform, pile for
// Church Gate".
pub data StationPile { at: StationId, to: StationId }

// On a platform, tins go on by train or leave the station. A pile that several carriers share is
// then sorted into their crates. In the yard outside, tins are sorted into its rounds. Along the
// street they're left at doors, and in an office's lobby they go to their owners.
pub type Point =
  | platform(StationId)
  | shared_pile(StationPile)
  | yard(StationId)
  | street(RoundId)
  | lobby(DoorId)

pub type Way =
  | train(Ride)
  | by_round(StationPile)
  | exit
  | round(RoundId)
  | door(DoorId)
  | owner(CustomerId)

// Which way one tin goes at one point.
pub data Turn { at: Point, way: Way }

pub table slot_read(point: Point, trip: Trip) -> Slot {
  :platform(_)    | :out  => :office_station
  :shared_pile(_) | :out  => :office_round
  :yard(_)        | :out  => :office_round
  :street(_)      | :out  => :office
  :platform(_)    | :back => :home_station
  :shared_pile(_) | :back => :home_round
  :yard(_)        | :back => :home_round
  :street(_)      | :back => :home
  :lobby(_)       | _     => :tin
}

pub fn mark_read(tin: Tin, point: Point, trip: Trip) -> Mark? {
  (try tin.lid).mark(slot_read(point, trip))
}

fn pile_of(route: Route, ride: Ride) -> StationPile {
  StationPile { at: ride.hop.from, to: route.to.station }
}

// Whether the carrier takes any tin of this pile away from its platform.
spec fn leaves_with(day: Day, trip: Trip, pile: StationPile, carrier: CarrierId) -> Bool {
  any tin in day.tins {
    tin.route(trip) is some(route)
      and route.to.station == pile.to
      and any ride in route.rides { ride.hop.from == pile.at and ride.carrier == carrier }
  }
}

spec fn is_shared(day: Day, trip: Trip, pile: StationPile) -> Bool {
  any one: CarrierId {
    any other: CarrierId {
      one != other and leaves_with(day, trip, pile, one) and leaves_with(day, trip, pile, other)
    }
  }
}

pub spec fn are_shared_piles(day: Day, trip: Trip, shared: Set<StationPile>) -> Bool {
  every pile: StationPile { shared.has(pile) == is_shared(day, trip, pile) }
}

// The piles that leave with several carriers. They're worked out once, for all the points.
pub fn shared_piles(day: Day, trip: Trip) -> Set<StationPile> {
  claim are_shared_piles(day, trip, result)

  var first = Map<StationPile, CarrierId>(), shared = Set<StationPile>()
  for at, tin in day.tins {
    invariant every pile, carrier in first { leaves_with(day, trip, pile, carrier) }
    invariant every pile in shared { is_shared(day, trip, pile) }
    invariant every done in day.tins[..at] {
      if done.route(trip) is some(it) {
        every ride in it.rides { is_noted(first, shared, pile_of(it, ride), ride.carrier) }
      }
    }

    route = tin.route(trip) else continue
    for stop, ride in route.rides {
      invariant every pile, carrier in first { leaves_with(day, trip, pile, carrier) }
      invariant every pile in shared { is_shared(day, trip, pile) }
      invariant every done in day.tins[..at] {
        if done.route(trip) is some(it) {
          every earlier in it.rides {
            is_noted(first, shared, pile_of(it, earlier), earlier.carrier)
          }
        }
      }

      invariant every earlier in route.rides[..stop] {
        is_noted(first, shared, pile_of(route, earlier), earlier.carrier)
      }

      pile = pile_of(route, ride)
      prove leaves_with(day, trip, pile, ride.carrier)
      if first.get_or_insert(pile, ride.carrier) != ride.carrier { shared.add(pile) }
    }
  }

  prove every pile: StationPile {
    every carrier: CarrierId {
      if leaves_with(day, trip, pile, carrier) { is_noted(first, shared, pile, carrier) }
    }
  }

  shared
}

spec fn is_noted(
  first: Map<StationPile, CarrierId>,
  shared: Set<StationPile>,
  pile: StationPile,
  carrier: CarrierId,
) -> Bool {
  first.get(pile) == carrier or shared.has(pile)
}

// Whether the turn is one that puts a tin of this pile on this ride.
spec fn boards(shared: Set<StationPile>, pile: StationPile, ride: Ride, turn: Turn) -> Bool {
  if shared.has(pile) {
    turn == Turn { at: :platform(ride.hop.from), way: :by_round(pile) }
      or turn == Turn { at: :shared_pile(pile), way: :train(ride) }
  } else {
    turn == Turn { at: :platform(ride.hop.from), way: :train(ride) }
  }
}

// Whether the tin's route goes this way at this point. An empty tin needs no sorting at its own
// home.
pub spec fn takes(shared: Set<StationPile>, tin: Tin, trip: Trip, turn: Turn) -> Bool {
  route = tin.route(trip) else return false
  match turn.way {
    :train(_) | :by_round(_) => any ride in route.rides {
      boards(shared, pile_of(route, ride), ride, turn)
    }
    :exit => turn.at == :platform(route.to.station)
    :round(round) => turn.at == :yard(route.to.station) and round == route.to.round
    :door(door) => turn.at == :street(route.to.round) and door == route.to.door
    :owner(id) => trip is :out and turn.at == :lobby(route.to.door) and id == tin.id
  }
}

// Every sorting point that a tin passes, in order.
pub fn turns(shared: Set<StationPile>, tin: Tin, trip: Trip) -> List<Turn> {
  claim result.is_empty() == (tin.route(trip) is none)
  claim every turn: Turn { result.has(turn) == takes(shared, tin, trip, turn) }

  route = tin.route(trip) else return []
  to = route.to
  var turns = turns_by_rail(shared, route)
  turns.push(Turn { at: :platform(to.station), way: :exit })
  turns.push(Turn { at: :yard(to.station), way: :round(to.round) })
  turns.push(Turn { at: :street(to.round), way: :door(to.door) })
  if trip is :out {
    turns.push(Turn { at: :lobby(to.door), way: :owner(tin.id) })
  }

  turns
}

fn turns_by_rail(shared: Set<StationPile>, route: Route) -> List<Turn> {
  claim every turn: Turn {
    result.has(turn) == any ride in route.rides { boards(shared, pile_of(route, ride), ride, turn) }
  }

  claim if leads(route.hops(), route.from.station, route.to.station) {
    go_by_rail(result, route.from.station, route.to.station)
  }

  var turns = List<Turn>()
  for at, ride in route.rides {
    invariant if leads(route.hops(), route.from.station, route.to.station) {
      go_by_rail(
        turns,
        route.from.station,
        if at == 0 { route.from.station } else { route.rides[at - 1].hop.to },
      )
    }

    pile = pile_of(route, ride)
    if shared.has(pile) {
      turns.push(Turn { at: :platform(pile.at), way: :by_round(pile) })
      turns.push(Turn { at: :shared_pile(pile), way: :train(ride) })
    } else {
      turns.push(Turn { at: :platform(pile.at), way: :train(ride) })
    }
  }

  turns
}

// Whether these turns join up, and go from one platform to the other.
spec fn go_by_rail(turns: [Turn], from: StationId, to: StationId) -> Bool {
  if turns.is_empty() { return from == to }
  turns[0].at == :platform(from)
    and comes_by_rail(turns[turns.size - 1], :platform(to))
    and every i in 1..turns.size { comes_by_rail(turns[i - 1], turns[i].at) }
}

spec fn comes_by_rail(turn: Turn, next: Point) -> Bool {
  match (turn.at, turn.way) {
    (:platform(station), :train(ride)) =>
      ride.hop.from == station and next == :platform(ride.hop.to)
    (:platform(station), :by_round(pile)) => pile.at == station and next == :shared_pile(pile)
    (:shared_pile(pile), :train(ride)) =>
      ride.hop.from == pile.at and next == :platform(ride.hop.to)
    else => false
  }
}

// Whether a tin that takes this turn comes to that point next, going by the book.
spec fn comes_to(book: Book, turn: Turn, next: Point) -> Bool {
  match (turn.at, turn.way) {
    (:platform(station), :exit) => next == :yard(station)
    (:yard(station), :round(round)) =>
      book.rounds.get(round)?.station == station and next == :street(round)
    (:street(round), :door(door)) => book.doors.get(door)?.round == round and next == :lobby(door)
    else => comes_by_rail(turn, next)
  }
}

// No sorting point is skipped. A tin's turns begin at the station that it's brought to, each leads
// to the next, and the last gives it to its owner or leaves it at their home.
pub proof fn turns_join_up(day: Day, shared: Set<StationPile>, trip: Trip, tin: Tin) {
  require day.tins.has(tin) and tin.status is :travelling(_, _)

  spec all = turns(shared, tin, trip)
  spec start = if trip is :out { tin.customer.home } else { tin.customer.office }
  claim day.book.round_at(start) is some(round) and all.first()?.at == Point.platform(round.station)
  claim every i in 1..all.size { comes_to(day.book, all[i - 1], all[i].at) }
  claim if trip is :out {
    all.last() == Turn { at: :lobby(tin.customer.office), way: :owner(tin.id) }
  } else {
    all.last()?.way == Way.door(tin.customer.home)
  }
}

// Two tins that part ways at a sorting point always differ in the mark read there.
pub proof fn parting_tins_differ(
  day: Day,
  shared: Set<StationPile>,
  trip: Trip,
  a: Tin,
  b: Tin,
  one: Turn,
  other: Turn,
) {
  require are_shared_piles(day, trip, shared)
  require day.tins.has(a) and takes(shared, a, trip, one)
  require day.tins.has(b) and takes(shared, b, trip, other)
  require one.at == other.at and one.way != other.way

  claim mark_read(a, one.at, trip) is some(mark)
    and mark_read(b, one.at, trip) is some(other_mark)
    and mark != other_mark

  // Nor can a sorter take one for the other, unless `Book.look_alikes` reports a pair.
  claim if is_legible(day.book)
      and mark_read(a, one.at, trip) is some(mark)
      and mark_read(b, one.at, trip) is some(other_mark) {
    not look_alike(mark, other_mark)
  }

  proof parting_tins_are_bound_apart(day, shared, trip, a, b, one, other)
  proof book.only_equal_marks_look_alike(day.book, a.customer.home, b.customer.home)
  proof book.only_equal_marks_look_alike(day.book, a.customer.office, b.customer.office)
  proof book.only_equal_numbers_look_alike(day.book, a.id, b.id)
}

// Whether two routes end at different places, of the kind that's told apart at this point.
spec fn are_bound_apart(point: Point, one: Route, other: Route) -> Bool {
  match point {
    :platform(_) => one.to.station != other.to.station
    :shared_pile(_) | :yard(_) =>
      one.to.station == other.to.station and one.to.round != other.to.round
    :street(_) => one.to.round == other.to.round and one.to.door != other.to.door
    :lobby(_) => one.to.door == other.to.door
  }
}

proof fn parting_tins_are_bound_apart(
  day: Day,
  shared: Set<StationPile>,
  trip: Trip,
  a: Tin,
  b: Tin,
  one: Turn,
  other: Turn,
) {
  require are_shared_piles(day, trip, shared)
  require day.tins.has(a) and takes(shared, a, trip, one)
  require day.tins.has(b) and takes(shared, b, trip, other)
  require one.at == other.at and one.way != other.way

  claim a.route(trip) is some(first)
    and b.route(trip) is some(second)
    and are_bound_apart(one.at, first, second)
  claim if one.at is :lobby(_) { trip is :out and a.id != b.id }

  if a.route(trip) is some(first) and b.route(trip) is some(second) {
    prove go_together(a, b, trip) and go_together(b, a, trip)
    prove every x in first.rides {
      every y in second.rides {
        if pile_of(first, x) == pile_of(second, y) {
          x == y or (shared.has(pile_of(first, x)) and first.to.round != second.to.round)
        }
      }
    } by {
      piles_leave_together(day, shared, trip, a, b, first, second, x, y)
    }
  }
}

// A pile leaves by one ride, unless it's shared, and then each of its crates does.
proof fn piles_leave_together(
  day: Day,
  shared: Set<StationPile>,
  trip: Trip,
  a: Tin,
  b: Tin,
  first: Route,
  second: Route,
  x: Ride,
  y: Ride,
) {
  require are_shared_piles(day, trip, shared)
  require day.tins.has(a) and a.route(trip) == first and first.rides.has(x)
  require day.tins.has(b) and b.route(trip) == second and second.rides.has(y)
  require pile_of(first, x) == pile_of(second, y)

  claim x == y or (shared.has(pile_of(first, x)) and first.to.round != second.to.round)

  prove go_together(a, b, trip) and x.hop == y.hop
  prove is_unbroken(day.book, a.customer, trip, first)
    and is_unbroken(day.book, b.customer, trip, second)
  prove leaves_with(day, trip, pile_of(first, x), x.carrier)
    and leaves_with(day, trip, pile_of(first, x), y.carrier)
}

// One row of a sorter's sheet: the tins that go one way, and the marks that send them there.
pub data SheetRow { key way: Way, marks: List<Mark>, tins: List<Tin> }

// Whether the row has only tins that go its way, and just the marks that are read on them.
spec fn is_row_of(
  day: Day,
  shared: Set<StationPile>,
  point: Point,
  trip: Trip,
  row: SheetRow,
) -> Bool {
  (every tin in row.tins {
    day.tins.has(tin)
      and takes(shared, tin, trip, Turn { at: point, way: row.way })
      and mark_read(tin, point, trip) is some(mark)
      and row.marks.has(mark)
  })
    and every mark in row.marks {
      any tin in row.tins { mark_read(tin, point, trip) == mark }
    }
}

// The sheet for one point, with a row for each way that tins go from it.
pub fn sheet(day: Day, shared: Set<StationPile>, point: Point, trip: Trip) -> List<SheetRow> {
  proved require are_shared_piles(day, trip, shared)
  claim every row in result { is_row_of(day, shared, point, trip, row) }
  claim every j, row in result {
    every i in 0..j { result[i].way != row.way }
  }

  claim every tin in day.tins {
    every way: Way {
      if takes(shared, tin, trip, Turn { at: point, way }) {
        any row in result { row.tins.has(tin) }
      }
    }
  }

  // On the sheet that a sorter is given, no mark is in two rows.
  claim every j, row in result {
    every i in 0..j {
      every mark in row.marks { not result[i].marks.has(mark) }
    }
  }

  var rows = Map<Way, SheetRow>()
  for at, tin in day.tins {
    invariant every way, row in rows { row.way == way and is_row_of(day, shared, point, trip, row) }

    invariant every done in day.tins[..at] {
      every way: Way {
        if takes(shared, done, trip, Turn { at: point, way }) {
          any _, row in rows { row.tins.has(done) }
        }
      }
    }

    turn = turns(shared, tin, trip).first_where(turn => turn.at == point) else continue
    mark = mark_read(tin, point, trip) else panic("a tin that travels has a lid")
    edit row = rows.get_or_insert(turn.way, SheetRow { way: turn.way, marks: [], tins: [] })
    if not row.marks.has(mark) { row.marks.push(mark) }
    row.tins.push(tin)
  }

  prove every _, one in rows {
    every _, other in rows {
      if one.way != other.way {
        every mark in one.marks { not other.marks.has(mark) }
      }
    }
  } by {
    no_mark_is_in_both(day, shared, point, trip, one, other)
  }

  rows.values()
}

proof fn no_mark_is_in_both(
  day: Day,
  shared: Set<StationPile>,
  point: Point,
  trip: Trip,
  one: SheetRow,
  other: SheetRow,
) {
  require are_shared_piles(day, trip, shared)
  require is_row_of(day, shared, point, trip, one) and is_row_of(day, shared, point, trip, other)
  require one.way != other.way

  claim every mark in one.marks { not other.marks.has(mark) }

  prove every a in one.tins {
    every b in other.tins { mark_read(a, point, trip) != mark_read(b, point, trip) }
  } by {
    parting_tins_differ(
      day,
      shared,
      trip,
      a,
      b,
      Turn { at: point, way: one.way },
      Turn { at: point, way: other.way },
    )
  }
}

spec fn belongs_to(book: Book, shared: Set<StationPile>, point: Point, station: StationId) -> Bool {
  match point {
    :platform(at) | :yard(at) => at == station
    :shared_pile(pile) => pile.at == station and shared.has(pile)
    :street(round) => book.rounds.get(round)?.station == station
    :lobby(door) =>
      book.round_at(door) is some(round) and round.station == station and round.side is :office
  }
}

// The points at a station and on its rounds, in the order that a tin comes to them.
pub fn points_from(book: Book, shared: Set<StationPile>, station: StationId) -> List<Point> {
  claim every point: Point {
    result.has(point) == belongs_to(book, shared, point, station)
  }

  var points: List<Point> = [:platform(station)]
  for pile in shared {
    if pile.at == station { points.push(:shared_pile(pile)) }
  }

  points.push(:yard(station))
  for id, round in book.rounds {
    invariant every point in points { belongs_to(book, shared, point, station) }
    invariant points.has(:platform(station)) and points.has(:yard(station))
    invariant every pile in shared { pile.at != station or points.has(:shared_pile(pile)) }
    invariant every done, it in book.rounds {
      _rest.has(done) or it.station != station or points.has(:street(done))
    }

    invariant every door, it in book.doors {
      if it.round is some(done)
          and not _rest.has(done)
          and belongs_to(book, shared, :lobby(door), station) {
        points.has(:lobby(door))
      }
    }

    if round.station != station { continue }
    points.push(:street(id))
    if round.side is :office {
      points.extend(book.doors_on(id).map(door => Point.lobby(door)))
    }
  }

  points
}
