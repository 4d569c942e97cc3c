// The places where tins part ways, and the one mark that's read at each.
import ./book { Book, is_legible }
import ./day { Day, Tin, go_together }
import ./lid { Slot }
import ./marks { Mark, look_alike }
import ./railway { leads }
import ./records { CarrierId, CustomerId, DoorId, RoundId, StationId, Trip }
import ./route { Ride, Route, is_unbroken }

// The tins on one station's platform that are bound for another.
pub data Batch { at: StationId, to: StationId }

// On a platform, tins go on by train or leave the station. A batch that several carriers share is
// then sorted into their crates. In the yard outside, tins are shared among its rounds. Along the
// street they're left at doors, and in an office's lobby they go to their owners.
pub type Point =
  | platform(StationId)
  | crates(Batch)
  | yard(StationId)
  | street(RoundId)
  | lobby(DoorId)

pub type Way =
  | train(Ride)
  | by_round(Batch)
  | exit
  | round(RoundId)
  | door(DoorId)
  | owner(CustomerId)

// Which way one tin goes at one point.
pub data Turn { at: Point, way: Way }

pub table slot_read(point: Point, trip: Trip) -> Slot {
  :platform(_) | :out  => :office_station
  :crates(_)   | :out  => :office_round
  :yard(_)     | :out  => :office_round
  :street(_)   | :out  => :office
  :platform(_) | :back => :home_station
  :crates(_)   | :back => :home_round
  :yard(_)     | :back => :home_round
  :street(_)   | :back => :home
  :lobby(_)    | _     => :tin
}

pub fn mark_read(tin: Tin, point: Point, trip: Trip) -> Mark? {
  (try tin.lid).mark(slot_read(point, trip))
}

fn batch_of(route: Route, ride: Ride) -> Batch { Batch { at: ride.hop.from, to: route.to.station } }

// Whether the carrier takes any tin of this batch away from its platform.
spec fn leaves_with(day: Day, trip: Trip, batch: Batch, carrier: CarrierId) -> Bool {
  any tin in day.tins {
    tin.route(trip) is some(route)
      and route.to.station == batch.to
      and any ride in route.rides { ride.hop.from == batch.at and ride.carrier == carrier }
  }
}

spec fn is_shared(day: Day, trip: Trip, batch: Batch) -> Bool {
  any one: CarrierId {
    any other: CarrierId {
      one != other and leaves_with(day, trip, batch, one) and leaves_with(day, trip, batch, other)
    }
  }
}

pub spec fn are_shared_batches(day: Day, trip: Trip, shared: Set<Batch>) -> Bool {
  every batch: Batch { shared.has(batch) == is_shared(day, trip, batch) }
}

// The batches that leave with several carriers. They're worked out once, for all the points.
pub fn shared_batches(day: Day, trip: Trip) -> Set<Batch> {
  claim are_shared_batches(day, trip, result)

  var first = Map<Batch, CarrierId>(), shared = Set<Batch>()
  for at, tin in day.tins {
    invariant every batch, carrier in first { leaves_with(day, trip, batch, carrier) }
    invariant every batch in shared { is_shared(day, trip, batch) }
    invariant every done in day.tins[..at] {
      if done.route(trip) is some(it) {
        every ride in it.rides { is_noted(first, shared, batch_of(it, ride), ride.carrier) }
      }
    }

    route = tin.route(trip) else continue
    for stop, ride in route.rides {
      invariant every batch, carrier in first { leaves_with(day, trip, batch, carrier) }
      invariant every batch in shared { is_shared(day, trip, batch) }
      invariant every done in day.tins[..at] {
        if done.route(trip) is some(it) {
          every earlier in it.rides {
            is_noted(first, shared, batch_of(it, earlier), earlier.carrier)
          }
        }
      }

      invariant every earlier in route.rides[..stop] {
        is_noted(first, shared, batch_of(route, earlier), earlier.carrier)
      }

      batch = batch_of(route, ride)
      prove leaves_with(day, trip, batch, ride.carrier)
      if first.get_or_insert(batch, ride.carrier) != ride.carrier { shared.add(batch) }
    }
  }

  prove every batch: Batch {
    every carrier: CarrierId {
      if leaves_with(day, trip, batch, carrier) { is_noted(first, shared, batch, carrier) }
    }
  }

  shared
}

spec fn is_noted(
  first: Map<Batch, CarrierId>,
  shared: Set<Batch>,
  batch: Batch,
  carrier: CarrierId,
) -> Bool {
  first.get(batch) == carrier or shared.has(batch)
}

// Whether the turn is one that puts a tin of this batch on this ride.
spec fn boards(shared: Set<Batch>, batch: Batch, ride: Ride, turn: Turn) -> Bool {
  if shared.has(batch) {
    turn == Turn { at: :platform(ride.hop.from), way: :by_round(batch) }
      or turn == Turn { at: :crates(batch), way: :train(ride) }
  } else {
    turn == Turn { at: :platform(ride.hop.from), way: :train(ride) }
  }
}

// Whether the tin's route goes this way at this point. An empty tin needs no sorting at its own
// home.
pub spec fn takes(shared: Set<Batch>, tin: Tin, trip: Trip, turn: Turn) -> Bool {
  route = tin.route(trip) else return false
  match turn.way {
    :train(_) | :by_round(_) => any ride in route.rides {
      boards(shared, batch_of(route, ride), ride, turn)
    }
    :exit => turn.at == :platform(route.to.station)
    :round(round) => turn.at == :yard(route.to.station) and round == route.to.round
    :door(door) => turn.at == :street(route.to.round) and door == route.to.door
    :owner(id) => trip is :out and turn.at == :lobby(route.to.door) and id == tin.id
  }
}

// Every sorting point that a tin passes, in order.
pub fn turns(shared: Set<Batch>, tin: Tin, trip: Trip) -> List<Turn> {
  claim result.is_empty() == (tin.route(trip) is none)
  claim every turn: Turn { result.has(turn) == takes(shared, tin, trip, turn) }

  route = tin.route(trip) else return []
  to = route.to
  var turns = turns_by_rail(shared, route)
  turns.push(Turn { at: :platform(to.station), way: :exit })
  turns.push(Turn { at: :yard(to.station), way: :round(to.round) })
  turns.push(Turn { at: :street(to.round), way: :door(to.door) })
  if trip is :out {
    turns.push(Turn { at: :lobby(to.door), way: :owner(tin.id) })
  }

  turns
}

fn turns_by_rail(shared: Set<Batch>, route: Route) -> List<Turn> {
  claim every turn: Turn {
    result.has(turn)
      == any ride in route.rides { boards(shared, batch_of(route, ride), ride, turn) }
  }

  claim if leads(route.hops(), route.from.station, route.to.station) {
    go_by_rail(result, route.from.station, route.to.station)
  }

  var turns = List<Turn>()
  for at, ride in route.rides {
    invariant if leads(route.hops(), route.from.station, route.to.station) {
      go_by_rail(
        turns,
        route.from.station,
        if at == 0 { route.from.station } else { route.rides[at - 1].hop.to },
      )
    }

    batch = batch_of(route, ride)
    if shared.has(batch) {
      turns.push(Turn { at: :platform(batch.at), way: :by_round(batch) })
      turns.push(Turn { at: :crates(batch), way: :train(ride) })
    } else {
      turns.push(Turn { at: :platform(batch.at), way: :train(ride) })
    }
  }

  turns
}

// Whether these turns join up, and go from one platform to the other.
spec fn go_by_rail(turns: [Turn], from: StationId, to: StationId) -> Bool {
  if turns.is_empty() { return from == to }
  turns[0].at == :platform(from)
    and comes_by_rail(turns[turns.size - 1], :platform(to))
    and every i in 1..turns.size { comes_by_rail(turns[i - 1], turns[i].at) }
}

spec fn comes_by_rail(turn: Turn, next: Point) -> Bool {
  match (turn.at, turn.way) {
    (:platform(station), :train(ride)) =>
      ride.hop.from == station and next == :platform(ride.hop.to)
    (:platform(station), :by_round(batch)) => batch.at == station and next == :crates(batch)
    (:crates(batch), :train(ride)) => ride.hop.from == batch.at and next == :platform(ride.hop.to)
    else => false
  }
}

// Whether a tin that takes this turn comes to that point next, going by the book.
spec fn comes_to(book: Book, turn: Turn, next: Point) -> Bool {
  match (turn.at, turn.way) {
    (:platform(station), :exit) => next == :yard(station)
    (:yard(station), :round(round)) =>
      book.rounds.get(round)?.station == station and next == :street(round)
    (:street(round), :door(door)) => book.doors.get(door)?.round == round and next == :lobby(door)
    else => comes_by_rail(turn, next)
  }
}

// No sorting point is skipped. A tin's turns begin at the station that it's brought to, each leads
// to the next, and the last gives it to its owner or leaves it at their home.
pub proof fn turns_join_up(day: Day, shared: Set<Batch>, trip: Trip, tin: Tin) {
  require day.tins.has(tin) and tin.status is :travelling(_, _)

  spec all = turns(shared, tin, trip)
  spec start = if trip is :out { tin.customer.home } else { tin.customer.office }
  claim day.book.round_at(start) is some(round) and all.first()?.at == Point.platform(round.station)
  claim every i in 1..all.size { comes_to(day.book, all[i - 1], all[i].at) }
  claim if trip is :out {
    all.last() == Turn { at: :lobby(tin.customer.office), way: :owner(tin.id) }
  } else {
    all.last()?.way == Way.door(tin.customer.home)
  }
}

// Two tins that part ways at a sorting point always differ in the mark read there.
pub proof fn parting_tins_differ(
  day: Day,
  shared: Set<Batch>,
  trip: Trip,
  a: Tin,
  b: Tin,
  one: Turn,
  other: Turn,
) {
  require are_shared_batches(day, trip, shared)
  require day.tins.has(a) and takes(shared, a, trip, one)
  require day.tins.has(b) and takes(shared, b, trip, other)
  require one.at == other.at and one.way != other.way

  claim mark_read(a, one.at, trip) is some(mark)
    and mark_read(b, one.at, trip) is some(other_mark)
    and mark != other_mark

  // Nor can a sorter take one for the other, unless `Book.look_alikes` reports a pair.
  claim if is_legible(day.book)
      and mark_read(a, one.at, trip) is some(mark)
      and mark_read(b, one.at, trip) is some(other_mark) {
    not look_alike(mark, other_mark)
  }

  proof parting_tins_are_bound_apart(day, shared, trip, a, b, one, other)
  proof book.only_equal_marks_look_alike(day.book, a.customer.home, b.customer.home)
  proof book.only_equal_marks_look_alike(day.book, a.customer.office, b.customer.office)
  proof book.only_equal_numbers_look_alike(day.book, a.id, b.id)
}

// Whether two routes end at different places, of the kind that's told apart at this point.
spec fn are_bound_apart(point: Point, one: Route, other: Route) -> Bool {
  match point {
    :platform(_) => one.to.station != other.to.station
    :crates(_) | :yard(_) => one.to.station == other.to.station and one.to.round != other.to.round
    :street(_) => one.to.round == other.to.round and one.to.door != other.to.door
    :lobby(_) => one.to.door == other.to.door
  }
}

proof fn parting_tins_are_bound_apart(
  day: Day,
  shared: Set<Batch>,
  trip: Trip,
  a: Tin,
  b: Tin,
  one: Turn,
  other: Turn,
) {
  require are_shared_batches(day, trip, shared)
  require day.tins.has(a) and takes(shared, a, trip, one)
  require day.tins.has(b) and takes(shared, b, trip, other)
  require one.at == other.at and one.way != other.way

  claim a.route(trip) is some(first)
    and b.route(trip) is some(second)
    and are_bound_apart(one.at, first, second)
  claim if one.at is :lobby(_) { trip is :out and a.id != b.id }

  if a.route(trip) is some(first) and b.route(trip) is some(second) {
    prove go_together(a, b, trip) and go_together(b, a, trip)
    prove every x in first.rides {
      every y in second.rides {
        if batch_of(first, x) == batch_of(second, y) {
          x == y or (shared.has(batch_of(first, x)) and first.to.round != second.to.round)
        }
      }
    } by {
      batches_leave_together(day, shared, trip, a, b, first, second, x, y)
    }
  }
}

// A batch leaves by one ride, unless it's shared, and then each of its crates does.
proof fn batches_leave_together(
  day: Day,
  shared: Set<Batch>,
  trip: Trip,
  a: Tin,
  b: Tin,
  first: Route,
  second: Route,
  x: Ride,
  y: Ride,
) {
  require are_shared_batches(day, trip, shared)
  require day.tins.has(a) and a.route(trip) == first and first.rides.has(x)
  require day.tins.has(b) and b.route(trip) == second and second.rides.has(y)
  require batch_of(first, x) == batch_of(second, y)

  claim x == y or (shared.has(batch_of(first, x)) and first.to.round != second.to.round)

  prove go_together(a, b, trip) and x.hop == y.hop
  prove is_unbroken(day.book, a.customer, trip, first)
    and is_unbroken(day.book, b.customer, trip, second)
  prove leaves_with(day, trip, batch_of(first, x), x.carrier)
    and leaves_with(day, trip, batch_of(first, x), y.carrier)
}

// The tins that go one way from a point, and the marks that send them there.
pub data Pile { key way: Way, marks: List<Mark>, tins: List<Tin> }

// Whether the pile has only tins that go its way, and just the marks that are read on them.
spec fn is_pile_of(day: Day, shared: Set<Batch>, point: Point, trip: Trip, pile: Pile) -> Bool {
  (every tin in pile.tins {
    day.tins.has(tin)
      and takes(shared, tin, trip, Turn { at: point, way: pile.way })
      and mark_read(tin, point, trip) is some(mark)
      and pile.marks.has(mark)
  })
    and every mark in pile.marks {
      any tin in pile.tins { mark_read(tin, point, trip) == mark }
    }
}

pub fn piles(day: Day, shared: Set<Batch>, point: Point, trip: Trip) -> List<Pile> {
  proved require are_shared_batches(day, trip, shared)
  claim every pile in result { is_pile_of(day, shared, point, trip, pile) }
  claim every j, pile in result {
    every i in 0..j { result[i].way != pile.way }
  }

  claim every tin in day.tins {
    every way: Way {
      if takes(shared, tin, trip, Turn { at: point, way }) {
        any pile in result { pile.tins.has(tin) }
      }
    }
  }

  // On the sheet that a sorter is given, no mark is over two piles.
  claim every j, pile in result {
    every i in 0..j {
      every mark in pile.marks { not result[i].marks.has(mark) }
    }
  }

  var piles = Map<Way, Pile>()
  for at, tin in day.tins {
    invariant every way, pile in piles {
      pile.way == way and is_pile_of(day, shared, point, trip, pile)
    }

    invariant every done in day.tins[..at] {
      every way: Way {
        if takes(shared, done, trip, Turn { at: point, way }) {
          any _, pile in piles { pile.tins.has(done) }
        }
      }
    }

    turn = turns(shared, tin, trip).first_where(turn => turn.at == point) else continue
    mark = mark_read(tin, point, trip) else panic("a tin that travels has a lid")
    edit pile = piles.get_or_insert(turn.way, Pile { way: turn.way, marks: [], tins: [] })
    if not pile.marks.has(mark) { pile.marks.push(mark) }
    pile.tins.push(tin)
  }

  prove every _, one in piles {
    every _, other in piles {
      if one.way != other.way {
        every mark in one.marks { not other.marks.has(mark) }
      }
    }
  } by {
    piles_share_no_mark(day, shared, point, trip, one, other)
  }

  piles.values()
}

proof fn piles_share_no_mark(
  day: Day,
  shared: Set<Batch>,
  point: Point,
  trip: Trip,
  one: Pile,
  other: Pile,
) {
  require are_shared_batches(day, trip, shared)
  require is_pile_of(day, shared, point, trip, one) and is_pile_of(day, shared, point, trip, other)
  require one.way != other.way

  claim every mark in one.marks { not other.marks.has(mark) }

  prove every a in one.tins {
    every b in other.tins { mark_read(a, point, trip) != mark_read(b, point, trip) }
  } by {
    parting_tins_differ(
      day,
      shared,
      trip,
      a,
      b,
      Turn { at: point, way: one.way },
      Turn { at: point, way: other.way },
    )
  }
}

spec fn belongs_to(book: Book, shared: Set<Batch>, point: Point, station: StationId) -> Bool {
  match point {
    :platform(at) | :yard(at) => at == station
    :crates(batch) => batch.at == station and shared.has(batch)
    :street(round) => book.rounds.get(round)?.station == station
    :lobby(door) =>
      book.round_at(door) is some(round) and round.station == station and round.side is :office
  }
}

// The points at a station and on its rounds, in the order that a tin comes to them.
pub fn points_from(book: Book, shared: Set<Batch>, station: StationId) -> List<Point> {
  claim every point: Point {
    result.has(point) == belongs_to(book, shared, point, station)
  }

  var points: List<Point> = [:platform(station)]
  for batch in shared {
    if batch.at == station { points.push(:crates(batch)) }
  }

  points.push(:yard(station))
  for id, round in book.rounds {
    invariant every point in points { belongs_to(book, shared, point, station) }
    invariant points.has(:platform(station)) and points.has(:yard(station))
    invariant every batch in shared { batch.at != station or points.has(:crates(batch)) }
    invariant every done, it in book.rounds {
      _rest.has(done) or it.station != station or points.has(:street(done))
    }

    invariant every door, it in book.doors {
      if it.round is some(done)
          and not _rest.has(done)
          and belongs_to(book, shared, :lobby(door), station) {
        points.has(:lobby(door))
      }
    }

    if round.station != station { continue }
    points.push(:street(id))
    if round.side is :office {
      points.extend(book.doors_on(id).map(door => Point.lobby(door)))
    }
  }

  points
}
