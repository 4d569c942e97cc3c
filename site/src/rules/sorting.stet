// The places where tins part ways, and the one mark that's read at each.
import ./book { Book, is_legible }
import ./day { Day, Tin }
import ./lid { Slot }
import ./marks { Mark, look_alike }
import ./railway { Hop }
import ./records { CustomerId, DoorId, RoundId, StationId, Trip }

// On a platform, tins go on by train or leave the station. In the yard outside, they're shared
// among its rounds. Along the street they're left at doors, and in an office's lobby they go to
// their owners.
pub type Point = platform(StationId) | yard(StationId) | street(RoundId) | lobby(DoorId)

pub type Way = train(Hop) | exit | round(RoundId) | door(DoorId) | owner(CustomerId)

// Which way one tin goes at one point.
pub data Turn { at: Point, way: Way }

pub table slot_read(point: Point, trip: Trip) -> Slot {
  :platform(_) | :out  => :office_station
  :yard(_)     | :out  => :office_round
  :street(_)   | :out  => :office
  :platform(_) | :back => :home_station
  :yard(_)     | :back => :home_round
  :street(_)   | :back => :home
  :lobby(_)    | _     => :tin
}

pub fn mark_read(tin: Tin, point: Point, trip: Trip) -> Mark? {
  (try tin.lid).mark(slot_read(point, trip))
}

// Whether the tin's route goes this way at this point. An empty tin needs no sorting at its own
// home.
pub spec fn takes(tin: Tin, trip: Trip, turn: Turn) -> Bool {
  route = tin.route(trip) else return false
  match turn.way {
    :train(hop) => turn.at == :platform(hop.from) and route.hops().has(hop)
    :exit => turn.at == :platform(route.to.station)
    :round(round) => turn.at == :yard(route.to.station) and round == route.to.round
    :door(door) => turn.at == :street(route.to.round) and door == route.to.door
    :owner(id) => trip is :out and turn.at == :lobby(route.to.door) and id == tin.id
  }
}

// Every sorting point that a tin passes, in order.
pub fn turns(tin: Tin, trip: Trip) -> List<Turn> {
  claim result.is_empty() == (tin.route(trip) is none)
  claim every turn: Turn { result.has(turn) == takes(tin, trip, turn) }

  route = tin.route(trip) else return []
  to = route.to
  var turns = route.rides.map(ride => Turn { at: :platform(ride.hop.from), way: :train(ride.hop) })
  turns.push(Turn { at: :platform(to.station), way: :exit })
  turns.push(Turn { at: :yard(to.station), way: :round(to.round) })
  turns.push(Turn { at: :street(to.round), way: :door(to.door) })
  if trip is :out {
    turns.push(Turn { at: :lobby(to.door), way: :owner(tin.id) })
  }

  turns
}

// Whether a tin that takes this turn comes to that point next, going by the book.
spec fn comes_to(book: Book, turn: Turn, next: Point) -> Bool {
  match (turn.at, turn.way) {
    (:platform(station), :train(hop)) => hop.from == station and next == :platform(hop.to)
    (:platform(station), :exit) => next == :yard(station)
    (:yard(station), :round(round)) =>
      book.rounds.get(round)?.station == station and next == :street(round)
    (:street(round), :door(door)) => book.doors.get(door)?.round == round and next == :lobby(door)
    else => false
  }
}

// No sorting point is skipped. A tin's turns begin at the station that it's brought to, each leads
// to the next, and the last gives it to its owner or leaves it at their home.
pub proof fn turns_join_up(day: Day, trip: Trip, tin: Tin) {
  require day.tins.has(tin) and tin.status is :travelling(_, _)

  spec all = turns(tin, trip)
  spec start = if trip is :out { tin.customer.home } else { tin.customer.office }
  claim day.book.round_at(start) is some(round) and all.first()?.at == Point.platform(round.station)
  claim every i in 1..all.size { comes_to(day.book, all[i - 1], all[i].at) }
  claim if trip is :out {
    all.last() == Turn { at: :lobby(tin.customer.office), way: :owner(tin.id) }
  } else {
    all.last()?.way == Way.door(tin.customer.home)
  }
}

// Two tins that part ways at a sorting point always differ in the mark read there.
pub proof fn parting_tins_differ(day: Day, trip: Trip, a: Tin, b: Tin, one: Turn, other: Turn) {
  require day.tins.has(a) and turns(a, trip).has(one)
  require day.tins.has(b) and turns(b, trip).has(other)
  require one.at == other.at and one.way != other.way

  claim mark_read(a, one.at, trip) is some(mark)
    and mark_read(b, one.at, trip) is some(other_mark)
    and mark != other_mark

  // Nor can a sorter take one for the other, unless `Book.look_alikes` reports a pair.
  claim if is_legible(day.book)
      and mark_read(a, one.at, trip) is some(mark)
      and mark_read(b, one.at, trip) is some(other_mark) {
    not look_alike(mark, other_mark)
  }

  proof book.only_equal_marks_look_alike(day.book, a.customer.home, b.customer.home)
  proof book.only_equal_marks_look_alike(day.book, a.customer.office, b.customer.office)
  proof book.only_equal_numbers_look_alike(day.book, a.id, b.id)
}

// The tins that go one way from a point, and the marks that send them there.
pub data Pile { key way: Way, marks: List<Mark>, tins: List<Tin> }

// Whether the pile has only tins that go its way, and just the marks that are read on them.
spec fn is_pile_of(day: Day, point: Point, trip: Trip, pile: Pile) -> Bool {
  (every tin in pile.tins {
    day.tins.has(tin)
      and takes(tin, trip, Turn { at: point, way: pile.way })
      and mark_read(tin, point, trip) is some(mark)
      and pile.marks.has(mark)
  })
    and every mark in pile.marks {
      any tin in pile.tins { mark_read(tin, point, trip) == mark }
    }
}

pub fn piles(day: Day, point: Point, trip: Trip) -> List<Pile> {
  claim every pile in result { is_pile_of(day, point, trip, pile) }
  claim every j, pile in result {
    every i in 0..j { result[i].way != pile.way }
  }

  claim every tin in day.tins {
    every way: Way {
      if takes(tin, trip, Turn { at: point, way }) {
        any pile in result { pile.tins.has(tin) }
      }
    }
  }

  // On the sheet that a sorter is given, no mark is over two piles.
  claim every j, pile in result {
    every i in 0..j {
      every mark in pile.marks { not result[i].marks.has(mark) }
    }
  }

  var piles = Map<Way, Pile>()
  for at, tin in day.tins {
    invariant every way, pile in piles { pile.way == way and is_pile_of(day, point, trip, pile) }
    invariant every done in day.tins[..at] {
      every way: Way {
        if takes(done, trip, Turn { at: point, way }) {
          any _, pile in piles { pile.tins.has(done) }
        }
      }
    }

    turn = turns(tin, trip).first_where(turn => turn.at == point) else continue
    mark = mark_read(tin, point, trip) else panic("a tin that travels has a lid")
    edit pile = piles.get_or_insert(turn.way, Pile { way: turn.way, marks: [], tins: [] })
    if not pile.marks.has(mark) { pile.marks.push(mark) }
    pile.tins.push(tin)
  }

  prove every _, one in piles {
    every _, other in piles {
      if one.way != other.way {
        every mark in one.marks { not other.marks.has(mark) }
      }
    }
  } by {
    piles_share_no_mark(day, point, trip, one, other)
  }

  piles.values()
}

proof fn piles_share_no_mark(day: Day, point: Point, trip: Trip, one: Pile, other: Pile) {
  require is_pile_of(day, point, trip, one) and is_pile_of(day, point, trip, other)
  require one.way != other.way

  claim every mark in one.marks { not other.marks.has(mark) }
}

spec fn belongs_to(book: Book, point: Point, station: StationId) -> Bool {
  match point {
    :platform(at) | :yard(at) => at == station
    :street(round) => book.rounds.get(round)?.station == station
    :lobby(door) =>
      book.round_at(door) is some(round) and round.station == station and round.side is :office
  }
}

// The points at a station and on its rounds, in the order that a tin comes to them.
pub fn points_from(book: Book, station: StationId) -> List<Point> {
  claim every point: Point { result.has(point) == belongs_to(book, point, station) }

  var points: List<Point> = [:platform(station), :yard(station)]
  for id, round in book.rounds {
    invariant every point in points { belongs_to(book, point, station) }
    invariant points.has(:platform(station)) and points.has(:yard(station))
    invariant every done, it in book.rounds {
      _rest.has(done) or it.station != station or points.has(:street(done))
    }

    invariant every door, it in book.doors {
      if it.round is some(done)
          and not _rest.has(done)
          and belongs_to(book, :lobby(door), station) {
        points.has(:lobby(door))
      }
    }

    if round.station != station { continue }
    points.push(:street(id))
    if round.side is :office {
      points.extend(book.doors_on(id).map(door => Point.lobby(door)))
    }
  }

  points
}
