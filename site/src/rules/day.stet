// A Day is what follows from the book: each tin's lid, and its relay out and back.
import ./book { Book }
import ./lid { Lid }
import ./records { Customer, CustomerId, Trip }
import ./route { Gap, Ride, Route, Timetable, follows, is_in_the_way, is_timetable_of, is_unbroken }

// A tin that couldn't both go and come back is flagged, and stays at home.
pub type Status = travelling(out: Route, back: Route) | flagged(Trip, Gap) | paused

pub data Tin { key id: CustomerId, customer: Customer, lid: Lid?, status: Status }

pub fn Tin.route(self, trip: Trip) -> read Route? {
  claim match @status {
    :travelling(out, back) => result == if trip is :out { out } else { back }
    else => result is none
  }

  :travelling(out, back) = @status else return none
  if trip is :out { out } else { back }
}

pub type Day { pub readonly book: Book, pub readonly tins: List<Tin> }
  // Every customer has one tin.
  claim @tins.map(tin => tin.id) == @book.customers.keys()
  claim every tin in @tins { is_right(@book, tin) }
  claim every a in @tins {
    every b in @tins { go_together(a, b, :out) and go_together(a, b, :back) }
  }

// An active tin has an unbroken route both ways or is flagged, and it's only flagged if there's
// really no route. The flag names a gap that's really there.
pub spec fn is_right(book: Book, tin: Tin) -> Bool {
  customer = tin.customer
  book.customers.get(tin.id) == customer and tin.lid == book.lid(tin.id) and match tin.status {
    :paused => customer.is_paused
    :travelling(out, back) => not customer.is_paused
      and is_unbroken(book, customer, :out, out)
      and is_unbroken(book, customer, :back, back)
    :flagged(trip, gap) => not customer.is_paused
      and is_in_the_way(book, customer, trip, gap)
      and every route: Route { not is_unbroken(book, customer, trip, route) }
  }
}

// Two tins for the same station leave any other by the same hop, and neither goes past it.
pub spec fn go_together(a: Tin, b: Tin, trip: Trip) -> Bool {
  if a.route(trip) is some(one)
      and b.route(trip) is some(other)
      and one.to.station == other.to.station {
    every ride in one.rides {
      ride.hop.from != one.to.station
        and every next in other.rides { ride.hop.from != next.hop.from or ride.hop == next.hop }
    }
  } else {
    true
  }
}

pub fn Day.new(book: Book) -> Day {
  claim identical(result.book, book)
  claim every tin in result.tins {
    keeps_to(tin, Timetable(book, :out)) and keeps_to(tin, Timetable(book, :back))
  }

  (out, back) = (Timetable(book, :out), Timetable(book, :back))
  tins = book.customers.keys().map(id => plan(book, out, back, id))
  prove every a in tins {
    every b in tins { go_together(a, b, :out) and go_together(a, b, :back) }
  } by {
    one_timetable(a, b, out)
    one_timetable(a, b, back)
  }

  Day { book, tins }
}

pub spec fn keeps_to(tin: Tin, timetable: Timetable) -> Bool {
  if tin.route(timetable.trip) is some(route) { follows(route, timetable) } else { true }
}

proof fn one_timetable(a: Tin, b: Tin, timetable: Timetable) {
  require keeps_to(a, timetable) and keeps_to(b, timetable)

  claim go_together(a, b, timetable.trip)
}

fn plan(book: Book, out: Timetable, back: Timetable, id: CustomerId) -> Tin {
  proved require is_timetable_of(book, out) and is_timetable_of(book, back)
  proved require out.trip is :out and back.trip is :back
  claim result.id == id and is_right(book, result)
  claim keeps_to(result, out) and keeps_to(result, back)

  customer = book.customers[id]
  tin = Tin { id, customer, lid: book.lid(id), status: :paused }
  if customer.is_paused { return tin }
  going = route.find(book, out, customer) catch gap {
    return Tin { ..tin, status: :flagged(:out, gap) }
  }

  coming = route.find(book, back, customer) catch gap {
    return Tin { ..tin, status: :flagged(:back, gap) }
  }

  Tin { ..tin, status: :travelling(going, coming) }
}

pub fn Day.tin(self, id: CustomerId) -> Tin? {
  claim (result is not none) == @book.customers.has(id)
  claim if result is some(tin) { tin.id == id and @tins.has(tin) }

  @tins.first_where(tin => tin.id == id)
}

// A crate is never split or dropped. On each train, all its tins are with one carrier, who's on
// that trip's list and at work.
pub proof fn crates_stay_whole(day: Day, trip: Trip, a: Tin, b: Tin, one: Ride, other: Ride) {
  require day.tins.has(a) and a.route(trip)?.rides.has(one) == true
  require day.tins.has(b) and b.route(trip)?.rides.has(other) == true
  require one.hop.train == other.hop.train and a.route(trip)?.to.round == b.route(trip)?.to.round

  claim one.carrier == other.carrier
  claim day.book.trains.get(one.hop.train) is some(train)
    and (if trip is :out { train.crew.out } else { train.crew.back }).has(one.carrier)
  claim day.book.carriers.get(one.carrier)?.is_away == false
}
