// What giving out crates, or an absence that's over, can't change.
import ./book { Book }
import ./change { changed }
import ./day { Day, Tin, is_right, keeps_to }
import ./railway { Hop, has_same_railway, is_running }
import ./records { CarrierId, Customer, Train, TrainId, Trip }
import ./route { Ride, Route, Timetable, follows, is_unbroken }

spec fn differ_only_in_shares(before: Book, after: Book) -> Bool {
  has_same_railway(before, after)
    and identical(after.stations, before.stations)
    and identical(after.rounds, before.rounds)
    and identical(after.doors, before.doors)
    and identical(after.customers, before.customers)
}

// The page gives out crates by saving the train with the calls and crew that it had.
pub proof fn giving_changes_only_shares(book: Book, id: TrainId, train: Train) {
  require book.trains.get(id) is some(was) and train.calls == was.calls and train.crew == was.crew

  claim if changed(book, :train(id, train)) returns after { differ_only_in_shares(book, after) }
}

// This is only false if there are too many hops for a list, and then there's no Day either.
spec fn finds_hops(book: Book, trip: Trip) -> Bool {
  railway.all_hops(book, trip) returns _ and railway.running_hops(book, trip) returns _
}

// Giving out crates changes no code, no flag and no tin's trains.
pub proof fn crates_change_only_hands(before: Book, after: Book, was: Tin, now: Tin, trip: Trip) {
  require differ_only_in_shares(before, after)
  require Day(before).tins.has(was) and Day(after).tins.has(now) and was.id == now.id

  claim now.lid == was.lid
  claim (now.status is :flagged(_, _)) == (was.status is :flagged(_, _))
  claim if was.route(trip) is some(one) and finds_hops(before, trip) and finds_hops(after, trip) {
    now.route(trip) is some(other) and other.hops() == one.hops()
  }

  prove is_right(before, was) and is_right(after, now) and now.customer == was.customer

  goes_both_ways(before, after)
  if was.status is :travelling(out, back) {
    still_unbroken(before, after, was.customer, :out, out)
    still_unbroken(before, after, was.customer, :back, back)
  }

  if now.status is :travelling(out, back) {
    still_unbroken(after, before, was.customer, :out, out)
    still_unbroken(after, before, was.customer, :back, back)
  }

  prove keeps_to(was, Timetable(before, trip)) and keeps_to(now, Timetable(after, trip))

  if was.route(trip) is some(one) and now.route(trip) is some(other) {
    same_trains(before, after, was.customer, trip, one, other)
  }
}

proof fn goes_both_ways(before: Book, after: Book) {
  require differ_only_in_shares(before, after)

  claim differ_only_in_shares(after, before)
}

proof fn same_trains(
  before: Book,
  after: Book,
  customer: Customer,
  trip: Trip,
  one: Route,
  other: Route,
) {
  require differ_only_in_shares(before, after)
  require is_unbroken(before, customer, trip, one) and follows(one, Timetable(before, trip))
  require is_unbroken(after, customer, trip, other) and follows(other, Timetable(after, trip))

  claim if finds_hops(before, trip) and finds_hops(after, trip) { other.hops() == one.hops() }

  railway.hops_ignore_shares(before, after, trip)
}

// The same hops are still a route, in the hands of whoever has the crate now.
proof fn still_unbroken(before: Book, after: Book, customer: Customer, trip: Trip, route: Route) {
  require differ_only_in_shares(before, after) and is_unbroken(before, customer, trip, route)

  claim any other: Route { is_unbroken(after, customer, trip, other) }

  spec rides = route.rides.map(ride => Ride {
    hop: ride.hop,
    carrier: after.holder(after.trains[ride.hop.train], trip, route.to.round) else ride.carrier,
  })

  prove every ride in route.rides {
    is_running(before, trip, ride.hop) and is_running(after, trip, ride.hop)
  }

  prove Route { ..route, rides }.hops() == route.hops()
  prove is_unbroken(after, customer, trip, Route { ..route, rides })
}

// Marking someone away and back leaves everything as it was.
pub proof fn an_absence_leaves_no_trace(book: Book, id: CarrierId) {
  require book.is_at_work(id)

  claim identical(changed(changed(book, :away(id, true)), :away(id, false)), book)
}
