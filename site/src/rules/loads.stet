// How much each carrier has to carry.
import ./book { Book }
import ./day { Day, Tin }
import ./records { CarrierId, Customer, Trip }
import ./route { is_unbroken }

// Whether an active customer's tin is in the carrier's hands on some stretch of one trip. This
// is what the claims go by, so it doesn't call `handles`.
pub spec fn is_carried(tin: Tin, carrier: CarrierId, trip: Trip) -> Bool {
  :travelling(out, back) = tin.status else return false
  route = if trip is :out { out } else { back }
  not tin.customer.is_paused and route.holders().has(carrier)
}

pub spec fn tins_carried(day: Day, carrier: CarrierId, trip: Trip) -> Int {
  day.tins.count(tin => is_carried(tin, carrier, trip))
}

// The number of tins that pass through a carrier's hands on one trip. A tin counts once, however
// many of its stretches are theirs.
pub fn load(day: Day, carrier: CarrierId, trip: Trip) -> Int {
  claim result == tins_carried(day, carrier, trip)

  day.tins.count(tin => handles(carrier, tin, trip))
}

fn handles(carrier: CarrierId, tin: Tin, trip: Trip) -> Bool {
  route = tin.route(trip) else return false
  route.pickup == carrier
    or route.drop == carrier
    or route.rides.any(ride => ride.carrier == carrier)
}

// Whether the carrier is in charge of the round of the customer's home, or of their office.
spec fn calls_for(book: Book, carrier: CarrierId, customer: Customer, trip: Trip) -> Bool {
  (book.round_at(customer.home) is some(home) and book.in_charge(home.crew, trip) == carrier)
    or (book.round_at(customer.office) is some(office)
      and book.in_charge(office.crew, trip) == carrier)
}

spec fn works_a_train(book: Book, carrier: CarrierId, trip: Trip) -> Bool {
  any _, train in book.trains { train.crew.on(trip).has(carrier) }
}

// Going by the book and not by the routes, a carrier is charged with each travelling tin of the
// rounds that they're in charge of. They have no others, unless they're also on a train's list.
pub proof fn loads_follow_the_rounds(day: Day, carrier: CarrierId, trip: Trip) {
  spec own = day.tins.count(
    tin => tin.status is :travelling(_, _) and calls_for(day.book, carrier, tin.customer, trip)
  )
  claim load(day, carrier, trip) >= own
  claim load(day, carrier, trip) == own or works_a_train(day.book, carrier, trip)

  prove every tin in day.tins {
    if tin.status is :travelling(_, _) and calls_for(day.book, carrier, tin.customer, trip) {
      is_carried(tin, carrier, trip)
    } else {
      not is_carried(tin, carrier, trip) or works_a_train(day.book, carrier, trip)
    }
  }
}

// Nobody is given a tin on a day that they're away.
pub proof fn absent_carriers_have_no_load(day: Day, carrier: CarrierId, trip: Trip) {
  require day.book.carriers.get(carrier)?.is_away != false

  claim load(day, carrier, trip) == 0

  prove every tin in day.tins {
    if tin.route(trip) is some(route) { is_unbroken(day.book, tin.customer, trip, route) }
  }

  prove every tin in day.tins { not is_carried(tin, carrier, trip) }
}

pub data Load { key carrier: CarrierId, out: Int, back: Int, limit: Int }

pub fn Load.on(self, trip: Trip) -> Int {
  if trip is :out { @out } else { @back }
}

pub fn Load.excess(self, trip: Trip) -> Int {
  claim result == max((if trip is :out { @out } else { @back }) - @limit, 0)

  max(@on(trip) - @limit, 0)
}

pub fn Load.is_over(self) -> Bool {
  claim result == (@out > @limit or @back > @limit)

  @excess(:out) > 0 or @excess(:back) > 0
}

// This is where the page gets its loads: one for each carrier, against their own limit.
pub fn loads(day: Day) -> List<Load> {
  claim result.map(it => it.carrier) == day.book.carriers.keys()
  claim every it in result {
    it.out == tins_carried(day, it.carrier, :out)
      and it.back == tins_carried(day, it.carrier, :back)
      and day.book.carriers.get(it.carrier)?.limit == it.limit
  }

  day.book.carriers.map((id, carrier) => Load {
    carrier: id,
    out: load(day, id, :out),
    back: load(day, id, :back),
    limit: carrier.limit,
  })
}
