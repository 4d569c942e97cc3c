// How much each carrier has to carry.
import ./day { Day, Tin }
import ./records { CarrierId, Trip }

// The number of tins that pass through a carrier's hands on one trip. A tin counts once, however
// many of its stretches are theirs.
pub fn load(day: Day, carrier: CarrierId, trip: Trip) -> Int {
  claim result == day.tins.count(tin => not tin.customer.is_paused and handles(carrier, tin, trip))

  day.tins.count(tin => handles(carrier, tin, trip))
}

pub fn handles(carrier: CarrierId, tin: Tin, trip: Trip) -> Bool {
  route = tin.route(trip) else return false
  route.pickup == carrier or route.drop == carrier or route.hops.any(hop => hop.carrier == carrier)
}

// Nobody is given a tin on a day that they're away.
pub proof fn absent_carriers_have_no_load(day: Day, carrier: CarrierId, trip: Trip) {
  require day.book.carriers.get(carrier)?.is_away != false

  claim load(day, carrier, trip) == 0
}

pub data Load { key carrier: CarrierId, out: Int, back: Int, limit: Int }

pub fn Load.heaviest(self) -> Int { max(@out, @back) }

pub fn Load.excess(self) -> Int { max(@heaviest() - @limit, 0) }

pub fn Load.is_over(self) -> Bool { @excess() > 0 }

pub fn loads(day: Day) -> List<Load> {
  day.book.carriers.map((id, carrier) => Load {
    carrier: id,
    out: load(day, id, :out),
    back: load(day, id, :back),
    limit: carrier.limit,
  })
}
