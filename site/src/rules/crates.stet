// On a train, the tins that are bound for one round are a crate.
import ./day { Day, Tin }
import ./records { CarrierId, RoundId, TrainId, Trip }

// The round whose crate the tin is in, if it rides this train today.
pub fn crate_of(tin: Tin, train: TrainId, trip: Trip) -> RoundId? {
  route = try tin.route(trip)
  if route.rides.any(ride => ride.hop.train == train) { route.to.round } else { none }
}

// The number of tins in each of a train's crates that has any.
pub fn sizes(day: Day, train: TrainId, trip: Trip) -> Map<RoundId, Int> {
  claim every round: RoundId {
    tins = day.tins.count(tin => crate_of(tin, train, trip) == round)
    result.get(round) == if tins > 0 { some(tins) } else { none }
  }

  var counts = Map<RoundId, Int>()
  for tin in day.tins { counts.increment(crate_of(tin, train, trip) else continue) }
  counts
}

// The train where a carrier has most tins on one trip, if he has any.
pub fn busiest_train(day: Day, carrier: CarrierId) -> TrainId? {
  counts = day.book.trains.map((id, _) => {
    (id, max(tins_held(day, id, :out, carrier), tins_held(day, id, :back, carrier)))
  })

  counts.filter(it => it.1 > 0).max_by(it => it.1)?.0
}

fn tins_held(day: Day, train: TrainId, trip: Trip, carrier: CarrierId) -> Int {
  day.tins.count(tin => {
    tin.route(trip) is some(route)
      and route.rides.any(ride => ride.carrier == carrier and ride.hop.train == train)
  })
}

// Whether the carrier has the tin on this trip anyway, whoever has it on the train.
fn has_anyway(carrier: CarrierId, tin: Tin, train: TrainId, trip: Trip) -> Bool {
  route = tin.route(trip) else return false
  route.pickup == carrier
    or route.drop == carrier
    or route.rides.any(ride => ride.carrier == carrier and ride.hop.train != train)
}

// Deals out the crates that have tins, the largest first. `rounds` is in the order that settles
// ties. Each goes to the first at work who'd be within his limit, or else to whoever would be least
// over.
pub fn deal(day: Day, train: TrainId, trip: Trip, rounds: [RoundId]) -> Map<RoundId, CarrierId> {
  claim every round, carrier in result {
    day.book.trains[train].crew.on(trip).has(carrier)
      and day.book.is_at_work(carrier)
      and day.tins.count(tin => crate_of(tin, train, trip) == round) > 0
  }

  at_work = day.book.trains[train].crew.on(trip).filter(id => day.book.is_at_work(id))
  counts = sizes(day, train, trip)
  var loads = Map.of(at_work, id => (id, day.tins.count(tin => has_anyway(id, tin, train, trip))))
  var dealt = Map<RoundId, CarrierId>()
  for round in rounds.filter(id => counts.has(id)).sorted_by(id => -counts[id]) {
    invariant every done, carrier in dealt { counts.has(done) and at_work.has(carrier) }

    with_crate = Map.of(at_work, id => (id, loads[id] + added_by(day, train, trip, round, id)))
    taker = at_work.min_by(id => max(with_crate[id] - day.book.carriers[id].limit, 0))
      else panic("a train that has tins has someone at work")
    loads[taker] = with_crate[taker]
    dealt[round] = taker
  }

  dealt
}

// How many tins a crate would add to a carrier's load.
fn added_by(day: Day, train: TrainId, trip: Trip, round: RoundId, carrier: CarrierId) -> Int {
  day.tins.count(
    tin => crate_of(tin, train, trip) == round and not has_anyway(carrier, tin, train, trip)
  )
}
