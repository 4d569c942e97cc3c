// On a train, the tins that are bound for one round are a crate.
import ./day { Day, Tin }
import ./records { RoundId, TrainId, Trip }

// The round whose crate the tin is in, if it rides this train today.
pub fn crate_of(tin: Tin, train: TrainId, trip: Trip) -> RoundId? {
  route = try tin.route(trip)
  if route.rides.any(ride => ride.hop.train == train) { route.to.round } else { none }
}

// The number of tins in each of a train's crates that has any.
pub fn sizes(day: Day, train: TrainId, trip: Trip) -> Map<RoundId, Int> {
  claim every round: RoundId {
    tins = day.tins.count(tin => crate_of(tin, train, trip) == round)
    result.get(round) == if tins > 0 { some(tins) } else { none }
  }

  var counts = Map<RoundId, Int>()
  for tin in day.tins { counts.increment(crate_of(tin, train, trip) else continue) }
  counts
}
