// Finds the way by rail from each station to each other one.
//
// A sorter on a platform reads only the station mark. So the ways to one station have to agree:
// wherever two of them meet, they go on together.
import ./book { Book }
import ./records { StationId, Train, TrainId, Trip }

// A ride from one of a train's calls to its next.
pub data Hop { train: TrainId, from: StationId, to: StationId }

// Whether a train with someone at work today really makes this hop on this trip.
pub spec fn is_running(book: Book, trip: Trip, hop: Hop) -> Bool {
  train = book.trains.get(hop.train) else return false
  (earlier, later) = if trip is :out { (hop.from, hop.to) } else { (hop.to, hop.from) }
  book.in_charge(train.crew, trip) is not none and calls_next(train, earlier, later)
}

pub spec fn calls_next(train: Train, earlier: StationId, later: StationId) -> Bool {
  any i in 0..train.calls.size - 1 { train.calls[i] == earlier and train.calls[i + 1] == later }
}

// Whether these hops join up, and go from one station to the other.
pub spec fn leads(path: [Hop], from: StationId, to: StationId) -> Bool {
  if path.is_empty() { return from == to }
  path[0].from == from
    and path[path.size - 1].to == to
    and every i in 1..path.size { path[i - 1].to == path[i].from }
}

pub fn running_hops(book: Book, trip: Trip) -> List<Hop> {
  claim every hop: Hop { result.has(hop) == is_running(book, trip, hop) }

  all_hops(book, trip).filter(hop => book.in_charge(book.trains[hop.train].crew, trip) is not none)
}

// The hops that there would be if every train ran.
pub fn all_hops(book: Book, trip: Trip) -> List<Hop> {
  claim every hop: Hop {
    result.has(hop)
      == (book.trains.get(hop.train) is some(train)
        and if trip is :out {
          calls_next(train, hop.from, hop.to)
        } else {
          calls_next(train, hop.to, hop.from)
        })
  }

  book.trains.keys().flat_map(id => hops_of(id, book.trains[id], trip))
}

fn hops_of(id: TrainId, train: Train, trip: Trip) -> List<Hop> {
  claim every hop: Hop {
    result.has(hop)
      == (hop.train == id
        and if trip is :out {
          calls_next(train, hop.from, hop.to)
        } else {
          calls_next(train, hop.to, hop.from)
        })
  }

  stretches(train).map(((earlier, later)) => match trip {
    :out => Hop { train: id, from: earlier, to: later }
    :back => Hop { train: id, from: later, to: earlier }
  })
}

// Each of a train's calls with the one after it.
pub fn stretches(train: Train) -> List<(StationId, StationId)> {
  claim every earlier: StationId {
    every later: StationId {
      result.has((earlier, later)) == calls_next(train, earlier, later)
    }
  }

  List.filled_by(max(train.calls.size - 1, 0), i => (train.calls[i], train.calls[i + 1]))
}

// Whether the same trains make the same calls with the same crews, whoever has which crate.
pub spec fn has_same_railway(before: Book, after: Book) -> Bool {
  identical(after.carriers, before.carriers)
    and after.trains.keys() == before.trains.keys()
    and every id, was in before.trains {
      after.trains.get(id) is some(now) and now.calls == was.calls and now.crew == was.crew
    }
}

pub proof fn hops_ignore_shares(before: Book, after: Book, trip: Trip) {
  require has_same_railway(before, after)

  claim running_hops(before, trip) == running_hops(after, trip)

  proof flat_map_same(
    before.trains.keys(),
    id => hops_of(id, before.trains[id], trip),
    after.trains.keys(),
    id => hops_of(id, after.trains[id], trip),
  )

  prove all_hops(before, trip) == all_hops(after, trip)
  proof filter_same(
    all_hops(before, trip),
    hop => before.in_charge(before.trains[hop.train].crew, trip) is not none,
    hop => after.in_charge(after.trains[hop.train].crew, trip) is not none,
  )
}

// The path to one station from each station that has one.
pub type Ways { pub readonly to: StationId, pub readonly paths: Map<StationId, List<Hop>> }
  claim @paths.has(@to)
  claim every from, path in @paths { leads(path, from, @to) }
  claim every _, path in @paths {
    every hop in path { hop.from != @to and @paths.has(hop.from) }
  }
  // All the paths leave a station by the same hop.
  claim every _, path in @paths {
    every _, other in @paths {
      every a in path {
        every b in other { a.from != b.from or a == b }
      }
    }
  }

// Grows the paths backward from the destination, a station at a time and the shortest first.
pub fn ways_to(to: StationId, hops: [Hop]) -> Ways {
  claim result.to == to
  claim every _, path in result.paths {
    every hop in path { hops.has(hop) }
  }

  claim every hop in hops {
    if result.paths.has(hop.to) { result.paths.has(hop.from) }
  }

  var ways = Ways { to, paths: Map.of_pairs([(to, List<Hop>())]) }
  loop {
    joining = hops.filter(hop => ways.paths.has(hop.to) and not ways.paths.has(hop.from))
    best = joining.min_by(hop => cost(hop, ways.paths[hop.to])) else return ways
    ways.join(best)
  }
}

fn Ways.join(edit self, hop: Hop) {
  require @paths.has(hop.to) and not @paths.has(hop.from)

  @paths[hop.from] = [hop] + @paths[hop.to]
}

// The fewest stops win, and after that the fewest changes of train.
fn cost(hop: Hop, onward: [Hop]) -> (Int, Int) {
  path = [hop] + onward
  var changes = 0
  for i in 1..path.size {
    if path[i - 1].train != path[i].train { changes += 1 }
  }

  (path.size, changes)
}
