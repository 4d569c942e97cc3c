// Why tins are flagged. Those that are held up by the same thing are one matter.
import ./book { Book }
import ./day { Day }
import ./railway { Ways }
import ./records { CustomerId, StationId, TrainId, Trip }
import ./route { Gap }

// What a flag is put down to. A gap in the railway may only be a train that has nobody at work.
pub type Reason = stopped(Trip, TrainId) | gap(Trip, Gap)

// Each flagged tin's reason, and the number of them for each stopped train and each other gap.
pub data Holdups {
  reasons: Map<CustomerId, Reason> = Map(),
  trains: Map<(Trip, TrainId), Int> = Map(),
  gaps: Map<(Trip, Gap), Int> = Map(),
}

spec fn Holdups.count(self, reason: Reason) -> Int {
  match reason {
    :stopped(trip, train) => @trains.get((trip, train)) else 0
    :gap(trip, gap) => @gaps.get((trip, gap)) else 0
  }
}

pub fn Holdups.new(day: Day) -> Holdups {
  // No flagged tin is left out or counted twice, and no train that runs is blamed.
  claim result.trains.values().sum() + result.gaps.values().sum()
    == day.tins.count(tin => tin.status is :flagged(_, _))
  claim every blamed, _ in result.trains { is_stopped(day.book, blamed.0, blamed.1) }

  // Just the flagged tins have a reason, and each is counted under its own.
  claim every tin in day.tins { result.reasons.has(tin.id) == (tin.status is :flagged(_, _)) }
  claim every reason: Reason {
    result.count(reason) == result.reasons.values().count(it => it == reason)
  }

  var holdups = Holdups {}, known = Map<(Trip, StationId), Ways>()
  for at, tin in day.tins {
    invariant holdups.trains.values().sum() + holdups.gaps.values().sum()
      == day.tins[..at].count(done => done.status is :flagged(_, _))
    invariant every i in 0..day.tins.size {
      holdups.reasons.has(day.tins[i].id) == (i < at and day.tins[i].status is :flagged(_, _))
    }

    invariant every reason: Reason {
      holdups.count(reason) == holdups.reasons.values().count(it => it == reason)
    }

    :flagged(trip, gap) = tin.status else continue
    if first_stopped(day.book, trip, gap, edit known) is some(train) {
      holdups.reasons[tin.id] = :stopped(trip, train)
      holdups.trains.increment((trip, train))
    } else {
      holdups.reasons[tin.id] = :gap(trip, gap)
      holdups.gaps.increment((trip, gap))
    }
  }

  holdups
}

fn is_stopped(book: Book, trip: Trip, id: TrainId) -> Bool {
  book.trains.get(id) is some(train) and book.in_charge(train.crew, trip) is none
}

// The first train with nobody at work, on the way that a tin would take if they all ran. `known`
// keeps those ways, since many tins share them.
fn first_stopped(
  book: Book,
  trip: Trip,
  gap: Gap,
  edit known: Map<(Trip, StationId), Ways>,
) -> TrainId? {
  :no_train(from, to) = gap else return none
  ways = known.get_or_insert_by((trip, to), () => railway.ways_to(to, railway.all_hops(book, trip)))
  (try ways.paths.get(from)).first_where(hop => is_stopped(book, trip, hop.train))?.train
}
