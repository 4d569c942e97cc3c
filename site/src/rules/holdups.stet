// Why tins are flagged. Those that are held up by the same thing are one matter.
import ./book { Book }
import ./day { Day }
import ./railway { Ways }
import ./records { CustomerId, StationId, TrainId, Trip }
import ./route { Gap }

// What a flag is put down to. A gap in the railway may only be a train that has nobody at work.
pub type Reason = stopped(Trip, TrainId) | gap(Trip, Gap)

// Each flagged tin's reason, and the number of tins for each reason, in the order they're first
// met.
pub data Holdups { reasons: Map<CustomerId, Reason> = Map(), counts: Map<Reason, Int> = Map() }

pub fn Holdups.new(day: Day) -> Holdups {
  // No flagged tin is left out or counted twice, and no train that runs is blamed.
  claim result.counts.values().sum() == day.tins.count(tin => tin.status is :flagged(_, _))
  claim every reason, _ in result.counts {
    if reason is :stopped(trip, train) { is_stopped(day.book, trip, train) }
  }

  // Just the flagged tins have a reason, and each is counted under its own.
  claim every tin in day.tins { result.reasons.has(tin.id) == (tin.status is :flagged(_, _)) }
  claim every reason: Reason {
    (result.counts.get(reason) else 0) == result.reasons.values().count(it => it == reason)
  }

  var holdups = Holdups {}, known = Map<(Trip, StationId), Ways>()
  for at, tin in day.tins {
    invariant holdups.counts.values().sum()
      == day.tins[..at].count(done => done.status is :flagged(_, _))
    invariant every i in 0..day.tins.size {
      holdups.reasons.has(day.tins[i].id) == (i < at and day.tins[i].status is :flagged(_, _))
    }

    invariant every reason: Reason {
      (holdups.counts.get(reason) else 0) == holdups.reasons.values().count(it => it == reason)
    }

    :flagged(trip, gap) = tin.status else continue
    stopped = first_stopped(day.book, trip, gap, edit known)
    blamed: Reason = if stopped is some(train) { :stopped(trip, train) } else { :gap(trip, gap) }
    holdups.reasons[tin.id] = blamed
    holdups.counts.increment(blamed)
  }

  holdups
}

fn is_stopped(book: Book, trip: Trip, id: TrainId) -> Bool {
  book.trains.get(id) is some(train) and book.in_charge(train.crew, trip) is none
}

// The first train with nobody at work, on the way that a tin would take if they all ran. `known`
// keeps those ways, since many tins share them.
fn first_stopped(
  book: Book,
  trip: Trip,
  gap: Gap,
  edit known: Map<(Trip, StationId), Ways>,
) -> TrainId? {
  :no_train(from, to) = gap else return none
  ways = known.get_or_insert_by((trip, to), () => railway.ways_to(to, railway.all_hops(book, trip)))
  (try ways.paths.get(from)).first_where(hop => is_stopped(book, trip, hop.train))?.train
}
