// The Book is everything that the organizer has recorded. Other modules can read it, but can only
// change it by the methods in its parts, and each of those has to keep the claims below. A saved
// book is tested against them as it's read.
import json { Json }
import ./lid { Half, Lid }
import ./marks { Alphabet, Mark, is_paintable, look_alike, strokes }
import ./records {
  Address, Carrier, CarrierId, Crew, Customer, CustomerId, Door, DoorId, Round, RoundId, Shares,
  Side, Spot, Station, StationId, Train, TrainId, Trip,
}
import ./scheme { Kind, Scheme }

part book/stations
part book/carriers
part book/rounds
part book/trains
part book/doors
part book/customers
part book/lids
part book/paint
part book/dividing
part book/joining
part book/remarking
part book/look_alikes
part book/mix_ups
part book/flaws

pub type Book {
  pub readonly scheme: Scheme,
  pub readonly stations: Map<StationId, Station>,
  pub readonly carriers: Map<CarrierId, Carrier>,
  pub readonly rounds: Map<RoundId, Round>,
  pub readonly trains: Map<TrainId, Train>,
  pub readonly doors: Map<DoorId, Door>,
  pub readonly customers: Map<CustomerId, Customer>,
  next_id: Int,
}
  // A mark only has to differ from those that it's sorted against, which is what keeps it short.
  // allow(slow-guard): one service has hundreds of records, and not millions.
  claim every i, a in @stations {
    every j, b in @stations { i == j or a.mark != b.mark }
  }
  // allow(slow-guard): as above.
  claim every i, a in @rounds {
    every j, b in @rounds { i == j or a.station != b.station or a.mark != b.mark }
  }
  // allow(slow-guard): as above.
  claim every i, a in @doors {
    every j, b in @doors {
      i == j or a.round is none or a.round != b.round or a.mark != b.mark
    }
  }
  // allow(slow-guard): as above.
  claim every i, a in @customers {
    every j, b in @customers { i == j or a.office != b.office or a.tin != b.tin }
  }
  // Whatever a record refers to is in the book, and on the right side of it.
  claim every _, customer in @customers {
    @doors.get(customer.home)?.side == Side.home
      and @doors.get(customer.office)?.side == Side.office
  }
  claim every _, round in @rounds { @stations.has(round.station) }
  claim every _, train in @trains {
    every call in train.calls { @stations.has(call) }
  }
  claim every _, door in @doors {
    if door.round is some(round) { @rounds.get(round)?.side == door.side }
  }
  // A new record never takes an old one's id.
  claim every id, _ in @stations { Int(id) < @next_id }
  claim every id, _ in @carriers { Int(id) < @next_id }
  claim every id, _ in @rounds { Int(id) < @next_id }
  claim every id, _ in @trains { Int(id) < @next_id }
  claim every id, _ in @doors { Int(id) < @next_id }
  claim every id, _ in @customers { Int(id) < @next_id }
  // No change ever brings two look-alike marks together.
  claim every method {
    if is_legible(old self) { is_legible(self) }
  }

pub Book is Json { is_saved = true }

// Whether no two marks that are sorted against each other look alike. A book doesn't have to
// be, since one that was saved with such a pair still has to open.
pub spec fn is_legible(book: Book) -> Bool {
  opaque

  (every i, a in book.stations {
    every j, b in book.stations { i == j or not look_alike(a.mark, b.mark) }
  })
    and (every i, a in book.rounds {
      every j, b in book.rounds {
        i == j or a.station != b.station or not look_alike(a.mark, b.mark)
      }
    })
    and (every i, a in book.doors {
      every j, b in book.doors {
        i == j or a.round is none or a.round != b.round or not look_alike(a.mark, b.mark)
      }
    })
    and every i, a in book.customers {
      every j, b in book.customers {
        i == j or a.office != b.office or not look_alike(a.tin, b.tin)
      }
    }
}

pub fn Book.new() -> Book {
  claim is_legible(result)

  Book {
    scheme: Scheme {},
    stations: Map(),
    carriers: Map(),
    rounds: Map(),
    trains: Map(),
    doors: Map(),
    customers: Map(),
    next_id: 1,
  }
}

// Why a change wasn't made. A record is `gone` if another tab has removed it, and a form is
// `outdated` if another tab has changed its record. One that the form refers to is `not_as_picked`
// if another tab has renamed it, moved it or put another in its place.
pub type Refusal =
  | gone
  | outdated
  | not_as_picked(name: Text)
  | in_use
  | wrong_side
  | too_few_calls
  | nothing_divided
  | not_joinable
  | mark_taken(Mark)
  | number_held(holder: Text)

fn new_id(edit next_id: Int) -> Int {
  next_id += 1
  next_id - 1
}

// The record with this id, if there's an id at all.
fn look_up<K: Key, V: Copy>(records: Map<K, V>, id: K?) -> V? {
  records.get(try id) else fail Refusal.gone
}

// The mark that a record could go on using. If it's moving among new rivals, it gives up a mark
// that could be mistaken for one of theirs.
fn mark_to_keep(current: Mark?, is_moving: Bool, taken: [Mark]) -> Mark? {
  mark = try current
  if is_moving and taken.any(other => look_alike(other, mark)) { none } else { mark }
}

// Settles a record's mark. One that was picked by hand is used or refused. Otherwise the record
// keeps the mark that it has wherever it can, so that no lid is repainted without need.
fn choose_mark(
  alphabet: Alphabet,
  name: Str,
  picked: Mark?,
  current: Mark?,
  taken: [Mark],
) -> Mark {
  claim if succeeds { not taken.has(result) }
  claim if succeeds and (picked is not none or current != result) {
    every other in taken { not look_alike(other, result) }
  }

  claim if picked is some(mark) { fails or result == mark } else { succeeds }
  claim if picked is some(mark) {
    succeeds == every other in taken { not look_alike(other, mark) }
  }

  claim if picked is none and current is some(mark) and not taken.has(mark) {
    succeeds and result == mark
  }

  if picked is some(mark) {
    if taken.first_where(other => look_alike(other, mark)) is some(other) {
      fail Refusal.mark_taken(other)
    }

    return mark
  }

  if current is some(mark) and not taken.has(mark) { return mark }
  alphabet.first_free(name, taken)
}
