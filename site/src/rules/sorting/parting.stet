// The proof of the brief's first rule.
part of sorting

// Two tins that part ways at a sorting point always differ in the mark read there.
pub proof fn parting_tins_differ(
  day: Day,
  shared: Set<StationPile>,
  trip: Trip,
  a: Tin,
  b: Tin,
  one: Turn,
  other: Turn,
) {
  require are_shared_piles(day, trip, shared)
  require day.tins.has(a) and takes(shared, a, trip, one)
  require day.tins.has(b) and takes(shared, b, trip, other)
  require one.at == other.at and one.way != other.way

  claim mark_read(a, one.at, trip) is some(mark)
    and mark_read(b, one.at, trip) is some(other_mark)
    and mark != other_mark

  // Nor can a sorter take one for the other, unless `Book.look_alikes` reports a pair.
  claim if is_legible(day.book)
      and mark_read(a, one.at, trip) is some(mark)
      and mark_read(b, one.at, trip) is some(other_mark) {
    not look_alike(mark, other_mark)
  }

  proof parting_tins_are_bound_apart(day, shared, trip, a, b, one, other)
  proof book.only_equal_marks_look_alike(day.book, a.customer.home, b.customer.home)
  proof book.only_equal_marks_look_alike(day.book, a.customer.office, b.customer.office)
  proof book.only_equal_numbers_look_alike(day.book, a.id, b.id)
}

// Whether two routes end at different places, of the kind that's told apart at this point.
spec fn are_bound_apart(point: Point, one: Route, other: Route) -> Bool {
  match point {
    :platform(_) => one.to.station != other.to.station
    :shared_pile(_) | :yard(_) =>
      one.to.station == other.to.station and one.to.round != other.to.round
    :street(_) => one.to.round == other.to.round and one.to.door != other.to.door
    :lobby(_) => one.to.door == other.to.door
  }
}

proof fn parting_tins_are_bound_apart(
  day: Day,
  shared: Set<StationPile>,
  trip: Trip,
  a: Tin,
  b: Tin,
  one: Turn,
  other: Turn,
) {
  require are_shared_piles(day, trip, shared)
  require day.tins.has(a) and takes(shared, a, trip, one)
  require day.tins.has(b) and takes(shared, b, trip, other)
  require one.at == other.at and one.way != other.way

  claim a.route(trip) is some(first)
    and b.route(trip) is some(second)
    and are_bound_apart(one.at, first, second)
  claim if one.at is :lobby(_) { trip is :out and a.id != b.id }

  if a.route(trip) is some(first) and b.route(trip) is some(second) {
    prove go_together(a, b, trip) and go_together(b, a, trip)
    prove every x in first.rides {
      every y in second.rides {
        if pile_of(first, x) == pile_of(second, y) {
          x == y or (shared.has(pile_of(first, x)) and first.to.round != second.to.round)
        }
      }
    } by {
      piles_leave_together(day, shared, trip, a, b, first, second, x, y)
    }
  }
}

// A pile leaves by one ride, unless it's shared, and then each of its crates does.
proof fn piles_leave_together(
  day: Day,
  shared: Set<StationPile>,
  trip: Trip,
  a: Tin,
  b: Tin,
  first: Route,
  second: Route,
  x: Ride,
  y: Ride,
) {
  require are_shared_piles(day, trip, shared)
  require day.tins.has(a) and a.route(trip) == first and first.rides.has(x)
  require day.tins.has(b) and b.route(trip) == second and second.rides.has(y)
  require pile_of(first, x) == pile_of(second, y)

  claim x == y or (shared.has(pile_of(first, x)) and first.to.round != second.to.round)

  prove go_together(a, b, trip) and x.hop == y.hop
  prove is_unbroken(day.book, a.customer, trip, first)
    and is_unbroken(day.book, b.customer, trip, second)
  prove leaves_with(day, trip, pile_of(first, x), x.carrier)
    and leaves_with(day, trip, pile_of(first, x), y.carrier)
}
