import ./drawn_steps { Step, after_steps }
import ./sample { sample_book }

test "an effect names the tins that a change would flag, or mend" {
  var book = sample_book()
  before = Day(book)
  book.set_away(sample.carrier(book, "Baban"), true)
  dev = sample.customer(book, "Dev")
  expect Effect(before, Day(book)) == Effect { flagged: [dev] }
  expect Effect(Day(book), before) == Effect { mended: [dev] }
}

test "an effect names a carrier whom it overloads, but not one who was already" {
  var book = sample_book()
  before = Day(book)
  book.set_paused(sample.customer(book, "Farid"), false)
  kisan = Load { carrier: sample.carrier(book, "Kisan"), out: 5, back: 5, limit: 4 }
  expect Effect(before, Day(book)) == Effect { overloaded: [kisan] }
  expect Effect(Day(book), Day(book)) == Effect {}
}

// Who works each train out and back. There are so few that each is often over on one trip already.
type Listing = [(u8, u8); 3]

fn with_trains_worked_by(listing: Listing) -> Day {
  var book = sample_book()
  names = ["Ganpat", "Sopan", "Tukaram"]
  for name in names { sample.set_limit(edit book, name, 2) }
  for i, train in ["Western", "Central", "Town"] {
    (out, back) = listing[i]
    sample.list_for_train(edit book, train, [names[out % 3]], [names[back % 3]])
  }

  Day(book)
}

test "an effect names whoever has more tins on a trip, and too many" (
  first: Listing,
  second: Listing,
) {
  (before, after) = (with_trains_worked_by(first), with_trains_worked_by(second))
  expect Effect(before, after).overloaded == loads.loads(after).filter(now => {
    Trip.all.any(trip => {
      loads.load(after, now.carrier, trip) > max(now.limit, loads.load(before, now.carrier, trip))
    })
  })
}

fn excess_of(day: Day, carrier: CarrierId, trip: Trip) -> Int {
  limit = day.book.carriers.get(carrier)?.limit else return 0
  max(loads.load(day, carrier, trip) - limit, 0)
}

test "a preview names the tins that could travel again, and the carriers who'd be further over" (
  earlier: List<Step>,
  later: List<Step>,
) {
  before = Day(after_steps(sample_book(), earlier))
  after = Day(after_steps(before.book, later))
  preview = Effect(before, after)
  expect preview.mended == after.book.customers.keys().filter(id => {
    before.tin(id)?.status is some(:flagged(_, _))
      and after.tin(id)?.status is some(:travelling(_, _))
  })

  expect preview.overloaded.map(load => load.carrier) == after.book.carriers.keys()
    .filter(id => Trip.all.any(trip => excess_of(after, id, trip) > excess_of(before, id, trip)))
}
