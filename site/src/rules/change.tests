import json
import ./crates
import ./day { Day, Status }
import ./drawn_steps { Picks, Step, after_steps, change_for, pick, roster, shared_book }
import ./effect { Effect }
import ./lid { Lid }
import ./loads { Load }
import ./railway { Hop }
import ./records { Roster, Shares, Trip }
import ./sample { sample_book }
import ./slow_models { carrier_of_crate, check_loads, owner_by_lid }
import ./sorting { Point }

test "after any changes, lids lead to their owners, loads add up and the book reads back" (
  steps: List<Step>,
) {
  book = after_steps(sample_book(), steps)
  day = Day(book)
  for tin in day.tins { expect owner_by_lid(book, tin) == [tin.id] }
  for trip in Trip.all { check_loads(day, trip) }
  expect json.try_decode<Book>(json.encode(book)) == book
  expect repaint.repaints(Day(changed(book, :paint(repaint.repaints(day))))) == []
}

test "a pause takes just that tin off the loads, and resuming puts everything back" (
  steps: List<Step>,
  n: u8,
) {
  start = after_steps(sample_book(), steps)
  id = pick(start.customers, n) else return
  active = Day(changed(start, :pause(id, false)))
  paused = Day(changed(active.book, :pause(id, true)))
  expect paused.tins.filter(tin => tin.id != id) == active.tins.filter(tin => tin.id != id)
  tin = active.tin(id) else panic("every customer has a tin")
  for i, load in loads.loads(active) {
    relief = Trip.all.map(trip => if tin.route(trip)?.carriers().has(load.carrier) == true {
      1
    } else {
      0
    })

    expect loads.loads(paused)[i]
      == Load { ..load, out: load.out - relief[0], back: load.back - relief[1] }
  }

  expect Day(changed(paused.book, :pause(id, false))) == active
}

test "after any changes, a tin is with the carrier of its crate for its whole ride" (
  steps: List<Step>,
) {
  book = after_steps(shared_book(), steps)
  for tin in Day(book).tins {
    for (trip, door) in [(Trip.out, tin.customer.office), (Trip.back, tin.customer.home)] {
      for ride in (tin.route(trip) else continue).rides {
        round = book.doors[door].round else panic("the tin travels")
        expect carrier_of_crate(book, book.trains[ride.hop.train], trip, round) == ride.carrier
      }
    }
  }
}

// Sorts a tin by its lid and the sheets alone, and returns who takes it on each hop.
fn carriers_by_sheet(day: Day, lid: Lid, trip: Trip, from: StationId) -> List<CarrierId> {
  shared = sorting.shared_piles(day, trip)
  var point = Point.platform(from), carriers = List<CarrierId>()
  loop {
    mark = lid.mark(sorting.slot_read(point, trip))
    [row] = sorting.sheet(day, shared, point, trip).filter(it => it.marks.has(mark))
      else panic("a mark is in just one row")
    if point is :shared_pile(_) { expect sorting.sheet(day, shared, point, trip).size > 1 }
    match row.way {
      :train(ride) => {
        carriers.push(ride.carrier)
        point = :platform(ride.hop.to)
      }
      :by_round(pile) => point = :shared_pile(pile)
      else => return carriers
    }
  }
}

test "sorters who read one mark at a time give each tin to the carrier of its crate" (
  steps: List<Step>,
) {
  day = Day(after_steps(shared_book(), steps))
  for tin in day.tins {
    for trip in Trip.all {
      route = tin.route(trip) else continue
      lid = tin.lid else panic("the tin travels")
      expect carriers_by_sheet(day, lid, trip, route.from.station)
        == route.rides.map(it => it.carrier)
    }
  }
}

// Each tin's code, and then its trains on both trips, or else why it isn't travelling.
fn itineraries(book: Book) -> List<(Lid?, List<Hop>, Status?)> {
  Day(book).tins.map(tin => match tin.status {
    :travelling(out, back) => (tin.lid, (out.rides + back.rides).map(ride => ride.hop), none)
    else => (tin.lid, [], tin.status)
  })
}

test "giving out crates changes no code, no flag and no tin's trains" (
  steps: List<Step>,
  gifts: List<(u8, u8, u8)>,
) {
  before = after_steps(shared_book(), steps)
  after =
    after_steps(before, gifts.map(((train, round, carrier)) => Step.give(train, round, carrier)))
  expect itineraries(after) == itineraries(before)
}

test "a division hands no tin to another carrier on any train" (
  steps: List<Step>,
  n: u8,
  picks: Picks,
) {
  before = after_steps(shared_book(), steps)
  door = pick(before.doors, n) else panic("no step removes a door")
  crew = Crew { out: roster(before, picks), back: roster(before, picks) }
  division = Change.divide(before.doors[door].round else return, [door], "Half", crew)
  after = Day(changed(before, division) catch _ { return })
  for i, tin in Day(before).tins {
    for trip in Trip.all {
      was = tin.route(trip) else continue
      if after.tins[i].route(trip) is some(now) { expect now.rides == was.rides }
    }
  }
}

test "after any changes, a join puts both rounds' tins in the chosen round's crate" (
  steps: List<Step>,
  n: u8,
  m: u8,
) {
  before = after_steps(shared_book(), steps)
  some(:join(id, chosen)) = change_for(before, :join(n, m)) else return
  for tin in Day(changed(before, :join(id, chosen))).tins {
    for (trip, door) in [(Trip.out, tin.customer.office), (Trip.back, tin.customer.home)] {
      for ride in (tin.route(trip) else continue).rides {
        was = before.doors[door].round else panic("the tin travels")
        crate = if was == id { chosen } else { was }
        expect carrier_of_crate(before, before.trains[ride.hop.train], trip, crate) == ride.carrier
      }
    }
  }
}

// A carrier's load if he had just these crates on the train, by giving the rest to a stranger.
fn load_with(start: Book, id: TrainId, trip: Trip, carrier: CarrierId, rounds: [RoundId]) -> Int {
  var book = copy start
  listed: Roster = [book.save_carrier(none, Carrier { name: "Stranger", limit: 1 }), carrier]
  given = Map.of(rounds, round => (round, carrier))
  was = copy book.trains[id]
  book.save_train(id, match trip {
    :out => Train { ..was, crew: Crew { ..was.crew, out: listed }, shares: Shares { out: given } }
    :back => Train {
      ..was,
      crew: Crew { ..was.crew, back: listed },
      shares: Shares { back: given },
    }
  })

  loads.load(Day(book), carrier, trip)
}

type Few = Int where 1 <= it <= 5

test "a suggestion deals each crate by the load that its carrier would really have" (
  steps: List<Step>,
  limits: List<Few>,
  n: u8,
  trip: Trip,
) {
  var book = after_steps(shared_book(), steps)
  for i, id in book.carriers.keys() {
    book.save_carrier(id, Carrier { ..book.carriers[id], limit: limits.get(i) else 2 })
  }

  id = pick(book.trains, n) else return
  routes = Day(book).tins.filter_map(tin => tin.route(trip))
  bound_for = routes.filter(it => it.rides.any(ride => ride.hop.train == id)).map(it => it.to.round)
  at_work = book.trains[id].crew.on(trip).filter(it => book.carriers.get(it)?.is_away == false)
  var expected = Map<RoundId, CarrierId>()
  for size in reverse 1..=bound_for.size {
    for round in book.rounds.keys().filter(round => bound_for.count(it => it == round) == size) {
      over = at_work.map(carrier => {
        his = expected.filter((_, it) => it == carrier).keys() + [round]
        load_with(book, id, trip, carrier, his) - book.carriers[carrier].limit
      })

      place = over.find_where(it => it <= 0)
        else over.find_where(it => over.min() == it)
        else panic("the train runs")
      expected[round] = at_work[place]
    }
  }

  expect crates.deal(Day(book), id, trip, book.rounds.keys()) == expected
}

test "marking someone away and back leaves everything as it was" (steps: List<Step>, n: u8) {
  before = after_steps(shared_book(), steps + [:away(n, false)])
  after = after_steps(before, [:away(n, true), :away(n, false)])
  expect json.encode(after) == json.encode(before) and Day(after) == Day(before)
}

fn excess_of(day: Day, carrier: CarrierId, trip: Trip) -> Int {
  limit = day.book.carriers.get(carrier)?.limit else return 0
  max(loads.load(day, carrier, trip) - limit, 0)
}

test "a preview names the tins that could travel again, and the carriers who'd be further over" (
  earlier: List<Step>,
  later: List<Step>,
) {
  before = Day(after_steps(sample_book(), earlier))
  after = Day(after_steps(before.book, later))
  preview = Effect(before, after)
  expect preview.mended == after.book.customers.keys().filter(id => {
    before.tin(id)?.status is some(:flagged(_, _))
      and after.tin(id)?.status is some(:travelling(_, _))
  })

  expect preview.overloaded.map(load => load.carrier) == after.book.carriers.keys()
    .filter(id => Trip.all.any(trip => excess_of(after, id, trip) > excess_of(before, id, trip)))
}

test "a customer can be entered along with a new home" {
  before = sample_book()
  home = DoorEntry { name: "Palm Court", side: :home, round: sample.round(before, "Versova") }
  book = changed(
    before,
    :customer(none, "Gita", :new(home), :known(sample.door(before, "Kohinoor")), none),
  )
  expect book.lid(sample.customer(book, "Gita"))?.code() == "AN-A-4/DA-1-KO-2"
}
