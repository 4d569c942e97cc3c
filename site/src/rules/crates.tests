import ./book { Book }
import ./drawn_steps { Step, after_steps, pick, shared_book }
import ./loads
import ./records { Carrier, Crew, Roster, Shares, Train }
import ./slow_models { carrier_of_crate }

test "after any changes, a tin is with the carrier of its crate for its whole ride" (
  steps: List<Step>,
) {
  book = after_steps(shared_book(), steps)
  for tin in Day(book).tins {
    for (trip, door) in [(Trip.out, tin.customer.office), (Trip.back, tin.customer.home)] {
      for ride in (tin.route(trip) else continue).rides {
        round = book.doors[door].round else panic("the tin travels")
        expect carrier_of_crate(book, book.trains[ride.hop.train], trip, round) == ride.carrier
      }
    }
  }
}

// A carrier's load if he had just these crates on the train, by giving the rest to a stranger.
fn load_with(start: Book, id: TrainId, trip: Trip, carrier: CarrierId, rounds: [RoundId]) -> Int {
  var book = copy start
  listed: Roster = [book.save_carrier(none, Carrier { name: "Stranger", limit: 1 }), carrier]
  given = Map.of(rounds, round => (round, carrier))
  was = copy book.trains[id]
  book.save_train(id, match trip {
    :out => Train { ..was, crew: Crew { ..was.crew, out: listed }, shares: Shares { out: given } }
    :back => Train {
      ..was,
      crew: Crew { ..was.crew, back: listed },
      shares: Shares { back: given },
    }
  })

  loads.load(Day(book), carrier, trip)
}

type Few = Int where 1 <= it <= 5

test "a suggestion deals each crate by the load that its carrier would really have" (
  steps: List<Step>,
  limits: List<Few>,
  n: u8,
  trip: Trip,
) {
  var book = after_steps(shared_book(), steps)
  for i, id in book.carriers.keys() {
    book.save_carrier(id, Carrier { ..book.carriers[id], limit: limits.get(i) else 2 })
  }

  id = pick(book.trains, n) else return
  routes = Day(book).tins.filter_map(tin => tin.route(trip))
  bound_for = routes.filter(it => it.rides.any(ride => ride.hop.train == id)).map(it => it.to.round)
  at_work = book.trains[id].crew.on(trip).filter(it => book.carriers.get(it)?.is_away == false)
  var expected = Map<RoundId, CarrierId>()
  for size in reverse 1..=bound_for.size {
    for round in book.rounds.keys().filter(round => bound_for.count(it => it == round) == size) {
      over = at_work.map(carrier => {
        his = expected.filter((_, it) => it == carrier).keys() + [round]
        load_with(book, id, trip, carrier, his) - book.carriers[carrier].limit
      })

      place = over.find_where(it => it <= 0)
        else over.find_where(it => over.min() == it)
        else panic("the train runs")
      expected[round] = at_work[place]
    }
  }

  expect deal(Day(book), id, trip, book.rounds.keys()) == expected
}
