// A tin's trip told in words, with a step for each sorting point.
import ./rules/book { Book }
import ./rules/day { Day, Tin }
import ./rules/lid { Slot }
import ./rules/railway { Hop }
import ./rules/records { StationId, Trip }
import ./rules/route { Route }
import ./rules/sorting { Point, Turn }
import ./words

// `slot` is the mark that's read, and `near` is the station to show on the map.
pub data Step { place: Text, action: Text, slot: Slot?, near: StationId }

pub fn steps(day: Day, tin: Tin, trip: Trip) -> List<Step> {
  book = day.book
  route = tin.route(trip) else return []
  var steps: List<Step> = [collection(book, route)]
  var last_hop: Hop? = none
  for turn in sorting.turns(sorting.shared_piles(day, trip), tin, trip) {
    steps.push(Step {
      place: place_name(book, turn.at),
      action: action(book, tin, route, turn, last_hop),
      slot: sorting.slot_read(turn.at, trip),
      near: match turn.at {
        :platform(station) => station
        :shared_pile(pile) => pile.at
        else => route.to.station
      },
    })

    if turn.way is :train(ride) { last_hop = ride.hop }
  }

  steps
}

fn collection(book: Book, route: Route) -> Step {
  carrier = words.carrier_name(book, route.pickup)
  Step {
    place: words.door_name(book, route.from.door),
    action: "{carrier} collects it on the {words.round_name(book, route.from.round)} round.",
    slot: none,
    near: route.from.station,
  }
}

pub fn place_name(book: Book, point: Point) -> Text {
  match point {
    :platform(station) => "{words.station_name(book, station)} platform"
    :shared_pile(pile) =>
      "{words.station_name(book, pile.at)} platform, pile for {words.station_name(book, pile.to)}"
    :yard(station) => "{words.station_name(book, station)} yard"
    :street(round) => "{words.round_name(book, round)} round"
    :lobby(door) => "{words.door_name(book, door)} lobby"
  }
}

fn action(book: Book, tin: Tin, route: Route, turn: Turn, last_hop: Hop?) -> Text {
  drop = words.carrier_name(book, route.drop)
  match turn.way {
    :train(ride) => {
      (carrier, train) =
        (words.carrier_name(book, ride.carrier), words.train_name(book, ride.hop.train))
      if last_hop?.train != ride.hop.train { return "{carrier} takes it on the {train}." }
      if turn.at is :shared_pile(_) {
        "It stays with {carrier} on the {train}."
      } else {
        "It stays on the {train}."
      }
    }
    :by_round(pile) =>
      "It's in the pile for {words.station_name(book, pile.to)}, which is sorted by round."
    :exit => if last_hop is none { "It needs no train." } else { "It leaves the railway." }
    :round(round) => "{drop} takes it on the {words.round_name(book, round)} round."
    :door(door) => "It's left at {words.door_name(book, door)}."
    :owner(_) => "It reaches {tin.customer.name}."
  }
}
