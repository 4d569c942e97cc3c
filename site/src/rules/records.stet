// What the organizer writes down. The Book decides which of these may stand together.
import json { Json }
import ./lid { Lid }
import ./marks { Mark }

pub type StationId = distinct Int
pub type RoundId = distinct Int
pub type DoorId = distinct Int
pub type CustomerId = distinct Int
pub type TrainId = distinct Int
pub type CarrierId = distinct Int

// The record that a form or a change is about. It's none for a new one, or one that has gone.
pub fn find<K: Key, V: Copy>(records: Map<K, V>, id: K?) -> V? { records.get(try id) }

// The two ends of a tin's day.
pub type Side = home | office

// Tins go out full in the morning, and come back empty in the afternoon.
pub type Trip = out | back

pub const map_width = 560
pub const map_height = 760

// A place on the map, from its top left corner.
pub data Spot is Json { x: Int, y: Int } where 0 <= x <= map_width and 0 <= y <= map_height

pub data Station is Json { name: Text, spot: Spot, mark: Mark }

pub type Limit = Int where it >= 1, "A carrier takes at least one tin."

// `limit` is how many tins they can manage on one trip.
pub data Carrier is Json { name: Text, limit: Limit, is_away: Bool = false }

// The carriers for one trip. The first who isn't away is in charge.
pub type Roster = List<CarrierId> where has_nobody_twice(it), "A list has nobody twice."

fn has_nobody_twice(carriers: [CarrierId]) -> Bool {
  every j in 0..carriers.size {
    every i in 0..j { carriers[i] != carriers[j] }
  }
}

// Who works a round on each trip. They're often the same people.
pub data Crew { out: Roster = [], back: Roster = [] }

pub Crew is Json {
  version = 2

  fn upgrade(take old: CrewV1) -> Crew { Crew { out: alone(old.out), back: alone(old.back) } }
}

// A crew as older books have it, with one carrier at most for each trip.
data CrewV1 { out: CarrierId? = none, back: CarrierId? = none }
pub CrewV1 is Json

fn alone(carrier: CarrierId?) -> Roster {
  if carrier is some(id) { [id] } else { [] }
}

pub fn Crew.on(self, trip: Trip) -> read Roster {
  match trip {
    :out => @out
    :back => @back
  }
}

// A walk or a ride between one station and some homes, or some offices.
pub data Round is Json { name: Text, side: Side, station: StationId, crew: Crew, mark: Mark }

// Who has been given each crate on a train. A crate is the tins that are bound for one round.
pub data Shares is Json {
  out: Map<RoundId, CarrierId> = Map(),
  back: Map<RoundId, CarrierId> = Map(),
}

pub fn Shares.on(self, trip: Trip) -> edit Map<RoundId, CarrierId> {
  match trip {
    :out => @out
    :back => @back
  }
}

// Takes back the crates of anyone who's off that trip's list.
pub fn Shares.among(self, crew: Crew) -> Shares {
  claim are_listed(result, crew)
  claim every trip: Trip {
    every round: RoundId {
      result.on(trip).get(round)
        == if @on(trip).get(round) is some(id) and crew.on(trip).has(id) { some(id) } else { none }
    }
  }

  Shares {
    out: @out.filter((_, carrier) => crew.out.has(carrier)),
    back: @back.filter((_, carrier) => crew.back.has(carrier)),
  }
}

fn are_listed(shares: Shares, crew: Crew) -> Bool {
  shares.out.all((_, carrier) => crew.out.has(carrier))
    and shares.back.all((_, carrier) => crew.back.has(carrier))
}

// A round on the railway. It calls at its stations in order on the way out, and in reverse on the
// way back.
pub data Train is Json {
  name: Text,
  calls: List<StationId>,
  crew: Crew,
  shares: Shares = Shares {},
} where are_listed(shares, crew), "A crate's carrier is on that trip's list."

// A home or an office.
pub data Door is Json { name: Text, side: Side, round: RoundId?, mark: Mark }

// `painted` is what's on the lid today, which may be behind the code that the book has issued.
pub data Customer is Json {
  name: Text,
  home: DoorId,
  office: DoorId,
  tin: Mark,
  is_paused: Bool = false,
  painted: Lid? = none,
}

// The way to a door from the railway.
pub data Address { station: StationId, round: RoundId, door: DoorId }
