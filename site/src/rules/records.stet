// What the organizer writes down. The Book decides which of these may stand together.
import json { Json }
import ./lid { Lid }
import ./marks { Mark }

pub type StationId = distinct Int
pub type RoundId = distinct Int
pub type DoorId = distinct Int
pub type CustomerId = distinct Int
pub type TrainId = distinct Int
pub type CarrierId = distinct Int

// The two ends of a tin's day.
pub type Side = home | office

// Tins go out full in the morning, and come back empty in the afternoon.
pub type Trip = out | back

pub const map_width = 560
pub const map_height = 760

// A place on the map, from its top left corner.
pub data Spot is Json { x: Int, y: Int } where 0 <= x <= map_width and 0 <= y <= map_height

pub data Station is Json { name: Text, spot: Spot, mark: Mark }

pub type Limit = Int where it >= 1, "A carrier takes at least one tin."

// `limit` is how many tins they can manage on one trip.
pub data Carrier is Json { name: Text, limit: Limit, is_away: Bool = false }

// Who works a round on each trip. It's often the same person.
pub data Crew is Json { out: CarrierId? = none, back: CarrierId? = none }

pub fn Crew.on(self, trip: Trip) -> CarrierId? {
  match trip {
    :out => @out
    :back => @back
  }
}

// A walk or a ride between one station and some homes, or some offices.
pub data Round is Json { name: Text, side: Side, station: StationId, crew: Crew, mark: Mark }

// A round on the railway. It calls at its stations in order on the way out, and in reverse on the
// way back.
pub data Train is Json { name: Text, calls: List<StationId>, crew: Crew }

// A home or an office.
pub data Door is Json { name: Text, side: Side, round: RoundId?, mark: Mark }

// `painted` is what's on the lid today, which may be behind the code that the book has issued.
pub data Customer is Json {
  name: Text,
  home: DoorId,
  office: DoorId,
  tin: Mark,
  is_paused: Bool = false,
  painted: Lid? = none,
}

// The way to a door from the railway.
pub data Address { station: StationId, round: RoundId, door: DoorId }
