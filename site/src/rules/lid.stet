// A lid has seven marks: a station, a round and a door for each end of the day, and a tin number.
import json { Json }
import ./marks { Mark, look_alike, strokes }

// The marks that lead to one door.
pub data Half is Json { station: Mark, round: Mark, door: Mark }

// Whether sorters could take the way to one door for the way to the other.
pub spec fn Half.looks_like(self, other: Half) -> Bool {
  look_alike(@station, other.station)
    and look_alike(@round, other.round)
    and look_alike(@door, other.door)
}

pub fn Half.strokes(self) -> (Text, Text, Text) {
  (strokes(@station), strokes(@round), strokes(@door))
}

// The tin's number tells apart the tins that go to one office.
pub data Lid is Json { home: Half, office: Half, tin: Mark }

// The places on a lid.
pub table Slot   | label: Str {
  home_station   | "Home station"
  home_round     | "Home round"
  home           | "Home"
  office_station | "Office station"
  office_round   | "Office round"
  office         | "Office"
  tin            | "Tin number"
}

pub fn Lid.mark(self, slot: Slot) -> Mark {
  match slot {
    :home_station => @home.station
    :home_round => @home.round
    :home => @home.door
    :office_station => @office.station
    :office_round => @office.round
    :office => @office.door
    :tin => @tin
  }
}

// The lid written on one line, as in AN-A-3/CG-2-ET-1.
pub fn Lid.code(self) -> Text { "{@home.code()}/{@ending()}" }

// The last four marks, which take the tin to a desk.
pub fn Lid.ending(self) -> Text { "{@office.code()}-{@tin}" }

fn Half.code(self) -> Text { "{@station}-{@round}-{@door}" }
