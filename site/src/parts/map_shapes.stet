// The geometry of the map.
import ../rules/book { Book }
import ../rules/railway
import ../rules/records { Spot, StationId, TrainId }

// The line between two of a train's calls. `hue` tells the trains apart.
pub data Track { train: TrainId, hue: Int, ends: (StationId, StationId), curve: Curve }

pub data Curve { from: Spot, bend_x: Int, bend_y: Int, to: Spot }

const hue_count = 6

const clearance = 26.0
const track_gap = 18.0

pub fn hue_at(position: Int) -> Int { position % hue_count + 1 }

pub fn tracks(book: Book) -> List<Track> {
  var tracks = List<Track>()
  for position, train in book.trains.keys() {
    for (a, b) in railway.stretches(book.trains[train]) {
      ends = in_order(a, b)
      beside = tracks.count(track => track.ends == ends)
      curve = curve_between(book, ends, beside)
      tracks.push(Track { train, hue: hue_at(position), ends, curve })
    }
  }

  tracks
}

// A track is the same whichever way it's ridden.
pub fn in_order(a: StationId, b: StationId) -> (StationId, StationId) {
  if Int(a) <= Int(b) { (a, b) } else { (b, a) }
}

// A track is straight, unless it would hide another or run through a station that it skips.
fn curve_between(book: Book, ends: (StationId, StationId), beside: Int) -> Curve {
  (from, to) = (book.stations[ends.0].spot, book.stations[ends.1].spot)
  is_blocked = book.stations.any((_, station) => is_in_the_way(station.spot, from, to))
  swing = F64(beside) * track_gap + if is_blocked { 4.0 * clearance } else { 0.0 }
  length = max(distance(from, to), 1.0)
  Curve {
    from,
    bend_x: (from.x + to.x) / 2 + nearest(F64(from.y - to.y) * swing / length),
    bend_y: (from.y + to.y) / 2 + nearest(F64(to.x - from.x) * swing / length),
    to,
  }
}

fn is_in_the_way(spot: Spot, from: Spot, to: Spot) -> Bool {
  length = distance(from, to)
  is_between = distance(spot, from) < length and distance(spot, to) < length
  area = (to.x - from.x) * (spot.y - from.y) - (to.y - from.y) * (spot.x - from.x)
  is_between and F64(area.abs()) < clearance * length
}

fn distance(a: Spot, b: Spot) -> F64 { F64((a.x - b.x).pow(2) + (a.y - b.y).pow(2)).sqrt() }

fn nearest(x: F64) -> Int { x.round().to_int() else 0 }

test "a track bends only to clear a station or another track" {
  (top, bottom) = (Spot { x: 100, y: 100 }, Spot { x: 100, y: 300 })
  expect is_in_the_way(Spot { x: 120, y: 200 }, top, bottom)
  for clear in [Spot { x: 130, y: 200 }, Spot { x: 100, y: 400 }, top] {
    expect not is_in_the_way(clear, top, bottom)
  }
}
