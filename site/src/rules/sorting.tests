import ./drawn_steps { Step, after_steps, shared_book }
import ./lid { Lid }
import ./sample { sample_book }

// Each row's marks, and then whose tins are in it.
fn sorted_at(point: Point, trip: Trip) -> List<Text> {
  today = Day(sample_book())
  sheet(today, shared_piles(today, trip), point, trip).map(row => {
    "{row.marks.join("+")}: {row.tins.map(tin => tin.customer.name).join(" ")}"
  })
}

test "tins for several stations share a train" {
  andheri = sample.station(sample_book(), "Andheri")
  expect sorted_at(:platform(andheri), :out) == ["CG+DA: Asha Bina Chetan Dev"]
}

test "the junction reads the office station going out, and the home station coming back" {
  dadar = sample.station(sample_book(), "Dadar")
  expect sorted_at(:platform(dadar), :out) == ["CG: Asha Chetan Dev Esha", "DA: Bina"]
  expect sorted_at(:platform(dadar), :back) == ["AN: Asha Bina Chetan Dev", "KU: Esha"]
}

test "the yard, the street and the lobby each read their own mark" {
  book = sample_book()
  expect sorted_at(:yard(sample.station(book, "Church Gate")), :out)
    == ["1: Asha Chetan Esha", "2: Dev"]
  expect sorted_at(:street(sample.round(book, "Nariman Point")), :out)
    == ["ET: Asha Esha", "AI: Chetan"]
  expect sorted_at(:lobby(sample.door(book, "Express Towers")), :out) == ["1: Asha", "2: Esha"]
  expect sorted_at(:street(sample.round(book, "Versova")), :back)
    == ["1: Asha Bina", "2: Chetan", "3: Dev"]
}

// Sorts a tin by its lid and the sheets alone, and returns who takes it on each hop.
fn carriers_by_sheet(day: Day, lid: Lid, trip: Trip, from: StationId) -> List<CarrierId> {
  shared = shared_piles(day, trip)
  var point = Point.platform(from), carriers = List<CarrierId>()
  loop {
    mark = lid.mark(slot_read(point, trip))
    [row] = sheet(day, shared, point, trip).filter(it => it.marks.has(mark))
      else panic("a mark is in just one row")
    if point is :shared_pile(_) { expect sheet(day, shared, point, trip).size > 1 }
    match row.way {
      :train(ride) => {
        carriers.push(ride.carrier)
        point = :platform(ride.hop.to)
      }
      :by_round(pile) => point = :shared_pile(pile)
      else => return carriers
    }
  }
}

test "sorters who read one mark at a time give each tin to the carrier of its crate" (
  steps: List<Step>,
) {
  day = Day(after_steps(shared_book(), steps))
  for tin in day.tins {
    for trip in Trip.all {
      route = tin.route(trip) else continue
      lid = tin.lid else panic("the tin travels")
      expect carriers_by_sheet(day, lid, trip, route.from.station)
        == route.rides.map(it => it.carrier)
    }
  }
}
