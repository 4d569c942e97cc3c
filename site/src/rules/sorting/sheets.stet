// The sheets that a station's sorters work from.
part of sorting

// One row of a sorter's sheet: the tins that go one way, and the marks that send them there.
pub data SheetRow { key way: Way, marks: List<Mark>, tins: List<Tin> }

// Whether the row has only tins that go its way, and just the marks that are read on them.
spec fn is_row_of(
  day: Day,
  shared: Set<StationPile>,
  point: Point,
  trip: Trip,
  row: SheetRow,
) -> Bool {
  (every tin in row.tins {
    day.tins.has(tin)
      and takes(shared, tin, trip, Turn { at: point, way: row.way })
      and mark_read(tin, point, trip) is some(mark)
      and row.marks.has(mark)
  })
    and every mark in row.marks {
      any tin in row.tins { mark_read(tin, point, trip) == mark }
    }
}

// The sheet for one point, with a row for each way that tins go from it.
pub fn sheet(day: Day, shared: Set<StationPile>, point: Point, trip: Trip) -> List<SheetRow> {
  proved require are_shared_piles(day, trip, shared)
  claim every row in result { is_row_of(day, shared, point, trip, row) }
  claim every j, row in result {
    every i in 0..j { result[i].way != row.way }
  }

  claim every tin in day.tins {
    every way: Way {
      if takes(shared, tin, trip, Turn { at: point, way }) {
        any row in result { row.tins.has(tin) }
      }
    }
  }

  // On the sheet that a sorter is given, no mark is in two rows.
  claim every j, row in result {
    every i in 0..j {
      every mark in row.marks { not result[i].marks.has(mark) }
    }
  }

  var rows = Map<Way, SheetRow>()
  for at, tin in day.tins {
    invariant every way, row in rows { row.way == way and is_row_of(day, shared, point, trip, row) }

    invariant every done in day.tins[..at] {
      every way: Way {
        if takes(shared, done, trip, Turn { at: point, way }) {
          any _, row in rows { row.tins.has(done) }
        }
      }
    }

    turn = turns(shared, tin, trip).first_where(turn => turn.at == point) else continue
    mark = mark_read(tin, point, trip) else panic("a tin that travels has a lid")
    edit row = rows.get_or_insert(turn.way, SheetRow { way: turn.way, marks: [], tins: [] })
    if not row.marks.has(mark) { row.marks.push(mark) }
    row.tins.push(tin)
  }

  prove every _, one in rows {
    every _, other in rows {
      if one.way != other.way {
        every mark in one.marks { not other.marks.has(mark) }
      }
    }
  } by {
    no_mark_is_in_both(day, shared, point, trip, one, other)
  }

  rows.values()
}

proof fn no_mark_is_in_both(
  day: Day,
  shared: Set<StationPile>,
  point: Point,
  trip: Trip,
  one: SheetRow,
  other: SheetRow,
) {
  require are_shared_piles(day, trip, shared)
  require is_row_of(day, shared, point, trip, one) and is_row_of(day, shared, point, trip, other)
  require one.way != other.way

  claim every mark in one.marks { not other.marks.has(mark) }

  prove every a in one.tins {
    every b in other.tins { mark_read(a, point, trip) != mark_read(b, point, trip) }
  } by {
    parting_tins_differ(
      day,
      shared,
      trip,
      a,
      b,
      Turn { at: point, way: one.way },
      Turn { at: point, way: other.way },
    )
  }
}

spec fn belongs_to(book: Book, shared: Set<StationPile>, point: Point, station: StationId) -> Bool {
  match point {
    :platform(at) | :yard(at) => at == station
    :shared_pile(pile) => pile.at == station and shared.has(pile)
    :street(round) => book.rounds.get(round)?.station == station
    :lobby(door) =>
      book.round_at(door) is some(round) and round.station == station and round.side is :office
  }
}

// The points at a station and on its rounds, in the order that a tin comes to them.
pub fn points_from(book: Book, shared: Set<StationPile>, station: StationId) -> List<Point> {
  claim every point: Point {
    result.has(point) == belongs_to(book, shared, point, station)
  }

  var points: List<Point> = [:platform(station)]
  for pile in shared {
    if pile.at == station { points.push(:shared_pile(pile)) }
  }

  points.push(:yard(station))
  for id, round in book.rounds {
    invariant every point in points { belongs_to(book, shared, point, station) }
    invariant points.has(:platform(station)) and points.has(:yard(station))
    invariant every pile in shared { pile.at != station or points.has(:shared_pile(pile)) }
    invariant every done, it in book.rounds {
      _rest.has(done) or it.station != station or points.has(:street(done))
    }

    invariant every door, it in book.doors {
      if it.round is some(done)
          and not _rest.has(done)
          and belongs_to(book, shared, :lobby(door), station) {
        points.has(:lobby(door))
      }
    }

    if round.station != station { continue }
    points.push(:street(id))
    if round.side is :office {
      points.extend(book.doors_on(id).map(door => Point.lobby(door)))
    }
  }

  points
}
