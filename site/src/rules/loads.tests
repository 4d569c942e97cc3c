import ./change { changed }
import ./drawn_steps { Step, after_steps, pick }
import ./sample { sample_book }

// In the order Ganpat, Sopan, Vitthal, Kisan, Tukaram, Baban and Maruti.
fn loads_out(book: Book) -> List<Int> { loads(Day(book)).map(load => load.out) }

test "a paused tin adds no load until it's resumed" {
  var book = sample_book()
  expect loads_out(book) == [4, 1, 4, 4, 3, 1, 1]
  expect not loads(Day(book)).any(load => load.is_over())
  book.set_paused(sample.customer(book, "Farid"), false)
  expect loads_out(book) == [4, 2, 4, 5, 3, 2, 1]
  expect loads(Day(book)).filter(load => load.is_over()).map(load => load.carrier)
    == [sample.carrier(book, "Kisan")]
}

test "a flagged tin stays at home, so nobody carries it" {
  var book = sample_book()
  book.set_away(sample.carrier(book, "Baban"), true)
  expect loads_out(book) == [3, 1, 3, 3, 3, 0, 1]
}

test "the two trips are counted apart" {
  var book = sample_book()
  sample.list_for_round(edit book, "Fort", ["Baban"], ["Maruti"])
  expect loads(Day(book))[5..].map(load => (load.out, load.back)) == [(1, 0), (1, 2)]
}

test "a pause takes just that tin off the loads, and resuming puts everything back" (
  steps: List<Step>,
  n: u8,
) {
  start = after_steps(sample_book(), steps)
  id = pick(start.customers, n) else return
  active = Day(changed(start, :pause(id, false)))
  paused = Day(changed(active.book, :pause(id, true)))
  expect paused.tins.filter(tin => tin.id != id) == active.tins.filter(tin => tin.id != id)
  tin = active.tin(id) else panic("every customer has a tin")
  for i, load in loads(active) {
    relief = Trip.all.map(trip => if tin.route(trip)?.carriers().has(load.carrier) == true {
      1
    } else {
      0
    })

    expect loads(paused)[i]
      == Load { ..load, out: load.out - relief[0], back: load.back - relief[1] }
  }

  expect Day(changed(paused.book, :pause(id, false))) == active
}
