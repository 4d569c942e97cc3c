import ../book { Book, CustomerEntry, DoorEntry }
import ../change { changed }
import ../day { Day }
import ../drawn_steps { Step, after_steps, change_for, shared_book }
import ../marks { Mark, look_alike }
import ../records { Side, Trip }
import ../repaint
import ../sample { jobs, sample_book }
import ../slow_models { carrier_of_crate }

fn joined(book: Book, name: Str, chosen: Str) -> Book {
  changed(book, :join(sample.round(book, name), sample.round(book, chosen)))
}

fn doors(book: Book, round: Str) -> List<Text> {
  book.doors_on(sample.round(book, round)).map(id => "{book.doors[id].mark} {book.doors[id].name}")
}

test "whichever round is chosen, the mark that's on more lids stays" {
  for (name, chosen, carrier) in [
    ("Fort", "Nariman Point", "Tukaram"),
    ("Nariman Point", "Fort", "Baban"),
  ] {
    book = joined(sample_book(), name, chosen)
    expect book.rounds.size == 4 and book.rounds[sample.round(book, chosen)].mark == "1"
    expect doors(book, chosen) == ["ET Express Towers", "AI Air India", "BH Bombay House"]
    expect book.rounds[sample.round(book, chosen)].crew == sample.crew(book, carrier)
    expect jobs(book)
      == ["Dev AN-A-3/CG-1-BH-1 office_round", "Farid KU-A-1/CG-1-BH-2 office_round"]
  }
}

test "only two rounds of one kind at one station can be joined" {
  var book = sample_book()
  sample.add_round(edit book, "Cuffe Parade", :home, "Church Gate", "Maruti", [])
  for chosen in ["Fort", "Shivaji Park", "Cuffe Parade"] {
    expect joined(book, "Fort", chosen) fails :not_joinable
  }
}

// Marol is AN-B, and its homes are numbered from 1, as Versova's three are.
fn book_with_marol() -> Book {
  var book = sample_book()
  sample.add_round(edit book, "Marol", :home, "Andheri", "Maruti", ["Lok Bharati", "Vijay Nagar"])
  sample.add_customer(edit book, "Gita", "Lok Bharati", "Kohinoor")
  sample.add_customer(edit book, "Hari", "Vijay Nagar", "Kohinoor")
  sample.paint_all(edit book)
  book
}

test "a door whose mark is taken gets a new one, but not one that another door is keeping" {
  var book = book_with_marol()
  sample.pick_door_mark(edit book, "Vijay Nagar", "4")
  sample.paint_all(edit book)
  for (name, chosen) in [("Marol", "Versova"), ("Versova", "Marol")] {
    expect jobs(joined(book, name, chosen))
      == ["Gita AN-A-5/DA-1-KO-2 home_round home", "Hari AN-A-4/DA-1-KO-3 home_round"]
  }
}

test "a door whose mark only looks like one on the other round gets a new one" {
  var book = book_with_marol()
  sample.pick_door_mark(edit book, "Lok Bharati", "I")
  expect doors(joined(book, "Marol", "Versova"), "Versova")
    == ["1 Sea View", "2 Shanti Niwas", "3 Gokul", "4 Lok Bharati", "5 Vijay Nagar"]
}

test "a door with no lids gives up its mark to one that has some" {
  var book = book_with_marol()
  book.remove_customer(sample.customer(book, "Chetan"))
  for (name, chosen) in [("Marol", "Versova"), ("Versova", "Marol")] {
    after = joined(book, name, chosen)
    expect jobs(after)
      == ["Gita AN-A-5/DA-1-KO-2 home_round home", "Hari AN-A-2/DA-1-KO-3 home_round"]
    expect doors(after, chosen).has("4 Shanti Niwas")
  }
}

test "of two doors with no lids, the larger round's keeps its mark" {
  var book = book_with_marol()
  for name in ["Chetan", "Hari"] { book.remove_customer(sample.customer(book, name)) }
  expect doors(joined(book, "Versova", "Marol"), "Marol")
    == ["1 Sea View", "2 Shanti Niwas", "3 Gokul", "4 Lok Bharati", "5 Vijay Nagar"]
}

test "the other round's crate isn't given to anyone, on any train" {
  book = joined(sample.book_with_shared_town(), "Fort", "Nariman Point")
  town = book.trains[sample.train(book, "Town")]
  expect book.remaining_shares(town.shares, town.crew).out.size == 0
}

// With so few, the two rounds' marks often clash or look alike.
table Number | mark: Mark {
  one        | "1"
  eye        | "I"
  two        | "2"
  three      | "3"
}

type Lids = Int where 0 <= it <= 3
data Plan { number: Number, lids: Lids, is_paused: Bool }

// Adds a round at Kurla, and returns the plans for the doors that it could be given.
fn add_planned(edit book: Book, name: Str, side: Side, plans: [Plan]) -> List<Plan> {
  sample.add_round(edit book, name, side, "Kurla", "Maruti", [])
  (home, office) = (sample.door(book, "Gokul"), sample.door(book, "Kohinoor"))
  var made = List<Plan>()
  for plan in plans {
    entry = DoorEntry { name: "Door", side, round: sample.round(book, name) }
    door = book.save_door(none, entry, picked: plan.number.mark) catch _ { continue }
    made.push(plan)
    for _ in 0..plan.lids {
      id = book.save_customer(none, match side {
        :home => CustomerEntry { name, home: door, office }
        :office => CustomerEntry { name, home, office: door }
      })

      book.set_paused(id, plan.is_paused)
    }
  }

  made
}

test "a join paints the smaller round's lids, with a door's mark only where both are in use" (
  side: Side,
  east_plans: List<Plan>,
  west_plans: List<Plan>,
) {
  var book = sample_book()
  east = add_planned(edit book, "East", side, east_plans)
  west = add_planned(edit book, "West", side, west_plans)
  sample.paint_all(edit book)
  is_west_kept = west.sum(it => it.lids) >= east.sum(it => it.lids)
  (kept, painted, name) = if is_west_kept { (west, east, "East") } else { (east, west, "West") }
  clashing = painted.filter(it => {
    kept.any(rival => rival.lids > 0 and look_alike(rival.number.mark, it.number.mark))
  })

  after = joined(book, "East", "West")
  work = repaint.repaints(Day(after))
  expect work.map(job => job.id) == book.customers.filter((_, it) => it.name == name).keys()
  expect work.sum(job => job.slots().size) == (painted + clashing).sum(it => it.lids)
  expect doors(after, "West").size == east.size + west.size and after.look_alikes() is none
  expect after.customers == book.customers
}

test "after any changes, a join puts both rounds' tins in the chosen round's crate" (
  steps: List<Step>,
  n: u8,
  m: u8,
) {
  before = after_steps(shared_book(), steps)
  some(:join(id, chosen)) = change_for(before, :join(n, m)) else return
  for tin in Day(changed(before, :join(id, chosen))).tins {
    for (trip, door) in [(Trip.out, tin.customer.office), (Trip.back, tin.customer.home)] {
      for ride in (tin.route(trip) else continue).rides {
        was = before.doors[door].round else panic("the tin travels")
        crate = if was == id { chosen } else { was }
        expect carrier_of_crate(before, before.trains[ride.hop.train], trip, crate) == ride.carrier
      }
    }
  }
}
