// A service that's small enough to work out by hand, for the tests to share.
//
//   Andheri ── Western ──┐                  ┌─ Nariman Point: Express Towers, Air India
//                      Dadar ── Town ── Church Gate
//   Kurla ──── Central ──┘ │                └─ Fort: Bombay House
//                          └─ Shivaji Park: Kohinoor
import ./book { Book, CustomerEntry, DoorEntry, RoundEntry }
import ./day { Day }
import ./loads
import ./records {
  Carrier, CarrierId, Crew, CustomerId, DoorId, RoundId, Side, Spot, StationId, Train, TrainId,
  Trip,
}

pub fn sample_book() -> Book {
  var book = Book()
  for i, name in ["Andheri", "Kurla", "Dadar", "Church Gate"] {
    book.save_station(none, name, Spot { x: 100 + i % 2 * 200, y: 100 + i * 150 })
  }

  for name in ["Ganpat", "Sopan", "Vitthal", "Kisan", "Tukaram", "Baban", "Maruti"] {
    book.save_carrier(none, Carrier { name, limit: 4 })
  }

  add_train(edit book, "Western", ["Andheri", "Dadar"], "Vitthal")
  add_train(edit book, "Central", ["Kurla", "Dadar"], "Sopan")
  add_train(edit book, "Town", ["Dadar", "Church Gate"], "Kisan")
  add_round(edit book, "Versova", :home, "Andheri", "Ganpat", ["Sea View", "Shanti Niwas", "Gokul"])
  add_round(edit book, "Nehru Nagar", :home, "Kurla", "Sopan", ["Sai Krupa"])
  add_round(edit book, "Nariman Point", :office, "Church Gate", "Tukaram", [
    "Express Towers", "Air India",
  ])
  add_round(edit book, "Fort", :office, "Church Gate", "Baban", ["Bombay House"])
  add_round(edit book, "Shivaji Park", :office, "Dadar", "Maruti", ["Kohinoor"])
  for (name, home, office) in [
    ("Asha", "Sea View", "Express Towers"),
    ("Bina", "Sea View", "Kohinoor"),
    ("Chetan", "Shanti Niwas", "Air India"),
    ("Dev", "Gokul", "Bombay House"),
    ("Esha", "Sai Krupa", "Express Towers"),
    ("Farid", "Sai Krupa", "Bombay House"),
  ] {
    book.save_customer(none, CustomerEntry {
      name,
      home: door(book, home),
      office: door(book, office),
    })
  }

  book.set_paused(customer(book, "Farid"), true)
  paint_all(edit book)
  book
}

pub fn paint_all(edit book: Book) {
  for id in book.customers.keys() { book.record_paint(id, book.lid(id) else continue) }
}

fn add_train(edit book: Book, name: Str, calls: [Str], by: Str) {
  book.save_train(none, Train {
    name,
    calls: calls.map(call => station(book, call)),
    crew: crew(book, by),
  })
}

pub fn add_round(edit book: Book, name: Str, side: Side, at: Str, by: Str, doors: [Str]) {
  id = book.save_round(none, RoundEntry {
    name,
    side,
    station: station(book, at),
    crew: crew(book, by),
  })

  for door_name in doors {
    book.save_door(none, DoorEntry { name: door_name, side, round: id })
  }
}

pub fn crew(book: Book, name: Str) -> Crew { crew_of(book, [name], [name]) }

pub fn crew_of(book: Book, out: [Str], back: [Str]) -> Crew {
  Crew { out: out.map(name => carrier(book, name)), back: back.map(name => carrier(book, name)) }
}

// The sample, with a carrier who has no work yet.
pub fn book_with_raghu() -> Book {
  var book = sample_book()
  book.save_carrier(none, Carrier { name: "Raghu", limit: 4 })
  book
}

pub fn list_for_round(edit book: Book, name: Str, out: [Str], back: [Str]) {
  id = round(book, name)
  (side, at) = (book.rounds[id].side, book.rounds[id].station)
  book.save_round(id, RoundEntry { name, side, station: at, crew: crew_of(book, out, back) })
}

pub fn list_for_train(edit book: Book, name: Str, out: [Str], back: [Str]) {
  id = train(book, name)
  listed = crew_of(book, out, back)
  book.save_train(id, Train {
    ..book.trains[id],
    crew: listed,
    shares: book.trains[id].shares.among(listed),
  })
}

// Gives someone the crates for these rounds.
pub fn give(edit book: Book, on: Str, to: Str, rounds: [Str]) {
  id = train(book, on)
  var shares = copy book.trains[id].shares
  for name in rounds {
    trip: Trip = if book.rounds[round(book, name)].side is :office { :out } else { :back }
    shares.on(trip)[round(book, name)] = carrier(book, to)
  }

  book.save_train(id, Train { ..book.trains[id], shares })
}

// The rounds whose crates someone has been given, out and then back.
pub fn crates_of(book: Book, on: Str, name: Str) -> List<Text> {
  Trip.all.flat_map(trip => {
    given =
      book.trains[train(book, on)].shares.on(trip).filter((_, id) => id == carrier(book, name))
    given.keys().map(id => book.rounds[id].name).sorted()
  })
}

// Kisan is in charge of the Town train, and Raghu has a crate on it each way.
pub fn book_with_shared_town() -> Book {
  var book = book_with_raghu()
  list_for_train(edit book, "Town", ["Kisan", "Raghu"], ["Kisan", "Raghu"])
  give(edit book, "Town", "Raghu", ["Fort", "Nehru Nagar"])
  book
}

// Marks just these carriers away.
pub fn send_away(edit book: Book, names: [Str]) {
  for id, it in copy book.carriers { book.set_away(id, names.has(it.name)) }
}

// A carrier's load, as out/back.
pub fn load_of(book: Book, name: Str) -> Text {
  (today, id) = (Day(book), carrier(book, name))
  "{loads.load(today, id, :out)}/{loads.load(today, id, :back)}"
}

pub fn flagged(book: Book) -> List<Text> {
  Day(book).tins.filter(tin => tin.status is :flagged(_, _)).map(tin => tin.customer.name)
}

fn only<K: Key + Copy, V: Copy>(records: Map<K, V>, is_it: fn(V) -> Bool) -> K {
  [id] =
    records.filter((_, record) => is_it(record)).keys() else panic("no one record has that name")
  id
}

pub fn station(book: Book, name: Str) -> StationId { only(book.stations, it => it.name == name) }
pub fn carrier(book: Book, name: Str) -> CarrierId { only(book.carriers, it => it.name == name) }
pub fn train(book: Book, name: Str) -> TrainId { only(book.trains, it => it.name == name) }
pub fn round(book: Book, name: Str) -> RoundId { only(book.rounds, it => it.name == name) }
pub fn door(book: Book, name: Str) -> DoorId { only(book.doors, it => it.name == name) }
pub fn customer(book: Book, name: Str) -> CustomerId { only(book.customers, it => it.name == name) }
