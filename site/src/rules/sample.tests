// A service that's small enough to work out by hand, for the tests to share.
//
//   Andheri ── Western ──┐                  ┌─ Nariman Point: Express Towers, Air India
//                      Dadar ── Town ── Church Gate
//   Kurla ──── Central ──┘ │                └─ Fort: Bombay House
//                          └─ Shivaji Park: Kohinoor
import json
import ./book { Book, CustomerEntry, DoorEntry, RoundEntry }
import ./day { Day }
import ./loads
import ./marks { Mark }
import ./records {
  Carrier, CarrierId, Crew, CustomerId, DoorId, Limit, RoundId, Side, Spot, StationId, Train,
  TrainId, Trip,
}
import ./repaint

pub fn sample_book() -> Book {
  var book = Book()
  for i, name in ["Andheri", "Kurla", "Dadar", "Church Gate"] {
    book.save_station(none, name, Spot { x: 100 + i % 2 * 200, y: 100 + i * 150 })
  }

  for name in ["Ganpat", "Sopan", "Vitthal", "Kisan", "Tukaram", "Baban", "Maruti"] {
    book.save_carrier(none, Carrier { name, limit: 4 })
  }

  add_train(edit book, "Western", ["Andheri", "Dadar"], "Vitthal")
  add_train(edit book, "Central", ["Kurla", "Dadar"], "Sopan")
  add_train(edit book, "Town", ["Dadar", "Church Gate"], "Kisan")
  add_round(edit book, "Versova", :home, "Andheri", "Ganpat", ["Sea View", "Shanti Niwas", "Gokul"])
  add_round(edit book, "Nehru Nagar", :home, "Kurla", "Sopan", ["Sai Krupa"])
  add_round(edit book, "Nariman Point", :office, "Church Gate", "Tukaram", [
    "Express Towers", "Air India",
  ])
  add_round(edit book, "Fort", :office, "Church Gate", "Baban", ["Bombay House"])
  add_round(edit book, "Shivaji Park", :office, "Dadar", "Maruti", ["Kohinoor"])
  for (name, home, office) in [
    ("Asha", "Sea View", "Express Towers"),
    ("Bina", "Sea View", "Kohinoor"),
    ("Chetan", "Shanti Niwas", "Air India"),
    ("Dev", "Gokul", "Bombay House"),
    ("Esha", "Sai Krupa", "Express Towers"),
    ("Farid", "Sai Krupa", "Bombay House"),
  ] {
    add_customer(edit book, name, home, office)
  }

  book.set_paused(customer(book, "Farid"), true)
  paint_all(edit book)
  book
}

pub fn paint_all(edit book: Book) {
  for id in book.customers.keys() { book.record_paint(id, book.lid(id) else continue) }
}

fn add_train(edit book: Book, name: Str, calls: [Str], by: Str) {
  book.save_train(none, Train {
    name,
    calls: calls.map(call => station(book, call)),
    crew: crew(book, by),
  })
}

pub fn add_round(edit book: Book, name: Str, side: Side, at: Str, by: Str, doors: [Str]) {
  id = book.save_round(none, RoundEntry {
    name,
    side,
    station: station(book, at),
    crew: crew(book, by),
  })

  for door_name in doors {
    book.save_door(none, DoorEntry { name: door_name, side, round: id })
  }
}

pub fn add_customer(edit book: Book, name: Str, home: Str, office: Str) {
  book.save_customer(none, CustomerEntry {
    name,
    home: door(book, home),
    office: door(book, office),
  })
}

pub fn crew(book: Book, name: Str) -> Crew { crew_of(book, [name], [name]) }

pub fn crew_of(book: Book, out: [Str], back: [Str]) -> Crew {
  Crew { out: out.map(name => carrier(book, name)), back: back.map(name => carrier(book, name)) }
}

// The sample, with a carrier who has no work yet.
pub fn book_with_raghu() -> Book {
  var book = sample_book()
  book.save_carrier(none, Carrier { name: "Raghu", limit: 4 })
  book
}

// A record's entry as it stands, for a test to alter one field of.
pub fn round_entry(book: Book, name: Str) -> RoundEntry {
  it = book.rounds[round(book, name)]
  RoundEntry { name, side: it.side, station: it.station, crew: it.crew }
}

pub fn door_entry(book: Book, name: Str) -> DoorEntry {
  it = book.doors[door(book, name)]
  DoorEntry { name, side: it.side, round: it.round }
}

pub fn customer_entry(book: Book, name: Str) -> CustomerEntry {
  it = book.customers[customer(book, name)]
  CustomerEntry { name, home: it.home, office: it.office }
}

pub fn move_customer(edit book: Book, name: Str, home: Str, office: Str) {
  entry = CustomerEntry { name, home: door(book, home), office: door(book, office) }
  book.save_customer(customer(book, name), entry)
}

// A round of none takes the door off its round.
pub fn move_door(edit book: Book, name: Str, to: Str?) {
  entry = DoorEntry { ..door_entry(book, name), round: to.map(it => round(book, it)) }
  book.save_door(door(book, name), entry)
}

pub fn move_round(edit book: Book, name: Str, to: Str) {
  entry = RoundEntry { ..round_entry(book, name), station: station(book, to) }
  book.save_round(round(book, name), entry)
}

pub fn rename_door(edit book: Book, name: Str, new_name: Str) {
  book.save_door(door(book, name), DoorEntry { ..door_entry(book, name), name: new_name })
}

pub fn rename_round(edit book: Book, name: Str, new_name: Str) {
  book.save_round(round(book, name), RoundEntry { ..round_entry(book, name), name: new_name })
}

pub fn pick_station_mark(edit book: Book, name: Str, mark: Mark) {
  id = station(book, name)
  book.save_station(id, name, book.stations[id].spot, picked: mark)
}

pub fn pick_round_mark(edit book: Book, name: Str, mark: Mark) {
  book.save_round(round(book, name), round_entry(book, name), picked: mark)
}

pub fn pick_door_mark(edit book: Book, name: Str, mark: Mark) {
  book.save_door(door(book, name), door_entry(book, name), picked: mark)
}

pub fn pick_number(edit book: Book, name: Str, number: Mark) {
  book.save_customer(customer(book, name), customer_entry(book, name), picked: number)
}

pub fn set_limit(edit book: Book, name: Str, limit: Limit) {
  id = carrier(book, name)
  book.save_carrier(id, Carrier { ..book.carriers[id], limit })
}

// Has a train go on to one more station.
pub fn add_call(edit book: Book, name: Str, at: Str) {
  id = train(book, name)
  calls = book.trains[id].calls + [station(book, at)]
  book.save_train(id, Train { ..book.trains[id], calls })
}

pub fn list_for_round(edit book: Book, name: Str, out: [Str], back: [Str]) {
  entry = RoundEntry { ..round_entry(book, name), crew: crew_of(book, out, back) }
  book.save_round(round(book, name), entry)
}

pub fn list_for_train(edit book: Book, name: Str, out: [Str], back: [Str]) {
  id = train(book, name)
  listed = crew_of(book, out, back)
  book.save_train(id, Train {
    ..book.trains[id],
    crew: listed,
    shares: book.trains[id].shares.among(listed),
  })
}

// Gives someone the crates for these rounds.
pub fn give(edit book: Book, on: Str, to: Str, rounds: [Str]) {
  id = train(book, on)
  var shares = copy book.trains[id].shares
  for name in rounds {
    trip: Trip = if book.rounds[round(book, name)].side is :office { :out } else { :back }
    shares.on(trip)[round(book, name)] = carrier(book, to)
  }

  book.save_train(id, Train { ..book.trains[id], shares })
}

// The rounds whose crates someone has been given, out and then back.
pub fn crates_of(book: Book, on: Str, name: Str) -> List<Text> {
  Trip.all.flat_map(trip => {
    given =
      book.trains[train(book, on)].shares.on(trip).filter((_, id) => id == carrier(book, name))
    given.keys().map(id => book.rounds[id].name).sorted()
  })
}

// Kisan is in charge of the Town train, and Raghu has a crate on it each way.
pub fn book_with_shared_town() -> Book {
  var book = book_with_raghu()
  list_for_train(edit book, "Town", ["Kisan", "Raghu"], ["Kisan", "Raghu"])
  give(edit book, "Town", "Raghu", ["Fort", "Nehru Nagar"])
  book
}

// Marks just these carriers away.
pub fn send_away(edit book: Book, names: [Str]) {
  for id, it in copy book.carriers { book.set_away(id, names.has(it.name)) }
}

// A carrier's load, as out/back.
pub fn load_of(book: Book, name: Str) -> Text {
  (today, id) = (Day(book), carrier(book, name))
  "{loads.load(today, id, :out)}/{loads.load(today, id, :back)}"
}

// Each lid to repaint, with its new code and the marks that differ.
pub fn jobs(book: Book) -> List<Text> {
  repaint.repaints(Day(book)).map(job => {
    "{book.customers[job.id].name} {job.now.code()} {job.slots().map(slot => slot.name).join(" ")}"
  })
}

pub fn flagged(book: Book) -> List<Text> {
  Day(book).tins.filter(tin => tin.status is :flagged(_, _)).map(tin => tin.customer.name)
}

// The book as it's saved, with one record's mark or tin number altered by hand, as no change would.
pub fn saved_with_mark(book: Book, name: Str, mark: Str) -> Text {
  record = `"name":` + json.quote(name)
  field = if book.customers.any((_, it) => it.name == name) { `"tin":` } else { `"mark":` }
  (head, some(rest)) = json.encode(book).cut_text(record) else panic("no record has that name")
  (details, some(value)) = rest.cut_text(field + "\"") else panic("that record has no mark")
  (_, some(tail)) = value.cut('"') else panic("the mark's quotes are closed")
  "{head}{record}{details}{field}{json.quote(mark)}{tail}"
}

pub fn book_with_mark(book: Book, name: Str, mark: Str) -> Book {
  json.decode<Book>(saved_with_mark(book, name, mark))
}

fn only<K: Key + Copy, V: Copy>(records: Map<K, V>, is_it: fn(V) -> Bool) -> K {
  [id] =
    records.filter((_, record) => is_it(record)).keys() else panic("no one record has that name")
  id
}

pub fn station(book: Book, name: Str) -> StationId { only(book.stations, it => it.name == name) }
pub fn carrier(book: Book, name: Str) -> CarrierId { only(book.carriers, it => it.name == name) }
pub fn train(book: Book, name: Str) -> TrainId { only(book.trains, it => it.name == name) }
pub fn round(book: Book, name: Str) -> RoundId { only(book.rounds, it => it.name == name) }
pub fn door(book: Book, name: Str) -> DoorId { only(book.doors, it => it.name == name) }
pub fn customer(book: Book, name: Str) -> CustomerId { only(book.customers, it => it.name == name) }
