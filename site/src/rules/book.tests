import ./sample

const anywhere = Spot { x: 0, y: 0 }

fn Book.add_round(edit self, side: Side, station: StationId) -> RoundId {
  @save_round(none, RoundEntry { name: "A round", side, station, crew: Crew {} })
}

fn Book.add_door(edit self, name: Str, side: Side, round: RoundId?) -> DoorId {
  @save_door(none, DoorEntry { name, side, round })
}

test "stations with the same initials get different marks, and keep them when renamed" {
  var book = Book()
  dadar = book.save_station(none, "Dadar", anywhere)
  book.save_station(none, "Dahisar", anywhere)
  book.save_station(dadar, "Central", anywhere)
  expect book.stations.values().map(station => station.mark) == ["DA", "DH"]
}

test "a picked mark is refused if a rival has it, or one like it" {
  var book = Book()
  colaba = book.save_station(none, "Colaba", anywhere)
  expect book.save_station(none, "Fort", anywhere, picked: "CO") fails :mark_taken("CO")
  expect book.save_station(none, "Fort", anywhere, picked: "C0") fails :mark_taken("CO")
  book.save_station(colaba, "Colaba", anywhere, picked: "C0")
  expect book.stations.values().map(station => station.mark) == ["C0"]
}

test "a picked mark is refused if it's a rival's in other characters" {
  var book = Book()
  for mark in ["AN", "O"] {
    book.save_station(none, "Andheri", anywhere, picked: Mark(mark))
  }

  for picked in ["\u{391}\u{39d}", "ＡＮ", "○", "०"] {
    expect book.save_station(none, "Fort", anywhere, picked: Mark(picked)) fails :mark_taken(_)
  }
}

test "a round's mark only has to differ from those at its own station" {
  var book = Book()
  dadar = book.save_station(none, "Dadar", anywhere)
  kurla = book.save_station(none, "Kurla", anywhere)
  for station in [dadar, dadar, kurla] { _ = book.add_round(:home, station) }
  expect book.rounds.values().map(round => round.mark) == ["A", "B", "A"]
}

test "a door that changes rounds keeps its mark unless the new round has it" {
  var book = Book()
  dadar = book.save_station(none, "Dadar", anywhere)
  (east, west) = (book.add_round(:home, dadar), book.add_round(:home, dadar))
  doors = [east, east, west].map(round => book.add_door("A home", :home, round))
  for door in [doors[1], doors[0]] {
    book.save_door(door, DoorEntry { name: "A home", side: :home, round: west })
  }

  expect book.doors.values().map(door => door.mark) == ["3", "2", "1"]
}

test "an office can't go on a round of homes" {
  var book = Book()
  round = book.add_round(:home, book.save_station(none, "Dadar", anywhere))
  expect book.add_door("Bank", :office, round) fails :wrong_side
}

test "what's in use can't be removed, and what's removed can't be changed" {
  var book = Book()
  dadar = book.save_station(none, "Dadar", anywhere)
  round = book.add_round(:home, dadar)
  door = book.add_door("A home", :home, round)
  expect book.remove_station(dadar) fails :in_use
  expect book.remove_round(round) fails :in_use
  book.remove_door(door)
  book.remove_round(round)
  book.remove_station(dadar)
  expect book.save_station(dadar, "Dadar", anywhere) fails :gone
  expect book.add_round(:home, dadar) fails :gone
  expect book.add_door("A home", :home, round) fails :gone
}

test "a carrier who's away, or has left, isn't on duty" {
  var book = Book()
  sopan = book.save_carrier(none, Carrier { name: "Sopan", limit: 30 })
  crew = Crew { out: [sopan] }
  expect book.in_charge(crew, :out) == sopan and book.in_charge(crew, :back) is none
  book.set_away(sopan, true)
  expect book.in_charge(crew, :out) is none
  book.set_away(sopan, false)
  book.remove_carrier(sopan)
  expect book.in_charge(crew, :out) is none
}

test "a saved book with a mark twice isn't read" {
  var book = Book()
  for name in ["Dadar", "Kurla"] { book.save_station(none, name, anywhere) }
  saved = json.encode(book)
  expect json.try_decode<Book>(saved) == book
  expect json.try_decode<Book>(saved.replace("KU", "DA")) is none
}

// Two homes at Andheri, and two offices at Churchgate.
data Town { book: Book, homes: List<DoorId>, offices: List<DoorId> }

fn small_town() -> Town {
  var book = Book()
  pickup = book.add_round(:home, book.save_station(none, "Andheri", anywhere))
  drop = book.add_round(:office, book.save_station(none, "Church Gate", anywhere))
  homes = ["Sea View", "Shanti Niwas"].map(name => book.add_door(name, :home, pickup))
  offices = ["Express Towers", "Air India"].map(name => book.add_door(name, :office, drop))
  Town { book, homes, offices }
}

fn Town.settle(edit self, id: CustomerId?, home: Int, office: Int) -> ignorable CustomerId {
  @book.save_customer(id, CustomerEntry {
    name: "Asha",
    home: @homes[home],
    office: @offices[office],
  })
}

fn Town.codes(self) -> List<Text> {
  @book.customers.map((id, _) => @book.lid(id)?.code() else "none")
}

test "a lid has the marks of both ends, and a number among the office's tins" {
  var town = small_town()
  for (home, office) in [(0, 0), (1, 0), (1, 1)] { town.settle(none, home, office) }
  expect town.codes() == ["AN-A-1/CG-1-ET-1", "AN-A-2/CG-1-ET-2", "AN-A-2/CG-1-AI-1"]
}

test "a customer who changes office keeps their number if it's free there" {
  var town = small_town()
  (first, second) = (town.settle(none, 0, 0), town.settle(none, 1, 0))
  town.settle(none, 0, 1)
  town.settle(second, 1, 1)
  town.settle(first, 0, 1)
  expect town.codes() == ["AN-A-1/CG-1-AI-3", "AN-A-2/CG-1-AI-2", "AN-A-1/CG-1-AI-1"]
}

test "a number that moves in beside one that looks like it is drawn again" {
  var town = small_town()
  town.settle(none, 0, 0)
  entry = CustomerEntry { name: "Bina", home: town.homes[1], office: town.offices[1] }
  town.settle(town.book.save_customer(none, entry, picked: "I"), 1, 0)
  expect town.codes() == ["AN-A-1/CG-1-ET-1", "AN-A-2/CG-1-ET-2"]
}

test "a door's or a round's mark that moves in beside one that looks like it is drawn again" {
  var book = Book()
  (dadar, kurla) =
    (book.save_station(none, "Dadar", anywhere), book.save_station(none, "Kurla", anywhere))
  fort = book.add_round(:office, dadar)
  _ = book.add_door("Air India", :office, fort)
  round_entry = RoundEntry { name: "Mills", side: :office, station: kurla, crew: Crew {} }
  mills = book.save_round(none, round_entry, picked: "I")
  door_entry = DoorEntry { name: "Bank", side: :office, round: mills }
  bank = book.save_door(none, door_entry, picked: "A1")
  book.save_round(mills, RoundEntry { ..round_entry, station: dadar })
  book.save_door(bank, DoorEntry { ..door_entry, round: fort })
  expect book.rounds.values().map(round => round.mark) == ["1", "2"]
  expect book.doors.values().map(door => door.mark) == ["AI", "BA"]
}

test "a saved book that already has look-alikes is read, and a new name leaves them alone" {
  var town = small_town()
  town.settle(none, 0, 0)
  second = town.settle(none, 1, 0)
  town.book = json.decode<Book>(json.encode(town.book).replace(`"tin":"2"`, `"tin":"I"`))
  town.settle(second, 1, 0)
  expect town.codes() == ["AN-A-1/CG-1-ET-1", "AN-A-2/CG-1-ET-I"]
}

test "a paused customer's number isn't given away, but one who has left frees theirs" {
  var town = small_town()
  (paused, leaver) = (town.settle(none, 0, 0), town.settle(none, 0, 0))
  town.book.set_paused(paused, true)
  town.book.remove_customer(leaver)
  town.settle(none, 1, 0)
  expect town.codes() == ["AN-A-1/CG-1-ET-1", "AN-A-2/CG-1-ET-2"]
  town.settle(paused, 1, 0)
  expect town.book.customers[paused].is_paused
}

test "a customer has no code while a door of theirs is on no round" {
  var town = small_town()
  town.settle(none, 0, 0)
  sample.move_door(edit town.book, "Sea View", none)
  expect town.codes() == ["none"]
  expect town.book.remove_door(town.homes[0]) fails :in_use
}

test "a new alphabet is only for new marks, until the old ones are drawn again" {
  var town = small_town()
  town.settle(none, 0, 0)
  town.book.set_alphabet(:tin, :shapes)
  town.settle(none, 1, 0)
  expect town.codes() == ["AN-A-1/CG-1-ET-1", "AN-A-2/CG-1-ET-●"]
  town.book.remark(:tin)
  expect town.codes() == ["AN-A-1/CG-1-ET-▲", "AN-A-2/CG-1-ET-●"]
}

test "drawing one kind of mark again leaves the others alone" {
  for (kind, code) in [
    (Kind.station, "क-A-2/ख-1-AI-1"),
    (:home_round, "AN-क-2/CG-1-AI-1"),
    (:home, "AN-A-ख/CG-1-AI-1"),
    (:office_round, "AN-A-2/CG-क-AI-1"),
    (:office, "AN-A-2/CG-1-ख-1"),
    (:tin, "AN-A-2/CG-1-AI-क"),
  ] {
    var town = small_town()
    town.settle(none, 1, 1)
    for each_kind in Kind.all { town.book.set_alphabet(each_kind, :marathi) }
    town.book.remark(kind)
    expect town.codes() == [code]
  }
}

// The first customer's lid says CG-1-ET-1, and they now go to Air India.
fn town_with_old_paint() -> Town {
  var town = small_town()
  mover = town.settle(none, 0, 0)
  town.book.record_paint(mover, town.book.lid(mover) else panic("both doors are on rounds"))
  town.settle(mover, 0, 1)
  town
}

fn Town.tins(self) -> List<Mark> { @book.customers.values().map(customer => customer.tin) }

test "a number is held at any office whose marks look like the paint" {
  var town = town_with_old_paint()
  round = town.book.doors[town.offices[0]].round
  town.book.remove_door(town.offices[0])
  entry = DoorEntry { name: "Bank", side: :office, round }
  town.offices[0] = town.book.save_door(none, entry, picked: "ＥＴ")
  town.settle(none, 1, 0)
  expect town.tins() == ["1", "2"]
}

test "a number is held even if the lid's customer, or the newcomer, has no code" {
  for home in ["Sea View", "Shanti Niwas"] {
    var town = town_with_old_paint()
    sample.move_door(edit town.book, home, none)
    town.settle(none, 1, 0)
    expect town.tins() == ["1", "2"]
  }
}

test "someone who stays at their office keeps a number that has come to be held" {
  var town = town_with_old_paint()
  sample.pick_door_mark(edit town.book, "Express Towers", "EX")
  stayer = town.settle(none, 0, 0)
  sample.pick_door_mark(edit town.book, "Express Towers", "ET")
  town.settle(stayer, 1, 0)
  expect town.codes() == ["AN-A-1/CG-1-AI-1", "AN-A-2/CG-1-ET-1"]
  town.book.remark(:tin)
  expect town.tins() == ["1", "2"]
}

test "a saved book that lists someone twice isn't read" {
  var book = sample.sample_book()
  sample.list_for_round(edit book, "Versova", ["Ganpat", "Sopan"], ["Ganpat"])
  (ganpat, sopan) = (sample.carrier(book, "Ganpat"), sample.carrier(book, "Sopan"))
  saved = json.encode(book)
  expect json.try_decode<Book>(saved) == book
  twice = saved.replace("[{ganpat},{sopan}]", "[{ganpat},{sopan},{ganpat}]")
  expect json.try_decode<Book>(twice) is none
}
