// The book that a first visit opens with. The stations are real, and the people are made up.
import ./book { Book, CustomerEntry, DoorEntry, RoundEntry }
import ./records { Carrier, CarrierId, Crew, DoorId, Limit, Side, Spot, StationId, Train }
import ./marks { Mark }

const stations: List<(Text, Mark, Int, Int)> = [
  ("Borivali", "BO", 185, 55),
  ("Goregaon", "GO", 190, 145),
  ("Andheri", "AN", 185, 240),
  ("Bandra", "BA", 175, 350),
  ("Thane", "TH", 440, 95),
  ("Ghatkopar", "GH", 380, 200),
  ("Kurla", "KU", 325, 285),
  ("Chembur", "CM", 385, 385),
  ("Dadar", "DA", 265, 440),
  ("Lower Parel", "LP", 160, 540),
  ("Churchgate", "CG", 160, 675),
  ("Fort", "VT", 272, 615),
]

// Each has its name, its carrier and their limit, and its calls.
const trains: List<(Text, Text, Limit, Text)> = [
  ("Western slow", "Vitthal Sawant", 45, "Borivali, Goregaon, Andheri, Bandra, Dadar"),
  ("Central slow", "Kisan Pingle", 45, "Thane, Ghatkopar, Kurla, Dadar"),
  ("Chembur shuttle", "Namdev Karvande", 15, "Chembur, Kurla"),
  ("Bandra link", "Ankush Bacche", 20, "Kurla, Bandra"),
  ("Churchgate local", "Dnyaneshwar Kanse", 45, "Dadar, Lower Parel, Churchgate"),
  ("Fort local", "Shankar Muke", 30, "Dadar, Fort"),
]

// Each has its name, its station, its carrier and their limit, and its doors.
const home_rounds: List<(Text, Text, Text, Limit, Text)> = [
  (
    "Versova",
    "Andheri",
    "Ganpat Medge",
    10,
    "Sea Breeze, Shanti Niwas, Gokul Dham, Sagar Darshan, Palm Court, Yari Kunj",
  ),
  ("Marol", "Andheri", "Sopan Mare", 12, "Sai Krupa, Lok Bharati, Vijay Nagar"),
  ("Eksar Road", "Borivali", "Rohidas Shinde", 12, "Yogi Nagar, Tulsi Baug, Anand Bhavan"),
  ("Aarey Road", "Goregaon", "Eknath Gade", 12, "Mogra Villa, Gulmohar"),
  ("Naupada", "Thane", "Pandurang Jadhav", 12, "Ram Kutir, Talao View, Parijat"),
  ("Pant Nagar", "Ghatkopar", "Bhau Talekar", 12, "Neelkanth, Garodia House, Kailash"),
  ("Diamond Garden", "Chembur", "Namdev Karvande", 15, "Swastik Park, Basant Vihar"),
]

const office_rounds: List<(Text, Text, Text, Limit, Text)> = [
  (
    "Nariman Point",
    "Churchgate",
    "Tukaram Gore",
    20,
    "Express Towers, Mittal Court, Free Press House",
  ),
  ("Marine Lines", "Churchgate", "Baban Kadam", 15, "Aayakar Bhavan, Liberty Chambers"),
  ("Ballard Estate", "Fort", "Maruti Dhumal", 20, "Port House, Bombay House, Stock Exchange"),
  ("Mill Lands", "Lower Parel", "Sakharam Pawar", 15, "Kamala Mills, Peninsula Park"),
  ("Kalanagar", "Bandra", "Yamaji Ghule", 15, "Diamond Bourse, Trade Centre"),
]

const first_names = "Asha Rohan Meera Imran Priya Cyrus Kavita Nikhil Farah Anil Leena Joseph Sunita Harpreet Vikram Zoya Tejas Gauri Sameer Nisha Omkar Rukhsana Parth Delna Mahesh Ira Yusuf Smita Dinesh Rhea Arjun"

const last_names =
  "Joshi Shah Kulkarni Shaikh Iyer Mistry Patil Desai Fernandes Nair Mehta Rao Naik"

const customer_count = 60

// The example has a few things left to do, so that each screen has something to show.
pub fn example_book() -> Book {
  build() catch _ { panic("the example keeps the book's rules") }
}

fn build() -> Book {
  var book = Book()
  for (name, mark, x, y) in stations { book.save_station(none, name, Spot { x, y }, picked: mark) }
  for (name, carrier, limit, calls) in trains {
    crew = hire(edit book, carrier, limit)
    book.save_train(none, Train {
      name,
      calls: names_in(calls).map(call => station(book, call)),
      crew,
    })
  }

  homes = add_rounds(edit book, :home, home_rounds)
  offices = add_rounds(edit book, :office, office_rounds)
  add_customers(edit book, homes, offices)
  leave_work_to_do(edit book, homes, offices)
  book
}

fn names_in(list: Str) -> List<Text> { list.split(',').list().map(name => "{name.trim()}") }

fn station(book: Book, name: Str) -> StationId {
  book.stations.keys().first_where(id => book.stations[id].name == name)
    else panic("no such station")
}

fn hire(edit book: Book, name: Str, limit: Limit) -> Crew {
  hired: CarrierId? = book.carriers.keys().first_where(id => book.carriers[id].name == name)
  id = book.save_carrier(hired, Carrier { name, limit })
  Crew { out: [id], back: [id] }
}

fn add_rounds(
  edit book: Book,
  side: Side,
  rounds: [(Text, Text, Text, Limit, Text)],
) -> List<DoorId> {
  var added = List<DoorId>()
  for (name, at, carrier, limit, doors) in rounds {
    crew = hire(edit book, carrier, limit)
    round = book.save_round(none, RoundEntry { name, side, station: station(book, at), crew })
    for door in names_in(doors) {
      added.push(book.save_door(none, DoorEntry { name: door, side, round }))
    }
  }

  added
}

fn add_customers(edit book: Book, homes: [DoorId], offices: [DoorId]) {
  (firsts, lasts) = (first_names.words().list(), last_names.words().list())
  for n in 0..customer_count {
    name = "{firsts[n % firsts.size]} {lasts[n % lasts.size]}"
    entry = CustomerEntry {
      name,
      home: homes[n % homes.size],
      office: offices[n * 5 % offices.size],
    }

    id = book.save_customer(none, entry)
    if book.lid(id) is some(lid) { book.record_paint(id, lid) }
    if n % 16 == 13 { book.set_paused(id, true) }
  }
}

// Two customers have moved, a new one lives where no round calls yet, and a new carrier is free to
// take over half a round.
fn leave_work_to_do(edit book: Book, homes: [DoorId], offices: [DoorId]) {
  for (position, home, office) in [(7, homes[10], offices[11]), (20, homes[20], offices[1])] {
    id = book.customers.key_at(position)
    name = copy book.customers[id].name
    book.save_customer(id, CustomerEntry { name, home, office })
  }

  home = book.save_door(none, DoorEntry { name: "Juhu Tara Court", side: :home, round: none })
  book.save_customer(none, CustomerEntry { name: "Devika Sen", home, office: offices[0] })
  book.save_carrier(none, Carrier { name: "Raghu Thorat", limit: 12 })
}
