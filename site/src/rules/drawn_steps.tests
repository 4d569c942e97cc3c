// Steps for a test to draw, so that it can try a rule on whatever book they lead to.
import ./book { Book, DoorEntry, RoundEntry }
import ./change { Change, Place, changed }
import ./marks { Alphabet, Mark }
import ./records { CarrierId, Crew, Roster, RoundId, Train, Trip }
import ./repaint { Repaint }
import ./sample
import ./scheme { Kind }

// Each number picks one of the book's records, so that most of these steps are accepted.
pub type Step =
  | add(home: u8, office: u8)
  | move(customer: u8, home: u8, office: u8)
  | leave(u8)
  | pause(u8, Bool)
  | away(u8, Bool)
  | change_round(door: u8, round: u8)
  | change_station(round: u8, station: u8)
  | divide(round: u8, door: u8, carriers: Picks)
  | add_train(u8, u8, u8, out: Picks, back: Picks)
  | remark(Kind, Alphabet)
  | stand_in(round: u8, out: Picks, back: Picks)
  | pick_number(customer: u8, number: Number)
  | dismiss(carrier: u8)
  | cancel(train: u8)
  | paint(customer: u8)
  | pick_mark(office: u8, mark: Number)
  | crew_train(train: u8, out: Picks, back: Picks)
  | give(train: u8, round: u8, carrier: u8)
  | join(round: u8, chosen: u8)

pub type Picks = (u8, u8?, u8?)

// With so few, hand-picked numbers often clash or look alike.
pub table Number | mark: Mark {
  one            | "1"
  eye            | "I"
  two            | "2"
}

pub fn pick<K: Key + Copy, V>(records: Map<K, V>, n: u8) -> K? {
  records.keys().get(Int(n) % max(records.size, 1))
}

pub fn roster(book: Book, picks: Picks) -> Roster {
  var listed = List<CarrierId>()
  for n in [some(picks.0), picks.1, picks.2] {
    id = pick(book.carriers, n else continue) else continue
    if not listed.has(id) { listed.push(id) }
  }

  listed
}

fn place(book: Book, side: records.Side, n: u8) -> Place? {
  :known(try pick(book.doors.filter((_, door) => door.side == side), n))
}

fn joinable(book: Book, id: RoundId) -> Map<RoundId, records.Round> {
  round = book.rounds[id]
  book.rounds.filter((other, it) => {
    other != id and it.side == round.side and it.station == round.station
  })
}

pub fn change_for(book: Book, step: Step) -> Change? {
  match step {
    :add(home, office) =>
      :customer(none, "New", try place(book, :home, home), try place(book, :office, office), none)
    :move(n, home, office) => :customer(
      pick(book.customers, n),
      "Moved",
      try place(book, :home, home),
      try place(book, :office, office),
      none,
    )
    :leave(n) => :remove_customer(try pick(book.customers, n))
    :pause(n, is_paused) => :pause(try pick(book.customers, n), is_paused)
    :away(n, is_away) => :away(try pick(book.carriers, n), is_away)
    :change_round(n, round) => {
      id = try pick(book.doors, n)
      :door(
        id,
        DoorEntry { name: "Door", side: book.doors[id].side, round: pick(book.rounds, round) },
        none,
      )
    }
    :change_station(n, station) => {
      id = try pick(book.rounds, n)
      round = book.rounds[id]
      entry = RoundEntry {
        name: "Round",
        side: round.side,
        station: try pick(book.stations, station),
        crew: round.crew,
      }

      :round(id, entry, none)
    }
    :divide(round, door, n) => {
      crew = Crew { out: roster(book, n), back: roster(book, n) }
      :divide(try pick(book.rounds, round), [try pick(book.doors, door)], "Half", crew)
    }
    :join(n, chosen) => {
      id = try pick(book.rounds.filter((it, _) => joinable(book, it).size > 0), n)
      :join(id, try pick(joinable(book, id), chosen))
    }
    :add_train(a, b, c, out, back) => {
      crew = Crew { out: roster(book, out), back: roster(book, back) }
      :train(none, Train {
        name: "Extra",
        calls: [a, b, c].filter_map(n => pick(book.stations, n)),
        crew,
      })
    }
    :remark(kind, alphabet) => :alphabet(kind, alphabet, true)
    :stand_in(n, out, back) => {
      id = try pick(book.rounds, n)
      round = book.rounds[id]
      crew = Crew { out: roster(book, out), back: roster(book, back) }
      :round(
        id,
        RoundEntry { name: round.name, side: round.side, station: round.station, crew },
        none,
      )
    }
    :pick_number(n, number) => {
      id = try pick(book.customers, n)
      customer = book.customers[id]
      :customer(id, customer.name, :known(customer.home), :known(customer.office), number.mark)
    }
    :pick_mark(n, number) => {
      id = try pick(book.doors.filter((_, door) => door.side is :office), n)
      door = book.doors[id]
      :door(id, DoorEntry { name: door.name, side: :office, round: door.round }, number.mark)
    }
    :crew_train(n, out, back) => {
      id = try pick(book.trains, n)
      crew = Crew { out: roster(book, out), back: roster(book, back) }
      :train(id, Train { ..book.trains[id], crew, shares: book.trains[id].shares.among(crew) })
    }
    :give(n, round, carrier) => {
      (id, crate) = (try pick(book.trains, n), try pick(book.rounds, round))
      trip: Trip = if book.rounds[crate].side is :office { :out } else { :back }
      listed = book.trains[id].crew.on(trip)
      var shares = copy book.trains[id].shares
      shares.on(trip)[crate] = try listed.get(Int(carrier) % max(listed.size, 1))
      :train(id, Train { ..book.trains[id], shares })
    }
    :dismiss(n) => :remove_carrier(try pick(book.carriers, n))
    :cancel(n) => :remove_train(try pick(book.trains, n))
    :paint(n) => {
      id = try pick(book.customers, n)
      :paint([Repaint { id, was: book.customers[id].painted, now: try book.lid(id) }])
    }
  }
}

// Every train has three carriers and some crates given out, so that most steps meet a crate.
pub fn shared_book() -> Book {
  var book = sample.book_with_raghu()
  for (train, first) in [("Western", "Vitthal"), ("Central", "Sopan"), ("Town", "Kisan")] {
    sample.list_for_train(edit book, train, [first, "Raghu", "Baban"], [first, "Maruti", "Raghu"])
    sample.give(edit book, train, "Raghu", ["Fort", "Nehru Nagar"])
  }

  book
}

// A step that's refused is passed over. `changed` claims to accept the fair ones.
pub fn after_steps(start: Book, steps: [Step]) -> Book {
  var book = copy start
  for step in steps {
    book = changed(book, change_for(book, step) else continue) catch _ { continue }
  }

  book
}
