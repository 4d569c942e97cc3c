import json
import ./book { Flaw }
import ./crates
import ./day { Day, Status, Tin }
import ./effect { Effect }
import ./lid { Lid }
import ./loads { Load }
import ./marks { look_alike }
import ./railway { Hop }
import ./records { Roster, Shares, Trip }
import ./sample { sample_book }
import ./sorting { Point }

// Each number picks one of the book's records, so that most of these steps are accepted.
type Step =
  | add(home: u8, office: u8)
  | move(customer: u8, home: u8, office: u8)
  | leave(u8)
  | pause(u8, Bool)
  | away(u8, Bool)
  | change_round(door: u8, round: u8)
  | change_station(round: u8, station: u8)
  | divide(round: u8, door: u8, carriers: Picks)
  | add_train(u8, u8, u8, out: Picks, back: Picks)
  | remark(Kind, Alphabet)
  | stand_in(round: u8, out: Picks, back: Picks)
  | pick_number(customer: u8, number: Number)
  | dismiss(carrier: u8)
  | cancel(train: u8)
  | paint(customer: u8)
  | pick_mark(office: u8, mark: Number)
  | crew_train(train: u8, out: Picks, back: Picks)
  | give(train: u8, round: u8, carrier: u8)
  | join(round: u8, chosen: u8)

type Picks = (u8, u8?, u8?)

// With so few, hand-picked numbers often clash or look alike.
table Number | mark: Mark {
  one        | "1"
  eye        | "I"
  two        | "2"
}

fn pick<K: Key + Copy, V>(records: Map<K, V>, n: u8) -> K? {
  records.keys().get(Int(n) % max(records.size, 1))
}

fn roster(book: Book, picks: Picks) -> Roster {
  var listed = List<CarrierId>()
  for n in [some(picks.0), picks.1, picks.2] {
    id = pick(book.carriers, n else continue) else continue
    if not listed.has(id) { listed.push(id) }
  }

  listed
}

fn place(book: Book, side: records.Side, n: u8) -> Place? {
  :known(try pick(book.doors.filter((_, door) => door.side == side), n))
}

fn joinable(book: Book, id: RoundId) -> Map<RoundId, records.Round> {
  round = book.rounds[id]
  book.rounds.filter((other, it) => {
    other != id and it.side == round.side and it.station == round.station
  })
}

fn change_for(book: Book, step: Step) -> Change? {
  match step {
    :add(home, office) =>
      :customer(none, "New", try place(book, :home, home), try place(book, :office, office), none)
    :move(n, home, office) => :customer(
      pick(book.customers, n),
      "Moved",
      try place(book, :home, home),
      try place(book, :office, office),
      none,
    )
    :leave(n) => :remove_customer(try pick(book.customers, n))
    :pause(n, is_paused) => :pause(try pick(book.customers, n), is_paused)
    :away(n, is_away) => :away(try pick(book.carriers, n), is_away)
    :change_round(n, round) => {
      id = try pick(book.doors, n)
      :door(
        id,
        DoorEntry { name: "Door", side: book.doors[id].side, round: pick(book.rounds, round) },
        none,
      )
    }
    :change_station(n, station) => {
      id = try pick(book.rounds, n)
      round = book.rounds[id]
      entry = RoundEntry {
        name: "Round",
        side: round.side,
        station: try pick(book.stations, station),
        crew: round.crew,
      }

      :round(id, entry, none)
    }
    :divide(round, door, n) => {
      crew = Crew { out: roster(book, n), back: roster(book, n) }
      :divide(try pick(book.rounds, round), [try pick(book.doors, door)], "Half", crew)
    }
    :join(n, chosen) => {
      id = try pick(book.rounds.filter((it, _) => joinable(book, it).size > 0), n)
      :join(id, try pick(joinable(book, id), chosen))
    }
    :add_train(a, b, c, out, back) => {
      crew = Crew { out: roster(book, out), back: roster(book, back) }
      :train(none, Train {
        name: "Extra",
        calls: [a, b, c].filter_map(n => pick(book.stations, n)),
        crew,
      })
    }
    :remark(kind, alphabet) => :alphabet(kind, alphabet, true)
    :stand_in(n, out, back) => {
      id = try pick(book.rounds, n)
      round = book.rounds[id]
      crew = Crew { out: roster(book, out), back: roster(book, back) }
      :round(
        id,
        RoundEntry { name: round.name, side: round.side, station: round.station, crew },
        none,
      )
    }
    :pick_number(n, number) => {
      id = try pick(book.customers, n)
      customer = book.customers[id]
      :customer(id, customer.name, :known(customer.home), :known(customer.office), number.mark)
    }
    :pick_mark(n, number) => {
      id = try pick(book.doors.filter((_, door) => door.side is :office), n)
      door = book.doors[id]
      :door(id, DoorEntry { name: door.name, side: :office, round: door.round }, number.mark)
    }
    :crew_train(n, out, back) => {
      id = try pick(book.trains, n)
      crew = Crew { out: roster(book, out), back: roster(book, back) }
      :train(id, Train { ..book.trains[id], crew, shares: book.trains[id].shares.among(crew) })
    }
    :give(n, round, carrier) => {
      (id, crate) = (try pick(book.trains, n), try pick(book.rounds, round))
      trip: Trip = if book.rounds[crate].side is :office { :out } else { :back }
      listed = book.trains[id].crew.on(trip)
      var shares = copy book.trains[id].shares
      shares.on(trip)[crate] = try listed.get(Int(carrier) % max(listed.size, 1))
      :train(id, Train { ..book.trains[id], shares })
    }
    :dismiss(n) => :remove_carrier(try pick(book.carriers, n))
    :cancel(n) => :remove_train(try pick(book.trains, n))
    :paint(n) => {
      id = try pick(book.customers, n)
      :paint([Repaint { id, was: book.customers[id].painted, now: try book.lid(id) }])
    }
  }
}

// Every train has three carriers and some crates given out, so that most steps meet a crate.
fn shared_book() -> Book {
  var book = sample.book_with_raghu()
  for (train, first) in [("Western", "Vitthal"), ("Central", "Sopan"), ("Town", "Kisan")] {
    sample.list_for_train(edit book, train, [first, "Raghu", "Baban"], [first, "Maruti", "Raghu"])
    sample.give(edit book, train, "Raghu", ["Fort", "Nehru Nagar"])
  }

  book
}

// A step that's refused is passed over. `changed` claims to accept the fair ones.
fn after_steps(start: Book, steps: [Step]) -> Book {
  var book = copy start
  for step in steps {
    book = changed(book, change_for(book, step) else continue) catch _ { continue }
  }

  book
}

// Finds a tin's owner as the sorters would, from nothing but the lid.
fn owner_by_lid(book: Book, tin: Tin) -> List<CustomerId> {
  lid = tin.lid else return []
  stations = book.stations.filter((_, it) => it.mark == lid.office.station)
  rounds = book.rounds.filter((_, it) => stations.has(it.station) and it.mark == lid.office.round)
  doors = book.doors.filter(
    (_, it) => it.round is some(round) and rounds.has(round) and it.mark == lid.office.door
  )
  book.customers.filter((_, it) => doors.has(it.office) and it.tin == lid.tin).keys()
}

// The doors where the sorters might leave a tin with this paint.
fn offices_reached(book: Book, paint: Lid) -> List<DoorId> {
  way = paint.office
  stations = book.stations.filter((_, it) => look_alike(it.mark, way.station))
  rounds =
    book.rounds.filter((_, it) => stations.has(it.station) and look_alike(it.mark, way.round))
  doors = book.doors.filter(
    (_, it) => it.round is some(round) and rounds.has(round) and look_alike(it.mark, way.door)
  )
  doors.keys()
}

fn reached_by(book: Book, paint: Lid) -> List<CustomerId> {
  offices = offices_reached(book, paint)
  book.customers.filter((_, it) => offices.has(it.office) and look_alike(it.tin, paint.tin)).keys()
}

// Each lid's customer, with someone else who might be given their tin.
fn misdeliveries(book: Book) -> List<(CustomerId, CustomerId)> {
  var pairs = List<(CustomerId, CustomerId)>()
  for id, it in book.customers {
    for other in reached_by(book, it.painted else continue) {
      if other != id { pairs.push((id, other)) }
    }
  }

  pairs
}

test "no newcomer, move, picked number or redraw of numbers sends a lid to someone else" (
  steps: List<Step>,
) {
  var book = sample_book()
  for step in steps {
    before = misdeliveries(book)
    book = after_steps(book, [step])
    if step is :add(_, _) | :move(_, _, _) | :pick_number(_, _) | :remark(:tin, _) {
      expect misdeliveries(book).filter(pair => not before.has(pair)) == []
    }
  }
}

test "the book reports just the lids that would go to someone else, and a preview the new ones" (
  steps: List<Step>,
) {
  // With marks from so few, one office often takes over another's.
  var book = after_steps(sample_book(), [:remark(:office, :numbers)])
  sample.paint_all(edit book)
  for step in steps {
    before = Day(book)
    book = after_steps(book, [step])
    expect book.mix_ups().map(it => (it.holder, it.receiver)) == misdeliveries(book)
    warned = Effect(before, Day(book)).mix_ups.map(it => (it.holder, it.receiver))
    for pair in misdeliveries(book) {
      expect warned.has(pair) or misdeliveries(before.book).has(pair)
    }
  }
}

fn check_loads(day: Day, trip: Trip) {
  hands = day.tins.filter_map(tin => tin.route(trip)).map(route => route.carriers())
  for id, _ in day.book.carriers {
    expect loads.load(day, id, trip) == hands.count(carriers => carriers.has(id))
  }
}

test "after any changes, lids lead to their owners, loads add up and the book reads back" (
  steps: List<Step>,
) {
  book = after_steps(sample_book(), steps)
  day = Day(book)
  for tin in day.tins { expect owner_by_lid(book, tin) == [tin.id] }
  for trip in Trip.all { check_loads(day, trip) }
  expect json.try_decode<Book>(json.encode(book)) == book
  expect repaint.repaints(Day(changed(book, :paint(repaint.repaints(day))))) == []
}

test "a pause takes just that tin off the loads, and resuming puts everything back" (
  steps: List<Step>,
  n: u8,
) {
  start = after_steps(sample_book(), steps)
  id = pick(start.customers, n) else return
  active = Day(changed(start, :pause(id, false)))
  paused = Day(changed(active.book, :pause(id, true)))
  expect paused.tins.filter(tin => tin.id != id) == active.tins.filter(tin => tin.id != id)
  tin = active.tin(id) else panic("every customer has a tin")
  for i, load in loads.loads(active) {
    relief = Trip.all.map(trip => if tin.route(trip)?.carriers().has(load.carrier) == true {
      1
    } else {
      0
    })

    expect loads.loads(paused)[i]
      == Load { ..load, out: load.out - relief[0], back: load.back - relief[1] }
  }

  expect Day(changed(paused.book, :pause(id, false))) == active
}

// A slow model of who has a crate: the one it's given to if he's at work, or else the first who is.
fn carrier_of_crate(book: Book, train: Train, trip: Trip, round: RoundId) -> CarrierId? {
  at_work =
    train.crew.on(trip).filter(id => book.carriers.has(id) and not book.carriers[id].is_away)
  at_work.first_where(id => train.shares.on(trip).get(round) == id) else try at_work.first()
}

test "after any changes, a tin is with the carrier of its crate for its whole ride" (
  steps: List<Step>,
) {
  book = after_steps(shared_book(), steps)
  for tin in Day(book).tins {
    for (trip, door) in [(Trip.out, tin.customer.office), (Trip.back, tin.customer.home)] {
      for ride in (tin.route(trip) else continue).rides {
        round = book.doors[door].round else panic("the tin travels")
        expect carrier_of_crate(book, book.trains[ride.hop.train], trip, round) == ride.carrier
      }
    }
  }
}

// Sorts a tin by its lid and the sheets alone, and returns who takes it on each hop.
fn carriers_by_sheet(day: Day, lid: Lid, trip: Trip, from: StationId) -> List<CarrierId> {
  shared = sorting.shared_piles(day, trip)
  var point = Point.platform(from), carriers = List<CarrierId>()
  loop {
    mark = lid.mark(sorting.slot_read(point, trip))
    [row] = sorting.sheet(day, shared, point, trip).filter(it => it.marks.has(mark))
      else panic("a mark is in just one row")
    if point is :shared_pile(_) { expect sorting.sheet(day, shared, point, trip).size > 1 }
    match row.way {
      :train(ride) => {
        carriers.push(ride.carrier)
        point = :platform(ride.hop.to)
      }
      :by_round(pile) => point = :shared_pile(pile)
      else => return carriers
    }
  }
}

test "sorters who read one mark at a time give each tin to the carrier of its crate" (
  steps: List<Step>,
) {
  day = Day(after_steps(shared_book(), steps))
  for tin in day.tins {
    for trip in Trip.all {
      route = tin.route(trip) else continue
      lid = tin.lid else panic("the tin travels")
      expect carriers_by_sheet(day, lid, trip, route.from.station)
        == route.rides.map(it => it.carrier)
    }
  }
}

// Each tin's code, and then its trains on both trips, or else why it isn't travelling.
fn itineraries(book: Book) -> List<(Lid?, List<Hop>, Status?)> {
  Day(book).tins.map(tin => match tin.status {
    :travelling(out, back) => (tin.lid, (out.rides + back.rides).map(ride => ride.hop), none)
    else => (tin.lid, [], tin.status)
  })
}

test "giving out crates changes no code, no flag and no tin's trains" (
  steps: List<Step>,
  gifts: List<(u8, u8, u8)>,
) {
  before = after_steps(shared_book(), steps)
  after =
    after_steps(before, gifts.map(((train, round, carrier)) => Step.give(train, round, carrier)))
  expect itineraries(after) == itineraries(before)
}

test "a division hands no tin to another carrier on any train" (
  steps: List<Step>,
  n: u8,
  picks: Picks,
) {
  before = after_steps(shared_book(), steps)
  door = pick(before.doors, n) else panic("no step removes a door")
  crew = Crew { out: roster(before, picks), back: roster(before, picks) }
  division = Change.divide(before.doors[door].round else return, [door], "Half", crew)
  after = Day(changed(before, division) catch _ { return })
  for i, tin in Day(before).tins {
    for trip in Trip.all {
      was = tin.route(trip) else continue
      if after.tins[i].route(trip) is some(now) { expect now.rides == was.rides }
    }
  }
}

test "after any changes, a join puts both rounds' tins in the chosen round's crate" (
  steps: List<Step>,
  n: u8,
  m: u8,
) {
  before = after_steps(shared_book(), steps)
  some(:join(id, chosen)) = change_for(before, :join(n, m)) else return
  for tin in Day(changed(before, :join(id, chosen))).tins {
    for (trip, door) in [(Trip.out, tin.customer.office), (Trip.back, tin.customer.home)] {
      for ride in (tin.route(trip) else continue).rides {
        was = before.doors[door].round else panic("the tin travels")
        crate = if was == id { chosen } else { was }
        expect carrier_of_crate(before, before.trains[ride.hop.train], trip, crate) == ride.carrier
      }
    }
  }
}

// A carrier's load if he had just these crates on the train, by giving the rest to a stranger.
fn load_with(start: Book, id: TrainId, trip: Trip, carrier: CarrierId, rounds: [RoundId]) -> Int {
  var book = copy start
  listed: Roster = [book.save_carrier(none, Carrier { name: "Stranger", limit: 1 }), carrier]
  given = Map.of(rounds, round => (round, carrier))
  was = copy book.trains[id]
  book.save_train(id, match trip {
    :out => Train { ..was, crew: Crew { ..was.crew, out: listed }, shares: Shares { out: given } }
    :back => Train {
      ..was,
      crew: Crew { ..was.crew, back: listed },
      shares: Shares { back: given },
    }
  })

  loads.load(Day(book), carrier, trip)
}

type Few = Int where 1 <= it <= 5

test "a suggestion deals each crate by the load that its carrier would really have" (
  steps: List<Step>,
  limits: List<Few>,
  n: u8,
  trip: Trip,
) {
  var book = after_steps(shared_book(), steps)
  for i, id in book.carriers.keys() {
    book.save_carrier(id, Carrier { ..book.carriers[id], limit: limits.get(i) else 2 })
  }

  id = pick(book.trains, n) else return
  routes = Day(book).tins.filter_map(tin => tin.route(trip))
  bound_for = routes.filter(it => it.rides.any(ride => ride.hop.train == id)).map(it => it.to.round)
  at_work = book.trains[id].crew.on(trip).filter(it => book.carriers.get(it)?.is_away == false)
  var expected = Map<RoundId, CarrierId>()
  for size in reverse 1..=bound_for.size {
    for round in book.rounds.keys().filter(round => bound_for.count(it => it == round) == size) {
      over = at_work.map(carrier => {
        his = expected.filter((_, it) => it == carrier).keys() + [round]
        load_with(book, id, trip, carrier, his) - book.carriers[carrier].limit
      })

      place = over.find_where(it => it <= 0)
        else over.find_where(it => over.min() == it)
        else panic("the train runs")
      expected[round] = at_work[place]
    }
  }

  expect crates.deal(Day(book), id, trip, book.rounds.keys()) == expected
}

test "marking someone away and back leaves everything as it was" (steps: List<Step>, n: u8) {
  before = after_steps(shared_book(), steps + [:away(n, false)])
  after = after_steps(before, [:away(n, true), :away(n, false)])
  expect json.encode(after) == json.encode(before) and Day(after) == Day(before)
}

// A record's mark. Those with the same `among` are sorted against each other.
data Marked { kind: Kind, name: Text, among: Int?, mark: Mark }

fn marked_records(book: Book) -> Map<Int, Marked> {
  var all = Map<Int, Marked>()
  for id, it in book.stations {
    all[Int(id)] = Marked { kind: :station, name: it.name, among: 0, mark: it.mark }
  }

  for id, it in book.rounds {
    kind = Kind.of_round(it.side)
    all[Int(id)] = Marked { kind, name: it.name, among: Int(it.station), mark: it.mark }
  }

  for id, it in book.doors {
    among = it.round.map(round => Int(round))
    all[Int(id)] = Marked { kind: Kind.of_door(it.side), name: it.name, among, mark: it.mark }
  }

  for id, it in book.customers {
    all[Int(id)] = Marked { kind: :tin, name: it.name, among: Int(it.office), mark: it.tin }
  }

  all
}

fn rival_marks(all: Map<Int, Marked>, id: Int) -> List<Mark> {
  among = all[id].among else return []
  all.filter((other, it) => other != id and it.among == among).values().map(it => it.mark)
}

// The marks that a record's has to differ from. For a tin, that includes the numbers on other lids
// that would go to its office.
fn marks_in_the_way(book: Book, id: Int) -> List<Mark> {
  var marks = rival_marks(marked_records(book), id)
  office = book.customers.get(CustomerId(id))?.office else return marks
  for other, it in book.customers {
    paint = it.painted else continue
    if Int(other) != id and offices_reached(book, paint).has(office) { marks.push(paint.tin) }
  }

  marks
}

test "a mark that the book draws is the first that's free in its alphabet, for its own name" (
  scheme: List<(Kind, Alphabet)>,
  steps: List<Step>,
) {
  var book = sample_book()
  for kind in Kind.all { book.set_alphabet(kind, :initials) }
  for (kind, alphabet) in scheme { book.set_alphabet(kind, alphabet) }
  for step in steps {
    before = marked_records(book)
    book = after_steps(book, [step])
    if step is :pick_number(_, _) | :pick_mark(_, _) | :remark(_, _) { continue }
    after = marked_records(book)
    for id, it in after {
      if before.get(id)?.mark == it.mark { continue }

      // A joined round takes over a mark, which isn't drawn.
      if step is :join(_, _) and it.kind is :home_round | :office_round { continue }
      expect it.mark
        == book.scheme.alphabet(it.kind).first_free(it.name, marks_in_the_way(book, id))
    }
  }
}

// The old marks are still in the way as each is redrawn, so it may not be the very first.
test "a redraw gives every mark of its kind one of the alphabet's first few" (
  steps: List<Step>,
  kind: Kind,
  alphabet: Alphabet,
) {
  book = after_steps(sample_book(), steps + [:remark(kind, alphabet)])
  var first_by_name = Map<Text, List<Mark>>()
  for id, it in marked_records(book).filter((_, it) => it.kind == kind) {
    few = marks_in_the_way(book, id).size + 1
    edit first = first_by_name.get_or_insert(it.name, [])
    while first.size < few { first.push(alphabet.first_free(it.name, first)) }
    expect first[..few].has(it.mark)
  }
}

fn excess_of(day: Day, carrier: CarrierId, trip: Trip) -> Int {
  limit = day.book.carriers.get(carrier)?.limit else return 0
  max(loads.load(day, carrier, trip) - limit, 0)
}

test "a preview names the tins that could travel again, and the carriers who'd be further over" (
  earlier: List<Step>,
  later: List<Step>,
) {
  before = Day(after_steps(sample_book(), earlier))
  after = Day(after_steps(before.book, later))
  preview = Effect(before, after)
  expect preview.mended == after.book.customers.keys().filter(id => {
    before.tin(id)?.status is some(:flagged(_, _))
      and after.tin(id)?.status is some(:travelling(_, _))
  })

  expect preview.overloaded.map(load => load.carrier) == after.book.carriers.keys()
    .filter(id => Trip.all.any(trip => excess_of(after, id, trip) > excess_of(before, id, trip)))
}

test "a customer can be entered along with a new home" {
  before = sample_book()
  home = DoorEntry { name: "Palm Court", side: :home, round: sample.round(before, "Versova") }
  book = changed(
    before,
    :customer(none, "Gita", :new(home), :known(sample.door(before, "Kohinoor")), none),
  )
  expect book.lid(sample.customer(book, "Gita"))?.code() == "AN-A-4/DA-1-KO-2"
}

// A file may have been edited by hand.
test "a saved book with some digits altered is refused, or else its lids lead to their owners" (
  edits: List<(u16, u8)>,
) {
  var bytes = json.encode(sample_book()).into_bytes()
  digits = List.filled_by(bytes.size, i => i).filter(i => bytes[i].is_digit())
  for (at, digit) in edits[..min(edits.size, 3)] {
    bytes[digits[Int(at) % digits.size]] = '0' + digit % 10
  }

  book = json.try_decode<Book>(bytes.utf8_lossy()) else return
  day = Day(book)
  for tin in day.tins { expect owner_by_lid(book, tin) == [tin.id] }
  for trip in Trip.all { check_loads(day, trip) }
}

table Piece     | text: Str  | is_fit: Bool {
  letter        | "Q"        | true
  small_letter  | "q"        | true
  digit         | "7"        | true
  marathi       | "क"        | true
  shape         | "★"        | true
  space         | " "        | false
  wide_space    | "\u{3000}" | false
  line_break    | "\n"       | false
  dash          | "-"        | false
  slash         | "/"        | false
  joiner        | "\u{200d}" | false
  filler        | "\u{3164}" | false
  blank_braille | "\u{2800}" | false
}

type Padding = Int where 0 <= it <= 12

test "a copy's flaw is the one record whose mark is too long, or can't be painted" (
  n: u8,
  pieces: (Piece, Piece?),
  padding: Padding,
) {
  book = sample_book()
  records = marked_records(book)
  id = pick(records, n) else panic("the sample has marks")
  mark = "{pieces.0.text}{"Z".repeat(padding)}{pieces.1?.text else ""}"
  copied = sample.book_with_mark(book, records[id].name, mark)
  flaw: Flaw = match records[id].kind {
    :station => :station(StationId(id))
    :home_round | :office_round => :round(RoundId(id))
    :home | :office => :door(DoorId(id))
    :tin => :tin(CustomerId(id))
  }

  is_fit = pieces.0.is_fit and pieces.1?.is_fit != false and mark.char_count() <= 12
  expect copied.first_flaw() == if is_fit { none } else { flaw }
}
