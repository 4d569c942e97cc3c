import ../book { Book }
import ../change { Change, changed }
import ../day { Day }
import ../drawn_steps { Picks, Step, after_steps, pick, roster, shared_book }
import ../records { Crew, Trip }
import ../sample { jobs, sample_book }

fn divide_versova(edit book: Book, leaving: [Str]) {
  doors = leaving.map(name => sample.door(book, name))
  book.divide_round(sample.round(book, "Versova"), doors, "Yari Road", sample.crew(book, "Maruti"))
}

fn round_of(book: Book, door: Str) -> (Text, Text) {
  round = book.rounds[book.doors[sample.door(book, door)].round else panic("it's on a round")]
  (round.name, book.carriers[round.crew.out.first() else panic("it has a carrier")].name)
}

test "dividing a round repaints one mark on the lids that leave" {
  var book = sample_book()
  divide_versova(edit book, ["Gokul"])
  expect jobs(book) == ["Dev AN-B-3/CG-2-BH-1 home_round"]
  expect round_of(book, "Gokul") == ("Yari Road", "Maruti")
  expect round_of(book, "Sea View") == ("Versova", "Ganpat")
}

test "if most of the lids leave, they take the old mark with them" {
  var book = sample_book()
  divide_versova(edit book, ["Sea View", "Gokul"])
  expect jobs(book) == ["Chetan AN-B-2/CG-1-AI-1 home_round"]
  expect round_of(book, "Gokul") == ("Yari Road", "Maruti")
  expect round_of(book, "Shanti Niwas") == ("Versova", "Ganpat")
}

test "the doors that leave get both of the chosen carriers, whichever share is larger" {
  choices: List<List<Text>> = [["Gokul"], ["Sea View", "Gokul"]]
  for leaving in choices {
    var book = sample_book()
    crew = sample.crew_of(book, ["Maruti"], ["Baban"])
    doors = leaving.map(name => sample.door(book, name))
    book.divide_round(sample.round(book, "Versova"), doors, "Yari Road", crew)
    yari_road = sample.round(book, "Yari Road")
    expect book.doors_on(yari_road) == doors and book.rounds[yari_road].crew == crew
    expect book.rounds[sample.round(book, "Versova")].crew == sample.crew(book, "Ganpat")
  }
}

test "a division has to leave doors on both rounds" {
  var book = sample_book()
  expect divide_versova(edit book, []) fails :nothing_divided
  expect divide_versova(edit book, ["Sai Krupa"]) fails :nothing_divided
  expect divide_versova(edit book, ["Sea View", "Shanti Niwas", "Gokul"]) fails :nothing_divided
}

test "the suggested division is by lids, and not by doors" {
  book = sample_book()
  suggested = book.even_division(sample.round(book, "Versova"))
  expect suggested.map(id => book.doors[id].name) == ["Shanti Niwas", "Gokul"]
  expect book.even_division(sample.round(book, "Fort")) == []
}

test "a round that's divided off takes its initials from its own name" {
  var book = sample_book()
  book.set_alphabet(:home_round, :initials)
  divide_versova(edit book, ["Gokul"])
  expect jobs(book) == ["Dev AN-YR-3/CG-2-BH-1 home_round"]
}

test "a division hands no tin to another carrier on any train" (
  steps: List<Step>,
  n: u8,
  picks: Picks,
) {
  before = after_steps(shared_book(), steps)
  door = pick(before.doors, n) else panic("no step removes a door")
  crew = Crew { out: roster(before, picks), back: roster(before, picks) }
  division = Change.divide(before.doors[door].round else return, [door], "Half", crew)
  after = Day(changed(before, division) catch _ { return })
  for i, tin in Day(before).tins {
    for trip in Trip.all {
      was = tin.route(trip) else continue
      if after.tins[i].route(trip) is some(now) { expect now.rides == was.rides }
    }
  }
}
