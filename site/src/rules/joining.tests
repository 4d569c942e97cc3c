import ./book { Book, CustomerEntry, DoorEntry }
import ./change { changed }
import ./day { Day }
import ./marks { Mark }
import ./repaint
import ./sample { sample_book }

fn joined(book: Book, name: Str, chosen: Str) -> Book {
  changed(book, :join(sample.round(book, name), sample.round(book, chosen)))
}

// Each lid to repaint, with its new code and the marks that differ.
fn jobs(book: Book) -> List<Text> {
  repaint.repaints(Day(book)).map(job => {
    "{book.customers[job.id].name} {job.now.code()} {job.slots().map(slot => slot.name).join(" ")}"
  })
}

fn doors(book: Book, round: Str) -> List<Text> {
  book.doors_on(sample.round(book, round)).map(id => "{book.doors[id].mark} {book.doors[id].name}")
}

fn add_customer(edit book: Book, name: Str, home: Str, office: Str) {
  entry = CustomerEntry { name, home: sample.door(book, home), office: sample.door(book, office) }
  book.save_customer(none, entry)
}

fn pick_mark(edit book: Book, name: Str, mark: Mark) {
  id = sample.door(book, name)
  entry = DoorEntry { name, side: book.doors[id].side, round: book.doors[id].round }
  book.save_door(id, entry, picked: mark)
}

test "whichever round is chosen, the mark that's on more lids stays" {
  for (name, chosen, carrier) in [
    ("Fort", "Nariman Point", "Tukaram"),
    ("Nariman Point", "Fort", "Baban"),
  ] {
    book = joined(sample_book(), name, chosen)
    expect book.rounds.size == 4 and book.rounds[sample.round(book, chosen)].mark == "1"
    expect doors(book, chosen) == ["ET Express Towers", "AI Air India", "BH Bombay House"]
    expect book.rounds[sample.round(book, chosen)].crew == sample.crew(book, carrier)
    expect jobs(book)
      == ["Dev AN-A-3/CG-1-BH-1 office_round", "Farid KU-A-1/CG-1-BH-2 office_round"]
  }
}

test "only two rounds of one kind at one station can be joined" {
  var book = sample_book()
  sample.add_round(edit book, "Cuffe Parade", :home, "Church Gate", "Maruti", [])
  for chosen in ["Fort", "Shivaji Park", "Cuffe Parade"] {
    expect joined(book, "Fort", chosen) fails :not_joinable
  }
}

// Marol is AN-B, and its homes are numbered from 1, as Versova's three are.
fn book_with_marol() -> Book {
  var book = sample_book()
  sample.add_round(edit book, "Marol", :home, "Andheri", "Maruti", ["Lok Bharati", "Vijay Nagar"])
  add_customer(edit book, "Gita", "Lok Bharati", "Kohinoor")
  add_customer(edit book, "Hari", "Vijay Nagar", "Kohinoor")
  sample.paint_all(edit book)
  book
}

test "a door whose mark is taken gets a new one, but not one that another door is keeping" {
  var book = book_with_marol()
  pick_mark(edit book, "Vijay Nagar", "4")
  sample.paint_all(edit book)
  for (name, chosen) in [("Marol", "Versova"), ("Versova", "Marol")] {
    expect jobs(joined(book, name, chosen))
      == ["Gita AN-A-5/DA-1-KO-2 home_round home", "Hari AN-A-4/DA-1-KO-3 home_round"]
  }
}

test "so does one whose mark only looks like another" {
  var book = book_with_marol()
  pick_mark(edit book, "Lok Bharati", "I")
  expect doors(joined(book, "Marol", "Versova"), "Versova")
    == ["1 Sea View", "2 Shanti Niwas", "3 Gokul", "4 Lok Bharati", "5 Vijay Nagar"]
}

test "a door with no lids gives up its mark to one that has some" {
  var book = book_with_marol()
  book.remove_customer(sample.customer(book, "Chetan"))
  for (name, chosen) in [("Marol", "Versova"), ("Versova", "Marol")] {
    after = joined(book, name, chosen)
    expect jobs(after)
      == ["Gita AN-A-5/DA-1-KO-2 home_round home", "Hari AN-A-2/DA-1-KO-3 home_round"]
    expect doors(after, chosen).has("4 Shanti Niwas")
  }
}

test "of two doors with no lids, the larger round's keeps its mark" {
  var book = book_with_marol()
  for name in ["Chetan", "Hari"] { book.remove_customer(sample.customer(book, name)) }
  expect doors(joined(book, "Versova", "Marol"), "Marol")
    == ["1 Sea View", "2 Shanti Niwas", "3 Gokul", "4 Lok Bharati", "5 Vijay Nagar"]
}

test "the other round's crate isn't given to anyone, on any train" {
  book = joined(sample.book_with_shared_town(), "Fort", "Nariman Point")
  town = book.trains[sample.train(book, "Town")]
  expect book.remaining_shares(town.shares, town.crew).out.size == 0
}
