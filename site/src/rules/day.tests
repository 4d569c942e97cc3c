import json
import ./records { Crew, Train }
import ./repaint
import ./sample { sample_book }

fn tin_of(book: Book, name: Str) -> Tin {
  Day(book).tin(sample.customer(book, name)) else panic("every customer has a tin")
}

fn hands(book: Book, name: Str, trip: Trip) -> List<Text> {
  route = tin_of(book, name).route(trip) else return []
  route.carriers().map(id => book.carriers[id].name)
}

test "each tin in the sample has the code that's worked out by hand" {
  expect Day(sample_book()).tins.map(tin => tin.lid?.code() else "") == [
    "AN-A-1/CG-1-ET-1", "AN-A-1/DA-1-KO-1", "AN-A-2/CG-1-AI-1",
    "AN-A-3/CG-2-BH-1", "KU-A-1/CG-1-ET-2", "KU-A-1/CG-2-BH-2",
  ]
}

test "a tin comes back through the same hands in reverse" {
  book = sample_book()
  expect hands(book, "Asha", :out) == ["Ganpat", "Vitthal", "Kisan", "Tukaram"]
  expect hands(book, "Asha", :back) == ["Tukaram", "Kisan", "Vitthal", "Ganpat"]
}

test "a carrier who collects a tin and takes it on the train doesn't hand it to himself" {
  expect hands(sample_book(), "Esha", :out) == ["Sopan", "Kisan", "Tukaram"]
}

test "a carrier who gets a tin a second time is in its chain twice" {
  var book = sample_book()
  sample.list_for_train(edit book, "Town", ["Ganpat"], ["Ganpat"])
  expect hands(book, "Asha", :out) == ["Ganpat", "Vitthal", "Ganpat", "Tukaram"]
}

test "a paused tin has its code and no route" {
  tin = tin_of(sample_book(), "Farid")
  expect tin.status is :paused and tin.lid is not none and tin.route(:out) is none
}

test "a tin is flagged for a door on no round" {
  var book = sample_book()
  sample.move_door(edit book, "Gokul", none)
  expect tin_of(book, "Dev").status == :flagged(:out, :no_round(sample.door(book, "Gokul")))
}

test "a tin is flagged for a carrier who's away" {
  var book = sample_book()
  book.set_away(sample.carrier(book, "Baban"), true)
  expect tin_of(book, "Dev").status == :flagged(:out, :no_carrier(sample.round(book, "Fort")))
  expect tin_of(book, "Farid").status is :paused
}

test "a tin that could go but not come back is flagged, until another train brings it" {
  var book = sample_book()
  (andheri, churchgate) = (sample.station(book, "Andheri"), sample.station(book, "Church Gate"))
  sample.list_for_train(edit book, "Town", ["Kisan"], [])
  expect tin_of(book, "Asha").status == :flagged(:back, :no_train(churchgate, andheri))

  crew = Crew { back: [sample.carrier(book, "Maruti")] }
  book.save_train(none, Train { name: "Fast", calls: [andheri, churchgate], crew })
  expect hands(book, "Asha", :out) == ["Ganpat", "Vitthal", "Kisan", "Tukaram"]
  expect hands(book, "Asha", :back) == ["Tukaram", "Maruti", "Ganpat"]
}

test "the first on a round's list who isn't away does the whole round" {
  var book = sample.book_with_raghu()
  sample.list_for_round(edit book, "Versova", ["Ganpat", "Raghu"], ["Ganpat", "Raghu"])
  before = copy book
  expect sample.load_of(book, "Raghu") == "0/0"

  sample.send_away(edit book, ["Ganpat"])
  expect sample.flagged(book) == [] and sample.load_of(book, "Raghu") == "4/4"
  expect hands(book, "Asha", :out) == ["Raghu", "Vitthal", "Kisan", "Tukaram"]

  sample.send_away(edit book, ["Ganpat", "Raghu"])
  expect sample.flagged(book) == ["Asha", "Bina", "Chetan", "Dev"]

  sample.send_away(edit book, [])
  expect sample.load_of(book, "Ganpat") == "4/4" and sample.load_of(book, "Raghu") == "0/0"
  expect book == before
}

fn town_loads(book: Book) -> List<Text> {
  ["Kisan", "Raghu"].map(name => sample.load_of(book, name))
}

test "a crate goes with the carrier it's given to, and the rest with whoever's in charge" {
  book = sample.book_with_shared_town()
  expect town_loads(book) == ["3/3", "1/1"]
  expect hands(book, "Dev", :out) == ["Ganpat", "Vitthal", "Raghu", "Baban"]
  expect hands(book, "Dev", :back) == ["Baban", "Kisan", "Vitthal", "Ganpat"]
  expect repaint.repaints(Day(book)) == []
}

test "two carriers on a train cover for each other, and an absence takes back no crate" {
  var book = sample.book_with_shared_town()
  sample.send_away(edit book, ["Raghu"])
  expect town_loads(book) == ["4/4", "0/0"] and sample.flagged(book) == []
  sample.send_away(edit book, ["Kisan"])
  expect town_loads(book) == ["0/0", "4/4"] and sample.flagged(book) == []
  sample.send_away(edit book, [])
  book = json.decode<Book>(json.encode(book))
  expect town_loads(book) == ["3/3", "1/1"]
  book.set_paused(sample.customer(book, "Farid"), false)
  expect town_loads(book) == ["3/3", "2/2"]
  book.remove_carrier(sample.carrier(book, "Raghu"))
  expect sample.load_of(book, "Kisan") == "5/5"
}

test "a crate stays given while it's empty, and when its round is renamed or moved" {
  var book = sample.book_with_shared_town()
  dev = sample.customer(book, "Dev")
  book.set_paused(dev, true)
  expect sample.load_of(book, "Raghu") == "0/1"
  book.set_paused(dev, false)
  sample.rename_round(edit book, "Fort", "Flora Fountain")
  for (at, load) in [("Dadar", "0/1"), ("Church Gate", "1/1")] {
    sample.move_round(edit book, "Flora Fountain", at)
    expect sample.load_of(book, "Raghu") == load
  }
}

test "a saved book that gives a crate to someone who's off the list isn't read" {
  book = sample.book_with_shared_town()
  (kisan, raghu) = (sample.carrier(book, "Kisan"), sample.carrier(book, "Raghu"))
  without_raghu = json.encode(book).replace("\"out\":[{kisan},{raghu}]", "\"out\":[{kisan}]")
  expect json.try_decode<Book>(without_raghu) is none
}
