import json
import test_tabs { css, open_tab }
import ../helpers { open_book, open_sample }
import ../rules/book { Book, RoundEntry }
import ../rules/records { Roster, Train }
import ../rules/sample { carrier, sample_book }

with test_tabs

// Versova and the Western have this crew, and Ganpat and Vitthal have left.
fn book_with(crew: Crew) -> Book {
  var book = sample_book()
  (versova, western) = (sample.round(book, "Versova"), sample.train(book, "Western"))
  station = book.rounds[versova].station
  book.save_round(versova, RoundEntry { name: "Versova", side: :home, station, crew })
  book.save_train(western, Train { ..book.trains[western], crew })
  for name in ["Ganpat", "Vitthal"] { book.remove_carrier(carrier(book, name)) }
  book
}

test "on a round that nobody works, the afternoon follows the morning" {
  tab = open_book(book_with(Crew { out: [carrier(sample_book(), "Ganpat")] }), "/rounds")
  tab.click("Edit Versova")
  tab.type("Carrier out", "Maruti")
  tab.click("Save")
  expect tab.texts(css(".card h2 + small"))[0] == "Andheri · Maruti"
}

// Undo gives an id back, so the next carrier takes it.
test "a round that's saved with Nobody isn't given to the next carrier who's added" {
  first = open_sample("/carriers")
  first.click("Add a carrier")
  first.type("Name", "Ankush")
  first.click("Save")
  second = open_tab("/rounds")
  second.click("Edit Versova")
  second.type("Carrier out", "Ankush")
  first.click("Undo")
  expect second.value("Carrier out") == ""
  second.click("Save")
  first.click("Add a carrier")
  first.type("Name", "Arjun")
  first.click("Save")
  expect first.texts(css("tbody tr:first-child td"))[..2] == ["Arjun", "Free"]
}

// What the page shows of the crew, what it saves untouched, and what it makes of a stand-in.
fn behavior(crew: Crew, path: Str, name: Str) -> List<Text> {
  tab = open_book(book_with(crew), path)
  var shown = tab.texts(css(".card h2 + small, .train small"))
  tab.click("Edit {name}")
  shown += [tab.value("Carrier out"), tab.value("Carrier back")]
  tab.click("Save")
  saved = json.decode<Book>(tab.stored(:local, "code-book") else "")
  crews = saved.rounds.map((_, it) => (it.name, it.crew))
    + saved.trains.map((_, it) => (it.name, it.crew))
  shown += crews.filter(it => it.0 == name).map(it => json.encode(it.1))
  tab.click("Edit {name}")
  tab.type("Carrier out", "Baban")
  shown.push(tab.value("Carrier back"))
  tab.close()
  shown
}

test "a carrier who has left is the same as nobody, in any crew" {
  set_time_limit(240s)
  [ganpat, vitthal, maruti] = ["Ganpat", "Vitthal", "Maruti"].map(it => carrier(sample_book(), it))
    else panic("there are three")
  choices: List<(Roster, Roster)> = [
    ([], []),
    ([ganpat], []),
    ([vitthal], []),
    ([maruti], [maruti]),
  ]
  for (out, real_out) in choices {
    for (back, real_back) in choices {
      (named, real) = (Crew { out, back }, Crew { out: real_out, back: real_back })
      expect behavior(named, "/rounds", "Versova") == behavior(real, "/rounds", "Versova")
      trains = "/rounds?of=trains"
      expect behavior(named, trains, "Western") == behavior(real, trains, "Western")
    }
  }
}
