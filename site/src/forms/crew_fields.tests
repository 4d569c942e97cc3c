import json
import test_tabs { css, open_tab }
import ../helpers {
  enlist, listed, open_book, open_sample, outlook, saved_book, set_list, take_off,
}
import ../rules/book { Book, RoundEntry }
import ../rules/records { Roster, Train }
import ../rules/sample { carrier, sample_book }

with test_tabs

// Versova and the Western have this crew, and Ganpat and Vitthal have left.
fn book_with(crew: Crew) -> Book {
  var book = sample_book()
  (versova, western) = (sample.round(book, "Versova"), sample.train(book, "Western"))
  book.save_round(versova, RoundEntry { ..sample.round_entry(book, "Versova"), crew })
  book.save_train(western, Train { ..book.trains[western], crew })
  for name in ["Ganpat", "Vitthal"] { book.remove_carrier(carrier(book, name)) }
  book
}

test "on a round that nobody works, the afternoon follows the morning" {
  tab = open_book(book_with(Crew { out: [carrier(sample_book(), "Ganpat")] }), "/rounds")
  tab.click("Edit Versova")
  set_list(tab, :out, ["Maruti"])
  tab.click("Save")
  expect tab.texts(css(".card h2 + small"))[0] == "Andheri · Maruti"
}

// Undo gives an id back, so the next carrier takes it.
test "a round that's saved with Nobody isn't given to the next carrier who's added" {
  first = open_sample("/carriers")
  first.click("Add a carrier")
  first.type("Name", "Ankush")
  first.click("Save")
  second = open_tab("/rounds")
  second.click("Edit Versova")
  set_list(second, :out, ["Ankush"])
  first.click("Undo")
  expect listed(second, :out) == []
  second.click("Save")
  first.click("Add a carrier")
  first.type("Name", "Arjun")
  first.click("Save")
  expect first.texts(css("tbody tr:first-child td"))[..2] == ["Arjun", "Free"]
}

// What the page shows of the crew, what it saves untouched, and what it makes of a stand-in.
fn behavior(crew: Crew, path: Str, name: Str) -> List<Text> {
  tab = open_book(book_with(crew), path)
  var shown = tab.texts(css(".card h2 + small, .train small"))
  tab.click("Edit {name}")
  shown += [listed(tab, :out).join(", "), listed(tab, :back).join(", ")]
  tab.click("Save")
  saved = saved_book(tab)
  crews = saved.rounds.map((_, it) => (it.name, it.crew))
    + saved.trains.map((_, it) => (it.name, it.crew))
  shown += crews.filter(it => it.0 == name).map(it => json.encode(it.1))
  tab.click("Edit {name}")
  set_list(tab, :out, ["Baban"])
  shown.push(listed(tab, :back).join(", "))
  tab.close()
  shown
}

test "a carrier who has left is the same as nobody, in any crew" {
  set_time_limit(420s)
  [ganpat, vitthal, maruti] = ["Ganpat", "Vitthal", "Maruti"].map(it => carrier(sample_book(), it))
    else panic("there are three")
  choices: List<(Roster, Roster)> = [
    ([], []),
    ([ganpat], []),
    ([vitthal], []),
    ([maruti], [maruti]),
  ]
  for (path, name) in [("/rounds", "Versova"), ("/rounds?of=trains", "Western")] {
    var seen = Map<Crew, List<Text>>()
    for (out, real_out) in choices {
      for (back, real_back) in choices {
        (named, real) = (Crew { out, back }, Crew { out: real_out, back: real_back })
        for crew in [named, real] {
          if not seen.has(crew) { seen[crew] = behavior(crew, path, name) }
        }

        expect seen[named] == seen[real]
      }
    }
  }
}

test "a reserve is added to both lists, and nobody can be listed twice" {
  tab = open_book(sample.book_with_raghu(), "/rounds")
  tab.click("Edit Versova")
  enlist(tab, :out, "Raghu")
  expect listed(tab, :out) == ["Ganpat", "Raghu"] and listed(tab, :back) == ["Ganpat", "Raghu"]
  expect outlook(tab) == ["No codes change."]
  tab.click("Add a carrier back")
  expect tab.texts(css("[role=menuitem]"))
    == ["Baban", "Kisan", "Maruti", "Sopan", "Tukaram", "Vitthal"]
  tab.press("escape")
  tab.click("Save")
  expect tab.texts(css(".card h2 + small"))[0] == "Andheri · Ganpat (in charge), Raghu"
}

test "the afternoon's list stops following once it's changed, until that's asked for again" {
  tab = open_book(sample.book_with_raghu(), "/rounds")
  tab.click("Edit Versova")
  enlist(tab, :back, "Raghu")
  for name in ["Raghu", "Baban"] { enlist(tab, :out, name) }
  expect listed(tab, :back) == ["Ganpat", "Raghu"]
  tab.click("Same carriers coming back")
  take_off(tab, :out, "Raghu")
  expect listed(tab, :back) == ["Ganpat", "Baban"]
}

test "a list is put in order by the keys" {
  tab = open_sample("/rounds")
  tab.click("Edit Versova")
  enlist(tab, :out, "Maruti")
  tab.press_in(css(".list-out li:first-child button:first-child"), "space")
  tab.press("down")
  tab.press("space")
  tab.click("Save")
  expect tab.texts(css(".card h2 + small"))[0] == "Andheri · Maruti (in charge), Ganpat"
}
