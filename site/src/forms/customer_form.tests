import test_tabs { css, open_tab, wait }
import ../helpers { open_sample, open_tin, outlook }
import ../rules/book { DoorEntry }
import ../rules/sample { sample_book }

with test_tabs

test "a new customer's code is shown before it's issued" {
  tab = open_sample("/tins")
  tab.click("Add a customer")
  tab.type("Name", " Gita ")
  tab.type("Home", "gokul")
  tab.type("Office", "Exp")
  tab.click(css("[role=option]", showing: "Express Towers"))
  expect outlook(tab) == [
    "1 new code is issued.",
    "AN-A-3/CG-1-ET-3",
    "Ganpat would have 5 tins, and can take 4.",
    "Vitthal would have 5 tins, and can take 4.",
    "Kisan would have 5 tins, and can take 4.",
  ]
  tab.click("Save")
  expect tab.texts(css("tbody tr:last-child td"))
    == ["Gita", "AN-A-3/CG-1-ET-3", "Gokul", "Express Towers", "Travelling"]
  expect tab.is_visible(
    "Saved. 1 lid is waiting for paint. Too many tins for Ganpat, Vitthal, Kisan."
  )
}

test "a move to a new home shows which marks change" {
  tab = open_tin(sample_book(), "Asha")
  tab.click("Move or rename")
  expect outlook(tab) == ["No codes change."]
  tab.type("Home", "Palm Court")
  expect outlook(tab) == [
    "1 tin has no code until a round calls there.",
    "1 tin would be flagged, with no way out and back.",
  ]
  tab.type("Round for the new home", "Kurla: Nehru Nagar")
  expect outlook(tab)
    == ["1 code changes, keeping 5 of 7 marks.", "AN-A-1/CG-1-ET-1 → KU-A-2/CG-1-ET-1"]
  expect tab.texts(css(".outlook .lit")) == ["KU", "2"]
  tab.click("Save")
  expect tab.texts(css(".hands")) == ["2 handovers: Sopan → Kisan → Tukaram"]
}

test "a half-filled form isn't saved, and Cancel forgets it" {
  tab = open_sample("/tins")
  tab.click("Add a customer")
  tab.type("Name", "Gita")
  tab.type("Home", "Palm Court")
  tab.click("Save")
  expect tab.texts(css(".outlook .danger")) == ["Give the office a name."]
  tab.click("Cancel")
  expect tab.is_disabled("Undo")
  tab.click("Add a customer")
  expect tab.value("Name") == ""
}

test "a paused customer's number can't be taken by hand" {
  tab = open_tin(sample_book(), "Dev")
  tab.click("Move or rename")
  tab.type("Tin number", "2")
  tab.click("Save")
  expect outlook(tab)
    == ["A sorter couldn't tell that from 2, which is already read at the same place."]
  tab.type("Tin number", "a-b")
  expect outlook(tab)[0].starts_with("A mark has up to 3")
  tab.type("Tin number", "d")
  tab.click("Save")
  expect tab.texts(css(".issued")) == ["AN-A-3/CG-2-BH-D"]
}

test "a name that two homes share has to be picked from the list" {
  var book = sample_book()
  book.save_door(none, DoorEntry {
    name: "Gokul",
    side: :home,
    round: sample.round(book, "Nehru Nagar"),
  })

  tab = open_tin(book, "Asha")
  tab.click("Move or rename")
  tab.type("Home", "Gokul")
  expect outlook(tab) == ["Several homes have that name. Pick one from the list."]
  tab.click(css("[role=option]", showing: "Kurla"))
  expect outlook(tab)[1] == "AN-A-1/CG-1-ET-1 → KU-A-2/CG-1-ET-1"
}

test "a customer who's removed in another tab isn't brought back by an open form" {
  first = open_tin(sample_book(), "Asha")
  first.click("Move or rename")
  second = open_tab(first.address())
  second.click("Move or rename")
  second.click("Remove")
  first.click("Save")
  expect outlook(first) == ["Something that this needs has been removed from the book."]
  second.click("Undo")
  expect second.texts(css("h1")) == ["Asha"]
}

test "an office can have the same name as a home" {
  tab = open_tin(sample_book(), "Dev")
  tab.click("Move or rename")
  tab.type("Office", "Gokul")
  tab.type("Round for the new office", "Church Gate: Fort")
  expect outlook(tab)[1] == "AN-A-3/CG-2-BH-1 → AN-A-3/CG-2-GO-1"
}

test "a customer who's paused in another tab stays paused when an open form moves them" {
  first = open_tin(sample_book(), "Asha")
  first.click("Move or rename")
  first.type("Home", "Gokul")
  second = open_tab(first.address())
  second.click("Pause")
  first.click("Save")
  expect second.texts(css(".status")) == ["Paused"]
  expect second.texts(css(".issued")) == ["AN-A-3/CG-1-ET-1"]
  expect second.texts(css(".alert.warning > span")) == ["The lid still says AN-A-1/CG-1-ET-1"]
}

test "two tabs that add a customer to one office at once get different numbers" {
  set_time_limit(120s)
  tabs = [open_sample("/tins"), open_tab("/tins")]
  for i, tab in tabs {
    tab.click("Add a customer")
    tab.type("Name", "Gita {i}")
    tab.type("Home", "Gokul")
    tab.type("Office", "Kohinoor")
    expect outlook(tab)[1] == "AN-A-3/DA-1-KO-2"
  }

  for tab in tabs { tab.click("Save") }
  expect tabs[0].texts(css("tbody .code"))[6..] == ["AN-A-3/DA-1-KO-2", "AN-A-3/DA-1-KO-3"]
}

test "README.md's example runs as it's shown, from a first visit" {
  tab = open_tab("/")
  tab.click("Tins")
  tab.click("Add a customer")
  tab.type("Name", "Gita Rao")
  tab.type("Home", "Sai Krupa")
  tab.type("Office", "Bombay House")
  expect outlook(tab) == ["1 new code is issued.", "AN-B-1/VT-1-BH-6"]
  tab.click("Save")
  tab.type(css("input[type=search]"), "Gita")
  wait(1s)
  tab.click("Gita Rao")
  expect tab.texts(css(".issued")) == ["AN-B-1/VT-1-BH-6"]
  expect tab.texts(css(".hands"))
    == ["3 handovers: Sopan Mare → Vitthal Sawant → Shankar Muke → Maruti Dhumal"]
  expect tab.is_visible("The lid hasn't been painted yet.")
  expect tab.texts(css("nav .badge")) == ["3"]
  tab.click("It's painted now")
  expect tab.count(css(".alert.warning")) == 0 and tab.texts(css("nav .badge")) == ["2"]
}
