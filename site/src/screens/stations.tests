import test_tabs { BrowserTab, css, role, wait }
import ../helpers { open_book, open_sample, outlook }
import ../rules/book { Book }
import ../rules/sample

with test_tabs

fn piles(tab: BrowserTab) -> List<Text> { tab.texts(css(".pile p")) }

test "the junction's piles are shown for each trip" {
  tab = open_sample("/stations")
  expect tab.texts(css("h2"))
    == ["Dadar platform", "Dadar yard", "Shivaji Park round", "Kohinoor lobby"]
  expect piles(tab) == [
    "CG Kisan: Town, toward Church Gate 4 tins",
    "DA Out to the yard 1 tin",
    "1 Shivaji Park 1 tin",
    "KO Kohinoor 1 tin",
    "1 Bina",
  ]
  expect tab.texts(css(".lid .lit")) == ["CG", "CG", "CG", "CG", "DA", "1", "KO"]
  expect tab.texts(css(".card small")) == [
    "Read the red mark: office station",
    "Read the blue mark: office round",
    "Read the green mark: office",
    "Read the black mark: tin number",
  ]
  tab.click("Back")
  expect piles(tab)
    == ["AN Vitthal: Western, toward Andheri 4 tins", "KU Sopan: Central, toward Kurla 1 tin"]
  expect tab.texts(css(".card small")) == ["Read the red mark: home station"]
  expect tab.texts(css(".lid .lit")) == ["AN", "AN", "AN", "AN", "KU"]
}

test "a station is picked from the list or the map, and stays after a reload" {
  tab = open_sample("/stations")
  tab.type("Station", "Kurla")
  tab.reload()
  expect piles(tab) == ["CG Sopan: Central, toward Dadar 1 tin"]
  tab.click(css(".target[cy='100']"))
  expect piles(tab) == ["CG DA Vitthal: Western, toward Dadar 4 tins"]
}

test "a new mark for a station changes every lid that has it" {
  tab = open_sample("/stations")
  tab.type("Station", "Kurla")
  tab.click("Edit")
  tab.type("Mark", "an")
  expect outlook(tab)[0].starts_with("A sorter couldn't tell that from AN")
  tab.type("Mark", "k")
  expect outlook(tab) == [
    "2 codes change, keeping 12 of 14 marks.",
    "KU-A-1/CG-1-ET-2 → K-A-1/CG-1-ET-2",
    "KU-A-1/CG-2-BH-2 → K-A-1/CG-2-BH-2",
  ]
}

test "the first station is placed by a click on the map, and can be removed again" {
  tab = open_book(Book(), "/stations")
  tab.click("Add a station")
  tab.type("Name", "Vile Parle")
  tab.click(css("dialog .map"))
  tab.click("Save")
  expect tab.texts(css(".station-mark")) == ["VP"]
  middle = tab.attribute(css(".target"), "cx")?.to_int() else 0
  expect 277 <= middle <= 283
  expect tab.is_visible("No tins come through here in the morning.")
  tab.click("Edit")
  tab.click("Remove")
  expect tab.has_text(css(".empty"), "There are no stations yet.")
}

test "a lid in a pile says whose it is, and leads to their tin" {
  tab = open_sample("/stations?trip=back")
  tab.hover("Esha")
  wait(1s)
  expect tab.texts(role(:tooltip)) == ["Esha: KU-A-1/CG-1-ET-2"]
  tab.click("Esha")
  expect tab.texts(css("h1")) == ["Esha"]
}

test "a station that's renamed keeps its mark and its place on the map" {
  tab = open_sample("/stations")
  tab.type("Station", "Kurla")
  tab.click("Edit")
  tab.type("Name", "Sion")
  expect outlook(tab) == ["No codes change."]
  tab.click("Save")
  expect tab.texts(css(".station[transform='translate(300 250)'] text")) == ["KU", "Sion"]
}

test "a pile that two carriers share is sorted again by round mark, at a point of its own" {
  tab = open_book(sample.book_with_shared_town(), "/stations")
  expect tab.texts(css("h2"))[..3]
    == ["Dadar platform", "Dadar platform, pile for Church Gate", "Dadar yard"]
  expect piles(tab)[..4] == [
    "CG Sort again, by round 4 tins",
    "DA Out to the yard 1 tin",
    "1 Kisan: Town, toward Church Gate 3 tins",
    "2 Raghu: Town, toward Church Gate 1 tin",
  ]
  expect tab.texts(css(".card small"))[1] == "Read the blue mark: office round"
  expect tab.count(css(".no-print .pile")) == 0

  tab.type("Station", "Church Gate")
  tab.click("Back")
  expect tab.texts(css("h2")) == ["Church Gate platform"]
  expect piles(tab) == ["AN Kisan: Town, toward Dadar 3 tins", "KU Raghu: Town, toward Dadar 1 tin"]
}

test "one carrier can have a whole pile, and a part of another" {
  var book = sample.book_with_raghu()
  sample.list_for_train(edit book, "Western", ["Vitthal", "Raghu"], ["Vitthal"])
  sample.give(edit book, "Western", "Raghu", ["Fort", "Shivaji Park"])
  andheri = "/stations?station={Int(sample.station(book, "Andheri"))}"
  tab = open_book(book, andheri)
  expect piles(tab) == [
    "CG Sort again, by round 3 tins",
    "DA Raghu: Western, toward Dadar 1 tin",
    "1 Vitthal: Western, toward Dadar 2 tins",
    "2 Raghu: Western, toward Dadar 1 tin",
  ]
  expect tab.count(
    css(".card:last-child .pile:nth-child(2) :is([aria-label=Asha], [aria-label=Chetan])")
  ) == 2
  expect tab.count(css(".card:last-child .pile:last-child [aria-label=Dev]")) == 1

  // With the Fort crate empty, all that's left for Church Gate goes with Vitthal.
  book.set_paused(sample.customer(book, "Dev"), true)
  expect piles(open_book(book, andheri))
    == ["CG Vitthal: Western, toward Dadar 2 tins", "DA Raghu: Western, toward Dadar 1 tin"]
}
