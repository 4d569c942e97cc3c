import test_tabs { css }
import ../helpers { open_book, open_sample, outlook, saved_book, set_list }
import ../rules/sample

with test_tabs

test "dividing a round shares its load, and lists one mark on each lid that left" {
  tab = open_sample("/rounds")
  tab.click("Divide Versova")
  expect tab.texts(css(".shares"))[0].starts_with("Lids staying: 2. Leaving: 2.")
  expect outlook(tab).has("2 tins would be flagged, with no way out and back.")
  set_list(tab, :out, ["Maruti"])
  expect outlook(tab) == [
    "2 codes change, keeping 12 of 14 marks.",
    "AN-A-2/CG-1-AI-1 → AN-B-2/CG-1-AI-1",
    "AN-A-3/CG-2-BH-1 → AN-B-3/CG-2-BH-1",
  ]
  tab.click("Divide")
  tab.visit("/repaint")
  expect tab.texts(css(".card h2")) == ["Chetan", "Dev"]
  expect tab.texts(css(".strokes li")) == ["Home round A → B", "Home round A → B"]
  tab.visit("/carriers")
  expect tab.texts(css("tbody td:nth-child(3)"))[1..4] == ["2 of 4", "4 of 4", "3 of 4"]
}

test "the new round takes the old mark if it has more of the lids" {
  tab = open_sample("/rounds")
  tab.click("Divide Versova")
  tab.click("Sea View")
  tab.click("Gokul")
  expect tab.texts(css(".shares"))[0].starts_with("Lids staying: 1. Leaving: 3.")
  tab.click("Divide")
  expect tab.texts(css(".card h2"))[..2] == ["Versova AN B", "Versova 2 AN A"]
}

test "a round can't give away every door, and one door can't be divided" {
  tab = open_sample("/rounds")
  expect not tab.is_visible("Divide Nehru Nagar")
  tab.click("Divide Versova")
  tab.click("Sea View")
  tab.click("Divide")
  expect outlook(tab) == ["Each round needs at least one door."]
}

test "a round of offices is divided with its own alphabet, and a carrier for each trip" {
  tab = open_sample("/rounds?of=offices")
  tab.click("Divide Nariman Point")
  tab.type("Name of the new round", "Marine Drive")
  set_list(tab, :out, ["Maruti"])
  set_list(tab, :back, ["Baban"])
  tab.click("Divide")
  expect tab.texts(css(".card h2"))[1..3] == ["Marine Drive CG 3", "Nariman Point CG 1"]
  expect tab.texts(css(".card h2 + small"))[1..3]
    == ["Church Gate · Maruti out, Baban back", "Church Gate · Tukaram"]
}

test "both halves of a divided round stay with the carrier of its crate" {
  var book = sample.book_with_raghu()
  sample.list_for_train(edit book, "Town", ["Kisan", "Raghu"], ["Kisan"])
  sample.give(edit book, "Town", "Raghu", ["Nariman Point"])
  expect ["Kisan", "Raghu"].map(name => sample.load_of(book, name)) == ["1/4", "3/0"]
  tab = open_book(book, "/rounds?of=offices")
  tab.click("Divide Nariman Point")
  for door in ["Express Towers", "Air India"] { tab.click(door) }
  tab.type("Name of the new round", "Colaba")
  set_list(tab, :out, ["Maruti", "Baban"])
  tab.click("Divide")
  expect tab.texts(css(".card h2, .card h2 + small"))[..2]
    == ["Colaba CG 1", "Church Gate · Maruti (in charge), Baban"]

  divided = saved_book(tab)
  expect ["Kisan", "Raghu"].map(name => sample.load_of(divided, name)) == ["1/4", "3/0"]
  expect sample.crates_of(divided, "Town", "Raghu") == ["Colaba", "Nariman Point"]
  expect sample.crates_of(divided, "Western", "Raghu") == []
  expect sample.jobs(divided) == ["Chetan AN-A-2/CG-3-AI-1 office_round"]
}
