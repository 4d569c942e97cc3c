import json
import test_tabs { BrowserTab, css, open_tab }
import ../helpers { example_before_crews, open_sample, put_text, saved_book, saved_text }
import ../rules/sample { sample_book }

with test_tabs

fn open_copy(tab: BrowserTab, text: Str) {
  tab.add_file("copy.json", "application/json", text.bytes)
  tab.type(css("input[type=file]"), "copy.json")
}

fn totals(tab: BrowserTab) -> List<Text> {
  tab.click("Today")
  tab.texts(css(".totals dd"))
}

test "a downloaded copy opens in another browser" {
  first = open_sample("/scheme")
  first.click("Download a copy")
  second = open_tab("/scheme", browser: "another")
  open_copy(second, first.downloads()[0].text())
  expect second.has_text(css("dialog"), "It has 6 customers, and replaces a book with 61.")
  second.click("Replace the book")
  expect totals(second) == ["5", "1", "0"]
}

test "a file that isn't a book, or has one mark for two stations, changes nothing" {
  for text in ["hello", "\{}", json.encode(sample_book()).replace(`"KU"`, `"AN"`)] {
    tab = open_sample("/scheme")
    open_copy(tab, text)
    expect tab.has_text(css(".toast"), "Nothing has changed.")
    expect tab.is_disabled("Undo")
  }
}

fn with_mark(name: Str, mark: Str) -> Text { sample.saved_with_mark(sample_book(), name, mark) }

// `next_id` is the saved book's last field.
fn with_next_id(number: Str, book: Book = sample_book()) -> Text {
  (head, some(_)) = json.encode(book).cut_text(`"next_id":`) else panic("every book has one")
  "{head}\"next_id\":{number}}"
}

test "a damaged copy is refused, with the record or field that's wrong" {
  for (damaged, named) in [
    (with_next_id("9223372036854775807"), "next_id"),
    (with_next_id("1000000001"), "next_id"),
    (with_next_id("99999999999999999999"), "next_id"),
    (with_mark("Express Towers", " "), "Express Towers"),
    (with_mark("Express Towers", "E-T"), "Express Towers"),
    (with_mark("Express Towers", "ABCDEFGHIJKLM"), "Express Towers"),
    (with_mark("Kurla", "K/U"), "Kurla"),
    (with_mark("Fort", "2\u{200b}"), "Fort"),
    (with_mark("Dev", "1 1"), "Dev"),
  ] {
    tab = open_sample("/scheme")
    open_copy(tab, damaged)
    expect tab.count(css("dialog")) == 0
    expect tab.has_text(css(".toast"), named)
      and tab.has_text(css(".toast"), "Nothing has changed.")
    expect tab.is_disabled("Undo") and saved_text(tab) == json.encode(sample_book())
    tab.close()
  }
}

test "a copy that's just within the limits opens, and can be added to" {
  for edited in [
    with_next_id("1000000000"),
    with_mark("Dev", "1000"),
    with_mark("Express Towers", "कखगचजटडतदनपब"),
  ] {
    tab = open_sample("/scheme")
    open_copy(tab, edited)
    tab.click("Replace the book")
    expect saved_text(tab) == edited
    tab.click("Carriers")
    tab.click("Add a carrier")
    tab.type("Name", "Ankush")
    tab.click("Save")
    expect tab.texts(css("tbody td:first-child"))[0] == "Ankush"
    tab.close()
  }
}

test "a book that's already saved opens, though a copy of it wouldn't" {
  tab = open_sample("/")
  book = sample.book_with_mark(sample_book(), "Express Towers", " ")
  put_text(tab, with_next_id("2000000000", book: book))
  tab.reload()
  expect totals(tab) == ["5", "1", "0"] and tab.count(css(".alert.danger")) == 0
}

test "starting an empty book asks first, and can be undone" {
  tab = open_tab("/")
  tab.click("Start your own book")
  tab.click("Cancel")
  expect totals(tab) == ["57", "3", "1"]
  tab.click("Start your own book")
  tab.click("Replace the book")
  expect tab.is_visible("Start your book") and not tab.is_visible("Start your own book")
  tab.click("Undo")
  expect totals(tab) == ["57", "3", "1"]
}

test "the example can be brought back" {
  tab = open_sample("/scheme")
  tab.click("Go back to the example")
  tab.click("Replace the book")
  expect totals(tab) == ["57", "3", "1"]
}

test "a book that's downloaded from the question outlasts another tab's change" {
  first = open_sample("/scheme")
  first.click("Go back to the example")
  expect first.has_text(css("dialog"), "another tab")
  first.click("Download the present book")
  expect first.is_visible("Go back to the example?") and saved_book(first) == sample_book()
  first.click("Replace the book")
  second = open_tab("/carriers")
  second.click("Raghu Thorat is away")
  expect first.is_disabled("Undo")

  open_copy(first, first.downloads()[0].text())
  expect first.has_text(css("dialog"), "It has 6 customers")
  first.click("Replace the book")
  expect saved_book(first) == sample_book()
}

type Offer = example | empty_book | copied_book | own_book

fn ask(offer: Offer) -> BrowserTab {
  tab = if offer is :own_book { open_tab("/") } else { open_sample("/scheme") }
  match offer {
    :example => tab.click("Go back to the example")
    :empty_book => tab.click("Start an empty book")
    :copied_book => open_copy(tab, example_before_crews)
    :own_book => tab.click("Start your own book")
  }

  tab
}

test "every question that replaces the book says what ends Undo, and offers the present book" {
  offer = each(Offer.all)
  tab = ask(offer)
  stored = saved_text(tab)
  expect tab.texts(css("dialog p"))[0].ends_with(
    "Undo brings that back, until the page is closed or reloaded, you make a hundred more changes, or there's a change in another tab."
  )
  expect tab.is_focused("Cancel")
  tab.click("Download the present book")
  expect tab.downloads().map(file => json.decode<Book>(file.text()))
    == [if offer is :own_book { example_book() } else { sample_book() }]
  expect tab.is_visible("Replace the book") and saved_text(tab) == stored
}

// `warning` is what the question has to say, if the book can't be brought back afterward.
table Sequel       | changes: Int | warning: Str? {
  other_tab_looks  | 0            | none
  many_changes     | 99           | none
  too_many_changes | 100          | "a hundred more changes"
  other_tab_saves  | 0            | "a change in another tab"
  reload           | 0            | "reloaded"
  close            | 0            | "closed"
}

test "Undo brings a replaced book back, unless the question said that it wouldn't" {
  set_time_limit(120s)
  sequel = each(Sequel.all)
  var tab = open_sample("/scheme")
  open_copy(tab, json.encode(sample.book_with_raghu()))
  question = tab.texts(css("dialog p"))[0]
  tab.click("Replace the book")
  tab.click("Carriers")
  for _ in 0..sequel.changes { tab.click("Raghu is away") }
  match sequel {
    :other_tab_looks => open_tab("/carriers").click("Today")
    :other_tab_saves => open_tab("/carriers").click("Raghu is away")
    :reload => tab.reload()
    :close => {
      tab.close()
      tab = open_tab("/")
    }
    :many_changes | :too_many_changes => {}
  }

  while tab.is_enabled("Undo") { tab.click("Undo") }
  expect (saved_book(tab) == sample_book()) == (sequel.warning is none)
  if sequel.warning is some(warning) { expect question.contains(warning) }
}

test "an older book or copy opens with lists of one carrier or none" {
  expect json.decode<Book>(example_before_crews) == example_book()
  vitthal = Int(sample.carrier(example_book(), "Vitthal Sawant"))
  older = example_before_crews.replace("\"out\":{vitthal},", "")
  tab = open_sample("/scheme")
  open_copy(tab, older)
  tab.click("Replace the book")
  tab.visit("/rounds?of=trains")
  crews: List<Text> = ["Nobody out, Vitthal Sawant back", "Kisan Pingle"]
  expect tab.texts(css(".train small"))[..2] == crews
  put_text(tab, older)
  tab.reload()
  expect tab.texts(css(".train small"))[..2] == crews
}
