import json
import test_tabs { BrowserTab, css, open_blank_tab }
import ./rules/book { Book }
import ./rules/records { Trip }
import ./rules/sample { sample_book }

// Opens the page with this book already saved.
pub fn open_book(book: Book, path: Str) -> BrowserTab {
  tab = open_blank_tab()
  tab.visit("/tins")
  tab.store(:local, "code-book", json.encode(book))
  tab.visit(path)
  tab
}

pub fn open_sample(path: Str) -> BrowserTab { open_book(sample_book(), path) }

pub fn open_tin(book: Book, name: Str) -> BrowserTab {
  open_book(book, "/tins/{Int(sample.customer(book, name))}")
}

pub fn saved_book(tab: BrowserTab) -> Book {
  json.decode<Book>(tab.stored(:local, "code-book") else "")
}

// What the open form says that its change would do.
pub fn outlook(tab: BrowserTab) -> List<Text> { tab.texts(css(".outlook p")) }

// The open form's list of carriers for one trip.
pub fn listed(tab: BrowserTab, trip: Trip) -> List<Text> {
  tab.texts(css(".list-{trip.name} .member"))
}

pub fn enlist(tab: BrowserTab, trip: Trip, name: Str) {
  tab.click("Add a carrier {trip.name}")
  tab.click(css("[role=menuitem]", text: name))
}

pub fn take_off(tab: BrowserTab, trip: Trip, name: Str) {
  tab.click("Take {name} off the list {trip.name}")
}

// Leaves just these carriers on the list.
pub fn set_list(tab: BrowserTab, trip: Trip, names: [Str]) {
  for name in listed(tab, trip) { take_off(tab, trip, name) }
  for name in names { enlist(tab, trip, name) }
}

// The example as the page saved it while a round or a train had just one carrier.
pub const example_before_crews: Str = embed "example_before_crews.json"
