import json
import test_tabs { BrowserTab, css, open_blank_tab }
import ./rules/book { Book }
import ./rules/records { Trip }
import ./rules/sample { sample_book }

// Opens the page with this book already saved.
pub fn open_book(book: Book, path: Str) -> BrowserTab {
  tab = open_blank_tab()
  tab.visit("/tins")
  put(tab, book)
  tab.visit(path)
  tab
}

pub fn open_sample(path: Str) -> BrowserTab { open_book(sample_book(), path) }

pub fn tin_path(book: Book, name: Str) -> Text { "/tins/{Int(sample.customer(book, name))}" }

pub fn open_tin(book: Book, name: Str) -> BrowserTab { open_book(book, tin_path(book, name)) }

// Saves a book as another tab would. This tab may not hear of it.
pub fn put(tab: BrowserTab, book: Book, is_heard: Bool = true) {
  put_text(tab, json.encode(book), is_heard: is_heard)
}

pub fn put_text(tab: BrowserTab, text: Str, is_heard: Bool = true) {
  tab.store(:local, "code-book", text, is_heard: is_heard)
}

pub fn saved_text(tab: BrowserTab) -> Text? { tab.stored(:local, "code-book") }

pub fn saved_book(tab: BrowserTab) -> Book { json.decode<Book>(saved_text(tab) else "") }

// Each of these carriers' loads in the saved book, as out/back.
pub fn saved_loads(tab: BrowserTab, names: [Str]) -> List<Text> {
  book = saved_book(tab)
  names.map(name => sample.load_of(book, name))
}

// Goes to Today, and reads its cards.
pub fn matters(tab: BrowserTab, only_urgent: Bool = false) -> List<Text> {
  if tab.address() != "/" { tab.click("Today") }
  tab.texts(css(if only_urgent { ".matters .urgent p" } else { ".matters p" }))
}

// How a flagged tin's page ends its reason.
pub const stays_home = " The tin stays at home until that's mended."

// How a form is refused once another tab has changed its record.
pub const outdated =
  "Another tab has changed this since the form was opened. Cancel, and open it again."

// Gives a new name to a round or a door that's on the screen.
pub fn rename(tab: BrowserTab, name: Str, new_name: Str) {
  tab.click("Edit {name}")
  tab.type("Name", new_name)
  tab.click("Save")
}

// What the open form says that its change would do.
pub fn outlook(tab: BrowserTab) -> List<Text> { tab.texts(css(".outlook p")) }

// The open form's list of carriers for one trip.
pub fn listed(tab: BrowserTab, trip: Trip) -> List<Text> {
  tab.texts(css(".list-{trip.name} .member"))
}

pub fn enlist(tab: BrowserTab, trip: Trip, name: Str) {
  tab.click("Add a carrier {trip.name}")
  tab.click(css("[role=menuitem]", text: name))
}

pub fn take_off(tab: BrowserTab, trip: Trip, name: Str) {
  tab.click("Take {name} off the list {trip.name}")
}

// Leaves just these carriers on the list.
pub fn set_list(tab: BrowserTab, trip: Trip, names: [Str]) {
  for name in listed(tab, trip) { take_off(tab, trip, name) }
  for name in names { enlist(tab, trip, name) }
}

// The example as the page saved it while a round or a train had just one carrier.
pub const example_before_crews: Str = embed "example_before_crews.json"
