import json
import test_tabs { BrowserTab, open_blank_tab }
import ./rules/book { Book }
import ./rules/sample { sample_book }

// Opens the page with this book already saved.
pub fn open_book(book: Book, path: Str) -> BrowserTab {
  tab = open_blank_tab()
  tab.visit("/tins")
  tab.store(:local, "code-book", json.encode(book))
  tab.visit(path)
  tab
}

pub fn open_sample(path: Str) -> BrowserTab { open_book(sample_book(), path) }

pub fn open_tin(book: Book, name: Str) -> BrowserTab {
  open_book(book, "/tins/{Int(sample.customer(book, name))}")
}

// What the open form says that its change would do.
pub fn outlook(tab: BrowserTab) -> List<Text> { tab.texts(test_tabs.css(".outlook p")) }

// The example as the page saved it while a round or a train had just one carrier.
pub const example_before_crews: Str = embed "example_before_crews.json"
