import json
import test_tabs { BrowserTab, css, open_tab }
import ../helpers { open_sample }
import ../rules/sample { sample_book }

with test_tabs

fn open_copy(tab: BrowserTab, text: Str) {
  tab.add_file("copy.json", "application/json", text.bytes)
  tab.type(css("input[type=file]"), "copy.json")
}

fn totals(tab: BrowserTab) -> List<Text> {
  tab.click("Today")
  tab.texts(css(".totals dd"))
}

test "a downloaded copy opens in another browser" {
  first = open_sample("/scheme")
  first.click("Download a copy")
  second = open_tab("/scheme", browser: "another")
  open_copy(second, first.downloads()[0].text())
  expect second.has_text(css("dialog"), "It has 6 customers, and replaces a book with 61.")
  second.click("Replace the book")
  expect totals(second) == ["5", "1", "0"]
}

test "a file that isn't a book, or has one mark for two stations, changes nothing" {
  for text in ["hello", "\{}", json.encode(sample_book()).replace(`"KU"`, `"AN"`)] {
    tab = open_sample("/scheme")
    open_copy(tab, text)
    expect tab.has_text(css(".toast"), "Nothing has changed.")
    expect tab.is_disabled("Undo")
  }
}

test "starting an empty book asks first, and can be undone" {
  tab = open_tab("/")
  tab.click("Start your own book")
  tab.click("Cancel")
  expect totals(tab) == ["57", "3", "1"]
  tab.click("Start your own book")
  tab.click("Replace the book")
  expect tab.is_visible("Start your book") and not tab.is_visible("Start your own book")
  tab.click("Undo")
  expect totals(tab) == ["57", "3", "1"]
}

test "the example can be brought back" {
  tab = open_sample("/scheme")
  tab.click("Go back to the example")
  tab.click("Replace the book")
  expect totals(tab) == ["57", "3", "1"]
}

test "a saved book that can't be read is reported" {
  tab = open_sample("/")
  expect tab.count(css(".alert.danger")) == 0
  tab.store(:local, "code-book", "damaged")
  tab.reload()
  expect tab.has_text(css(".alert.danger"), "can't be read")
}

test "the page doesn't say Saved when the browser has no room, and keeps the work to download" {
  tab = open_sample("/carriers")
  tab.set_storage_full(true)
  tab.click("Baban")
  tab.type("Name", "Baban Kadam")
  tab.click("Save")
  expect tab.texts(css(".toast")) == []
  expect tab.has_text(css("body"), "couldn't be saved")

  tab.click("Kisan is away")
  tab.click("Undo")
  tab.click("Scheme")
  tab.click("Download a copy")
  copied = json.decode<Book>(tab.downloads()[0].text())
  expect copied.carriers.filter((_, it) => it.is_away).is_empty()
  expect copied.carriers.any((_, it) => it.name == "Baban Kadam")
}
