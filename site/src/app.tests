import json
import test_tabs { css, open_tab }
import ./helpers { open_book, open_sample, open_tin, put, saved_book, saved_text }
import ./rules/sample { sample_book }
import ./rules/book { Book }

with test_tabs

test "a paused customer keeps their code, after a reload too" {
  tab = open_tin(sample_book(), "Asha")
  tab.click("Pause")
  tab.reload()
  expect tab.texts(css(".status")) == ["Paused"]
  expect tab.texts(css(".issued")) == ["AN-A-1/CG-1-ET-1"]
  tab.click("Resume")
  expect tab.texts(css(".status")) == ["Travelling"]
}

test "a change can be undone and redone, by button or by key" {
  tab = open_tin(sample_book(), "Asha")
  expect tab.is_disabled("Undo")
  tab.click("Pause")
  tab.click("Undo")
  expect tab.is_visible("Travelling") and tab.is_disabled("Undo")
  tab.click("Redo")
  expect tab.is_visible("Paused")
  tab.press("control+z")
  expect tab.is_visible("Travelling")
}

test "a form that's saved as it was leaves nothing to undo" {
  tab = open_tin(sample_book(), "Farid")
  tab.click("Move or rename")
  tab.click("Save")
  expect tab.is_disabled("Undo")
}

test "two tabs share the book, and neither can undo the other's work" {
  first = open_tin(sample_book(), "Asha")
  second = open_tab("/tins")
  first.click("Pause")
  second.click("Dev")
  second.click("Pause")
  expect first.is_disabled("Undo")
  first.visit("/tins")
  expect first.count(css(".status", text: "Paused")) == 3
}

test "Undo and Redo don't erase a save that the tab hasn't heard of" {
  for button in ["Undo", "Redo"] {
    tab = open_tin(sample_book(), "Asha")
    for step in ["Pause", "Resume", "Undo"] { tab.click(step) }
    var book = saved_book(tab)
    book.set_paused(sample.customer(book, "Dev"), true)
    put(tab, book, is_heard: false)
    tab.click(button)
    expect saved_text(tab) == json.encode(book)
    expect tab.is_disabled("Undo") and tab.is_disabled("Redo")
  }
}

const screens: List<Text> = [
  "/", "/tins", "/rounds", "/rounds?of=trains", "/stations", "/carriers", "/repaint", "/scheme",
]

test "every screen fits a phone" {
  set_time_limit(120s)
  tab = open_tab("/")
  tab.resize(360, 740)
  for path in screens {
    tab.visit(path)
    expect not tab.overflows_horizontally(css("html"))
  }
}

test "every screen can be drawn for an empty book" {
  tab = open_book(Book(), "/")
  for path in screens {
    tab.visit(path)
    expect tab.count(css("h1")) == 1
  }
}

test "an unknown address says so" {
  expect open_sample("/nowhere").is_visible("That page isn't in the book")
}

test "nothing breaks under random clicks and keys" {
  set_time_limit(180s)
  for path in ["/", "/rounds", "/stations"] { open_sample(path).run_random_steps(40) }
}
