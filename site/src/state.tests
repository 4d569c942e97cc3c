import json
import test_tabs { css, open_tab }
import ./helpers { open_sample, open_tin, put, saved_book, saved_text }
import ./rules/sample { sample_book }

with test_tabs

test "a paused customer keeps their code, after a reload too" {
  tab = open_tin(sample_book(), "Asha")
  tab.click("Pause")
  tab.reload()
  expect tab.texts(css(".status")) == ["Paused"]
  expect tab.texts(css(".issued")) == ["AN-A-1/CG-1-ET-1"]
  tab.click("Resume")
  expect tab.texts(css(".status")) == ["Travelling"]
}

test "a change can be undone and redone, by button or by key" {
  tab = open_tin(sample_book(), "Asha")
  expect tab.is_disabled("Undo")
  tab.click("Pause")
  tab.click("Undo")
  expect tab.is_visible("Travelling") and tab.is_disabled("Undo")
  tab.click("Redo")
  expect tab.is_visible("Paused")
  tab.press("control+z")
  expect tab.is_visible("Travelling")
}

test "a form that's saved as it was leaves nothing to undo" {
  tab = open_tin(sample_book(), "Farid")
  tab.click("Move or rename")
  tab.click("Save")
  expect tab.is_disabled("Undo")
}

test "two tabs share the book, and neither can undo the other's work" {
  first = open_tin(sample_book(), "Asha")
  second = open_tab("/tins")
  first.click("Pause")
  second.click("Dev")
  second.click("Pause")
  expect first.is_disabled("Undo")
  first.visit("/tins")
  expect first.count(css(".status", text: "Paused")) == 3
}

test "Undo and Redo don't erase a save that the tab hasn't heard of" {
  for button in ["Undo", "Redo"] {
    tab = open_tin(sample_book(), "Asha")
    for step in ["Pause", "Resume", "Undo"] { tab.click(step) }
    var unheard = saved_book(tab)
    unheard.set_paused(sample.customer(unheard, "Dev"), true)
    put(tab, unheard, is_heard: false)
    tab.click(button)
    expect saved_text(tab) == json.encode(unheard)
    expect tab.is_disabled("Undo") and tab.is_disabled("Redo")
  }
}

test "the page doesn't say Saved when the browser has no room, and keeps the work to download" {
  tab = open_sample("/carriers")
  tab.set_storage_full(true)
  tab.click("Baban")
  tab.type("Name", "Baban Kadam")
  tab.click("Save")
  expect tab.texts(css(".toast")) == []
  expect tab.has_text(css("body"), "couldn't be saved")

  tab.click("Kisan is away")
  tab.click("Undo")
  tab.click("Scheme")
  tab.click("Download a copy")
  copied = json.decode<Book>(tab.downloads()[0].text())
  expect copied.carriers.filter((_, it) => it.is_away).is_empty()
  expect copied.carriers.any((_, it) => it.name == "Baban Kadam")
}
