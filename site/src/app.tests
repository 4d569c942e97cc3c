import test_tabs { css, open_tab }
import ./helpers { open_tin }
import ./rules/sample { sample_book }

with test_tabs

test "a paused customer keeps their code, after a reload too" {
  tab = open_tin(sample_book(), "Asha")
  tab.click("Pause")
  tab.reload()
  expect tab.texts(css(".status")) == ["Paused"]
  expect tab.texts(css(".issued")) == ["AN-A-1/CG-1-ET-1"]
  tab.click("Resume")
  expect tab.texts(css(".status")) == ["Travelling"]
}

test "a change can be undone and redone, by button or by key" {
  tab = open_tin(sample_book(), "Asha")
  expect tab.is_disabled("Undo")
  tab.click("Pause")
  tab.click("Undo")
  expect tab.is_visible("Travelling") and tab.is_disabled("Undo")
  tab.click("Redo")
  expect tab.is_visible("Paused")
  tab.press("control+z")
  expect tab.is_visible("Travelling")
}

test "two tabs share the book, and neither can undo the other's work" {
  first = open_tin(sample_book(), "Asha")
  second = open_tab("/tins")
  first.click("Pause")
  second.click("Dev")
  second.click("Pause")
  expect first.is_disabled("Undo")
  first.visit("/tins")
  expect first.count(css(".status", text: "Paused")) == 3
}
