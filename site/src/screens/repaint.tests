import test_tabs { css }
import ../helpers { open_book, open_tin }
import ../rules/book { Book }
import ../rules/sample { sample_book }

with test_tabs

// Bina has changed office, and Gita is new.
fn book_with_jobs() -> Book {
  var book = sample_book()
  sample.move_customer(edit book, "Bina", "Sea View", "Air India")
  sample.add_customer(edit book, "Gita", "Sea View", "Air India")
  book
}

test "the list has just the marks that differ" {
  tab = open_book(book_with_jobs(), "/repaint")
  expect tab.texts(css(".card h2")) == ["Bina", "Gita"]
  expect tab.texts(css(".strokes li"))
    == ["Office station DA → CG", "Office KO → AI", "Tin number 1 → 2", "New lid AN-A-1/CG-1-AI-3"]
  expect tab.texts(css(".lid .lit")) == ["CG", "AI", "2"]
  expect tab.texts(css("hgroup p"))[0].starts_with("10 marks on 2 lids.")
  expect tab.texts(css("nav .badge")) == ["2"]
}

test "lids are ticked off one at a time, or all at once" {
  tab = open_book(book_with_jobs(), "/repaint")
  tab.click("Painted for Bina")
  expect tab.texts(css(".card h2")) == ["Gita"]
  tab.click("Undo")
  tab.click("All painted")
  expect tab.has_text(css(".empty"), "There's nothing to paint.")
  expect tab.count(css("nav .badge")) == 0
}

test "a tin's own page says when its lid is behind" {
  tab = open_tin(book_with_jobs(), "Bina")
  expect tab.texts(css(".alert.warning > span")) == ["The lid still says AN-A-1/DA-1-KO-1"]
  tab.click("It's painted now")
  expect tab.count(css(".alert.warning")) == 0
}
