// Asha has moved to Air India, so her code is AN-A-1/CG-1-AI-2, and her lid still ends in
// CG-1-ET-1.
import test_tabs { BrowserTab, css }
import ./helpers { matters, open_book, open_tin, outlook }
import ./rules/book { Book }
import ./rules/sample { customer, sample_book }

with test_tabs

fn after_ashas_move() -> Book {
  var book = sample_book()
  sample.move_customer(edit book, "Asha", "Sea View", "Air India")
  book
}

// Returns the code that she's issued.
fn add_gita(tab: BrowserTab, home: Str) -> Text {
  tab.click("Tins")
  tab.click("Add a customer")
  tab.type("Name", "Gita")
  tab.type("Home", home)
  tab.type("Office", "Express Towers")
  tab.click("Save")
  tab.texts(css("tbody tr:last-child .code"))[0]
}

fn open_form_for(tab: BrowserTab, name: Str) {
  tab.click("Tins")
  tab.click(name)
  tab.click("Move or rename")
}

test "a newcomer isn't given the number that's still on a mover's lid" {
  for (home, code) in [("Sea View", "AN-A-1/CG-1-ET-3"), ("Sai Krupa", "KU-A-1/CG-1-ET-3")] {
    tab = open_book(after_ashas_move(), "/")
    expect add_gita(tab, home) == code
    expect matters(tab, only_urgent: true) == []
    expect tab.texts(css(".totals dd")) == ["6", "1", "0"]
  }
}

test "a paused mover's lid holds its number too" {
  tab = open_tin(after_ashas_move(), "Asha")
  tab.click("Pause")
  expect add_gita(tab, "Sea View") == "AN-A-1/CG-1-ET-3"
}

test "the number is free once the lid is ticked off" {
  tab = open_book(after_ashas_move(), "/repaint")
  tab.click("Painted for Asha")
  expect add_gita(tab, "Sea View") == "AN-A-1/CG-1-ET-1"
}

test "the number is free once its customer is removed" {
  tab = open_book(after_ashas_move(), "/")
  open_form_for(tab, "Asha")
  tab.click("Remove")
  expect add_gita(tab, "Sea View") == "AN-A-1/CG-1-ET-1"
}

test "a mover gives up a number that a lid holds at the new office" {
  tab = open_book(after_ashas_move(), "/")
  for (name, office, code) in [
    ("Chetan", "Express Towers", "AN-A-2/CG-1-ET-3"),
    ("Bina", "Air India", "AN-A-1/CG-1-AI-3"),
  ] {
    open_form_for(tab, name)
    tab.type("Office", office)
    tab.click("Save")
    expect tab.texts(css(".issued")) == [code]
  }
}

test "a held number can only be picked by hand for the lid's own customer" {
  tab = open_book(after_ashas_move(), "/")
  open_form_for(tab, "Esha")
  for number in ["1", "I"] {
    tab.type("Tin number", number)
    tab.click("Save")
    expect outlook(tab) == ["Asha's lid still has that number for this office, or one like it."]
  }

  tab.click("Cancel")
  expect tab.is_disabled("Undo")
  open_form_for(tab, "Asha")
  tab.type("Office", "Express Towers")
  tab.type("Tin number", "1")
  tab.click("Save")
  tab.visit("/repaint")
  expect tab.has_text(css(".empty"), "There's nothing to paint.")
}

test "a redraw passes over a held number" {
  tab = open_book(after_ashas_move(), "/scheme")
  tab.click("Change marks for Tin numbers")
  tab.click("Redraw the marks that are already in use")
  expect outlook(tab) == ["No codes change."]
  tab.click("Save")
  tab.click("Tins")
  expect tab.texts(css("tbody .paint-black")) == ["2", "1", "1", "1", "2", "2"]
}

fn type_mark(tab: BrowserTab, office: Str, mark: Str) {
  tab.click("Rounds")
  tab.click("Offices")
  tab.click("Edit {office}")
  tab.type("Mark", mark)
}

fn warnings(tab: BrowserTab) -> List<Text> { tab.texts(css(".outlook .danger")) }

test "an office's new mark that makes a code end in held marks is warned of, and then a matter" {
  tab = open_book(after_ashas_move(), "/")
  type_mark(tab, "Express Towers", "EX")
  expect warnings(tab) == []
  tab.click("Save")
  type_mark(tab, "Air India", "ET")
  expect warnings(tab) == [
    "Asha's lid ends in CG-1-ET-1, which would take that tin to Chetan. 1 more tin would go astray too.",
  ]
  tab.click("Save")
  tab.click("Tins")
  expect tab.texts(css("tbody .code"))[2] == "AN-A-2/CG-1-ET-1"
  for _ in 0..2 {
    expect matters(tab, only_urgent: true)
      == ["Asha's lid ends in CG-1-ET-1, which would take that tin to Chetan."]
    expect tab.texts(css(".totals dd")) == ["5", "1", "0"]
    tab.reload()
  }

  tab.click("See the Paint list")
  tab.click("Painted for Asha")
  expect matters(tab, only_urgent: true)
    == ["Esha's lid ends in CG-1-ET-2, which would take that tin to Asha."]
  tab.click("See the Paint list")
  tab.click("Painted for Esha")
  expect matters(tab, only_urgent: true) == []
  expect matters(tab) == ["1 lid is waiting for paint."]
}

// An earlier version of the page gave Gita this number.
fn with_twin_lids() -> Book {
  var book = after_ashas_move()
  sample.add_customer(edit book, "Gita", "Sea View", "Express Towers")
  sample.book_with_mark(book, "Gita", "I")
}

test "a pair that was saved in the book is a matter, though both are paused" {
  var book = with_twin_lids()
  for name in ["Asha", "Gita"] { book.set_paused(customer(book, name), true) }
  expect matters(open_book(book, "/"), only_urgent: true)
    == ["Asha's lid ends in CG-1-ET-1, which would take that tin to Gita."]
}

test "a pair is a matter even if neither has a code to paint" {
  var book = with_twin_lids()
  sample.move_door(edit book, "Sea View", none)
  for name in ["Asha", "Bina", "Gita"] { book.set_paused(customer(book, name), true) }
  expect matters(open_book(book, "/")) == [
    "Asha's lid ends in CG-1-ET-1, which would take that tin to Gita. It can't be repainted until rounds call at both of Asha's doors.",
  ]
}

test "a form counts the other pairs that it would make, and leaves out those it doesn't touch" {
  var book = sample_book()
  sample.pick_door_mark(edit book, "Bombay House", "B")
  sample.move_door(edit book, "Express Towers", "Fort")
  tab = open_book(book, "/")
  type_mark(tab, "Express Towers", "BH")
  expect warnings(tab) == [
    "Dev's lid ends in CG-2-BH-1, which would take that tin to Asha. 1 more tin would go astray too.",
  ]
  tab.click("Save")
  type_mark(tab, "Kohinoor", "K")
  expect outlook(tab)[0] == "1 code changes, keeping 6 of 7 marks." and warnings(tab) == []
}
