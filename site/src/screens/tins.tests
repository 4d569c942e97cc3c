import test_tabs { css, wait }
import ../helpers { open_book, open_sample }
import ../rules/sample

with test_tabs

test "the register has each customer's code, doors and status" {
  tab = open_sample("/tins")
  expect tab.texts(css("tbody .row-link")) == ["Asha", "Bina", "Chetan", "Dev", "Esha", "Farid"]
  expect tab.texts(css("tbody tr:last-child td"))
    == ["Farid", "KU-A-1/CG-2-BH-2", "Sai Krupa", "Bombay House", "Paused"]
}

test "a stray tin is found by part of its code" {
  tab = open_sample("/tins")
  tab.type(css("input[type=search]"), "cg-1-et")
  wait(1s)
  expect tab.texts(css("tbody .row-link")) == ["Asha", "Esha"]
}

test "a stray tin is found by its old paint too" {
  var book = sample.sample_book()
  sample.pick_station_mark(edit book, "Kurla", "X")
  tab = open_book(book, "/tins")
  tab.type(css("input[type=search]"), "KU-A-1/CG-1")
  wait(1s)
  expect tab.texts(css("tbody .row-link")) == ["Esha"]
  expect tab.texts(css(".old-paint")) == ["Lid says KU-A-1/CG-1-ET-2"]
}

test "an empty book says that it has no customers" {
  expect open_book(Book(), "/tins").is_visible("There are no customers yet.")
}
