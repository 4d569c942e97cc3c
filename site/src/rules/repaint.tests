import ./sample { jobs, move_customer, sample_book }

test "a move lists one lid, and moving back takes it off the list" {
  var book = sample_book()
  expect jobs(book) == []
  move_customer(edit book, "Asha", "Sai Krupa", "Express Towers")
  expect jobs(book) == ["Asha KU-A-1/CG-1-ET-1 home_station"]
  move_customer(edit book, "Asha", "Sea View", "Express Towers")
  expect jobs(book) == []
}

test "a paused customer's paint is remembered when they're saved or moved" {
  var book = sample_book()
  move_customer(edit book, "Farid", "Sai Krupa", "Bombay House")
  expect jobs(book) == []
  move_customer(edit book, "Farid", "Gokul", "Bombay House")
  expect jobs(book) == ["Farid AN-A-3/CG-2-BH-2 home_station home"]
}

test "a lid stays on the list if what was painted is already out of date" {
  var book = sample_book()
  move_customer(edit book, "Asha", "Gokul", "Express Towers")
  shown = repaints(Day(book))[0]
  move_customer(edit book, "Asha", "Gokul", "Air India")
  book.record_paint(shown.id, shown.now)
  expect jobs(book) == ["Asha AN-A-3/CG-1-AI-2 office tin"]
}
