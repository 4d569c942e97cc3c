import json
import ./day { Day }
import ./drawn_steps { Step, after_steps }
import ./records { Trip }
import ./sample { sample_book }
import ./slow_models { check_loads, owner_by_lid }

test "after any changes, lids lead to their owners, loads add up and the book reads back" (
  steps: List<Step>,
) {
  book = after_steps(sample_book(), steps)
  day = Day(book)
  for tin in day.tins { expect owner_by_lid(book, tin) == [tin.id] }
  for trip in Trip.all { check_loads(day, trip) }
  expect json.try_decode<Book>(json.encode(book)) == book
  expect repaint.repaints(Day(changed(book, :paint(repaint.repaints(day))))) == []
}

test "a customer can be entered along with a new home" {
  before = sample_book()
  home = DoorEntry { name: "Palm Court", side: :home, round: sample.round(before, "Versova") }
  book = changed(
    before,
    :customer(none, "Gita", :new(home), :known(sample.door(before, "Kohinoor")), none),
  )
  expect book.lid(sample.customer(book, "Gita"))?.code() == "AN-A-4/DA-1-KO-2"
}
