import ./sample { sample_book }

test "an effect names the tins that a change would flag, or mend" {
  var book = sample_book()
  before = Day(book)
  book.set_away(sample.carrier(book, "Baban"), true)
  dev = sample.customer(book, "Dev")
  expect Effect(before, Day(book)) == Effect { flagged: [dev] }
  expect Effect(Day(book), before) == Effect { mended: [dev] }
}

test "an effect names a carrier whom it overloads, but not one who was already" {
  var book = sample_book()
  before = Day(book)
  book.set_paused(sample.customer(book, "Farid"), false)
  kisan = Load { carrier: sample.carrier(book, "Kisan"), out: 5, back: 5, limit: 4 }
  expect Effect(before, Day(book)) == Effect { overloaded: [kisan] }
  expect Effect(Day(book), Day(book)) == Effect {}
}
