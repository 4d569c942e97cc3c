import json
import ../book { Book, Flaw }
import ../day { Day }
import ../drawn_steps { pick }
import ../records { CustomerId, DoorId, RoundId, StationId, Trip }
import ../sample { sample_book }
import ../slow_models { check_loads, marked_records, owner_by_lid }

// A file may have been edited by hand.
test "a saved book with some digits altered is refused, or else its lids lead to their owners" (
  edits: List<(u16, u8)>,
) {
  var bytes = json.encode(sample_book()).into_bytes()
  digits = List.filled_by(bytes.size, i => i).filter(i => bytes[i].is_digit())
  for (at, digit) in edits[..min(edits.size, 3)] {
    bytes[digits[Int(at) % digits.size]] = '0' + digit % 10
  }

  book = json.try_decode<Book>(bytes.utf8_lossy()) else return
  day = Day(book)
  for tin in day.tins { expect owner_by_lid(book, tin) == [tin.id] }
  for trip in Trip.all { check_loads(day, trip) }
}

table Piece     | text: Str  | is_fit: Bool {
  letter        | "Q"        | true
  small_letter  | "q"        | true
  digit         | "7"        | true
  marathi       | "क"        | true
  shape         | "★"        | true
  space         | " "        | false
  wide_space    | "\u{3000}" | false
  line_break    | "\n"       | false
  dash          | "-"        | false
  slash         | "/"        | false
  joiner        | "\u{200d}" | false
  filler        | "\u{3164}" | false
  blank_braille | "\u{2800}" | false
}

type Padding = Int where 0 <= it <= 12

test "a copy's flaw is the one record whose mark is too long, or can't be painted" (
  n: u8,
  pieces: (Piece, Piece?),
  padding: Padding,
) {
  book = sample_book()
  records = marked_records(book)
  id = pick(records, n) else panic("the sample has marks")
  mark = "{pieces.0.text}{"Z".repeat(padding)}{pieces.1?.text else ""}"
  copied = sample.book_with_mark(book, records[id].name, mark)
  flaw: Flaw = match records[id].kind {
    :station => :station(StationId(id))
    :home_round | :office_round => :round(RoundId(id))
    :home | :office => :door(DoorId(id))
    :tin => :tin(CustomerId(id))
  }

  is_fit = pieces.0.is_fit and pieces.1?.is_fit != false and mark.char_count() <= 12
  expect copied.first_flaw() == if is_fit { none } else { flaw }
}
