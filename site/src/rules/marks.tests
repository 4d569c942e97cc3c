fn first_marks(alphabet: Alphabet, name: Str, count: Int) -> List<Mark> {
  var taken = List<Mark>()
  for _ in 0..count { taken.push(alphabet.first_free(name, taken)) }
  taken
}

test "each alphabet gives its marks in order" {
  expect first_marks(:numbers, "", 3) == ["1", "2", "3"]
  expect first_marks(:letters, "", 9) == ["A", "B", "C", "D", "E", "F", "G", "H", "J"]
  expect first_marks(:marathi, "", 2) == ["क", "ख"]
  expect first_marks(:shapes, "", 2) == ["●", "▲"]
}

test "initials come from the name, and then from its other letters" {
  expect first_marks(:initials, "Vile Parle", 3) == ["VP", "VI", "VL"]
  expect first_marks(:initials, "dadar", 3) == ["DA", "DD", "DR"]
  expect first_marks(:initials, "St. Mary's", 1) == ["SM"]
  expect first_marks(:initials, "X", 2) == ["X", "X2"]
  expect first_marks(:initials, "?!", 2) == ["1", "2"]
}

test "an alphabet that runs out comes round again with a number" {
  expect first_marks(:own(["X", "Y"]), "", 5) == ["X", "Y", "X2", "Y2", "X3"]
}

test "a new mark doesn't look like one that's taken" {
  expect Alphabet.numbers.first_free("", ["I", "2"]) == "3"
}

test "a typed mark is trimmed and put in capitals" {
  expect read_mark(" vp ") == "VP"
  expect read_mark("दा") == "दा"
  expect read_mark("★") == "★"
}

test "a mark that can't be painted or written in a code is refused" {
  for typed in [
    "",
    " ",
    "ABCD",
    "A B",
    "A-B",
    "/",
    "\u{200b}",
    "A\u{200d}",
    "A\u{a0}B",
    "\u{2800}",
  ] {
    expect read_mark(typed) is none
  }
}

test "any name gets as many different marks as are asked for" (alphabet: Alphabet, name: Text) {
  expect Set.of(first_marks(alphabet, name, 12)).size == 12
}
