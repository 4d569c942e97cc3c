fn first_marks(alphabet: Alphabet, name: Str, count: Int) -> List<Mark> {
  var taken = List<Mark>()
  for _ in 0..count { taken.push(alphabet.first_free(name, taken)) }
  taken
}

test "each alphabet gives its marks in order" {
  expect first_marks(:numbers, "", 3) == ["1", "2", "3"]
  expect first_marks(:letters, "", 9) == ["A", "B", "C", "D", "E", "F", "G", "H", "J"]
  expect first_marks(:marathi, "", 2) == ["क", "ख"]
  expect first_marks(:shapes, "", 2) == ["●", "▲"]
}

test "initials come from the name, and then from its other letters" {
  expect first_marks(:initials, "Vile Parle", 3) == ["VP", "VI", "VL"]
  expect first_marks(:initials, "dadar", 3) == ["DA", "DD", "DR"]
  expect first_marks(:initials, "St. Mary's", 1) == ["SM"]
  expect first_marks(:initials, "X", 2) == ["X", "X2"]
  expect first_marks(:initials, "?!", 2) == ["1", "2"]
}

test "an alphabet that runs out comes round again with a number" {
  expect first_marks(:own(["X", "Y"]), "", 5) == ["X", "Y", "X2", "Y2", "X3"]
}

test "a new mark doesn't look like one that's taken" {
  expect Alphabet.numbers.first_free("", ["I", "2"]) == "3"
}

test "a typed mark is trimmed and put in capitals" {
  expect read_mark(" vp ") == "VP"
  expect read_mark("दा") == "दा"
  expect read_mark("★") == "★"
}

test "a mark that can't be painted or written in a code is refused" {
  for typed in [
    "",
    " ",
    "ABCD",
    "A B",
    "A-B",
    "/",
    "\u{200b}",
    "A\u{200d}",
    "A\u{a0}B",
    "\u{2800}",
  ] {
    expect read_mark(typed) is none
  }
}

test "any name gets as many different marks as are asked for" (alphabet: Alphabet, name: Text) {
  expect Set.of(first_marks(alphabet, name, 12)).size == 12
}

test "every character that can be a mark looks like the plain form that Unicode gives it" {
  for code in 0..0x20000 {
    c = Char.of(u32(code)) else continue
    mark = read_mark("{c}") else continue
    expect look_alike(mark, unicode.nfkc(mark)) and look_alike(mark, unicode.nfd(mark))
  }
}

// The characters in a row are painted with the same strokes, and those in different rows aren't.
fn twins() -> List<List<Text>> {
  rows = [
    "O 0 ○ ◯ ० Ο О", "I 1 | । Ι І", "A Α А", "B Β В", "C С", "E Ε Е", "H Η Н", "J Ј", "K Κ К",
    "M Μ М", "N Ν", "P Ρ Р", "S Ѕ", "T Τ Т", "X Χ Х ×", "Y Υ У", "Z Ζ", "+ ✚", "2", "D", "क", "ख",
    "●", "□",
  ]

  rows.map(row => words(row))
}

type Row = Int where 0 <= it < 24

test "two marks look alike just when they're painted with the same strokes" (
  places: List<(Row, u8, u8)>,
  other_row: Row,
) {
  rows = twins()
  one = places.map(((row, n, _)) => rows[row][Int(n) % rows[row].size]).join("")
  other = places.map(((row, _, n)) => rows[row][Int(n) % rows[row].size]).join("")
  expect look_alike(one, other)
  for row in 0..rows.size {
    expect look_alike(one + rows[row][0], other + rows[other_row][0]) == (row == other_row)
  }
}

test "no two of the book's own letters, numbers and shapes look alike" {
  all = [Alphabet.letters, :marathi, :shapes].flat_map(it => it.symbols(""))
    + first_marks(:numbers, "", 30).map(mark => "{mark}")
  for mark in all { expect all.count(other => look_alike(other, mark)) == 1 }
}

test "a lobby of five hundred tins is numbered in order" {
  expect first_marks(:numbers, "", 500).last() == "500"
}

test "whatever letter a name has, its initials can be painted" {
  for code in 0..0x20000 {
    c = Char.of(u32(code)) else continue
    if unicode.is_word_char(c) { expect is_paintable(Alphabet.initials.first_free("{c}", [])) }
  }
}
