// A mark is the few strokes of paint that stand for one station, round, door or tin.
import json { Json }
import unicode

pub type Mark = Text where it.size > 0

// A mark that's chosen by hand has to fit its place on a lid.
pub const longest_picked_mark = 3

// One that the book draws may be longer, as when an office has a thousand tins.
pub const longest_mark = 12

// Reads a mark as someone typed it. Lids are painted in capitals.
pub fn read_mark(typed: Str) -> Mark? {
  mark = unicode.nfc(unicode.upper(unicode.trim(typed)))
  if mark.char_count() > longest_picked_mark or not is_paintable(mark) { return none }
  Mark.of(mark)
}

// A code is written with "-" and "/" between its marks, so those can't be in one.
pub fn is_paintable(mark: Str) -> Bool {
  for c in mark.chars {
    if c is '-' | '/' or not leaves_paint(c) { return false }
  }

  mark.char_count() <= longest_mark
}

const blank_braille = '\u{2800}'

fn leaves_paint(c: Char) -> Bool {
  is_drawn = unicode.is_word_char(c) or unicode.is_punctuation_or_symbol(c)
  is_drawn and not unicode.is_default_ignorable(c) and c != blank_braille
}

// Whether a sorter in a hurry could take one of these for the other.
pub fn look_alike(a: Str, b: Str) -> Bool { a == b or strokes(a) == strokes(b) }

// A mark as a sorter sees it, to compare with many others.
pub fn strokes(mark: Str) -> Text {
  var plain = ""
  for c in unicode.nfkd(mark).chars { plain.push_char(plainest(c)) }
  plain
}

// The character that this one passes for in paint. The letters on the left are Greek and Cyrillic,
// apart from O and I.
table plainest(c: Char) -> Char {
  'O' or 'Ο' or 'О' or '○' or '◯' or '०' => '0'
  'I' or 'Ι' or 'І' or '|' or '।'        => '1'
  'Α' or 'А'                             => 'A'
  'Β' or 'В'                             => 'B'
  'С'                                    => 'C'
  'Ε' or 'Е'                             => 'E'
  'Η' or 'Н'                             => 'H'
  'Ј'                                    => 'J'
  'Κ' or 'К'                             => 'K'
  'Μ' or 'М'                             => 'M'
  'Ν'                                    => 'N'
  'Ρ' or 'Р'                             => 'P'
  'Ѕ'                                    => 'S'
  'Τ' or 'Т'                             => 'T'
  'Χ' or 'Х' or '×'                      => 'X'
  'Υ' or 'У'                             => 'Y'
  'Ζ'                                    => 'Z'
  '✚'                                    => '+'
  else                                   => c
}

// Where new marks are drawn from.
pub type Alphabet = initials | letters | numbers | marathi | shapes | own(List<Mark>)
pub Alphabet is Json

// I and O are left out, since they pass for 1 and 0.
const plain_letters = "A B C D E F G H J K L M N P Q R S T U V W X Y Z"
const marathi_letters = "क ख ग च ज ट ड त द न प ब म य र ल व स ह"
const plain_shapes = "● ▲ ■ ◆ ★ ✚ ○ △ □ ◇"

// The marks to try, in order, for something with this name.
pub fn Alphabet.symbols(self, name: Str) -> List<Text> {
  match self {
    :initials => abbreviations(name)
    :letters => words(plain_letters)
    :numbers => []
    :marathi => words(marathi_letters)
    :shapes => words(plain_shapes)
    :own(marks) => marks.map(mark => "{mark}")
  }
}

fn words(text: Str) -> List<Text> { text.words().list().map(word => "{word}") }

// "Vile Parle" gives VP, and then VI, VL, VE and so on.
fn abbreviations(name: Str) -> List<Text> {
  parts = words(unicode.upper(name)).map(letters_of).filter(part => not part.is_empty())
  letters = parts.flat_map(part => part)
  [first, second, ..] = letters else return letters
  initials = "{first}{if parts.size > 1 { parts[1][0] } else { second }}"
  [initials] + letters[1..].map(letter => "{first}{letter}")
}

fn letters_of(word: Str) -> List<Text> {
  var letters = List<Text>()
  for c in word.chars {
    if (unicode.is_letter(c) or unicode.is_digit(c)) and leaves_paint(c) { letters.push("{c}") }
  }

  letters
}

// When the symbols run out they come round again with a number, as in A2, so there's always
// another. With no symbols at all, that leaves plain numbers.
fn nth_mark(symbols: [Text], n: Int) -> Mark {
  text = if symbols.is_empty() {
    "{n + 1}"
  } else if n < symbols.size {
    symbols[n]
  } else {
    "{symbols[n % symbols.size]}{n / symbols.size + 1}"
  }

  Mark.of(text) else panic("no symbol is empty")
}

// The alphabet's first mark that can't be mistaken for any that's taken.
pub fn Alphabet.first_free(self, name: Str, taken: [Mark]) -> Mark {
  claim not taken.has(result)
  claim every other in taken { not look_alike(other, result) }

  symbols = @symbols(name)
  taken_strokes = Set.of(taken.map(other => strokes(other)))
  var n = 0
  loop {
    mark = nth_mark(symbols, n)
    if not taken_strokes.has(strokes(mark)) { return mark }
    n += 1
  }
}
