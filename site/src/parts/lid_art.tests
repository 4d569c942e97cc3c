import test_tabs { BrowserTab, css }
import unicode
import ../helpers { open_tin }
import ../rules/book { Book }
import ../rules/records { Carrier }
import ../rules/sample { sample_book }
import ../rules/scheme { Kind }

with test_tabs

fn runs_left_to_right(tab: BrowserTab, selector: Str) -> Bool {
  lefts = tab.bounding_boxes(css(selector)).map(box => box.x)
  lefts.size > 1 and List.filled_by(lefts.size - 1, i => lefts[i] < lefts[i + 1]).all(it => it)
}

test "an office with an Urdu name has its mark before the tin's number" {
  var book = sample_book()
  sample.rename_door(edit book, "Express Towers", "بیت الامن")
  book.remark(:office)
  expect runs_left_to_right(open_tin(book, "Esha"), ".issued b")
}

// The carriers' names and these kinds of mark are in Urdu, and the first kind is waiting for paint.
fn urdu_book(kinds: [Kind]) -> Book {
  var book = sample_book()
  for id, carrier in copy book.carriers {
    book.save_carrier(id, Carrier { ..carrier, name: "سلمان {Int(id)}" })
  }

  for kind in kinds {
    book.set_alphabet(kind, :own(["ب", "پ", "ت", "ج"]))
    book.remark(kind)
  }

  sample.paint_all(edit book)
  book.set_alphabet(kinds[0], :own(["د", "ر", "س", "ع"]))
  book.remark(kinds[0])
  book
}

test "whichever marks are in Urdu, a code and a change of paint read from left to right" {
  set_time_limit(120s)
  choices: List<List<Kind>> = Kind.all.map(kind => List.filled(1, kind)) + [copy Kind.all[..]]
  for kinds in choices {
    tab = open_tin(urdu_book(kinds), "Esha")
    expect runs_left_to_right(tab, ".issued b") and runs_left_to_right(tab, ".alert .code b")
    tab.visit("/repaint")
    expect runs_left_to_right(tab, ".card:first-child .strokes li:first-child :is(del, b)")
    tab.close()
  }
}

// Where text is one run, a left-to-right mark has to come between an Urdu word and the next sign.
fn has_loose_sign(line: Str) -> Bool {
  var is_turned = false
  for c in line.chars {
    if is_turned and c is '-' | '/' | '→' | ':' { return true }
    if unicode.script(c) is :arabic { is_turned = true }
    if c is '\u{200e}' | 'A'..='Z' { is_turned = false }
  }

  false
}

test "no chain of handovers, list of calls or code that's plain text can be turned round" {
  var book = urdu_book(Kind.all)
  for id, it in copy book.stations { book.save_station(id, "اندھیری", it.spot) }
  tab = open_tin(book, "Esha")
  var lines = tab.texts(css(".hands"))
  tab.visit("/rounds?of=trains")
  lines += tab.texts(css(".calls"))
  tab.visit("/tins")
  lines += tab.texts(css(".old-paint"))
  tab.visit("/stations?trip=back")
  lines.push(tab.attribute("Esha", "data-tip") else panic("a lid has a tooltip"))
  expect lines.size == 11 and lines.filter(has_loose_sign) == []
}
