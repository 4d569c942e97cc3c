import test_tabs { BoundingBox, BrowserTab, css, open_tab }
import ../helpers { open_book, open_tin }
import ../rules/book { Book }
import ../rules/sample { sample_book }
import ../rules/scheme { Kind }

with test_tabs

// Whether all seven marks are inside the window, and clear of the map and the lid.
fn shows_whole_code(tab: BrowserTab, width: Int) -> Bool {
  marks = tab.bounding_boxes(css(".issued b"))
  others = tab.bounding_boxes(css(".journey :is(.map, .lid)"))
  marks.size == 7
    and marks.all(it => it.x >= 0.0 and it.x + it.width <= F64(width))
    and marks.all(it => not others.any(other => other.overlaps(it)))
    and not tab.overflows_horizontally(css("html"))
}

fn with_wide_marks() -> Book {
  var book = sample_book()
  sample.pick_round_mark(edit book, "Nehru Nagar", "WWW")
  sample.pick_door_mark(edit book, "Sai Krupa", "WWW")
  sample.pick_round_mark(edit book, "Nariman Point", "MMM")
  sample.pick_door_mark(edit book, "Express Towers", "MMM")
  sample.pick_number(edit book, "Esha", "100")
  book
}

test "Today shows a whole code on a tablet that's held sideways" {
  tab = open_tab("/")
  tab.resize(1024, 768)
  expect tab.texts(css(".issued")) == ["AN-A-1/CG-1-ET-1"] and shows_whole_code(tab, 1024)
}

test "the map doesn't turn Esha's number into Asha's" {
  var book = sample_book()
  sample.pick_number(edit book, "Esha", "12")
  tab = open_tin(book, "Esha")
  tab.resize(1080, 768)
  expect tab.texts(css(".issued")) == ["KU-A-1/CG-1-ET-12"] and shows_whole_code(tab, 1080)
}

test "a tin's page shows the whole of a code with wide marks" {
  tab = open_tin(with_wide_marks(), "Esha")
  expect tab.texts(css(".issued")) == ["KU-WWW-WWW/CG-MMM-MMM-100"]
  for width in [320, 1024, 1280] {
    tab.resize(width, 768)
    expect shows_whole_code(tab, width)
  }
}

// Every mark of the first tin is as wide as one can be, and so is its old paint.
fn widest_book() -> Book {
  var book = sample_book()
  for marks in [["MMM", "MMW", "MWM", "WMM"], ["WWW", "WWM", "WMW", "MWW"]] {
    sample.paint_all(edit book)
    for kind in Kind.all {
      book.set_alphabet(kind, :own(marks.map(mark => "{mark}")))
      book.remark(kind)
    }
  }

  book
}

// Each place that draws a code, and the box that it has to stay in. With no path, it's Asha's page.
table Showing | path: Str? | box: Str {
  today       | "/"        | ".tin > .stack"
  tin         | none       | ".tin > .stack"
  old_paint   | none       | ".alert.warning"
  preview     | none       | ".outlook"
  new_lid     | "/repaint" | ".strokes:has(.code)"
  register    | "/tins"    | "tr:first-child td:has(.code)"
  scheme      | "/scheme"  | ".scheme"
}

fn is_within(inner: BoundingBox, outer: BoundingBox) -> Bool {
  inner.x >= outer.x and inner.x + inner.width <= outer.x + outer.width
}

test "wherever a code is drawn, its widest marks stay in their box at any width" {
  set_time_limit(180s)
  showing = each(Showing.all)
  var book = widest_book()
  sample.add_customer(edit book, "Gita", "Sea View", "Express Towers")
  tab = if showing.path is some(path) { open_book(book, path) } else { open_tin(book, "Asha") }
  if showing is :today | :tin { tab.click(css(".steps button", showing: "lobby")) }
  if showing is :preview {
    tab.click("Move or rename")
    tab.type("Tin number", "MWQ")
  }

  // The layout changes between 960 and 961 pixels.
  for width in [320, 360, 480, 640, 768, 769, 960, 961, 1024, 1080, 1280, 1920] {
    tab.resize(width, 768)
    box = tab.bounding_box(css(showing.box))
    marks = tab.bounding_boxes(css("{showing.box} .code b"))
    expect marks.size >= 7 and marks.filter(mark => not is_within(mark, box)) == []
    expect not tab.overflows_horizontally(css("html"))

    // The table of tins scrolls by itself, except on a phone.
    if showing is not :register or width < 640 { expect box.x + box.width <= F64(width) }
    if showing is :today | :tin { expect shows_whole_code(tab, width) }
  }
}
