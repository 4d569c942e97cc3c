import test_tabs { css, open_tab }
import ./helpers { open_book, open_sample }
import ./rules/book { Book }

with test_tabs

const screens: List<Text> = [
  "/", "/tins", "/rounds", "/rounds?of=trains", "/stations", "/carriers", "/repaint", "/scheme",
]

test "every screen fits a phone" {
  set_time_limit(120s)
  tab = open_tab("/")
  tab.resize(360, 740)
  for path in screens {
    tab.visit(path)
    expect not tab.overflows_horizontally(css("html"))
  }
}

test "every screen can be drawn for an empty book" {
  tab = open_book(Book(), "/")
  for path in screens {
    tab.visit(path)
    expect tab.count(css("h1")) == 1
  }
}

test "an unknown address says so" {
  expect open_sample("/nowhere").is_visible("That page isn't in the book")
}

test "nothing breaks under random clicks and keys" {
  set_time_limit(180s)
  for path in ["/", "/rounds", "/stations"] { open_sample(path).run_random_steps(40) }
}
