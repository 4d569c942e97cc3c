import json
import test_tabs { BrowserTab, css, open_blank_tab, open_tab }
import ./helpers { open_sample }
import ./rules/sample { sample_book }

with test_tabs

fn cut_short() -> Text {
  saved = json.encode(sample_book())
  saved.first_bytes(saved.size - 1)
}

// The text that the notice downloads, or none if there's no notice.
fn offered(tab: BrowserTab) -> Text? {
  if tab.count(css("main > .alert.danger")) == 0 { return none }
  earlier = tab.downloads().size
  tab.click("Download the unreadable text")
  test_tabs.wait(1s)
  tab.downloads()[earlier].text()
}

fn discard(tab: BrowserTab) {
  tab.click("Discard it")
  tab.click("Discard the text")
}

test "an unreadable book can be downloaded, whatever else is done, until it's discarded" {
  tab = open_sample("/carriers")
  expect offered(tab) is none
  tab.store(:local, "code-book", cut_short())
  tab.reload()
  expect offered(tab) == cut_short()
  tab.click("Raghu Thorat is away")
  expect offered(tab) == cut_short()
  tab.reload()
  expect offered(tab) == cut_short()
  tab.click("Scheme")
  tab.click("Start an empty book")
  tab.click("Replace the book")
  expect offered(tab) == cut_short()

  tab.click("Discard it")
  tab.click("Cancel")
  expect offered(tab) == cut_short()
  discard(tab)
  expect offered(tab) is none
  tab.visit("/")
  expect offered(tab) is none and tab.is_visible("Start your book")
}

test "the notice is on every screen" {
  set_time_limit(120s)
  tab = open_blank_tab()
  tab.store(:local, "code-book.unread", "damaged")
  for path in [
    "/", "/tins", "/tins/1", "/rounds", "/stations", "/carriers", "/repaint", "/scheme", "/nowhere",
  ] {
    tab.visit(path)
    expect offered(tab) == "damaged"
  }
}
