import json
import test_tabs { BrowserTab, css, open_blank_tab, open_tab }
import ./helpers { open_sample }
import ./rules/sample { sample_book }

with test_tabs

fn cut_short() -> Text {
  saved = json.encode(sample_book())
  saved.first_bytes(saved.size - 1)
}

// A browser only lets a few downloads begin each second.
fn download(tab: BrowserTab, button: Str) -> Text {
  earlier = tab.downloads().size
  tab.click(button)
  test_tabs.wait(1s)
  tab.downloads()[earlier].text()
}

// The text that the notice downloads, or none if there's no notice.
fn offered(tab: BrowserTab) -> Text? {
  if tab.count(css("main > .alert.danger")) == 0 { return none }
  download(tab, "Download the unreadable text")
}

fn discard(tab: BrowserTab) {
  tab.click("Discard it")
  tab.click("Discard the text")
}

test "an unreadable book can be downloaded, whatever else is done, until it's discarded" {
  tab = open_sample("/carriers")
  expect offered(tab) is none
  tab.store(:local, "code-book", cut_short())
  tab.reload()
  expect offered(tab) == cut_short()
  tab.click("Raghu Thorat is away")
  expect offered(tab) == cut_short()
  tab.reload()
  expect offered(tab) == cut_short()
  tab.click("Scheme")
  tab.click("Start an empty book")
  tab.click("Replace the book")
  expect offered(tab) == cut_short()

  tab.click("Discard it")
  tab.click("Cancel")
  expect offered(tab) == cut_short()
  discard(tab)
  expect offered(tab) is none
  tab.visit("/")
  expect offered(tab) is none and tab.is_visible("Start your book")
}

test "the notice is on every screen" {
  set_time_limit(120s)
  tab = open_blank_tab()
  tab.store(:local, "code-book.unread", "damaged")
  for path in [
    "/", "/tins", "/tins/1", "/rounds", "/stations", "/carriers", "/repaint", "/scheme", "/nowhere",
  ] {
    tab.visit(path)
    expect offered(tab) == "damaged"
  }
}

// What can happen to a tab on the Scheme screen. It doesn't hear of damage that's `unheard`.
type Step =
  | damage(Text)
  | damage_unheard(Text)
  | start_empty
  | start_empty_in_another_tab
  | undo
  | reload
  | fill_storage(Bool)
  | cancel_discarding
  | discard

type Steps = List<Step> where it.size <= 8

fn start_empty(tab: BrowserTab) {
  tab.click("Start an empty book")
  tab.click("Replace the book")
}

fn open_book_text(tab: BrowserTab) -> Text { download(tab, "Download a copy") }

fn check_steps(steps: [Step]) {
  tab = open_sample("/scheme")
  var lost: Text? = none, is_full = false
  for step in steps {
    match step {
      :damage(text) | :damage_unheard(text) => {
        lost = text
        tab.set_storage_full(false)
        tab.store(:local, "code-book", text, is_heard: step is :damage(_))
        tab.set_storage_full(is_full)
        if step is :damage_unheard(_) { start_empty(tab) }
      }
      :start_empty => start_empty(tab)
      :start_empty_in_another_tab => {
        other = open_tab("/scheme")
        start_empty(other)
        other.close()
      }
      :undo => if not tab.is_disabled("Undo") { tab.click("Undo") }
      :reload => tab.reload()
      :fill_storage(fills) => {
        is_full = fills
        tab.set_storage_full(is_full)
      }
      :cancel_discarding => if lost is not none {
        tab.click("Discard it")
        tab.click("Cancel")
      }
      :discard => if lost is not none {
        before = (open_book_text(tab), tab.is_disabled("Undo"))
        discard(tab)
        lost = none
        expect (open_book_text(tab), tab.is_disabled("Undo")) == before
      }
    }

    expect offered(tab) == lost
  }
}

test "the latest unreadable text is offered until it's discarded, which leaves the open book" (
  steps: Steps,
) {
  set_time_limit(180s)
  check_steps(steps)
}
