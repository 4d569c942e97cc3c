import json
import test_tabs { BrowserTab, css, open_blank_tab, open_tab }
import ./helpers { open_sample, put_text }
import ./rules/book { Book }
import ./rules/sample { sample_book }

with test_tabs

fn cut_short() -> Text {
  saved = json.encode(sample_book())
  saved.first_bytes(saved.size - 1)
}

// A browser only lets a few downloads begin each second.
fn download(tab: BrowserTab, button: Str) -> Text {
  earlier = tab.downloads().size
  tab.click(button)
  test_tabs.wait(1s)
  tab.downloads()[earlier].text()
}

// The text that the notice downloads, or none if there's no notice.
fn offered(tab: BrowserTab) -> Text? {
  if tab.count(css("main > .alert.danger")) == 0 { return none }
  download(tab, "Download the unreadable text")
}

fn discard(tab: BrowserTab) {
  tab.click("Discard it")
  tab.click("Discard the text")
}

test "a saved book that can't be read is reported" {
  tab = open_sample("/")
  expect tab.count(css(".alert.danger")) == 0
  put_text(tab, "damaged")
  tab.reload()
  expect tab.has_text(css(".alert.danger"), "can't be read")
}

test "an unreadable book can be downloaded, whatever else is done, until it's discarded" {
  tab = open_sample("/carriers")
  expect offered(tab) is none
  put_text(tab, cut_short())
  tab.reload()
  expect offered(tab) == cut_short()
  tab.click("Raghu Thorat is away")
  expect offered(tab) == cut_short()
  tab.reload()
  expect offered(tab) == cut_short()
  tab.click("Scheme")
  tab.click("Start an empty book")
  tab.click("Replace the book")
  expect offered(tab) == cut_short()

  tab.click("Discard it")
  tab.click("Cancel")
  expect offered(tab) == cut_short()
  discard(tab)
  expect offered(tab) is none
  tab.visit("/")
  expect offered(tab) is none and tab.is_visible("Start your book")
}

test "the notice is on every screen" {
  set_time_limit(120s)
  tab = open_blank_tab()
  tab.store(:local, "code-book.unread", "damaged")
  for path in [
    "/", "/tins", "/tins/1", "/rounds", "/stations", "/carriers", "/repaint", "/scheme", "/nowhere",
  ] {
    tab.visit(path)
    expect offered(tab) == "damaged"
  }
}

// What can happen to a tab on the Scheme screen. It doesn't hear of damage that's `unheard`.
type Step =
  | damage(Text)
  | damage_unheard(Text)
  | start_empty
  | start_empty_in_another_tab
  | undo
  | reload
  | fill_storage(Bool)
  | cancel_discarding
  | discard

type Steps = List<Step> where it.size <= 8

fn start_empty(tab: BrowserTab) {
  tab.click("Start an empty book")
  tab.click("Replace the book")
}

fn open_book_text(tab: BrowserTab) -> Text { download(tab, "Download a copy") }

fn check_steps(steps: [Step]) {
  tab = open_sample("/scheme")
  var lost: Text? = none, is_full = false
  for step in steps {
    match step {
      :damage(text) | :damage_unheard(text) => {
        lost = text
        tab.set_storage_full(false)
        put_text(tab, text, is_heard: step is :damage(_))
        tab.set_storage_full(is_full)
        if step is :damage_unheard(_) { start_empty(tab) }
      }
      :start_empty => start_empty(tab)
      :start_empty_in_another_tab => {
        other = open_tab("/scheme")
        start_empty(other)
        other.close()
      }
      :undo => if not tab.is_disabled("Undo") { tab.click("Undo") }
      :reload => tab.reload()
      :fill_storage(fills) => {
        is_full = fills
        tab.set_storage_full(is_full)
      }
      :cancel_discarding => if lost is not none {
        tab.click("Discard it")
        tab.click("Cancel")
      }
      :discard => if lost is not none {
        before = (open_book_text(tab), tab.is_disabled("Undo"))
        discard(tab)
        lost = none
        expect (open_book_text(tab), tab.is_disabled("Undo")) == before
      }
    }

    expect offered(tab) == lost
  }
}

test "the latest unreadable text is offered until it's discarded, which leaves the open book" (
  steps: Steps,
) {
  set_time_limit(300s)
  check_steps(steps)
}

test "discarding keeps a book that was read before the damage, after a reload too" {
  tab = open_sample("/scheme")
  put_text(tab, "damaged")
  discard(tab)
  tab.reload()
  expect offered(tab) is none and open_book_text(tab) == json.encode(sample_book())
}

test "discarding keeps work that there was no room to save, and its Undo" {
  check_steps([:damage("one"), :reload, :fill_storage(true), :start_empty, :discard, :undo])
  check_steps([
    :damage("one"), :reload, :fill_storage(true), :start_empty, :fill_storage(false), :discard,
  ])
}

test "a second unreadable book takes the first one's place, and one discard clears the notice" {
  check_steps([:damage("one"), :start_empty, :damage("two"), :reload, :discard, :reload])
  check_steps([:damage("one"), :start_empty, :damage_unheard("two"), :undo, :reload])
  check_steps([
    :damage("one"), :start_empty, :damage("two"), :undo, :damage("one"), :start_empty, :reload,
  ])
}

test "damage is noticed while there's work that couldn't be saved" {
  check_steps([:fill_storage(true), :start_empty, :damage("one"), :discard])
  check_steps([:fill_storage(true), :start_empty, :damage_unheard("")])
}

test "of the texts that an earlier version of the page set aside, the last is offered" {
  tab = open_blank_tab()
  tab.store(:local, "code-book.unread", "text 1")
  for n in 2..=10 { tab.store(:local, "code-book.unread.{n}", "text {n}") }
  tab.visit("/scheme")
  expect offered(tab) == "text 10"
  put_text(tab, "text 11")
  start_empty(tab)
  expect offered(tab) == "text 11"
  discard(tab)
  expect tab.stored_keys(:local) == ["code-book"]
}

test "a yes doesn't discard a book that became unreadable after the question" {
  tab = open_sample("/")
  put_text(tab, "one")
  tab.click("Discard it")
  put_text(tab, "two", is_heard: false)
  tab.click("Discard the text")
  expect offered(tab) == "two"
}

test "a discard in one tab clears the notice in another" {
  first = open_sample("/scheme")
  put_text(first, "damaged")
  start_empty(first)
  second = open_tab("/")
  expect offered(second) == "damaged"
  discard(first)
  expect offered(second) is none
}

// Asking about the layout moves this to Chromium, whose storage has a real limit.
test "the notice fits a phone, and offers text that's too large to set aside" {
  set_time_limit(120s)
  large = "é".repeat(3_000_000)
  tab = open_sample("/scheme")
  put_text(tab, large)
  tab.resize(360, 740)
  expect not tab.overflows_horizontally(css("html"))
  start_empty(tab)
  expect tab.has_text(css("body"), "couldn't be saved")
  expect offered(tab) == large
  discard(tab)
  tab.reload()
  expect offered(tab) is none and open_book_text(tab) == json.encode(Book())
}
