// The one book that the page shows, which is kept in the browser.
import json
import storage
import extra/undo
import widgets/toasts
import ./rules/book { Book }
import ./rules/change { Change }
import ./rules/day { Day }
import ./rules/effect { Effect }
import ./rules/example { example_book }
import ./rules/loads
import ./rules/overlap { Seen, changed_since }
import ./rules/repaint
import ./words

// The question in forms/replace_form.stet gives this number in words.
const undo_steps = 100
const book_key = "code-book"

// Text that can't be read is kept under this key once the book has been saved over it.
const unread_key = "code-book.unread"

var history = undo.History<Book>.new(max_steps: undo_steps)

// Undo would otherwise erase what another tab has done.
live store = storage.slot(book_key, example_book(), on.outside_change: @history.clear())
live saved_text = storage.slot(book_key, "", from_text: read_as_it_is)
live set_aside = storage.slot(unread_key, "", from_text: read_as_it_is)

pub live book = @store.value
pub live day = Day(@book)
pub live repaints = repaint.repaints(@day)
pub live loads = loads.loads(@day)

// While `store` has work that it couldn't save, it doesn't look at the saved text.
live is_damaged = @store.is_unreadable
  or (@store.has_failed and @saved_text.found is some(text) and json.try_decode<Book>(text) is none)

pub live has_unreadable_text = @is_damaged or @set_aside.found is not none
pub live is_untouched = @store.found is none

pub live can_undo = @history.can_undo()
pub live can_redo = @history.can_redo()

// Makes a change, and says `done` along with any work that it leaves. Returns false if it's
// refused. A form passes what it has seen of the book.
pub fn make(change: Change, done: Str = "", by_form: Seen? = none) -> ignorable Bool {
  seen = copy by_form else Seen { book: @book }
  prepare_to_save()
  before = @store.change(
    book => replace(edit book, changed_since(seen, book, change))
  ) catch refusal {
    toasts.show(words.explain_refusal(refusal), kind: :error)
    return false
  }

  if before != @book { @history.record(before) }

  // Two different books can't be compared tin by tin.
  news = if change is :replace(_) {
    ""
  } else {
    words.news(@book, Effect(Day(before), @day), @repaints.size)
  }

  // The slot has its own notice for a save that fails.
  message = if @store.has_failed { news } else { "{done} {news}" }
  if not message.is_blank() { toasts.show(message.trim()) }
  true
}

pub fn undo() {
  prepare_to_save()
  var restored = copy @book
  if @history.undo(edit restored) { @store.set(restored) }
}

pub fn redo() {
  prepare_to_save()
  var restored = copy @book
  if @history.redo(edit restored) { @store.set(restored) }
}

// Looks for a save that this tab has missed, which clears the history, and sets aside any text that
// can't be read. `store` would keep that too, but under keys that don't say which is the latest.
fn prepare_to_save() {
  read_again()
  if @is_damaged and Storage.set(:local, unread_key, @saved_text.value) {
    for key in unread_keys()[1..] { _ = Storage.set(:local, key, none) }
  }
}

fn read_again() {
  @store.read_again()
  @saved_text.read_again()
  @set_aside.read_again()
}

// Left to itself, `store` goes on to "code-book.unread.2" and so on, as it did in earlier versions.
fn unread_keys() -> List<Text> {
  Storage.keys(:local).filter(key => key.starts_with(unread_key)).sorted_by(key => key.size)
}

fn read_as_it_is(text: Str) -> Text? { "{text}" }

// The latest saved book that couldn't be read, exactly as it was saved.
pub fn unreadable_text() -> Text? {
  read_again()
  if @is_damaged { return @saved_text.value }
  Storage.get(:local, try unread_keys().last())
}

// Does nothing if another book has become unreadable since the organizer was asked about this one.
pub fn discard_unreadable(text: Str) {
  if unreadable_text() != text { return }
  for key in unread_keys() { _ = Storage.set(:local, key, none) }
  if not @is_damaged { return }

  // The open book may be nowhere else, if the page read it before the damage or couldn't save it.
  open = copy @store.found
  _ = Storage.set(:local, book_key, none)
  if open is some(book) { @store.set(book) }
}
