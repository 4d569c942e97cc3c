// The one book that the page shows, which is kept in the browser.
import storage
import extra/undo
import widgets/toasts
import ./rules/book { Book }
import ./rules/change { Change }
import ./rules/day { Day }
import ./rules/effect { Effect }
import ./rules/example { example_book }
import ./rules/loads
import ./rules/overlap { Seen, changed_since }
import ./rules/repaint
import ./unreadable
import ./words

pub const undo_steps = 100
const book_key = "code-book"

var history = undo.History<Book>.new(max_steps: undo_steps)

// Undo would otherwise erase what another tab has done.
live store = storage.slot(book_key, example_book(), on.outside_change: @history.clear())
live rescue = unreadable.rescue(@store, book_key)

pub live book = @store.value
pub live day = Day(@book)
pub live repaints = repaint.repaints(@day)
pub live loads = loads.loads(@day)

pub live has_unreadable_text = @rescue.has_text
pub live is_untouched = @store.found is none

pub live can_undo = @history.can_undo()
pub live can_redo = @history.can_redo()

// Makes a change, and says `done` along with any work that it leaves. Returns false if it's
// refused. A form passes what it has seen of the book.
pub fn make(change: Change, done: Str = "", by_form: Seen? = none) -> ignorable Bool {
  seen = copy by_form else Seen { book: @book }
  prepare_to_save()
  before = @store.change(
    book => replace(edit book, changed_since(seen, book, change))
  ) catch refusal {
    toasts.show(words.explain_refusal(refusal), kind: :error)
    return false
  }

  if before != @book { @history.record(before) }

  // Two different books can't be compared tin by tin.
  news = if change is :replace(_) {
    ""
  } else {
    words.news(@book, Effect(Day(before), @day), @repaints.size)
  }

  // The slot has its own notice for a save that fails.
  message = if @store.has_failed { news } else { "{done} {news}" }
  if not message.is_blank() { toasts.show(message.trim()) }
  true
}

pub fn undo() {
  prepare_to_save()
  var restored = copy @book
  if @history.undo(edit restored) { @store.set(restored) }
}

pub fn redo() {
  prepare_to_save()
  var restored = copy @book
  if @history.redo(edit restored) { @store.set(restored) }
}

// Looks for a save that this tab has missed, which clears the history, and keeps any text that
// can't be read from being saved over.
fn prepare_to_save() {
  @store.read_again()
  @rescue.set_aside()
}

pub fn unreadable_text() -> Text? { @rescue.latest_text() }

// This is here so that the claims in app.stet can name it, as they can't a helper's functions.
pub fn discard_unreadable(text: Str) { @rescue.discard(text) }
