// The one book that the page shows, which is kept in the browser.
import storage
import extra/undo
import widgets/toasts
import ./rules/book { Book }
import ./rules/change { Change }
import ./rules/day { Day }
import ./rules/effect { Effect }
import ./rules/example { example_book }
import ./rules/loads
import ./rules/overlap { changed_since }
import ./rules/repaint
import ./words

const undo_steps = 100

var history = undo.History<Book>.new(max_steps: undo_steps)

// Undo would otherwise erase what another tab has done.
live store = storage.slot("code-book", example_book(), on.outside_change: @history.clear())

pub live book = @store.value
pub live day = Day(@book)
pub live repaints = repaint.repaints(@day)
pub live loads = loads.loads(@day)

pub live is_unreadable = @store.is_unreadable
pub live is_untouched = @store.found is none

pub live can_undo = @history.can_undo()
pub live can_redo = @history.can_redo()

// Makes a change, and says `done` along with any work that it leaves. Returns false if it's
// refused. A form passes the book that it was opened on.
pub fn make(change: Change, done: Str = "", opened_on: Book? = none) -> ignorable Bool {
  seen = copy opened_on else @book
  before = @store.change(
    book => replace(edit book, changed_since(seen, book, change))
  ) catch refusal {
    toasts.show(words.explain_refusal(refusal), kind: :error)
    return false
  }

  if before != @book { @history.record(before) }

  // Two different books can't be compared tin by tin.
  news = if change is :replace(_) {
    ""
  } else {
    words.news(@book, Effect(Day(before), @day), @repaints.size)
  }

  // The slot has its own notice for a save that fails.
  message = if @store.has_failed { news } else { "{done} {news}" }
  if not message.is_blank() { toasts.show(message.trim()) }
  true
}

// These look first for a save that this tab has missed, which clears the history.
pub fn undo() {
  @store.read_again()
  var restored = copy @book
  if @history.undo(edit restored) { @store.set(restored) }
}

pub fn redo() {
  @store.read_again()
  var restored = copy @book
  if @history.redo(edit restored) { @store.set(restored) }
}
