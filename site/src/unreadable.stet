// The rescue of a saved book that can't be read. Its text can be downloaded until it's discarded.
import json
import storage
import ./rules/book { Book }

// The text is copied to this key before the book is saved over it. The book's slot would keep it
// too, but under keys that don't say which is the latest.
const aside_key = "code-book.unread"

// `store` is the book's own slot, which is kept under `book_key`.
pub helper rescue(store: storage.slot<Book>, book_key: Str) {
  // These two slots are never saved. They follow the raw text, so that the notice comes and goes
  // with it in every tab.
  live saved_text = storage.slot(book_key, "", from_text: read_as_it_is)
  live text_aside = storage.slot(aside_key, "", from_text: read_as_it_is)

  // While `store` has work that it couldn't save, it doesn't look at the saved text.
  live is_damaged = store.is_unreadable
    or (store.has_failed
      and @saved_text.found is some(text)
      and json.try_decode<Book>(text) is none)

  pub live has_text = @is_damaged or @text_aside.found is not none

  fn read_texts_again() {
    @saved_text.read_again()
    @text_aside.read_again()
  }

  // Call this before each save, once `store` has been read again. The text takes the place of any
  // that was set aside earlier.
  pub fn set_aside() {
    read_texts_again()
    if @is_damaged and Storage.set(:local, aside_key, @saved_text.value) {
      for key in keys_aside().filter(key => key != aside_key) { _ = Storage.set(:local, key, none) }
    }
  }

  // The latest saved book that couldn't be read, exactly as it was saved.
  pub fn latest_text() -> Text? {
    store.read_again()
    read_texts_again()
    if @is_damaged { return @saved_text.value }
    Storage.get(:local, try keys_aside().last())
  }

  // Does nothing if another book has become unreadable since the organizer was asked about this
  // one.
  pub fn discard(text: Str) {
    if latest_text() != text { return }
    for key in keys_aside() { _ = Storage.set(:local, key, none) }
    if not @is_damaged { return }

    // The open book may be nowhere else, if the page read it before the damage or couldn't save it.
    open = copy store.found
    _ = Storage.set(:local, book_key, none)
    if open is some(book) { store.set(book) }
  }
}

// Left to itself, a slot keeps each further text under "code-book.unread.2" and so on, as it did in
// earlier versions of the page. Sorting by length keeps those in order, with the latest last.
fn keys_aside() -> List<Text> {
  Storage.keys(:local).filter(key => key.starts_with(aside_key)).sorted_by(key => key.size)
}

fn read_as_it_is(text: Str) -> Text? { "{text}" }
