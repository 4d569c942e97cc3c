import widgets/dialog
import ../parts/download_button { DownloadButton }
import ../rules/book { Book }
import ../state
import ../words
import ./editor

// Asks before another book takes this one's place.
pub view ReplaceForm(question: Str, book: Book) {
  fn accept() {
    state.make(:replace(book))
    editor.close()
  }

  <dialog.AlertDialog class="confirm" aria-label={question} on.close={editor.close()}>
    <h2>{question}</h2>
    <p>
      "It has {book.customers.size.with_noun("customer", "customers")}, and replaces a book with {state.book.customers.size}. Undo brings that back, until the page is closed or reloaded, you make {words.spell_out(state.undo_steps)} more changes, or there's a change in another tab."
    </p>
    <div class="row"><DownloadButton>"Download the present book"</DownloadButton></div>
    <div class="confirm-buttons">
      <button autofocus on.click={editor.close()}>"Cancel"</button>
      <button class="danger" on.click={accept()}>"Replace the book"</button>
    </div>
  </dialog.AlertDialog>
}
