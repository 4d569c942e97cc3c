// The book is only in this browser, so it can be saved to a file and opened again.
import browser
import icons { Icon }
import json
import uploads
import widgets/toasts
import ../forms/editor
import ../parts/download_button { DownloadButton }
import ../rules/book { Book }
import ../rules/example { example_book }
import ../words

fn refuse(reason: Str) { toasts.show("{reason} Nothing has changed.", kind: :error) }

action open_file(file: File) {
  skip if running

  text = await Files.read_text(file) else ""
  opened = json.try_decode<Book>(text) else {
    detail = if json.find_read_error<Book>(text) is some(error) { " ({error})" } else { "" }
    return refuse("That file isn't a code book, or it breaks the book's rules{detail}.")
  }

  if opened.first_flaw() is some(flaw) {
    return refuse("That copy is damaged. {words.explain_flaw(opened, flaw)}")
  }

  editor.open(:replace("Open the book in {Files.name(file)}?", opened))
}

pub fn offer_empty_book() { editor.open(:replace("Start an empty book?", Book())) }

fn offer_example() {
  editor.open(:replace("Go back to the example?", example_book()))
}

pub view Backups() {
  <section>
    <hgroup>
      <h2>"Keeping the book"</h2>
      <p>"It's saved in this browser as you go, and nowhere else. Download a copy now and then."</p>
    </hgroup>
    <div class="row">
      <DownloadButton>"Download a copy"</DownloadButton>
      <uploads.FileButton
        accept=".json,application/json"
        multiple={false}
        on.files={for file in value { open_file(file) }}
      >
        <Icon name={icons.folder_open}/>"Open a copy"
      </uploads.FileButton>
      <button class="ghost" on.click={offer_empty_book()}>"Start an empty book"</button>
      <button class="ghost" on.click={offer_example()}>"Go back to the example"</button>
    </div>
  </section>
}
