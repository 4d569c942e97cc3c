import browser
import icons { Icon }
import json
import locale
import ../state

fn download() {
  name = if locale.local_date(Clock.now()) is some(today) {
    "code-book-{today}.json"
  } else {
    "code-book.json"
  }

  Files.download(File([json.encode(state.book)], name))
}

// Saves a copy of the open book as a file.
pub view DownloadButton(children: view()) {
  <button on.click={download()}><Icon name={icons.download}/>children()</button>
}
