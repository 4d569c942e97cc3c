// The way to get out a saved book that can't be read. It stays until that text is discarded.
import browser
import icons { Icon }
import widgets/dialog
import ../state

fn download() {
  text = state.unreadable_text() else return
  Files.download(File([text], "code-book-unreadable.txt"))
}

action ask_to_discard() {
  skip if running

  text = state.unreadable_text() else return
  is_sure = await dialog.confirm(
    "Discard the unreadable text?",
    detail: "Undo can't bring it back, so download it first if you may want it. The open book stays as it is.",
    accept: "Discard the text",
    decline: "Cancel",
    is_destructive: true,
  )

  if is_sure { state.discard_unreadable(text) }
}

pub view UnreadableNotice() {
  <div class="alert danger row no-print" role="alert">
    <span>
      "A book that was saved in this browser can't be read, so it isn't the one that's open. Download its text to have it mended, or open a copy under Scheme."
    </span>
    <button class="small" on.click={download()}>
      <Icon name={icons.download}/>"Download the unreadable text"
    </button>
    <button class="small" on.click={ask_to_discard()}>"Discard it"</button>
  </div>
}
