// The dialog round every form. It shows what the change would do to the tins as it's filled in.
import widgets/dialog
import ../rules/change { Change }
import ../rules/day { Day }
import ../rules/effect { Effect }
import ../rules/overlap { Seen, changed_since }
import ../state
import ../words
import ./editor
import ./preview { Preview }

// A form's fields fail with this until they add up to a change.
pub data Unfinished { message: Text }

pub type Proposal = ready(Change) | unfinished(Text)

pub fn propose(read_fields: fn() -> Change fails Unfinished) -> Proposal {
  :ready(read_fields() catch problem { return :unfinished(problem.message) })
}

// Whether a form's record can be removed, or else why it has to stay. A new record has neither.
pub type Removal = allowed(Change) | blocked(Text)

type Outlook = waiting(Text) | refused(Text) | accepted(Effect)

fn outlook_of(seen: Seen, today: Day, proposal: Proposal) -> Outlook {
  match proposal {
    :unfinished(message) => :waiting(message)
    :ready(change) => {
      after = changed_since(seen, today.book, change) catch refusal {
        return :refused(words.explain_refusal(refusal))
      }

      :accepted(Effect(today, Day(after)))
    }
  }
}

pub view ChangeForm(
  title: Str,
  proposal: Proposal,
  verb: Str = "Save",
  removal: Removal? = none,
  children: view(),
) {
  var was_submitted = false
  live outlook = outlook_of(editor.seen, state.day, proposal)

  fn finish(change: Change, done: Str) {
    if state.make(change, done: done, by_form: editor.seen) { editor.close() }
  }

  // A click outside would lose what has been typed, so only Cancel and Escape close it.
  <dialog.AlertDialog role="dialog" class="change" aria-label={title} on.close={editor.close()}>
    <form
      on.submit={
        @was_submitted = true
        if proposal is :ready(change) and @outlook is :accepted(_) { finish(change, "Saved.") }
      }
    >
      <h2>{title}</h2>
      children()
      <div class="outlook" role="status">
        match @outlook {
          :waiting(message) => <p class={if @was_submitted { "danger" } else { "muted" }}>
            {message}
          </p>
          :refused(message) => <p class="danger">{message}</p>
          :accepted(effect) => <Preview effect={effect}/>
        }
      </div>
      <footer>
        match removal {
          none => {}
          some(:allowed(change)) => <button
            type="button"
            class="ghost danger removal"
            on.click={finish(change, "Removed.")}
          >
            "Remove"
          </button>
          some(:blocked(reason)) => <small class="removal muted">{reason}</small>
        }
        <button type="button" on.click={editor.close()}>"Cancel"</button>
        <button class="primary">{verb}</button>
      </footer>
    </form>
  </dialog.AlertDialog>
}
