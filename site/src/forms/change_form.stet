// The dialog round every form. It shows what the change would do to the tins as it's filled in.
import widgets/dialog
import widgets/toasts
import ../parts/lid_art { Code }
import ../rules/change { Change, changed }
import ../rules/day { Day }
import ../rules/repaint { Effect }
import ../state
import ../words
import ./editor

// A form's fields fail with this until they add up to a change.
pub data Unfinished { message: Text }

pub type Proposal = ready(Change) | unfinished(Text)

pub fn propose(read_fields: fn() -> Change fails Unfinished) -> Proposal {
  :ready(read_fields() catch problem { return :unfinished(problem.message) })
}

// Whether a form's record can be removed, or else why it has to stay.
pub type Removal = not_offered | allowed(Change) | blocked(Text)

type Outlook = waiting(Text) | refused(Text) | accepted(Effect)

fn outlook_of(today: Day, proposal: Proposal) -> Outlook {
  match proposal {
    :unfinished(message) => :waiting(message)
    :ready(change) => {
      after = changed(today.book, change) catch refusal {
        return :refused(words.explain_refusal(refusal))
      }

      :accepted(repaint.effect(today, Day(after)))
    }
  }
}

pub view ChangeForm(
  title: Str,
  proposal: Proposal,
  verb: Str = "Save",
  removal: Removal = :not_offered,
  children: view(),
) {
  var was_submitted = false
  live outlook = outlook_of(state.day, proposal)

  fn finish(change: Change, done: Str) {
    lids_before = copy state.repaints
    state.make(change) catch _ { return }
    editor.close()
    waiting = state.repaints.size.with_noun("lid is", "lids are")
    is_news = state.repaints != lids_before and not state.repaints.is_empty()
    toasts.show(if is_news { "{done} {waiting} waiting for paint." } else { done })
  }

  // A click outside would lose what has been typed, so only Cancel and Escape close it.
  <dialog.AlertDialog role="dialog" class="change" aria-label={title} on.close={editor.close()}>
    <form
      on.submit={
        @was_submitted = true
        if proposal is :ready(change) { finish(change, "Saved.") }
      }
    >
      <h2>{title}</h2>
      children()
      <div class="outlook" role="status">
        match @outlook {
          :waiting(message) => <p class={if @was_submitted { "danger" } else { "muted" }}>
            {message}
          </p>
          :refused(message) => <p class="danger">{message}</p>
          :accepted(effect) => <Preview effect={effect}/>
        }
      </div>
      <footer>
        match removal {
          :not_offered => {}
          :allowed(change) => <button
            type="button"
            class="ghost danger removal"
            on.click={finish(change, "Removed.")}
          >
            "Remove"
          </button>
          :blocked(reason) => <small class="removal muted">{reason}</small>
        }
        <button type="button" on.click={editor.close()}>"Cancel"</button>
        <button class="primary">{verb}</button>
      </footer>
    </form>
  </dialog.AlertDialog>
}

const codes_shown = 3

view Preview(effect: Effect) {
  <p>{words.summarize(effect)}</p>
  for job in effect.codes[..min(effect.codes.size, codes_shown)] {
    <p class="becomes">
      if job.was is some(was) {
        <Code lid={was}/>" → " <Code lid={job.now} lit={job.slots()}/>
      } else {
        <Code lid={job.now}/>
      }
    </p>
  }
  if effect.codes.size > codes_shown {
    <p class="muted">"and {effect.codes.size - codes_shown} more"</p>
  }
  if not effect.flagged.is_empty() {
    <p class="danger">
      "{effect.flagged.size.with_noun("tin", "tins")} would be flagged, with no way out and back."
    </p>
  }
  if not effect.mended.is_empty() {
    <p class="success">
      "{effect.mended.size.with_noun("flagged tin", "flagged tins")} could travel again."
    </p>
  }
}
