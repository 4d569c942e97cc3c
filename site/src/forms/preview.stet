// What a form's change would do, before it's saved.
import ../parts/lid_art { Code }
import ../rules/effect { Effect }
import ../state
import ../words

const codes_shown = 3

pub view Preview(effect: Effect) {
  <p>{words.summarize(effect)}</p>
  for job in effect.codes[..min(effect.codes.size, codes_shown)] {
    <p>
      if job.was is some(was) {
        <Code lid={was}/>" → " <Code lid={job.now} lit={job.slots()}/>
      } else {
        <Code lid={job.now}/>
      }
    </p>
  }
  if effect.codes.size > codes_shown {
    <p class="muted">"and {effect.codes.size - codes_shown} more"</p>
  }
  if effect.mix_ups.first() is some(pair) {
    <p class="danger">
      {words.explain_mix_up(state.book, pair)}
      if effect.mix_ups.size > 1 {
        " {(effect.mix_ups.size - 1).with_noun("more tin", "more tins")} would go astray too."
      }
    </p>
  }
  if not effect.flagged.is_empty() {
    <p class="danger">
      "{effect.flagged.size.with_noun("tin", "tins")} would be flagged, with no way out and back."
    </p>
  }
  if not effect.mended.is_empty() {
    <p class="success">
      "{effect.mended.size.with_noun("flagged tin", "flagged tins")} could travel again."
    </p>
  }
  for load in effect.overloaded {
    <p class="warning">
      "{words.carrier_name(state.book, load.carrier)} would have {words.describe_overload(load)}."
    </p>
  }
}
