import ../rules/book { Book }
import ../rules/records { RoundId }
import ../state
import ../words
import ./change_form { ChangeForm, Unfinished, propose }

pub view JoinForm(id: RoundId) {
  // These stay as they were opened, so that another tab can't alter what has been chosen.
  var name = words.round_name(state.book, id)
  var choices = words.round_names(state.book).filter(it => state.book.can_join(id, it.0))
  var chosen: RoundId? = @choices.first()?.0

  live proposal =
    propose(() => :join(id, @chosen else fail Unfinished { message: "Choose a round." }))

  <ChangeForm title="Join {@name}" verb="Join" proposal={@proposal}>
    <label>
      "Join it to"
      <select aria-label="Join it to" value={edit @chosen}>
        for (choice, label) in @choices key choice {
          <option value={Int(choice)}>{label}</option>
        }
      </select>
      <small>"The round that you choose keeps its name, its carriers and its crates."</small>
    </label>
    if @chosen is some(chosen) and state.book.can_join(id, chosen) {
      <p class="kept-mark">{explain_mark(state.book, id, chosen)}</p>
    }
  </ChangeForm>
}

fn explain_mark(book: Book, id: RoundId, chosen: RoundId) -> Text {
  larger = book.larger_round(id, chosen)
  smaller = if larger == id { chosen } else { id }
  more = "{words.round_name(book, larger)} has {book.lids_on(larger).with_noun("lid", "lids")}"
  fewer = "{words.round_name(book, smaller)} has {book.lids_on(smaller)}"
  "The mark {words.crate_marks(book, larger)} stays. {more}, and {fewer}."
}
