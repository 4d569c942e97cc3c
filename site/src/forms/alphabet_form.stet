import ../rules/marks { Alphabet }
import ../rules/scheme { Kind }
import ../state
import ../words
import ./change_form { ChangeForm, Unfinished, propose }
import ./entry { read_mark }

// The marks of the service's own alphabet are typed in a field of their own.
const choices: List<Alphabet> = [:initials, :letters, :numbers, :marathi, :shapes, :own([])]

fn read_alphabet(choice: Alphabet, typed: Str) -> Alphabet fails Unfinished {
  if choice is not :own(_) { return choice }
  own = typed.replace(",", " ").words().list().filter_map(word => read_mark(word))
  if own.is_empty() {
    fail Unfinished { message: "Type some marks, with spaces between them." }
  }

  :own(own)
}

pub view AlphabetForm(kind: Kind) {
  live saved = state.book.scheme.alphabet(kind)
  var choice: Alphabet = if @saved is :own(_) { :own([]) } else { @saved }
  var typed = if @saved is :own(own) { own.join(" ") } else { "" }
  var remarks = false

  live proposal = propose(() => :alphabet(kind, read_alphabet(@choice, @typed), @remarks))

  <ChangeForm title="Marks for {kind.label.lower_ascii()}" proposal={@proposal}>
    <fieldset>
      <legend>"Draw new marks from"</legend>
      for i, alphabet in choices key i {
        <label>
          <input
            type="radio"
            name="alphabet"
            checked={alphabet == @choice}
            on.change={@choice = alphabet}
          />
          {words.describe_alphabet(alphabet)}
        </label>
      }
    </fieldset>
    if @choice is :own(_) {
      <label>
        "Our marks, in order"
        <input autocomplete="off" placeholder="X Y Z + =" value={edit @typed}/>
      </label>
    }
    <label>
      <input type="checkbox" checked={edit @remarks}/>"Redraw the marks that are already in use"
    </label>
  </ChangeForm>
}
