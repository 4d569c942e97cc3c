// Fields that several forms have, and the reading of what's typed in them.
import unicode
import ../rules/marks { Mark }
import ../rules/records { RoundId, Side }
import ../state
import ../words
import ./change_form { Unfinished }
import ./pick_select { PickSelect }

pub fn read_name(typed: Str, of_what: Str) -> Text fails Unfinished {
  name = unicode.trim(typed)
  if name.is_empty() { fail Unfinished { message: "Give {of_what} a name." } }
  name
}

// A blank field leaves the choice to the book, which keeps the present mark if it can.
pub fn read_mark(typed: Str) -> Mark? fails Unfinished {
  if unicode.trim(typed).is_empty() { return none }
  marks.read_mark(typed) else fail Unfinished {
    message: "A mark has up to {marks.longest_picked_mark} letters, digits or signs, and no space, dash or slash.",
  }
}

pub view MarkField(label: Str = "Mark", edit typed: Text, current: Mark?) {
  <label>
    {label}
    <input aria-label={label} autocomplete="off" placeholder={current} value={edit @typed}/>
    <small>
      if current is some(mark) {
        "Leave it blank to keep {mark} if it's free."
      } else {
        "Leave it blank, and the book picks one."
      }
    </small>
  </label>
}

pub view RoundField(label: Str, side: Side, edit round: RoundId?) {
  <label>
    {label}
    <PickSelect
      chosen={edit @round}
      choices={words.rounds_by_station(state.book, side)}
      as_pick={id => :round(id)}
      blank="None yet"
    />
  </label>
}
