// A customer's home or office, which is picked from the book or else entered as a new one.
import text_search
import unicode
import widgets/combobox
import ../rules/book { Book, DoorEntry }
import ../rules/change { Place }
import ../rules/overlap { Seen }
import ../rules/records { DoorId, RoundId, Side }
import ../state
import ../words
import ./change_form { Unfinished }
import ./editor
import ./entry { RoundField }

// `matches` are the doors that a typed name was found to mean, since two buildings may share one.
// `round` is only used if there are none.
pub data TypedPlace {
  side: Side,
  name: Text,
  picked: DoorId?,
  matches: List<DoorId> = [],
  round: RoundId? = none,
}

pub fn TypedPlace.new(book: Book, side: Side, door: DoorId?) -> TypedPlace {
  TypedPlace {
    side,
    name: if door is some(id) { words.door_name(book, id) } else { "" },
    picked: door,
  }
}

// The doors that the field could mean.
fn TypedPlace.candidates(self) -> List<DoorId> {
  if @picked is some(id) { [id] } else { @matches }
}

fn TypedPlace.namesakes(self, book: Book) -> List<DoorId> {
  typed = unicode.name_key(unicode.trim(@name))
  book.doors.filter((_, door) => door.side == @side and unicode.name_key(door.name) == typed).keys()
}

pub fn TypedPlace.read(self) -> Place fails Unfinished {
  match @candidates() {
    [] => :new(DoorEntry {
      name: entry.read_name(@name, "the {@side.name}"),
      side: @side,
      round: @round,
    })
    [id] => :known(id)
    else => fail Unfinished {
      message: "Several {@side.name}s have that name. Pick one from the list.",
    }
  }
}

fn suggestions(book: Book, place: TypedPlace) -> List<DoorId> {
  fitting = book.doors.filter((_, door) => {
    door.side == place.side
      and (place.picked is not none or text_search.contains(door.name, place.name))
  })

  words.alphabetical(fitting.map((id, door) => (id, door.name))).map(it => it.0)
}

fn whereabouts(book: Book, door: DoorId) -> Text {
  round = book.doors.get(door)?.round else return "On no round"
  words.round_at_station(book, round)
}

// Whether the door is on the round that was picked, if one was.
fn is_on(book: Book, seen: Seen, door: DoorId, picked: RoundId?) -> Bool {
  round = picked else return true
  book.doors[door].round == round and seen.is_as_picked(book, :round(round))
}

pub view PlaceField(label: Str, edit place: TypedPlace) {
  live candidates = @place.candidates()
  live arrivals =
    @place.namesakes(state.book).filter(door => is_on(state.book, editor.seen, door, @place.round))

  // Another tab may add the very door that this field was going to.
  task match_arrivals {
    run while @candidates.is_empty() and not @arrivals.is_empty()

    set_place(TypedPlace { ..@place, matches: @arrivals })
  }

  fn set_place(now: TypedPlace) {
    for door in now.candidates() { editor.note(:door(door)) }
    @place = now
  }

  fn type_name(name: Text) {
    typed = TypedPlace { ..@place, name, picked: none }
    set_place(TypedPlace { ..typed, matches: typed.namesakes(state.book) })
  }

  <label>
    {label}
    <combobox.Combobox
      aria-label={label}
      text={@place.name}
      options={suggestions(state.book, @place)}
      on.input={type_name(value)}
      on.pick={set_place(TypedPlace(state.book, @place.side, value))}
    >
      view row(id) {
        <span>
          "{words.door_name(state.book, id)} "
          <small class="muted">{whereabouts(state.book, id)}</small>
        </span>
      }
    </combobox.Combobox>
    <small>
      if @candidates is [id] {
        {whereabouts(state.book, id)}
      } else {
        "Pick one from the book, or type a new name."
      }
    </small>
  </label>
  if @candidates.is_empty() and not @place.name.is_blank() {
    <RoundField
      label="Round for the new {@place.side.name}"
      side={@place.side}
      round={edit @place.round}
    />
  }
}
