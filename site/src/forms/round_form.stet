import ../rules/book { Book, RoundEntry }
import ../rules/records { Crew, RoundId, Side, StationId }
import ../state
import ../words
import ./change_form { ChangeForm, Removal, Unfinished, propose }
import ./crew_fields { CrewFields }
import ./entry { MarkField, read_mark, read_name }
import ./pick_select { PickSelect }

fn removal_of(book: Book, id: RoundId) -> Removal {
  if not book.doors_on(id).is_empty() { return :blocked("Only an empty round can be removed.") }
  :allowed(:remove_round(id))
}

pub view RoundForm(id: RoundId?, side: Side) {
  live saved = records.find(state.book.rounds, id)
  var name = @saved?.name else ""
  var station: StationId? = @saved?.station
  var crew = @saved?.crew else Crew {}
  var mark = ""

  live proposal = propose(() => {
    round_name = read_name(@name, "the round")
    from = @station else fail Unfinished { message: "Choose the round's station." }
    :round(id, RoundEntry { name: round_name, side, station: from, crew: @crew }, read_mark(@mark))
  })

  <ChangeForm
    title={if id is none { "New round of {side.name}s" } else { "Edit round" }}
    proposal={@proposal}
    removal={id.map(known => removal_of(state.book, known))}
  >
    <label>"Name" <input autocomplete="off" value={edit @name}/></label>
    <label>
      "Station"
      <PickSelect
        chosen={edit @station}
        choices={words.station_names(state.book)}
        as_pick={it => :station(it)}
        blank="Choose…"
      />
    </label>
    <CrewFields crew={edit @crew}/>
    <MarkField typed={edit @mark} current={@saved?.mark}/>
  </ChangeForm>
}
