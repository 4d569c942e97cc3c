import icons { Icon }
import extra/sortable { Sortable }
import ../rules/records { Crew, Shares, StationId, Train, TrainId }
import ../state
import ../words
import ./change_form { ChangeForm, Removal, propose }
import ./crate_fields { CrateFields }
import ./crew_fields { CrewFields }
import ./entry { read_name }
import ./pick_select { PickSelect }

data Call { station: StationId, name: Text }

pub view TrainForm(id: TrainId?) {
  live saved = records.find(state.book.trains, id)
  var name = @saved?.name else ""
  var calls: List<StationId> = @saved?.calls else []
  var next_call: StationId? = none
  var crew = @saved?.crew else Crew {}
  var shares = @saved?.shares else Shares {}

  // A station that's been chosen counts, even if Add call wasn't pressed.
  live all_calls = if @next_call is some(station) { @calls + [station] } else { @calls }
  live proposal = propose(() => :train(id, Train {
    name: read_name(@name, "the train"),
    calls: @all_calls,
    crew: @crew,
    shares: @shares.among(@crew),
  }))

  <ChangeForm
    title={if id is none { "New train" } else { "Edit train" }}
    proposal={@proposal}
    removal={id.map(known => Removal.allowed(:remove_train(known)))}
  >
    <label>"Name" <input autocomplete="off" value={edit @name}/></label>
    <CallsField calls={edit @calls} chosen={edit @next_call}/>
    <CrewFields crew={edit @crew}/>
    <CrateFields id={id} calls={@all_calls} crew={@crew} shares={edit @shares}/>
  </ChangeForm>
}

view CallsField(edit calls: List<StationId>, edit chosen: StationId?) {
  live rows = @calls.map(station => Call { station, name: words.station_name(state.book, station) })
  live others = words.station_names(state.book).filter(it => not @calls.has(it.0))

  fn add_chosen() {
    station = @chosen else return
    @calls.push(station)
    @chosen = none
  }

  <fieldset>
    <legend>"Calls, on the way out"</legend>
    <Sortable
      items={@rows}
      id={call => call.station}
      name={call => call.name}
      label="Calls"
      on.move={value.apply(edit @calls, station => station)}
    >
      view row(call) {
        <span class="call">{call.name}</span>
        <button
          type="button"
          class="ghost icon small"
          aria-label="Don't call at {call.name}"
          on.click={@calls.retain(other => other != call.station)}
        >
          <Icon name={icons.x}/>
        </button>
      }
    </Sortable>
    <div class="row">
      <PickSelect
        aria-label="Next call"
        chosen={edit @chosen}
        choices={@others}
        as_pick={id => :station(id)}
        blank="Choose a station…"
      />
      <button type="button" disabled={@chosen is none} on.click={add_chosen()}>"Add call"</button>
    </div>
  </fieldset>
}
