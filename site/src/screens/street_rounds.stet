import icons { Icon }
import ../forms/editor
import ../parts/lid_art { Chip }
import ../rules/records { DoorId, Round, RoundId, Side }
import ../state
import ../words

pub view StreetRounds(side: Side) {
  live rounds = words.rounds_by_station(state.book, side)
  live stranded =
    state.book.doors.filter((_, door) => door.side == side and door.round is none).keys()

  <ul class="cards">
    if not @stranded.is_empty() {
      <li class="card stranded">
        <div>
          <h2>"On no round"</h2>
          <small class="muted">"These tins are flagged until someone calls."</small>
        </div>
        <Doors ids={@stranded}/>
      </li>
    }
    for (id, _) in @rounds key id {
      round = state.book.rounds.get(id) else continue
      <RoundCard id={id} round={round}/>
    }
    <li class="add">
      if state.book.stations.is_empty() {
        <p class="muted">
          "A round starts from a station, so " <a href="/stations">"add a station"</a>" first."
        </p>
      } else {
        <button on.click={editor.open(:round(none, side))}>
          <Icon name={icons.plus}/>"Add a round"
        </button>
      }
    </li>
  </ul>
}

view RoundCard(id: RoundId, round: Round) {
  live doors = state.book.doors_on(id)
  live can_join = state.book.rounds.any((other, _) => state.book.can_join(id, other))

  <li class="card">
    <div>
      <h2>
        <span class="name">{round.name}</span>
        <Chip mark={state.book.stations.get(round.station)?.mark else ""} paint={:red}/>
        <Chip mark={round.mark} paint={:blue}/>
      </h2>
      <small class={if state.book.is_uncovered(round.crew) { "danger" } else { "muted" }}>
        "{words.station_name(state.book, round.station)} · {words.describe_crew(state.book, round.crew)}"
      </small>
    </div>
    <Doors ids={@doors}/>
    <div class="row">
      <button
        class="small"
        aria-label="Add {round.side.name} to {round.name}"
        on.click={editor.open(:door(none, round.side, id))}
      >
        "Add {round.side.name}"
      </button>
      if @doors.size > 1 {
        <button class="small" aria-label="Divide {round.name}" on.click={editor.open(:divide(id))}>
          "Divide"
        </button>
      }
      if @can_join {
        <button class="small" aria-label="Join {round.name}" on.click={editor.open(:join(id))}>
          "Join"
        </button>
      }
      <button
        class="small ghost end"
        aria-label="Edit {round.name}"
        on.click={editor.open(:round(id, round.side))}
      >
        "Edit"
      </button>
    </div>
  </li>
}

view Doors(ids: List<DoorId>) {
  <ul class="doors">
    for id in ids {
      door = state.book.doors.get(id) else continue
      <li>
        <button
          class="plain"
          aria-label="Edit {door.name}"
          on.click={editor.open(:door(id, door.side, door.round))}
        >
          if door.round is not none { <Chip mark={door.mark} paint={:green}/> }
          <span class="name">{door.name}</span>
          <small class="muted">{state.book.lids_at([id]).with_noun("lid", "lids")}</small>
        </button>
      </li>
    }
  </ul>
}
