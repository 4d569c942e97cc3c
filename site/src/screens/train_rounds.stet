import icons { Icon }
import ../forms/editor
import ../parts/city_map { CityMap }
import ../parts/map_shapes
import ../rules/records { Train, TrainId }
import ../state
import ../words

pub view TrainRounds() {
  <div class="beside-map">
    <div class="stack">
      <p class="muted">
        "A train calls in this order on the way out, and in reverse on the way back. Tins take the way with the fewest stops. No lid names a train, so changing one needs no paint."
      </p>
      <ul class="list">
        for position, id in state.book.trains.keys() key id {
          train = state.book.trains.get(id) else continue
          <TrainRow id={id} train={train} hue={map_shapes.hue_at(position)}/>
        }
      </ul>
      <p>
        <button on.click={editor.open(:train(none))}><Icon name={icons.plus}/>"Add a train"</button>
      </p>
    </div>
    <CityMap book={state.book} role="img" aria-label="Map of the stations and trains"/>
  </div>
}

view TrainRow(id: TrainId, train: Train, hue: Int) {
  calls = train.calls.map(call => words.station_name(state.book, call))

  <li>
    <span class="swatch line-{hue}"></span>
    <div class="train">
      <strong>{train.name}</strong>
      <span class="calls">{words.left_to_right(calls.join(" → "))}</span>
      <small class={if state.book.is_uncovered(train.crew) { "danger" } else { "muted" }}>
        {words.describe_crew(state.book, train.crew)}
      </small>
    </div>
    <button class="small ghost" aria-label="Edit {train.name}" on.click={editor.open(:train(id))}>
      "Edit"
    </button>
  </li>
}
