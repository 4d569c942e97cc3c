// How the tins are sorted at one station, and along its rounds.
import icons { Icon }
import ../forms/editor
import ../layout { Layout }
import ../parts/city_map { CityMap, Marker }
import ../parts/sorting_table { SortingTable }
import ../parts/trip_switch { TripSwitch }
import ../rules/book { Book }
import ../rules/day { Day }
import ../rules/records { StationId, Trip }
import ../rules/sorting { Point, SheetRow }
import ../state
import ../words

// The station with the most trains is where there's most to see.
fn busiest(book: Book) -> StationId? {
  book.stations.keys().max_by(id => book.trains.count((_, train) => train.calls.has(id)))
}

view Stations(edit station: Int? = none, edit trip: Trip = :out) at "/stations" in Layout {
  live asked = @station.map(number => StationId(number))
  live shown = if @asked is some(id) and state.book.stations.has(id) {
    id
  } else {
    busiest(state.book)
  }

  <title>"Stations"</title>
  <header>
    <hgroup>
      <h1>"Stations"</h1>
      <p>
        "A sorter reads one mark and ignores the rest. Tins with the same mark there always go the same way."
      </p>
    </hgroup>
    <button class="primary no-print" on.click={editor.open(:station(none))}>"Add a station"</button>
  </header>
  if @shown is some(id) {
    <div class="beside-map">
      <div class="stack">
        <div class="row">
          <select aria-label="Station" value={Int(id)} on.change={@station = value}>
            for (choice, name) in words.station_names(state.book) key choice {
              <option value={Int(choice)}>{name}</option>
            }
          </select>
          <TripSwitch trip={@trip} on.choose={@trip = value}/>
          <button class="ghost end no-print" on.click={editor.open(:station(id))}>"Edit"</button>
          <button class="ghost icon no-print" aria-label="Print" on.click={Window.print()}>
            <Icon name={icons.printer}/>
          </button>
        </div>
        <Sheets station={id} trip={@trip}/>
      </div>
      <div class="no-print pinned">
        <StationPicker chosen={id} on.choose={@station = Int(value)}/>
      </div>
    </div>
  } else {
    <div class="empty">
      <Icon name={icons.train_front}/>
      <p>"There are no stations yet. They're the first thing to add."</p>
    </div>
  }
}

fn sheets_at(day: Day, station: StationId, trip: Trip) -> List<(Point, List<SheetRow>)> {
  shared = sorting.shared_piles(day, trip)
  sorting.points_from(day.book, shared, station)
    .map(point => (point, sorting.sheet(day, shared, point, trip)))
    .filter(((_, rows)) => not rows.is_empty())
}

view Sheets(station: StationId, trip: Trip) {
  live sheets = sheets_at(state.day, station, trip)

  for (point, rows) in @sheets key point {
    <SortingTable book={state.book} point={point} trip={trip} rows={rows}/>
  }
  if @sheets.is_empty() {
    <p class="empty">"No tins come through here in the {words.time_of(trip)}."</p>
  }
}

// The select beside it does the same job for a keyboard.
view StationPicker(chosen: StationId, on.choose: StationId) {
  <CityMap book={state.book} role="img" aria-label="Map of the stations and trains">
    if state.book.stations.get(chosen) is some(station) { <Marker spot={station.spot}/> }
    for id, station in state.book.stations {
      <circle
        class="target"
        role="presentation"
        cx={station.spot.x}
        cy={station.spot.y}
        r="28"
        on.click={on.choose(id)}
      />
    }
  </CityMap>
}
