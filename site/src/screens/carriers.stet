// Each carrier's rounds and load.
import fields
import extra/data_table { DataTable }
import ../forms/editor
import ../layout { Layout }
import ../rules/book { Book }
import ../rules/duties { Duty, Role }
import ../rules/loads { Load }
import ../rules/records { CarrierId, Crew, Shares, Trip }
import ../state
import ../words

// `work` has all three kinds, to search and sort by.
data Row {
  id: Int,
  name: Text,
  work: Text,
  own: Text,
  covering: Text,
  reserve: Text,
  out: Int,
  back: Int,
  limit: Int,
  is_away: Bool,
}

pub Row is fields.Fields

fn row_of(book: Book, load: Load) -> Row {
  carrier = book.carriers[load.carrier]
  own = work_of(book, load.carrier, :own)
  covering = work_of(book, load.carrier, :covering)
  reserve = work_of(book, load.carrier, :reserve)
  Row {
    id: Int(load.carrier),
    name: carrier.name,
    work: [own, covering, reserve].filter(it => not it.is_empty()).join(", "),
    own,
    covering,
    reserve,
    out: load.out,
    back: load.back,
    limit: load.limit,
    is_away: carrier.is_away,
  }
}

fn work_of(book: Book, id: CarrierId, role: Role) -> Text {
  rounds = book.rounds.filter_map((_, it) => work_on(book, it.name, it.crew, Shares {}, id, role))
  trains = book.trains.filter_map((_, it) => work_on(book, it.name, it.crew, it.shares, id, role))
  (rounds + trains).join(", ")
}

// This is "Town" for both trips, or else something like "Town (out)" or "Town (CG-2 out, KU-A
// back)".
fn work_on(book: Book, name: Str, crew: Crew, shares: Shares, id: CarrierId, role: Role) -> Text? {
  found = Trip.all.filter_map(trip => (trip, try duties.duty(book, crew, shares, trip, id, role)))
  if found.is_empty() { return none }
  if found is [(_, :lead), (_, :lead)] { return "{name}" }
  "{name} ({found.map(((trip, duty)) => describe_duty(book, trip, duty)).join(", ")})"
}

fn describe_duty(book: Book, trip: Trip, duty: Duty) -> Text {
  :crates(rounds) = duty else return "{trip.name}"
  "{rounds.map(round => words.crate_marks(book, round)).sorted().join(" ")} {trip.name}"
}

view Carriers() at "/carriers" in Layout {
  live rows = state.loads.map(load => row_of(state.book, load))
  live columns = [
    data_table.column("name", "Carrier"),
    data_table.column("work", "Rounds"),
    data_table.column("out", "Tins out"),
    data_table.column("back", "Tins back"),
    data_table.column("is_away", "Away"),
  ]
  live table = data_table.table(@rows, row => "{row.id}", @columns, default_sort: "name")

  <title>"Carriers"</title>
  <header>
    <hgroup>
      <h1>"Carriers"</h1>
      <p>
        "A load is every tin that passes through their hands on one trip. Paused and flagged tins aren't carried."
      </p>
    </hgroup>
    <button class="primary" on.click={editor.open(:carrier(none))}>"Add a carrier"</button>
  </header>
  <DataTable table={@table} label="Carriers" empty="There are no carriers yet.">
    view cell(row, field) {
      id = CarrierId(row.id)
      match field {
        "name" => <button class="link" on.click={editor.open(:carrier(id))}>{row.name}</button>
        "work" => <Work row={row}/>
        "out" => <Gauge tins={row.out} limit={row.limit}/>
        "back" => <Gauge tins={row.back} limit={row.limit}/>
        else => <input
          type="checkbox"
          role="switch"
          aria-label="{row.name} is away"
          checked={row.is_away}
          on.change={state.make(:away(id, checked))}
        />
      }
    }
  </DataTable>
}

view Work(row: Row) {
  <div class="work">
    if not row.own.is_empty() { <div>{row.own}</div> }
    if not row.covering.is_empty() {
      <div><span class="badge warning">"Covering"</span>" {row.covering}"</div>
    }
    if not row.reserve.is_empty() { <div class="muted">"In reserve: {row.reserve}"</div> }
    if row.work.is_empty() {
      <div class="muted">"Free"</div>
    }
  </div>
}

view Gauge(tins: Int, limit: Int) {
  is_over = tins > limit

  <span class="gauge" class.over={is_over}>
    <span class="bar"><span style.width="{min(tins, limit) * 100 / limit}%"></span></span>
    <span class="number">"{tins} of {limit}"</span>
    if is_over { <span class="excess">"{tins - limit} over"</span> }
  </span>
}
