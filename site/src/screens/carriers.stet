// Each carrier's rounds and load.
import fields
import extra/data_table { DataTable }
import ../forms/editor
import ../layout { Layout }
import ../rules/book { Book }
import ../rules/loads { Load }
import ../rules/records { CarrierId, Crew }
import ../state

data Row { id: Int, name: Text, work: Text, out: Int, back: Int, limit: Int, is_away: Bool }
pub Row is fields.Fields

fn row_of(book: Book, load: Load) -> Row {
  carrier = book.carriers[load.carrier]
  Row {
    id: Int(load.carrier),
    name: carrier.name,
    work: work_of(book, load.carrier).join(", "),
    out: load.out,
    back: load.back,
    limit: load.limit,
    is_away: carrier.is_away,
  }
}

fn work_of(book: Book, id: CarrierId) -> List<Text> {
  book.rounds.filter_map((_, round) => duty(round.name, round.crew, id))
    + book.trains.filter_map((_, train) => duty(train.name, train.crew, id))
}

fn duty(name: Str, crew: Crew, id: CarrierId) -> Text? {
  match (crew.out.has(id), crew.back.has(id)) {
    (true, true) => "{name}"
    (true, false) => "{name} (out)"
    (false, true) => "{name} (back)"
    (false, false) => none
  }
}

view Carriers() at "/carriers" in Layout {
  live rows = state.loads.map(load => row_of(state.book, load))
  live columns = [
    data_table.column("name", "Carrier"),
    data_table.column("work", "Rounds"),
    data_table.column("out", "Tins out"),
    data_table.column("back", "Tins back"),
    data_table.column("is_away", "Away"),
  ]
  live table = data_table.table(@rows, row => "{row.id}", @columns, default_sort: "name")

  <title>"Carriers"</title>
  <header>
    <hgroup>
      <h1>"Carriers"</h1>
      <p>
        "A load is every tin that passes through their hands on one trip. Paused and flagged tins aren't carried."
      </p>
    </hgroup>
    <button class="primary" on.click={editor.open(:carrier(none))}>"Add a carrier"</button>
  </header>
  <DataTable table={@table} label="Carriers" empty="There are no carriers yet.">
    view cell(row, field) {
      id = CarrierId(row.id)
      match field {
        "name" => <button class="link" on.click={editor.open(:carrier(id))}>{row.name}</button>
        "work" => if row.work.is_empty() { <span class="muted">"Free"</span> } else { {row.work} }
        "out" => <Gauge tins={row.out} limit={row.limit}/>
        "back" => <Gauge tins={row.back} limit={row.limit}/>
        else => <input
          type="checkbox"
          role="switch"
          aria-label="{row.name} is away"
          checked={row.is_away}
          on.change={state.make(:away(id, checked))}
        />
      }
    }
  </DataTable>
}

view Gauge(tins: Int, limit: Int) {
  is_over = tins > limit

  <span class="gauge" class.over={is_over}>
    <span class="bar"><span style.width="{min(tins, limit) * 100 / limit}%"></span></span>
    <span class="number">"{tins} of {limit}"</span>
    if is_over { <span class="excess">"{tins - limit} over"</span> }
  </span>
}
