// The sheet for one sorting point. Each row's tins are drawn as a pile of lids.
import ../rules/book { Book }
import ../rules/records { Trip }
import ../rules/sorting { Point, SheetRow, Way }
import ../story
import ../words
import ./lid_art { Chip, LidArt }

fn way_name(book: Book, way: Way) -> Text {
  match way {
    :train(ride) => "{words.carrier_name(book, ride.carrier)}: {words.train_name(book, ride.hop.train)}, toward {words.station_name(book, ride.hop.to)}"
    :by_round(_) => "Sort again, by round"
    :exit => "Out to the yard"
    :round(round) => words.round_name(book, round)
    :door(door) => words.door_name(book, door)
    :owner(customer) => book.customers.get(customer)?.name else ""
  }
}

pub view SortingTable(book: Book, point: Point, trip: Trip, rows: List<SheetRow>) {
  slot = sorting.slot_read(point, trip)
  paint = lid_art.paint_of(slot)

  <section class="card">
    <header>
      <h2>{story.place_name(book, point)}</h2>
      <small class="muted">"Read the {paint.name} mark: {slot.label.lower_ascii()}"</small>
    </header>
    for row in rows {
      <div class="pile">
        <p>
          for mark in row.marks { <Chip mark={mark} paint={paint}/> }
          <span class="way">{way_name(book, row.way)}</span>
          if point is not :lobby(_) {
            <span class="muted">{row.tins.size.with_noun("tin", "tins")}</span>
          }
        </p>
        if point is not :lobby(_) {
          <div class="tins">
            for tin in row.tins {
              <a
                href="/tins/{Int(tin.id)}"
                data-tip={words.left_to_right("{tin.customer.name}: {tin.lid?.code() else ""}")}
                aria-label={tin.customer.name}
              >
                <LidArt lid={tin.lid} lit={[slot]}/>
              </a>
            }
          </div>
        }
      </div>
    }
  </section>
}
