import ../parts/city_map { CityMap, Marker }
import ../rules/book { Book }
import ../rules/records { Spot, StationId, map_height, map_width }
import ../state
import ./change_form { ChangeForm, Removal, propose }
import ./entry { MarkField, read_mark, read_name }

// New stations start out in a column, so that they don't hide each other.
fn next_spot(count: Int) -> Spot { Spot { x: 230, y: 60 + count * 90 % 640 } }

// Keeps a station's dot clear of the map's edge.
const margin = 20

fn within(length: Int, fraction: F64) -> Int {
  (fraction * F64(length)).round().to_int_clamped(margin, length - margin)
}

fn removal_of(book: Book, id: StationId) -> Removal {
  if book.is_in_use(id) {
    return :blocked("It can't be removed while it has rounds or trains.")
  }

  :allowed(:remove_station(id))
}

pub view StationForm(id: StationId?) {
  live saved = records.find(state.book.stations, id)
  var name = @saved?.name else ""
  var spot = @saved?.spot else next_spot(state.book.stations.size)
  var mark = ""

  live proposal =
    propose(() => :station(id, read_name(@name, "the station"), @spot, read_mark(@mark)))

  <ChangeForm
    title={if id is none { "New station" } else { "Edit station" }}
    proposal={@proposal}
    removal={id.map(known => removal_of(state.book, known))}
  >
    <div class="pair">
      <div class="stack">
        <label>"Name" <input autocomplete="off" value={edit @name}/></label>
        <MarkField typed={edit @mark} current={@saved?.mark}/>
        <label>
          "West to east"
          <input type="range" min={margin} max={map_width - margin} value={edit @spot.x}/>
        </label>
        <label>
          "North to south"
          <input type="range" min={margin} max={map_height - margin} value={edit @spot.y}/>
        </label>
      </div>
      <div>
        <CityMap
          book={state.book}
          role="img"
          aria-label="Place on the map"
          style.cursor="crosshair"
          on.pointerdown={@spot = Spot {
            x: within(map_width, event.x / event.width),
            y: within(map_height, event.y / event.height),
          }}
        >
          <Marker spot={@spot}/>
        </CityMap>
        <small class="muted">"Click the map to place it."</small>
      </div>
    </div>
  </ChangeForm>
}
