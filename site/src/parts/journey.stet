// Follows one tin through its relay, on the map and on its lid.
import icons { Icon }
import ../rules/book { Book }
import ../rules/day { Day, Tin }
import ../rules/holdups { Holdups }
import ../rules/lid { Slot }
import ../rules/records { Trip }
import ../rules/route { Route }
import ../story { Step }
import ../words
import ./city_map { CityMap, Marker }
import ./lid_art { Chip, Code, LidArt }
import ./trip_switch { TripSwitch }

const time_per_step = 1.6s

// `children` go beside the lid, above its code.
pub view Journey(day: Day, tin: Tin, children: view()) {
  var trip = Trip.out
  var position = 0
  var is_playing = false

  live steps = story.steps(day, tin, @trip)
  live step = @steps.get(@position)
  live lit: List<Slot> = if @step?.slot is some(slot) { [slot] } else { [] }

  task play {
    run while @is_playing

    while @position < @steps.size - 1 {
      @position += 1
      await sleep(time_per_step)
    }

    @is_playing = false
  }

  fn go_to(position: Int) { (@position, @is_playing) = (position, false) }

  fn toggle_playing() {
    if not @is_playing and @position >= @steps.size - 1 { @position = 0 }
    @is_playing = not @is_playing
  }

  <div class="journey beside-map">
    <div class="stack">
      <div class="tin">
        <LidArt lid={tin.lid} lit={@lit}/>
        <div class="stack">children()<p class="issued"><Code lid={tin.lid} lit={@lit}/></p></div>
      </div>
      if tin.route(@trip) is some(route) {
        <div class="row">
          <TripSwitch
            trip={@trip}
            on.choose={
              @trip = value
              go_to(0)
            }
          />
          <button class="primary end" on.click={toggle_playing()}>
            if @is_playing {
              <Icon name={icons.square}/>"Stop"
            } else {
              <Icon name={icons.play}/>"Follow it"
            }
          </button>
        </div>
        <Hands book={day.book} route={route}/>
        <ol class="steps">
          for i, each in @steps key i {
            <StepRow step={each} tin={tin} is_current={i == @position} on.click={go_to(i)}/>
          }
        </ol>
      } else {
        <Standstill day={day} tin={tin}/>
      }
    </div>
    <CityMap
      book={day.book}
      route={tin.route(@trip)}
      role="img"
      aria-label="Map of the stations and trains"
    >
      if @step is some(current) and day.book.stations.get(current.near) is some(station) {
        <Marker spot={station.spot}/>
      }
    </CityMap>
  </div>
}

view Hands(book: Book, route: Route) {
  names = route.carriers().map(id => words.carrier_name(book, id))

  <p class="hands">
    <strong>"{(names.size - 1).with_noun("handover", "handovers")}: "</strong>
    {words.left_to_right(names.join(" → "))}
  </p>
}

view StepRow(step: Step, tin: Tin, is_current: Bool, on.click) {
  <li>
    <button class="plain" aria-current={if is_current { "step" }} on.click={on.click()}>
      <span class="read">
        if step.slot is some(slot) and tin.lid is some(lid) {
          <Chip mark={lid.mark(slot)} paint={lid_art.paint_of(slot)}/>
        } else {
          <Icon name={icons.door_open}/>
        }
      </span>
      <span><strong>{step.place}</strong><span class="action">{step.action}</span></span>
    </button>
  </li>
}

// Why a tin isn't travelling.
view Standstill(day: Day, tin: Tin) {
  match tin.status {
    :flagged(_, _) => if Holdups(day).reasons.get(tin.id) is some(reason) {
      <p class="alert danger">
        "{words.explain_flag(day.book, reason)} The tin stays at home until that's mended."
      </p>
    }
    :paused => <p class="alert">
      "This customer is paused. Their code is kept for them, and nobody carries their tin."
    </p>
    :travelling(_, _) => {}
  }
}
