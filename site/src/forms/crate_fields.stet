// A train's crates, and who is given each.
import ../parts/lid_art { Chip }
import ../rules/book { Book }
import ../rules/crates
import ../rules/day { Day }
import ../rules/records { CarrierId, Crew, RoundId, Shares, StationId, Train, TrainId, Trip }
import ../state
import ../words
import ./editor

// The day as it would be with the form's calls and crew, which decide what rides the train.
data Draft { day: Day, train: TrainId }

fn draft_of(book: Book, id: TrainId?, calls: [StationId], crew: Crew) -> Draft? {
  var changed = copy book
  train = changed.save_train(id, Train { name: "", calls, crew }) catch _ { return none }
  Draft { day: Day(changed), train }
}

pub view CrateFields(id: TrainId?, calls: List<StationId>, crew: Crew, edit shares: Shares) {
  live draft = draft_of(state.book, id, calls, crew)
  live remaining = state.book.remaining_shares(@shares, crew)

  task take_back {
    run while @shares != @remaining

    @shares = @remaining
  }

  // A crate that's already given has to stay that of the round that was picked then.
  fn give(trip: Trip, round: RoundId, carrier: CarrierId) {
    if not @shares.out.has(round) and not @shares.back.has(round) { editor.note(:round(round)) }
    @shares.on(trip)[round] = carrier
  }

  fn suggest() {
    planned = copy (@draft else return)
    rounds = words.round_names(state.book).map(it => it.0)
    for trip in Trip.all {
      for round, carrier in crates.deal(planned.day, planned.train, trip, rounds) {
        give(trip, round, carrier)
      }
    }
  }

  for trip in Trip.all {
    <TripCrates
      trip={trip}
      sizes={if @draft is some(it) { crates.sizes(it.day, it.train, trip) } else { Map() }}
      crew={crew}
      given={@remaining.on(trip)}
      on.give={
        if value.1 is some(carrier) {
          give(trip, value.0, carrier)
        } else {
          @shares.on(trip).retain((round, _) => round != value.0)
        }
      }
    />
  }
  <div class="row">
    <button type="button" disabled={@draft is none} on.click={suggest()}>"Suggest shares"</button>
    <small class="muted">"You can alter them before you save."</small>
  </div>
}

view TripCrates(
  trip: Trip,
  sizes: Map<RoundId, Int>,
  crew: Crew,
  given: Map<RoundId, CarrierId>,
  on.give: (RoundId, CarrierId?),
) {
  // An empty crate keeps its row after it's taken back, so that it can be given again.
  var given_at_first = given.keys()
  live rounds = words.round_names(state.book)
    .filter(((id, _)) => sizes.has(id) or given.has(id) or @given_at_first.has(id))

  <fieldset class="crates-{trip.name}">
    <legend>"Crates {trip.name}"</legend>
    for (id, name) in @rounds key id {
      round = state.book.rounds.get(id) else continue
      <div class="crate">
        <span class="contents">
          <Chip mark={state.book.stations.get(round.station)?.mark else ""} paint={:red}/>
          " "
          <Chip mark={round.mark} paint={:blue}/>
          " {name} "
          <small class="muted">{(sizes.get(id) else 0).with_noun("tin", "tins")}</small>
        </span>
        <select
          aria-label="Crate {trip.name} for {name}"
          value={given.get(id)}
          on.change={on.give((id, value))}
        >
          <option value="">"Whoever's in charge"</option>
          for carrier in crew.on(trip) {
            <option value={Int(carrier)}>{words.crew_member(state.book, carrier)}</option>
          }
        </select>
      </div>
    }
    if @rounds.is_empty() {
      <small class="muted">"No tins would ride this train in the {words.time_of(trip)}."</small>
    }
  </fieldset>
}
