// What the organizer has to see to, each with a way to mend it.
import icons { Icon }
import ../forms/editor { Editor }
import ../rules/book { Book, LookAlikes, MixUp }
import ../rules/crates
import ../rules/holdups { Holdups }
import ../rules/loads { Load }
import ../rules/records { CarrierId, RoundId, TrainId, Trip }
import ../rules/route { Gap }
import ../state
import ../words

// The round with the most lids, of those that the carrier is in charge of and that can be divided.
fn round_to_divide(book: Book, carrier: CarrierId) -> RoundId? {
  theirs = book.rounds.filter((id, round) => {
    Trip.all.any(trip => book.in_charge(round.crew, trip) == carrier) and book.doors_on(id).size > 1
  })

  theirs.keys().max_by(id => book.lids_at(book.doors_on(id)))
}

const holdups_shown = 6

pub view Attention() {
  live held_up = Holdups(state.day)
  live gaps = @held_up.gaps.map((cause, count) => (cause, count))
  live overloaded = state.loads.filter(load => load.is_over())
  live look_alikes = state.book.look_alikes()
  live mix_up = state.book.mix_ups().first()
  live unlisted = @gaps[min(@gaps.size, holdups_shown)..].sum(it => it.1)

  <ul class="matters" aria-label="Needs attention" tabindex="-1">
    for cause, count in @held_up.trains {
      <Stopped trip={cause.0} train={cause.1} count={count}/>
    }
    for (cause, count) in @gaps[..min(@gaps.size, holdups_shown)] key cause {
      <Holdup trip={cause.0} gap={cause.1} count={count}/>
    }
    if @unlisted > 0 {
      <li class="urgent">
        <Icon name={icons.flag}/>
        <p>"{@unlisted.with_noun("more tin is", "more tins are")} flagged."</p>
        <a class="button small" href="/tins">"See the tins"</a>
      </li>
    }
    if @mix_up is some(pair) { <Misdirected pair={pair}/> }
    if @look_alikes is some(pair) { <Mistakable pair={pair}/> }
    for load in @overloaded { <Overload load={load}/> }
    if not state.repaints.is_empty() {
      <li>
        <Icon name={icons.paintbrush}/>
        <p>"{state.repaints.size.with_noun("lid is", "lids are")} waiting for paint."</p>
        <a class="button small" href="/repaint">"See the lids"</a>
      </li>
    }
    if @gaps.is_empty()
        and @held_up.trains.is_empty()
        and @mix_up is none
        and @look_alikes is none
        and @overloaded.is_empty()
        and state.repaints.is_empty() {
      <li class="calm">
        <Icon name={icons.circle_check}/>
        <p>
          "Every active tin has its way out and back, every lid is right, and nobody has too much."
        </p>
      </li>
    }
  </ul>
}

view Stopped(trip: Trip, train: TrainId, count: Int) {
  <li class="urgent">
    <Icon name={icons.flag}/>
    <p>
      "{count.with_noun("tin is", "tins are")} flagged. {words.explain_flag(state.book, :stopped(trip, train))}"
    </p>
    <Mend opens={:train(train)}>"Find a carrier"</Mend>
  </li>
}

view Holdup(trip: Trip, gap: Gap, count: Int) {
  <li class="urgent">
    <Icon name={icons.flag}/>
    <p>
      "{count.with_noun("tin is", "tins are")} flagged. {words.explain_flag(state.book, :gap(trip, gap))}"
    </p>
    match gap {
      :no_round(id) => if state.book.doors.get(id) is some(door) {
        <Mend opens={:door(id, door.side, none)}>"Find a round"</Mend>
      }
      :no_carrier(id) => if state.book.rounds.get(id) is some(round) {
        <Mend opens={:round(id, round.side)}>"Find a carrier"</Mend>
      }
      :no_train(_, _) => <a class="button small" href="/rounds?of=trains">"See the trains"</a>
    }
  </li>
}

view Misdirected(pair: MixUp) {
  <li class="urgent">
    <Icon name={icons.paintbrush}/>
    <p>
      {words.explain_mix_up(state.book, pair)}
      if state.book.lid(pair.holder) is none {
        " It can't be repainted until rounds call at both of {words.customer_name(state.book, pair.holder)}'s doors."
      }
    </p>
    <a class="button small" href="/repaint">"See the Paint list"</a>
  </li>
}

// The form for the second of the two.
fn editor_for(book: Book, pair: LookAlikes) -> Editor? {
  match pair {
    :stations(_, id) => :station(id)
    :rounds(_, id) => :round(id, (try book.rounds.get(id)).side)
    :doors(_, id) => {
      door = try book.doors.get(id)
      :door(id, door.side, door.round)
    }
    :tins(_, id) => :customer(id)
  }
}

view Mistakable(pair: LookAlikes) {
  <li class="urgent">
    <Icon name={icons.eye}/>
    <p>{words.explain_look_alikes(state.book, pair)}</p>
    if editor_for(state.book, pair) is some(form) { <Mend opens={form}>"Pick another mark"</Mend> }
  </li>
}

view Overload(load: Load) {
  <li>
    <Icon name={icons.weight}/>
    <p>"{words.carrier_name(state.book, load.carrier)} has {words.describe_overload(load)}."</p>
    <div class="ways">
      if round_to_divide(state.book, load.carrier) is some(round) {
        <Mend opens={:divide(round)}>"Divide round"</Mend>
      } else {
        <a class="button small" href="/carriers">"See the loads"</a>
      }
      if crates.busiest_train(state.day, load.carrier) is some(train) {
        <Mend opens={:train(train)}>"Share crates"</Mend>
      }
    </div>
  </li>
}

view Mend(opens: Editor, children: view()) {
  <button class="small" on.click={editor.open(opens)}>children()</button>
}
