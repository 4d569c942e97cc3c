// What the organizer has to see to, each with a way to mend it.
import icons { Icon }
import ../forms/editor { Editor }
import ../rules/book { Book, LookAlikes, MixUp }
import ../rules/crates
import ../rules/holdups { Holdups, Reason }
import ../rules/loads { Load }
import ../rules/records { CarrierId, RoundId, Trip }
import ../state
import ../words

// The round with the most lids, of those that the carrier is in charge of and that can be divided.
fn round_to_divide(book: Book, carrier: CarrierId) -> RoundId? {
  theirs = book.rounds.filter((id, round) => {
    Trip.all.any(trip => book.in_charge(round.crew, trip) == carrier) and book.doors_on(id).size > 1
  })

  theirs.keys().max_by(id => book.lids_on(id))
}

// Every stopped train has a card, and then this many of the gaps do.
const gaps_shown = 6

fn reasons_shown(counts: Map<Reason, Int>) -> List<Reason> {
  gaps = counts.keys().filter(reason => reason is :gap(_, _))
  counts.keys().filter(reason => reason is :stopped(_, _)) + gaps[..min(gaps.size, gaps_shown)]
}

pub view Attention() {
  live flagged = Holdups(state.day).counts
  live shown = reasons_shown(@flagged)
  live unlisted = @flagged.values().sum() - @shown.sum(reason => @flagged[reason])
  live overloaded = state.loads.filter(load => load.is_over())
  live look_alikes = state.book.look_alikes()
  live mix_up = state.book.mix_ups().first()

  <ul class="matters" aria-label="Needs attention" tabindex="-1">
    for reason in @shown key reason {
      count = @flagged.get(reason) else continue
      <Holdup reason={reason} count={count}/>
    }
    if @unlisted > 0 {
      <li class="urgent">
        <Icon name={icons.flag}/>
        <p>"{@unlisted.with_noun("more tin is", "more tins are")} flagged."</p>
        <a class="button small" href="/tins">"See the tins"</a>
      </li>
    }
    if @mix_up is some(pair) { <Misdirected pair={pair}/> }
    if @look_alikes is some(pair) { <Mistakable pair={pair}/> }
    for load in @overloaded { <Overload load={load}/> }
    if not state.repaints.is_empty() {
      <li>
        <Icon name={icons.paintbrush}/>
        <p>"{state.repaints.size.with_noun("lid is", "lids are")} waiting for paint."</p>
        <a class="button small" href="/repaint">"See the lids"</a>
      </li>
    }
    if @flagged.is_empty()
        and @mix_up is none
        and @look_alikes is none
        and @overloaded.is_empty()
        and state.repaints.is_empty() {
      <li class="calm">
        <Icon name={icons.circle_check}/>
        <p>
          "Every active tin has its way out and back, every lid is right, and nobody has too much."
        </p>
      </li>
    }
  </ul>
}

view Holdup(reason: Reason, count: Int) {
  <li class="urgent">
    <Icon name={icons.flag}/>
    <p>
      "{count.with_noun("tin is", "tins are")} flagged. {words.explain_flag(state.book, reason)}"
    </p>
    match reason {
      :stopped(_, train) => <Mend opens={:train(train)}>"Find a carrier"</Mend>
      :gap(_, :no_round(id)) => if state.book.doors.get(id) is some(door) {
        <Mend opens={:door(id, door.side, none)}>"Find a round"</Mend>
      }
      :gap(_, :no_carrier(id)) => if state.book.rounds.get(id) is some(round) {
        <Mend opens={:round(id, round.side)}>"Find a carrier"</Mend>
      }
      :gap(_, :no_train(_, _)) => <a class="button small" href="/rounds?of=trains">
        "See the trains"
      </a>
    }
  </li>
}

view Misdirected(pair: MixUp) {
  <li class="urgent">
    <Icon name={icons.paintbrush}/>
    <p>
      {words.explain_mix_up(state.book, pair)}
      if state.book.lid(pair.holder) is none {
        " It can't be repainted until rounds call at both of {words.customer_name(state.book, pair.holder)}'s doors."
      }
    </p>
    <a class="button small" href="/repaint">"See the Paint list"</a>
  </li>
}

// The form for the second of the two.
fn editor_for(book: Book, pair: LookAlikes) -> Editor? {
  match pair {
    :stations(_, id) => :station(id)
    :rounds(_, id) => :round(id, (try book.rounds.get(id)).side)
    :doors(_, id) => {
      door = try book.doors.get(id)
      :door(id, door.side, door.round)
    }
    :tins(_, id) => :customer(id)
  }
}

view Mistakable(pair: LookAlikes) {
  <li class="urgent">
    <Icon name={icons.eye}/>
    <p>{words.explain_look_alikes(state.book, pair)}</p>
    if editor_for(state.book, pair) is some(form) { <Mend opens={form}>"Pick another mark"</Mend> }
  </li>
}

view Overload(load: Load) {
  <li>
    <Icon name={icons.weight}/>
    <p>"{words.carrier_name(state.book, load.carrier)} has {words.describe_overload(load)}."</p>
    <div class="ways">
      if round_to_divide(state.book, load.carrier) is some(round) {
        <Mend opens={:divide(round)}>"Divide round"</Mend>
      } else {
        <a class="button small" href="/carriers">"See the loads"</a>
      }
      if crates.busiest_train(state.day, load.carrier) is some(train) {
        <Mend opens={:train(train)}>"Share crates"</Mend>
      }
    </div>
  </li>
}

view Mend(opens: Editor, children: view()) {
  <button class="small" on.click={editor.open(opens)}>children()</button>
}
