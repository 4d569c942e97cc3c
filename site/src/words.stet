// How the page names things, and explains what's wrong.
import locale
import unicode
import ./rules/book { Book, Flaw, LookAlikes, MixUp, Refusal, highest_next_id }
import ./rules/day { Status }
import ./rules/records {
  CarrierId, Crew, CustomerId, DoorId, RoundId, Side, StationId, TrainId, Trip,
}
import ./rules/effect { Effect }
import ./rules/holdups { Reason }
import ./rules/lid { Slot }
import ./rules/loads { Load }
import ./rules/marks { Alphabet, longest_mark }
import ./rules/route { Gap }

// A view can be drawn for a moment after its record has gone, so none of these insists on one.
pub fn station_name(book: Book, id: StationId) -> Text { book.stations.get(id)?.name else "" }
pub fn carrier_name(book: Book, id: CarrierId) -> Text { book.carriers.get(id)?.name else "" }
pub fn round_name(book: Book, id: RoundId) -> Text { book.rounds.get(id)?.name else "" }
pub fn train_name(book: Book, id: TrainId) -> Text { book.trains.get(id)?.name else "" }
pub fn door_name(book: Book, id: DoorId) -> Text { book.doors.get(id)?.name else "" }
pub fn customer_name(book: Book, id: CustomerId) -> Text { book.customers.get(id)?.name else "" }

// A browser turns round whatever lies between words in a script such as Urdu's. A left-to-right
// mark before each sign keeps a code or a chain in its order.
pub fn left_to_right(line: Str) -> Text {
  var kept = "", may_turn = false
  for c in line.chars {
    if unicode.script(c) is :arabic | :hebrew { may_turn = true }
    if may_turn and c is '-' | '/' | '→' | ':' { kept.push_char('\u{200e}') }
    kept.push_char(c)
  }

  kept
}

pub table time_of(trip: Trip) -> Str {
  :out  => "morning"
  :back => "afternoon"
}

pub fn spell_out(count: Int) -> Text {
  if count == 100 { "a hundred" } else { count.with_commas() }
}

pub fn status_name(status: Status) -> Text {
  match status {
    :travelling(_, _) => "Travelling"
    :flagged(_, _) => "Flagged"
    :paused => "Paused"
  }
}

pub fn explain_flag(book: Book, reason: Reason) -> Text {
  match reason {
    :stopped(trip, train) => explain_stop(book, trip, train)
    :gap(trip, gap) => explain_gap(book, trip, gap)
  }
}

fn explain_gap(book: Book, trip: Trip, gap: Gap) -> Text {
  match gap {
    :no_round(door) => "No round calls at {door_name(book, door)}."
    :no_carrier(round) => "Nobody is working {round_name(book, round)} in the {time_of(trip)}."
    :no_train(from, to) => "No trains lead from {station_name(book, from)} to {station_name(book, to)} in the {time_of(trip)}."
  }
}

// Why a train isn't running.
fn explain_stop(book: Book, trip: Trip, id: TrainId) -> Text {
  train = book.trains.get(id) else return ""
  away = book.remaining(train.crew).on(trip).map(carrier => carrier_name(book, carrier))
  reason = match away {
    [] => "Its list is empty."
    [name] => "{name} is away."
    else => "{away[..away.size - 1].join(", ")} and {away[away.size - 1]} are away."
  }

  "Nobody is working the {train.name} in the {time_of(trip)}. {reason}"
}

pub fn explain_refusal(refusal: Refusal) -> Text {
  match refusal {
    :gone => "Something that this needs has been removed from the book."
    :outdated =>
      "Another tab has changed this since the form was opened. Cancel, and open it again."
    :not_as_picked(name) => "Another tab has changed or replaced {name} since it was picked. Pick again, or cancel and start over."
    :in_use => "That can't be removed while it's in use."
    :wrong_side => "Homes and offices have separate rounds."
    :too_few_calls => "A train has to call at two stations or more."
    :nothing_divided => "Each round needs at least one door."
    :not_joinable => "Only two rounds of the same kind, at the same station, can be joined."
    :mark_taken(mark) =>
      "A sorter couldn't tell that from {mark}, which is already read at the same place."
    :number_held(holder) => "{holder}'s lid still has that number for this office, or one like it."
  }
}

pub fn round_at_station(book: Book, id: RoundId) -> Text {
  round = book.rounds.get(id) else return ""
  "{station_name(book, round.station)}: {round.name}"
}

// The station's mark and the round's, as in CG-2.
pub fn crate_marks(book: Book, id: RoundId) -> Text {
  round = book.rounds.get(id) else return ""
  left_to_right("{book.stations[round.station].mark}-{round.mark}")
}

pub fn alphabetical<K: Copy + Owned>(take named: List<(K, Text)>) -> List<(K, Text)> {
  locale.sort_by(edit named, it => it.1)
  named
}

pub fn summarize(effect: Effect) -> Text {
  altered = effect.codes.filter(job => job.was is not none)
  issued = (effect.codes.size - altered.size).with_noun("new code is", "new codes are")
  if not effect.uncoded.is_empty() {
    return "{effect.uncoded.size.with_noun("tin has", "tins have")} no code until a round calls there."
  }

  if effect.codes.is_empty() { return "No codes change." }
  if altered.is_empty() { return "{issued} issued." }
  all_marks = altered.size * Slot.all.size
  kept = all_marks - altered.sum(job => job.slots().size)
  "{altered.size.with_noun("code changes", "codes change")}, keeping {kept} of {all_marks} marks."
}

// The work that a change has left for the organizer.
pub fn news(book: Book, effect: Effect, lids_waiting: Int) -> Text {
  var sentences = List<Text>()
  if not effect.codes.is_empty() and lids_waiting > 0 {
    sentences.push("{lids_waiting.with_noun("lid is", "lids are")} waiting for paint.")
  }

  if not effect.flagged.is_empty() {
    sentences.push("That flags {effect.flagged.size.with_noun("tin", "tins")}.")
  }

  overloaded = effect.overloaded.map(load => carrier_name(book, load.carrier))
  if not overloaded.is_empty() { sentences.push("Too many tins for {overloaded.join(", ")}.") }
  sentences.join(" ")
}

table way_of(trip: Trip) -> Str {
  :out  => "going out"
  :back => "coming back"
}

// Each load that's over the limit, with its trip unless both are the same.
pub fn describe_overload(load: Load) -> Text {
  tins = match Trip.all.filter(trip => load.excess(trip) > 0) {
    [trip] => "{load.on(trip)} tins {way_of(trip)}"
    _ if load.out == load.back => "{load.out} tins"
    else => "{load.out} tins {way_of(:out)} and {load.back} {way_of(:back)}"
  }

  "{tins}, and can take {load.limit}"
}

pub fn describe_crew(book: Book, crew: Crew) -> Text {
  remaining = book.remaining(crew)
  (out, back) = (describe_list(book, remaining, :out), describe_list(book, remaining, :back))
  if remaining.out == remaining.back { return out }
  if max(remaining.out.size, remaining.back.size) > 1 { return "Out: {out}. Back: {back}." }
  "{out} out, {back} back"
}

// It goes without saying that someone who's alone on a list is in charge.
fn describe_list(book: Book, crew: Crew, trip: Trip) -> Text {
  listed = crew.on(trip)
  if listed.size <= 1 { return crew_member(book, listed.first()) }
  in_charge = book.in_charge(crew, trip)
  listed
    .map(id => "{crew_member(book, id)}{if in_charge == id { " (in charge)" } else { "" }}")
    .join(", ")
}

pub fn crew_member(book: Book, id: CarrierId?) -> Text {
  carrier = book.carriers.get(id else return "Nobody") else return "Nobody"
  if carrier.is_away { "{carrier.name} (away)" } else { carrier.name }
}

pub fn station_names(book: Book) -> List<(StationId, Text)> {
  alphabetical(book.stations.map((id, station) => (id, station.name)))
}

pub fn round_names(book: Book) -> List<(RoundId, Text)> {
  alphabetical(book.rounds.map((id, round) => (id, round.name)))
}

// The rounds of homes or of offices, by station and then by name.
pub fn rounds_by_station(book: Book, side: Side) -> List<(RoundId, Text)> {
  rounds = book.rounds.filter((_, round) => round.side == side)
  alphabetical(rounds.map((id, _) => (id, round_at_station(book, id))))
}

pub fn describe_alphabet(alphabet: Alphabet) -> Text {
  match alphabet {
    :initials => "Initials of the name"
    :letters => "Letters: A B C"
    :numbers => "Numbers: 1 2 3"
    :marathi => "Marathi: क ख ग"
    :shapes => "Shapes: ● ▲ ■"
    :own(marks) => if marks.is_empty() { "Our own" } else { "Our own: {marks.join(" ")}" }
  }
}

pub fn explain_look_alikes(book: Book, pair: LookAlikes) -> Text {
  both = match pair {
    :stations(a, b) =>
      [a, b].filter_map(id => book.stations.get(id)).map(it => "{it.name} ({it.mark})")
    :rounds(a, b) => [a, b].filter_map(id => book.rounds.get(id)).map(it => "{it.name} ({it.mark})")
    :doors(a, b) => [a, b].filter_map(id => book.doors.get(id)).map(it => "{it.name} ({it.mark})")
    :tins(a, b) => [a, b].filter_map(id => book.customers.get(id)).map(it => "{it.name} ({it.tin})")
  }

  "A sorter could take {both.join(" for ")}."
}

pub fn explain_mix_up(book: Book, pair: MixUp) -> Text {
  ending = left_to_right(book.customers.get(pair.holder)?.painted?.ending() else "")
  "{customer_name(book, pair.holder)}'s lid ends in {ending}, which would take that tin to {customer_name(book, pair.receiver)}."
}

pub fn explain_flaw(book: Book, flaw: Flaw) -> Text {
  mark = match flaw {
    :next_id => return "Its next_id is over {highest_next_id.with_commas()}."
    :station(id) => "The mark of the station {station_name(book, id)}"
    :round(id) => "The mark of the round {round_name(book, id)}"
    :door(id) => "The mark of {door_name(book, id)}"
    :tin(id) => "{customer_name(book, id)}'s tin number"
  }

  "{mark} has over {longest_mark} characters, or a space, a dash, a slash or a character that leaves no paint."
}
