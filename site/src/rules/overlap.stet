// The guard against another tab's work. A change takes some things for granted from what its form
// has seen, and is refused if another tab has altered one. All that's compared is in this file.
import ./book { Book, Refusal }
import ./change { Change, Place, changed }
import ./promises { adds_nothing_else, is_fair, is_made, leaves_the_rest }
import ./records {
  Carrier, CarrierId, Crew, Customer, CustomerId, Door, DoorId, Round, RoundId, Shares, Side, Spot,
  Station, StationId, TrainId, Trip, find,
}
import ./scheme { Kind }

part overlap/unseen_work
part overlap/only_picks

// `book` is as the form was opened on it, and `picks` has each record that has been picked since
// then, as it was at that moment.
pub data Seen { book: Book, picks: Map<Pick, Likeness?> = Map() }

// Makes the change to the book as it is now, unless one of its premises no longer holds.
pub fn changed_since(seen: Seen, before: Book, change: Change) -> Book fails Refusal {
  claim if succeeds { identical(result, changed(before, change)) }
  claim if identical(seen.book, before)
      and (every pick, picked in seen.picks { picked == likeness(before, pick) })
      and is_fair(before, change) {
    succeeds
  }

  // A division starts from the round as it is now, and `is_handed_over` says what it keeps.
  claim if succeeds and change is not :divide(_, _, _, _) | :join(_, _) | :replace(_) {
    keeps_unseen_work(seen.book, before, result)
  }

  // A join is only made to the rounds that were seen, and `is_joined` says what their doors keep.
  claim if succeeds and change is :join(id, chosen) {
    is_as_seen(seen.book, before, id) and is_as_seen(seen.book, before, chosen)
  }

  // No record is saved in place of one that was picked.
  claim if succeeds {
    every pick in picks_of(before, change) { seen.is_as_picked(before, pick) }
  }

  if premises_of(before, change).first_where(it => not seen.holds(before, it)) is some(broken) {
    fail refusal_for(broken, seen, before, change)
  }

  changed(before, change)
}

// Something that a change takes for granted: a round that it joins, a record that it has picked, or
// the form's own record, which it writes over.
type Premise = joined(RoundId) | picked(Pick) | own(Subject)

type Subject =
  | station(StationId)
  | round(RoundId)
  | door(DoorId)
  | customer(CustomerId)
  | carrier(CarrierId)
  | train(TrainId)
  | alphabet(Kind)

// If several are broken, the first in this list is the one that's reported.
fn premises_of(book: Book, change: Change) -> List<Premise> {
  picked = picks_of(book, change).map(pick => Premise.picked(pick))
  if change is :join(id, chosen) { return [:joined(id), :joined(chosen)] + picked }
  picked + [:own(subject_of(change) else return picked)]
}

fn subject_of(change: Change) -> Subject? {
  match change {
    :station(some(id), _, _, _) | :remove_station(id) => :station(id)
    :round(some(id), _, _) | :remove_round(id) => :round(id)
    :door(some(id), _, _) | :remove_door(id) => :door(id)
    :customer(some(id), _, _, _, _) | :remove_customer(id) => :customer(id)
    :carrier(some(id), _) | :remove_carrier(id) => :carrier(id)
    :train(some(id), _) | :remove_train(id) => :train(id)
    :alphabet(kind, _, _) => :alphabet(kind)
    else => none
  }
}

// What's compared for each premise. For the form's own record, that's just what the form would
// write over, which leaves out marks, pauses, paint and absences.
fn Seen.holds(self, now: Book, premise: Premise) -> Bool {
  claim if result and premise is :joined(id) { is_as_seen(@book, now, id) }

  was = @book
  match premise {
    :joined(id) => was.rounds.get(id) == now.rounds.get(id) and was.doors_on(id) == now.doors_on(id)
    :picked(pick) => @is_as_picked(now, pick)
    :own(:station(id)) => agree(was.stations, now.stations, id, it => (it.name, it.spot))
    :own(:round(id)) =>
      agree(was.rounds, now.rounds, id, it => (it.name, it.side, it.station, it.crew))
    :own(:door(id)) => agree(was.doors, now.doors, id, it => (it.name, it.side, it.round))
    :own(:customer(id)) =>
      agree(was.customers, now.customers, id, it => (it.name, it.home, it.office))
    :own(:carrier(id)) => agree(was.carriers, now.carriers, id, it => (it.name, it.limit))
    :own(:train(id)) => was.trains.get(id) == now.trains.get(id)
    :own(:alphabet(kind)) => was.scheme.alphabet(kind) == now.scheme.alphabet(kind)
  }
}

// Whether the record has the same details in both, or is in neither.
fn agree<K: Key, V: Copy, D: Equal + Owned>(
  was: Map<K, V>,
  now: Map<K, V>,
  id: K,
  details: pure fn(V) -> D,
) -> Bool {
  was.get(id).map(it => details(it)) == now.get(id).map(it => details(it))
}

fn refusal_for(broken: Premise, seen: Seen, before: Book, change: Change) -> Refusal {
  match broken {
    :joined(_) => :outdated
    :picked(pick) if likeness(before, pick) is none => :gone
    :picked(pick) => :not_as_picked((seen.likeness(pick) else return :outdated).name)
    :own(_) => {
      // The book's own refusal says more, as when the record has gone or its mark is taken.
      _ = changed(before, change) catch refusal { return refusal }
      :outdated
    }
  }
}

// A record that can be picked in a form.
pub type Pick = station(StationId) | round(RoundId) | door(DoorId) | carrier(CarrierId)

// A pick is known by what it's called and where it is. An id isn't enough, since Undo gives one
// back, and another book has ids of its own. A new mark, crew or limit doesn't make it another one.
pub data Likeness {
  name: Text,
  side: Side? = none,
  round: RoundId? = none,
  station: StationId? = none,
  spot: Spot? = none,
}

pub fn likeness(book: Book, pick: Pick) -> Likeness? {
  match pick {
    :station(id) => {
      it = try book.stations.get(id)
      Likeness { name: it.name, spot: it.spot }
    }
    :round(id) => {
      it = try book.rounds.get(id)
      Likeness { name: it.name, side: it.side, station: it.station }
    }
    :door(id) => {
      it = try book.doors.get(id)
      Likeness { name: it.name, side: it.side, round: it.round, station: book.address(id)?.station }
    }
    :carrier(id) => Likeness { name: (try book.carriers.get(id)).name }
  }
}

fn Seen.likeness(self, pick: Pick) -> Likeness? {
  if @picks.get(pick) is some(picked) { picked } else { likeness(@book, pick) }
}

pub fn Seen.is_as_picked(self, book: Book, pick: Pick) -> Bool {
  @likeness(pick) == likeness(book, pick)
}

// The records that a change has picked. A field that's left as the book has it picks nothing,
// except for a customer's doors, whose names their form goes on showing.
fn picks_of(book: Book, change: Change) -> List<Pick> {
  claim if change is :divide(id, leaving, _, crew) {
    result.has(:round(id))
      and (every door in leaving { result.has(:door(door)) })
      and has_crew(result, crew)
  }

  match change {
    :customer(_, _, home, office, _) => picks_at(home) + picks_at(office)
    :door(id, entry, _) => unless(find(book.doors, id)?.round == entry.round, picks_on(entry.round))
    :round(id, entry, _) => {
      was = find(book.rounds, id)
      unless(was?.station == entry.station, [:station(entry.station)])
        + unless(was?.crew == entry.crew, picks_in(entry.crew))
    }
    :train(id, train) => {
      was = find(book.trains, id)
      unless(was?.calls == train.calls, picks_along(train.calls))
        + unless(was?.crew == train.crew, picks_in(train.crew))
        + unless(was?.shares == train.shares, picks_among(train.shares))
    }
    :divide(id, leaving, _, crew) =>
      picks_on(id) + leaving.map(door => Pick.door(door)) + picks_in(crew)
    :join(id, chosen) => [:round(id), :round(chosen)]
    :station(_, _, _, _) | :carrier(_, _) | :alphabet(_, _, _) => []
    :pause(_, _) | :away(_, _) | :paint(_) | :replace(_) => []
    :remove_station(_) | :remove_round(_) | :remove_door(_) => []
    :remove_customer(_) | :remove_train(_) | :remove_carrier(_) => []
  }
}

fn unless(is_untouched: Bool, take picks: List<Pick>) -> List<Pick> {
  if is_untouched { [] } else { picks }
}

fn picks_at(place: Place) -> List<Pick> {
  match place {
    :known(door) => [:door(door)]
    :new(entry) => picks_on(entry.round)
  }
}

fn picks_on(round: RoundId?) -> List<Pick> {
  if round is some(id) { [:round(id)] } else { [] }
}

fn picks_along(calls: [StationId]) -> List<Pick> {
  claim every call in calls { result.has(:station(call)) }

  calls.map(call => Pick.station(call))
}

fn picks_in(crew: Crew) -> List<Pick> {
  claim has_crew(result, crew)

  (crew.out + crew.back).map(id => Pick.carrier(id))
}

fn picks_among(shares: Shares) -> List<Pick> {
  claim has_shares(result, shares)

  (shares.out.keys() + shares.back.keys()).map(id => Pick.round(id))
    + (shares.out.values() + shares.back.values()).map(id => Pick.carrier(id))
}
