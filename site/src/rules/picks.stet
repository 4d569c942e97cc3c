// What a form has seen of the book. An id isn't enough to know a record by, since Undo gives one
// back, and another book has ids of its own.
import ./book { Book }
import ./change { Change, Place }
import ./promises { adds_nothing_else, is_made, leaves_the_rest }
import ./records { CarrierId, Crew, DoorId, RoundId, Shares, Side, Spot, StationId, Trip }

// A record that can be picked in a form.
pub type Pick = station(StationId) | round(RoundId) | door(DoorId) | carrier(CarrierId)

// What a record is called and where it is. Its mark, carriers or limit don't make it another one.
pub data Likeness {
  name: Text,
  side: Side? = none,
  round: RoundId? = none,
  station: StationId? = none,
  spot: Spot? = none,
}

pub fn likeness(book: Book, pick: Pick) -> Likeness? {
  match pick {
    :station(id) => {
      it = try book.stations.get(id)
      Likeness { name: it.name, spot: it.spot }
    }
    :round(id) => {
      it = try book.rounds.get(id)
      Likeness { name: it.name, side: it.side, station: it.station }
    }
    :door(id) => {
      it = try book.doors.get(id)
      Likeness { name: it.name, side: it.side, round: it.round, station: book.address(id)?.station }
    }
    :carrier(id) => Likeness { name: (try book.carriers.get(id)).name }
  }
}

// `book` is as the form was opened on it, and `picks` has each record that has been picked since
// then, as it was at that moment.
pub data Seen { book: Book, picks: Map<Pick, Likeness?> = Map() }

pub fn Seen.likeness(self, pick: Pick) -> Likeness? {
  if @picks.get(pick) is some(picked) { picked } else { likeness(@book, pick) }
}

pub fn Seen.is_as_picked(self, book: Book, pick: Pick) -> Bool {
  @likeness(pick) == likeness(book, pick)
}

// The records that a change has picked. A field that's left as the book has it picks nothing,
// except for a customer's doors, whose names their form goes on showing.
pub fn picks_of(book: Book, change: Change) -> List<Pick> {
  claim if change is :divide(id, leaving, _, crew) {
    result.has(:round(id))
      and (every door in leaving { result.has(:door(door)) })
      and has_crew(result, crew)
  }

  match change {
    :customer(_, _, home, office, _) => picks_at(home) + picks_at(office)
    :door(id, entry, _) => unless(find(book.doors, id)?.round == entry.round, picks_on(entry.round))
    :round(id, entry, _) => {
      was = find(book.rounds, id)
      unless(was?.station == entry.station, [:station(entry.station)])
        + unless(was?.crew == entry.crew, picks_in(entry.crew))
    }
    :train(id, train) => {
      was = find(book.trains, id)
      unless(was?.calls == train.calls, picks_along(train.calls))
        + unless(was?.crew == train.crew, picks_in(train.crew))
        + unless(was?.shares == train.shares, picks_among(train.shares))
    }
    :divide(id, leaving, _, crew) =>
      picks_on(id) + leaving.map(door => Pick.door(door)) + picks_in(crew)
    :join(id, chosen) => [:round(id), :round(chosen)]
    :station(_, _, _, _) | :carrier(_, _) | :alphabet(_, _, _) => []
    :pause(_, _) | :away(_, _) | :paint(_) | :replace(_) => []
    :remove_station(_) | :remove_round(_) | :remove_door(_) => []
    :remove_customer(_) | :remove_train(_) | :remove_carrier(_) => []
  }
}

fn find<K: Key, V: Copy>(records: Map<K, V>, id: K?) -> V? { records.get(try id) }

fn unless(is_untouched: Bool, take picks: List<Pick>) -> List<Pick> {
  if is_untouched { [] } else { picks }
}

fn picks_at(place: Place) -> List<Pick> {
  match place {
    :known(door) => [:door(door)]
    :new(entry) => picks_on(entry.round)
  }
}

fn picks_on(round: RoundId?) -> List<Pick> {
  if round is some(id) { [:round(id)] } else { [] }
}

fn picks_along(calls: [StationId]) -> List<Pick> {
  claim every call in calls { result.has(:station(call)) }

  calls.map(call => Pick.station(call))
}

fn picks_in(crew: Crew) -> List<Pick> {
  claim has_crew(result, crew)

  (crew.out + crew.back).map(id => Pick.carrier(id))
}

fn picks_among(shares: Shares) -> List<Pick> {
  claim has_shares(result, shares)

  (shares.out.keys() + shares.back.keys()).map(id => Pick.round(id))
    + (shares.out.values() + shares.back.values()).map(id => Pick.carrier(id))
}

spec fn has_crew(picks: [Pick], crew: Crew) -> Bool {
  (every id in crew.out { picks.has(:carrier(id)) })
    and every id in crew.back { picks.has(:carrier(id)) }
}

spec fn has_shares(picks: [Pick], shares: Shares) -> Bool {
  every trip: Trip {
    every round: RoundId {
      if shares.on(trip).get(round) is some(id) {
        picks.has(:round(round)) and picks.has(:carrier(id))
      }
    }
  }
}

// Going by what `changed` promises to save, `picks_of` leaves nothing out. Each reference that the
// book gains is to one of the change's picks, or to a door that's new. A division or a join only
// hands on what its rounds refer to.
pub proof fn only_picks_are_saved(before: Book, after: Book, change: Change) {
  require change is not :divide(_, _, _, _) | :join(_, _) | :replace(_)
  require is_made(before, after, change) and leaves_the_rest(before, after, change)
  require adds_nothing_else(before, after, change)

  spec picks = picks_of(before, change)
  claim every id, it in after.customers {
    was = before.customers.get(id)
    (was?.home == it.home or not before.doors.has(it.home) or picks.has(:door(it.home)))
      and (was?.office == it.office
        or not before.doors.has(it.office)
        or picks.has(:door(it.office)))
  }

  claim every id, it in after.doors {
    if it.round is some(round) and before.doors.get(id)?.round != round { picks.has(:round(round)) }
  }

  claim every id, it in after.rounds {
    was = before.rounds.get(id)
    (was?.station == it.station or picks.has(:station(it.station)))
      and (was?.crew == it.crew or has_crew(picks, it.crew))
  }

  claim every id, it in after.trains {
    was = before.trains.get(id)
    (was?.calls == it.calls or every call in it.calls { picks.has(:station(call)) })
      and (was?.crew == it.crew or has_crew(picks, it.crew))
  }

  claim every id, it in after.trains {
    every trip: Trip {
      every round: RoundId {
        if it.shares.on(trip).get(round) is some(carrier)
            and before.trains.get(id)?.shares.on(trip).get(round) != carrier {
          picks.has(:round(round)) and picks.has(:carrier(carrier))
        }
      }
    }
  }

  prove if change is :train(id, train) {
    was = find(before.trains, id)
    (was?.crew == train.crew or has_crew(picks, train.crew))
      and (was?.shares == train.shares or has_shares(picks, train.shares))
  }

  match change {
    :customer(id, _, _, _, _) => {
      if id is none { few_are_new(before.customers, after.customers) }
      few_are_new(before.doors, after.doors)
    }
    :door(none, _, _) => few_are_new(before.doors, after.doors)
    :round(none, _, _) => few_are_new(before.rounds, after.rounds)
    :train(none, _) => few_are_new(before.trains, after.trains)
    else => {}
  }
}

// A map that has lost no key has no more new ones than it has grown by.
proof fn few_are_new<K: Key + Copy, V>(before: Map<K, V>, after: Map<K, V>) {
  require every id, _ in before { after.has(id) }

  spec added = after.keys().filter(id => not before.has(id))
  claim before.size + added.size <= after.size
  claim every id, _ in after { before.has(id) or added.has(id) }

  pigeonhole(before.keys() + added, id => id, after.keys())
}
