// What the organizer can count on from each change. These are only for the claims on `changed`,
// which is how the page makes every change.
import ./book { Book, DoorEntry, RoundEntry, is_fair_division, is_handed_over, is_remarked }
import ./change { Change, Place }
import ./records { Carrier, Customer, Door, DoorId, Side, Station }

// The changes that must be accepted, so that a book which refused everything wouldn't pass. This
// leaves out a mark that's picked by hand, which may be taken.
pub spec fn is_fair(book: Book, change: Change) -> Bool {
  match change {
    :station(id, _, _, mark) => mark is none and is_new_or_known(book.stations, id)
    :round(id, entry, mark) => mark is none
      and book.stations.has(entry.station)
      and if id is some(known) { book.rounds.get(known)?.side == entry.side }
    :door(id, entry, mark) => mark is none
      and fits_its_round(book, entry)
      and if id is some(known) { book.doors.get(known)?.side == entry.side }
    :customer(id, _, home, office, mark) => mark is none
      and is_new_or_known(book.customers, id)
      and is_on_side(book, home, :home)
      and is_on_side(book, office, :office)
    :train(id, train) => is_new_or_known(book.trains, id)
      and train.calls.size >= 2
      and every call in train.calls { book.stations.has(call) }
    :carrier(id, _) => is_new_or_known(book.carriers, id)
    :remove_station(id) => (every _, round in book.rounds { round.station != id })
      and every _, train in book.trains { not train.calls.has(id) }
    :remove_round(id) => every _, door in book.doors { door.round != id }
    :remove_door(id) => every _, it in book.customers { it.home != id and it.office != id }
    :pause(id, _) => book.customers.has(id)
    :away(id, _) => book.carriers.has(id)
    :divide(id, leaving, _, _) => is_fair_division(book, id, leaving)
    :paint(jobs) => every job in jobs { book.customers.has(job.id) }
    :remove_customer(_) | :remove_train(_) | :remove_carrier(_) => true
    :alphabet(_, _, _) | :replace(_) => true
  }
}

spec fn is_new_or_known<K: Key, V>(records: Map<K, V>, id: K?) -> Bool {
  if id is some(known) { records.has(known) }
}

spec fn fits_its_round(book: Book, entry: DoorEntry) -> Bool {
  if entry.round is some(round) { book.rounds.get(round)?.side == entry.side }
}

spec fn is_on_side(book: Book, place: Place, side: Side) -> Bool {
  match place {
    :known(door) => book.doors.get(door)?.side == side
    :new(entry) => entry.side == side and fits_its_round(book, entry)
  }
}

// Whether the book now says what the change asked for.
pub spec fn is_made(before: Book, after: Book, change: Change) -> Bool {
  match change {
    :station(id, name, spot, mark) => any saved, it in after.stations {
      is_meant(before.stations, id, saved) and it == Station { name, spot, mark: mark else it.mark }
    }
    :round(id, entry, mark) => any saved, it in after.rounds {
      is_meant(before.rounds, id, saved)
        and entry == RoundEntry { name: it.name, side: it.side, station: it.station, crew: it.crew }
        and (mark is none or mark == it.mark)
    }
    :door(id, entry, mark) => any saved, it in after.doors {
      is_meant(before.doors, id, saved)
        and is_entered(it, entry)
        and (mark is none or mark == it.mark)
    }
    :customer(id, name, home, office, mark) => any saved, it in after.customers {
      is_meant(before.customers, id, saved)
        and it.name == name
        and is_at(before, after, home, it.home)
        and is_at(before, after, office, it.office)
        and (mark is none or mark == it.tin)
    }
    :train(id, train) => any saved, it in after.trains {
      is_meant(before.trains, id, saved) and it == train
    }
    :carrier(id, carrier) => any saved, it in after.carriers {
      is_meant(before.carriers, id, saved) and it == carrier
    }
    :remove_station(id) => not after.stations.has(id)
    :remove_round(id) => not after.rounds.has(id)
    :remove_door(id) => not after.doors.has(id)
    :remove_customer(id) => not after.customers.has(id)
    :remove_train(id) => not after.trains.has(id)
    :remove_carrier(id) => not after.carriers.has(id)
    :pause(id, is_paused) => before.customers.get(id) is some(was)
      and after.customers.get(id) == Customer { ..was, is_paused }
    :away(id, is_away) => before.carriers.get(id) is some(was)
      and after.carriers.get(id) == Carrier { ..was, is_away }
    :divide(id, leaving, name, crew) => is_handed_over(before, after, id, leaving, name, crew)
    :alphabet(kind, alphabet, _) =>
      after.scheme.chosen.get(kind) == alphabet and is_remarked(before, after, kind)
    // If a lid is listed twice, it has the paint of one of its jobs.
    :paint(jobs) => every job in jobs {
      any done in jobs {
        done.id == job.id and after.customers.get(job.id)?.painted == done.now
      }
    }
    :replace(book) => identical(after, book)
  }
}

// The record that's saved is the one that was named, or else a new one.
spec fn is_meant<K: Key, V>(before: Map<K, V>, id: K?, saved: K) -> Bool {
  if id is none { not before.has(saved) } else { id == saved }
}

spec fn is_entered(door: Door, entry: DoorEntry) -> Bool {
  entry == DoorEntry { name: door.name, side: door.side, round: door.round }
}

spec fn is_at(before: Book, after: Book, place: Place, door: DoorId) -> Bool {
  match place {
    :known(id) => door == id
    :new(entry) =>
      not before.doors.has(door) and after.doors.get(door) is some(it) and is_entered(it, entry)
  }
}

// The changes that must leave every code as it is. A new kind of change has to be listed here.
pub spec fn needs_no_paint(book: Book, change: Change) -> Bool {
  match change {
    :station(id, _, _, mark) => id is none or mark is none
    :round(id, entry, mark) => if id is some(known) {
      mark is none and book.rounds.get(known)?.station == entry.station
    }
    :door(id, entry, mark) => if id is some(known) {
      mark is none and book.doors.get(known)?.round == entry.round
    }
    :customer(id, _, home, office, mark) => id is some(known)
      and book.customers.get(known) is some(was)
      and mark is none
      and home == :known(was.home)
      and office == :known(was.office)
    :train(_, _) | :carrier(_, _) | :pause(_, _) | :away(_, _) | :paint(_) => true
    :remove_station(_)
      | :remove_round(_)
      | :remove_door(_)
      | :remove_train(_)
      | :remove_carrier(_) => true
    :alphabet(_, _, remarks) => not remarks
    :remove_customer(_) | :divide(_, _, _, _) | :replace(_) => false
  }
}

// Nobody drops out of the book, is paused or resumed, or has their paint on record altered, except
// by a change that's for just that.
pub spec fn disturbs_nobody(before: Book, after: Book, change: Change) -> Bool {
  every id, was in before.customers {
    match after.customers.get(id) {
      none => change == :remove_customer(id)
      some(now) => (now.is_paused == was.is_paused or change == :pause(id, now.is_paused))
        and (now.painted == was.painted
          or (change is :paint(jobs)
            and any job in jobs { job.id == id and now.painted == job.now }))
    }
  }
}
