// What the organizer can count on from each change. These are only for the claims on `changed`,
// which is how the page makes every change.
import ./book { Book, DoorEntry, is_fair_division }
import ./change { Change, Place }
import ./records { Side }

// The changes that must be accepted, so that a book which refused everything wouldn't pass. This
// leaves out a mark that's picked by hand, which may be taken.
pub spec fn is_fair(book: Book, change: Change) -> Bool {
  match change {
    :station(id, _, _, mark) => mark is none and is_new_or_known(book.stations, id)
    :round(id, entry, mark) => mark is none
      and book.stations.has(entry.station)
      and if id is some(known) { book.rounds.get(known)?.side == entry.side }
    :door(id, entry, mark) => mark is none
      and fits_its_round(book, entry)
      and if id is some(known) { book.doors.get(known)?.side == entry.side }
    :customer(id, _, home, office, mark) => mark is none
      and is_new_or_known(book.customers, id)
      and is_on_side(book, home, :home)
      and is_on_side(book, office, :office)
    :train(id, train) => is_new_or_known(book.trains, id)
      and train.calls.size >= 2
      and every call in train.calls { book.stations.has(call) }
    :carrier(id, _) => is_new_or_known(book.carriers, id)
    :remove_station(id) => (every _, round in book.rounds { round.station != id })
      and every _, train in book.trains { not train.calls.has(id) }
    :remove_round(id) => every _, door in book.doors { door.round != id }
    :remove_door(id) => every _, it in book.customers { it.home != id and it.office != id }
    :pause(id, _) => book.customers.has(id)
    :away(id, _) => book.carriers.has(id)
    :divide(id, leaving, _, _) => is_fair_division(book, id, leaving)
    :paint(jobs) => every job in jobs { book.customers.has(job.id) }
    :remove_customer(_) | :remove_train(_) | :remove_carrier(_) => true
    :alphabet(_, _, _) | :replace(_) => true
  }
}

spec fn is_new_or_known<K: Key, V>(records: Map<K, V>, id: K?) -> Bool {
  if id is some(known) { records.has(known) }
}

spec fn fits_its_round(book: Book, entry: DoorEntry) -> Bool {
  if entry.round is some(round) { book.rounds.get(round)?.side == entry.side }
}

spec fn is_on_side(book: Book, place: Place, side: Side) -> Bool {
  match place {
    :known(door) => book.doors.get(door)?.side == side
    :new(entry) => entry.side == side and fits_its_round(book, entry)
  }
}

// The changes that must leave every code as it is. A new kind of change has to be listed here.
pub spec fn needs_no_paint(book: Book, change: Change) -> Bool {
  match change {
    :station(id, _, _, mark) => id is none or mark is none
    :round(id, entry, mark) => if id is some(known) {
      mark is none and book.rounds.get(known)?.station == entry.station
    }
    :door(id, entry, mark) => if id is some(known) {
      mark is none and book.doors.get(known)?.round == entry.round
    }
    :customer(id, _, home, office, mark) => id is some(known)
      and book.customers.get(known) is some(was)
      and mark is none
      and home == :known(was.home)
      and office == :known(was.office)
    :train(_, _) | :carrier(_, _) | :pause(_, _) | :away(_, _) | :paint(_) => true
    :remove_station(_)
      | :remove_round(_)
      | :remove_door(_)
      | :remove_train(_)
      | :remove_carrier(_) => true
    :alphabet(_, _, remarks) => not remarks
    :remove_customer(_) | :divide(_, _, _, _) | :replace(_) => false
  }
}

// Nobody drops out of the book, is paused or resumed, or has their paint on record altered, except
// by a change that's for just that.
pub spec fn disturbs_nobody(before: Book, after: Book, change: Change) -> Bool {
  every id, was in before.customers {
    match after.customers.get(id) {
      none => change == :remove_customer(id)
      some(now) => (now.is_paused == was.is_paused or change == :pause(id, now.is_paused))
        and (now.painted == was.painted
          or (change is :paint(jobs)
            and any job in jobs { job.id == id and now.painted == job.now }))
    }
  }
}
