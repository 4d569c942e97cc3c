// What the organizer can count on from each change. These are only for the claims on `changed`,
// which is how the page makes every change.
import ./book { Book }
import ./change { Change, Place }

// The changes that must leave every code as it is. A new kind of change has to be listed here.
pub spec fn needs_no_paint(book: Book, change: Change) -> Bool {
  match change {
    :station(id, _, _, mark) => id is none or mark is none
    :round(id, entry, mark) => if id is some(known) {
      mark is none and book.rounds.get(known)?.station == entry.station
    }
    :door(id, entry, mark) => if id is some(known) {
      mark is none and book.doors.get(known)?.round == entry.round
    }
    :customer(id, _, home, office, mark) => id is some(known)
      and book.customers.get(known) is some(was)
      and mark is none
      and home == :known(was.home)
      and office == :known(was.office)
    :train(_, _) | :carrier(_, _) | :pause(_, _) | :away(_, _) | :paint(_) => true
    :remove_station(_)
      | :remove_round(_)
      | :remove_door(_)
      | :remove_train(_)
      | :remove_carrier(_) => true
    :alphabet(_, _, remarks) => not remarks
    :remove_customer(_) | :divide(_, _, _, _) | :replace(_) => false
  }
}

// Nobody drops out of the book, is paused or resumed, or has their paint on record altered, except
// by a change that's for just that.
pub spec fn disturbs_nobody(before: Book, after: Book, change: Change) -> Bool {
  every id, was in before.customers {
    match after.customers.get(id) {
      none => change == :remove_customer(id)
      some(now) => (now.is_paused == was.is_paused or change == :pause(id, now.is_paused))
        and (now.painted == was.painted
          or (change is :paint(jobs)
            and any job in jobs { job.id == id and now.painted == job.now }))
    }
  }
}
