// What the organizer can count on from each change. These are only for the claims on `changed`,
// which is how the page makes every change.
import ./book {
  Book, DoorEntry, RoundEntry, is_fair_division, is_fair_join, is_handed_over, is_joined,
  is_remarked, joins_with_little_paint, keeps_crates, keeps_door_mark_if_free, keeps_number_if_free,
  keeps_round_mark_if_free, repaints_little,
}
import ./change { Change, Place }
import ./marks { Mark, look_alike }
import ./records { Carrier, Customer, CustomerId, Door, DoorId, Side, Station }
import ./scheme { Kind }

// The changes that must be accepted, so that a book which refused everything wouldn't pass. A
// mark that's picked by hand is fair unless it looks like one that it's sorted against, or
// it's a tin number that's held.
pub spec fn is_fair(book: Book, change: Change) -> Bool {
  match change {
    :station(id, _, _, mark) => is_new_or_known(book.stations, id)
      and every other, it in book.stations { id == other or is_clear_of(it.mark, mark) }
    :round(id, entry, mark) => book.stations.has(entry.station)
      and (every other, it in book.rounds {
        id == other or it.station != entry.station or is_clear_of(it.mark, mark)
      })
      and if id is some(known) { book.rounds.get(known)?.side == entry.side }
    :door(id, entry, mark) => fits_its_round(book, entry)
      and (every other, it in book.doors {
        id == other or it.round is none or it.round != entry.round or is_clear_of(it.mark, mark)
      })
      and if id is some(known) { book.doors.get(known)?.side == entry.side }
    :customer(id, _, home, office, mark) => is_new_or_known(book.customers, id)
      and (every other, it in book.customers {
        id == other or office != :known(it.office) or is_clear_of(it.tin, mark)
      })
      and (if mark is some(number) { is_unheld(book, id, office, number) })
      and is_on_side(book, home, :home)
      and is_on_side(book, office, :office)
    :train(id, train) => is_new_or_known(book.trains, id)
      and train.calls.size >= 2
      and every call in train.calls { book.stations.has(call) }
    :carrier(id, _) => is_new_or_known(book.carriers, id)
    :remove_station(id) => (every _, round in book.rounds { round.station != id })
      and every _, train in book.trains { not train.calls.has(id) }
    :remove_round(id) => every _, door in book.doors { door.round != id }
    :remove_door(id) => every _, it in book.customers { it.home != id and it.office != id }
    :pause(id, _) => book.customers.has(id)
    :away(id, _) => book.carriers.has(id)
    :divide(id, leaving, _, _) => is_fair_division(book, id, leaving)
    :join(id, chosen) => is_fair_join(book, id, chosen)
    :paint(jobs) => every job in jobs { book.customers.has(job.id) }
    :remove_customer(_) | :remove_train(_) | :remove_carrier(_) => true
    :alphabet(_, _, _) | :replace(_) => true
  }
}

spec fn is_clear_of(rival: Mark, picked: Mark?) -> Bool {
  if picked is some(mark) { not look_alike(rival, mark) }
}

// A new office has no mark yet, so the number has to be free whichever it gets.
spec fn is_unheld(book: Book, id: CustomerId?, office: Place, number: Mark) -> Bool {
  opaque

  match office {
    :known(door) => not book.is_held_against(id, door, number)
    :new(entry) => every other, it in book.customers {
      if id != other
          and it.painted is some(paint)
          and entry.round is some(joined)
          and book.rounds.get(joined) is some(round) {
        not (look_alike(paint.office.station, book.stations[round.station].mark)
          and look_alike(paint.office.round, round.mark)
          and look_alike(paint.tin, number))
      }
    }
  }
}

spec fn is_new_or_known<K: Key, V>(records: Map<K, V>, id: K?) -> Bool {
  if id is some(known) { records.has(known) }
}

spec fn fits_its_round(book: Book, entry: DoorEntry) -> Bool {
  if entry.round is some(round) { book.rounds.get(round)?.side == entry.side }
}

spec fn is_on_side(book: Book, place: Place, side: Side) -> Bool {
  match place {
    :known(door) => book.doors.get(door)?.side == side
    :new(entry) => entry.side == side and fits_its_round(book, entry)
  }
}

// Whether the book now says what the change asked for.
pub spec fn is_made(before: Book, after: Book, change: Change) -> Bool {
  match change {
    :station(id, name, spot, mark) => any saved, it in after.stations {
      is_meant(before.stations, id, saved) and it == Station { name, spot, mark: mark else it.mark }
    }
    :round(id, entry, mark) => any saved, it in after.rounds {
      is_meant(before.rounds, id, saved)
        and entry == RoundEntry { name: it.name, side: it.side, station: it.station, crew: it.crew }
        and (mark is none or mark == it.mark)
    }
    :door(id, entry, mark) => any saved, it in after.doors {
      is_meant(before.doors, id, saved)
        and is_entered(it, entry)
        and (mark is none or mark == it.mark)
    }
    :customer(id, name, home, office, mark) => any saved, it in after.customers {
      is_meant(before.customers, id, saved)
        and it.name == name
        and is_at(before, after, home, it.home)
        and is_at(before, after, office, it.office)
        and (mark is none or mark == it.tin)
    }
    :train(id, train) => any saved, it in after.trains {
      is_meant(before.trains, id, saved) and it == train
    }
    :carrier(id, carrier) => any saved, it in after.carriers {
      is_meant(before.carriers, id, saved) and it == carrier
    }
    :remove_station(id) => not after.stations.has(id)
    :remove_round(id) => not after.rounds.has(id)
    :remove_door(id) => not after.doors.has(id)
    :remove_customer(id) => not after.customers.has(id)
    :remove_train(id) => not after.trains.has(id)
    :remove_carrier(id) => not after.carriers.has(id)
    :pause(id, is_paused) => before.customers.get(id) is some(was)
      and after.customers.get(id) == Customer { ..was, is_paused }
    :away(id, is_away) => before.carriers.get(id) is some(was)
      and after.carriers.get(id) == Carrier { ..was, is_away }
    :divide(id, leaving, name, crew) =>
      is_handed_over(before, after, id, leaving, name, crew) and keeps_crates(before, after, id)
    :join(id, chosen) => is_joined(before, after, id, chosen)
    :alphabet(kind, alphabet, _) =>
      after.scheme.chosen.get(kind) == alphabet and is_remarked(before, after, kind)
    // If a lid is listed twice, it has the paint of one of its jobs.
    :paint(jobs) => every job in jobs {
      any done in jobs {
        done.id == job.id and after.customers.get(job.id)?.painted == done.now
      }
    }
    :replace(book) => identical(after, book)
  }
}

// The record that's saved is the one that was named, or else a new one.
spec fn is_meant<K: Key, V>(before: Map<K, V>, id: K?, saved: K) -> Bool {
  if id is none { not before.has(saved) } else { id == saved }
}

spec fn is_entered(door: Door, entry: DoorEntry) -> Bool {
  entry == DoorEntry { name: door.name, side: door.side, round: door.round }
}

spec fn is_at(before: Book, after: Book, place: Place, door: DoorId) -> Bool {
  match place {
    :known(id) => door == id
    :new(entry) =>
      not before.doors.has(door) and after.doors.get(door) is some(it) and is_entered(it, entry)
  }
}

// The changes that must leave every code as it is. A new kind of change has to be listed here.
pub spec fn needs_no_paint(book: Book, change: Change) -> Bool {
  match change {
    :station(id, _, _, mark) => id is none or mark is none
    :round(id, entry, mark) => if id is some(known) {
      mark is none and book.rounds.get(known)?.station == entry.station
    }
    :door(id, entry, mark) => if id is some(known) {
      mark is none and book.doors.get(known)?.round == entry.round
    }
    :customer(id, _, home, office, mark) => id is some(known)
      and book.customers.get(known) is some(was)
      and mark is none
      and home == :known(was.home)
      and office == :known(was.office)
    :train(_, _) | :carrier(_, _) | :pause(_, _) | :away(_, _) | :paint(_) => true
    :remove_station(_)
      | :remove_round(_)
      | :remove_door(_)
      | :remove_train(_)
      | :remove_carrier(_) => true
    :alphabet(_, _, remarks) => not remarks
    :remove_customer(_) | :divide(_, _, _, _) | :join(_, _) | :replace(_) => false
  }
}

// The changes that may need paint need little of it.
pub spec fn keeps_most_marks(before: Book, after: Book, change: Change) -> Bool {
  match change {
    :customer(id, _, home, office, mark) => has_same_codes_except(before, after, id)
      and if id is some(mover) {
        keeps_the_other_end(before, after, mover, home, office, mark)
      }
    :remove_customer(id) => has_same_codes_except(before, after, id)
    :divide(id, _, _, _) => repaints_little(before, after, id)
    :join(id, chosen) => joins_with_little_paint(before, after, id, chosen)
    :round(some(id), _, none) => keeps_round_mark_if_free(before, after, id)
    :door(some(id), _, none) => keeps_door_mark_if_free(before, after, id)
    else => true
  }
}

spec fn has_same_codes_except(before: Book, after: Book, id: CustomerId?) -> Bool {
  every other, _ in before.customers { id == other or after.lid(other) == before.lid(other) }
}

// On a mover's lid, the end that didn't move keeps its marks. So does the tin's number, unless one
// is picked by hand, or one like it is taken or held at the new office.
spec fn keeps_the_other_end(
  before: Book,
  after: Book,
  mover: CustomerId,
  home: Place,
  office: Place,
  picked: Mark?,
) -> Bool {
  was = before.customers.get(mover) else return false
  now = after.customers.get(mover) else return false
  (home != :known(was.home) or after.half(now.home) == before.half(was.home))
    and (office != :known(was.office) or after.half(now.office) == before.half(was.office))
    and (office != :known(was.office) or picked is not none or now.tin == was.tin)
    and (picked is not none or keeps_number_if_free(before, after, mover))
}

// A change leaves alone each record that it isn't about.
pub spec fn leaves_the_rest(before: Book, after: Book, change: Change) -> Bool {
  if change is :replace(_) { return true }
  if change is :alphabet(kind, _, remarks) {
    if not keeps_other_alphabets(before, after, kind) { return false }
    if remarks { return is_remarked(before, after, kind) }
  }

  (identical(after.scheme, before.scheme) or change is :alphabet(_, _, _))
    and (every id, was in before.stations {
      after.stations.get(id) == was
        or (change is :station(some(it), _, _, _) | :remove_station(it) and it == id)
    })
    and (every id, was in before.carriers {
      after.carriers.get(id) == was
        or (change is :carrier(some(it), _) | :remove_carrier(it) | :away(it, _) and it == id)
    })
    and (every id, was in before.trains {
      after.trains.get(id) == was
        or (change is :train(some(it), _) | :remove_train(it) and it == id)
        or (change is :divide(round, _, _, _) and keeps_crates(before, after, round))
    })
    and (every id, was in before.rounds {
      after.rounds.get(id) == was
        or (change is :round(some(it), _, _) | :remove_round(it) | :divide(it, _, _, _)
          and it == id)
        or (change is :join(one, other) and (id == one or id == other))
    })
    and (every id, was in before.doors {
      after.doors.get(id) == was
        or (change is :door(some(it), _, _) | :remove_door(it) and it == id)
        or (change is :divide(round, _, _, _)
          and was.round == round
          and after.doors.get(id) is some(now)
          and now == Door { ..was, round: now.round })
        or (change is :join(one, other) and (was.round == one or was.round == other))
    })
    and every id, was in before.customers {
      after.customers.get(id) == was
        or (change is :customer(some(it), _, _, _, _) | :remove_customer(it) | :pause(it, _)
          and it == id)
        or (change is :paint(_)
          and after.customers.get(id) is some(now)
          and now == Customer { ..was, painted: now.painted })
    }
}

spec fn keeps_other_alphabets(before: Book, after: Book, chosen: Kind) -> Bool {
  every kind: Kind {
    kind == chosen or after.scheme.chosen.get(kind) == before.scheme.chosen.get(kind)
  }
}

// No record turns up that wasn't asked for, such as a customer twice over.
pub spec fn adds_nothing_else(before: Book, after: Book, change: Change) -> Bool {
  new_doors = match change {
    :door(none, _, _) => 1
    :customer(_, _, home, office, _) => one_if(home is :new(_)) + one_if(office is :new(_))
    else => 0
  }

  gains(before.stations, after.stations, one_if(change is :station(none, _, _, _)))
    and gains(before.carriers, after.carriers, one_if(change is :carrier(none, _)))
    and gains(before.trains, after.trains, one_if(change is :train(none, _)))
    and gains(
      before.rounds,
      after.rounds,
      one_if(change is :round(none, _, _) | :divide(_, _, _, _)),
    )
    and gains(before.doors, after.doors, new_doors)
    and gains(before.customers, after.customers, one_if(change is :customer(none, _, _, _, _)))
}

spec fn one_if(is_so: Bool) -> Int {
  if is_so { 1 } else { 0 }
}

spec fn gains<K: Key, V>(before: Map<K, V>, after: Map<K, V>, count: Int) -> Bool {
  if count == 0 {
    every id, _ in after { before.has(id) }
  } else {
    after.size == before.size + count
  }
}

// Nobody drops out of the book, is paused or resumed, or has their paint on record altered, except
// by a change that's for just that.
pub spec fn disturbs_nobody(before: Book, after: Book, change: Change) -> Bool {
  every id, was in before.customers {
    match after.customers.get(id) {
      none => change == :remove_customer(id)
      some(now) => (now.is_paused == was.is_paused or change == :pause(id, now.is_paused))
        and (now.painted == was.painted
          or (change is :paint(jobs)
            and any job in jobs { job.id == id and now.painted == job.now }))
    }
  }
}
