// What a change does to the tins and the carriers, to show before it's made.
import ./book { Book, MixUp }
import ./day { Day, Tin }
import ./loads { Load, tins_carried }
import ./records { CarrierId, CustomerId, Trip }
import ./repaint { Repaint }

pub data Effect {
  codes: List<Repaint> = [],
  uncoded: List<CustomerId> = [],
  flagged: List<CustomerId> = [],
  mended: List<CustomerId> = [],
  overloaded: List<Load> = [],
  mix_ups: List<MixUp> = [],
}

spec fn is_flagged(day: Day, id: CustomerId) -> Bool {
  any tin in day.tins { tin.id == id and tin.status is :flagged(_, _) }
}

spec fn is_mixed_up(day: Day, pair: MixUp) -> Bool {
  day.book.has_old_paint(pair.holder) and day.book.sends_to(pair.holder, pair.receiver)
}

// How many tins a carrier has beyond his limit on one trip.
spec fn tins_over(day: Day, id: CarrierId, trip: Trip) -> Int {
  carrier = day.book.carriers.get(id) else return 0
  max(tins_carried(day, id, trip) - carrier.limit, 0)
}

spec fn names_the_overloaded(before: Day, after: Day, named: [Load]) -> Bool {
  every id: CarrierId {
    (any load in named { load.carrier == id })
      == (tins_over(after, id, :out) > tins_over(before, id, :out)
        or tins_over(after, id, :back) > tins_over(before, id, :back))
  }
}

pub fn Effect.new(before: Day, after: Day) -> Effect {
  // The codes that are shown are just those that change, so "No codes change" can be trusted.
  claim every job in result.codes {
    before.book.lid(job.id) == job.was and after.book.lid(job.id) == job.now and job.was != job.now
  }

  claim every id, _ in after.book.customers {
    after.book.lid(id) == before.book.lid(id)
      or result.uncoded.has(id)
      or any job in result.codes { job.id == id }
  }

  claim every id in result.uncoded {
    before.book.lid(id) is not none and after.book.lid(id) is none
  }

  claim every id: CustomerId {
    result.flagged.has(id) == (is_flagged(after, id) and not is_flagged(before, id))
  }

  // A pair that was already there is only named again if the receiver's code changes.
  claim every pair: MixUp {
    result.mix_ups.has(pair)
      == (is_mixed_up(after, pair)
        and not (is_mixed_up(before, pair)
          and before.book.lid(pair.receiver) == after.book.lid(pair.receiver)))
  }

  // Nobody is put further over his limit, on either trip, without being named.
  claim names_the_overloaded(before, after, result.overloaded)

  earlier = Map.of(before.tins, tin => (tin.id, tin))
  var effect = Effect {
    overloaded: newly_overloaded(before, after),
    mix_ups: new_mix_ups(before.book, after.book),
  }

  prove every id: CustomerId { earlier.get(id)?.lid == before.book.lid(id) }
  prove every id: CustomerId {
    (earlier.get(id)?.status is some(:flagged(_, _))) == is_flagged(before, id)
  }

  for at, tin in after.tins {
    invariant every done in after.tins[..at] {
      done.lid == before.book.lid(done.id)
        or effect.uncoded.has(done.id)
        or any job in effect.codes { job.id == done.id }
    }

    was: read Tin? = earlier.get(tin.id)
    if tin.lid is some(now) and was?.lid != now {
      effect.codes.push(Repaint { id: tin.id, was: was?.lid, now })
    }

    if tin.lid is none and was?.lid is not none { effect.uncoded.push(tin.id) }
    was_flagged = was?.status is some(:flagged(_, _))
    if tin.status is :flagged(_, _) and not was_flagged { effect.flagged.push(tin.id) }
    if tin.status is :travelling(_, _) and was_flagged { effect.mended.push(tin.id) }
  }

  effect
}

// The carriers who are over their limit on either trip, and further over it than they were.
fn newly_overloaded(before: Day, after: Day) -> List<Load> {
  claim names_the_overloaded(before, after, result)

  earlier = Map.of(loads.loads(before), load => (load.carrier, load))
  now = loads.loads(after)
  prove every id: CarrierId {
    (earlier.get(id)?.excess(:out) else 0) == tins_over(before, id, :out)
      and (earlier.get(id)?.excess(:back) else 0) == tins_over(before, id, :back)
  }

  prove every id, _ in after.book.carriers {
    any load in now { load.carrier == id }
  }

  prove every load in now {
    load.excess(:out) == tins_over(after, load.carrier, :out)
      and load.excess(:back) == tins_over(after, load.carrier, :back)
  }

  now.filter(load => {
    was = earlier.get(load.carrier)
    load.excess(:out) > (was?.excess(:out) else 0)
      or load.excess(:back) > (was?.excess(:back) else 0)
  })
}

fn new_mix_ups(before: Book, after: Book) -> List<MixUp> {
  known = Set.of(before.mix_ups())
  after.mix_ups()
    .filter(pair => not known.has(pair) or before.lid(pair.receiver) != after.lid(pair.receiver))
}
