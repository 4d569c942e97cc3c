// What a change does to the tins and the carriers, to show before it's made.
import ./day { Day, Tin }
import ./loads { Load }
import ./records { CustomerId }
import ./repaint { Repaint }

pub data Effect {
  codes: List<Repaint> = [],
  uncoded: List<CustomerId> = [],
  flagged: List<CustomerId> = [],
  mended: List<CustomerId> = [],
  overloaded: List<Load> = [],
}

pub fn Effect.new(before: Day, after: Day) -> Effect {
  earlier = Map.of(before.tins, tin => (tin.id, tin))
  var effect = Effect { overloaded: newly_overloaded(before, after) }
  for tin in after.tins {
    was: read Tin? = earlier.get(tin.id)
    if tin.lid is some(now) and was?.lid != now {
      effect.codes.push(Repaint { id: tin.id, was: was?.lid, now })
    }

    if tin.lid is none and was?.lid is not none { effect.uncoded.push(tin.id) }
    was_flagged = was?.status is some(:flagged(_, _))
    if tin.status is :flagged(_, _) and not was_flagged { effect.flagged.push(tin.id) }
    if tin.status is :travelling(_, _) and was_flagged { effect.mended.push(tin.id) }
  }

  effect
}

// The carriers who are over their limit, and further over it than they were.
fn newly_overloaded(before: Day, after: Day) -> List<Load> {
  excess_before = Map.of(loads.loads(before), load => (load.carrier, load.excess()))
  loads.loads(after).filter(load => load.excess() > (excess_before.get(load.carrier) else 0))
}
