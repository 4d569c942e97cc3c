// What has to be painted.
import ./day { Day, Tin }
import ./lid { Lid, Slot }
import ./records { CustomerId }

// `was` is none for a lid that has never been painted.
pub data Repaint { key id: CustomerId, was: Lid?, now: Lid }

// The marks that need paint.
pub fn Repaint.slots(self) -> List<Slot> {
  claim every slot: Slot { result.has(slot) == (@was?.mark(slot) != @now.mark(slot)) }

  Slot.all.filter(slot => @was?.mark(slot) != @now.mark(slot))
}

// Just the lids whose paint isn't the code that's issued.
pub fn repaints(day: Day) -> List<Repaint> {
  claim every job in result {
    day.book.lid(job.id) == job.now
      and day.book.customers.get(job.id)?.painted == job.was
      and job.was != job.now
  }

  claim every id, customer in day.book.customers {
    day.book.lid(id) is none
      or day.book.lid(id) == customer.painted
      or result.any(job => job.id == id)
  }

  day.tins.filter_map(repaint_for)
}

pub fn repaint_for(tin: Tin) -> Repaint? {
  claim (result is none) == (tin.lid is none or tin.lid == tin.customer.painted)
  claim if result is some(job) {
    job.id == tin.id and job.was == tin.customer.painted and tin.lid == job.now
  }

  now = try tin.lid
  if tin.customer.painted == now { return none }
  Repaint { id: tin.id, was: tin.customer.painted, now }
}
