part of book

// Whether sorters who go by this paint would bring the tin to that number in that office.
pub spec fn Book.leads_to(self, paint: Lid, office: DoorId, tin: Mark) -> Bool {
  @half(office) is some(half) and paint.office.looks_like(half) and look_alike(paint.tin, tin)
}

// Whether someone else's lid has that number for that office, or marks that look like them. Paint
// that's up to date counts too, so a redraw is safe in whatever order it changes the codes.
pub spec fn Book.is_held_against(self, id: CustomerId?, office: DoorId, tin: Mark) -> Bool {
  opaque

  any other, it in @customers {
    id != other and it.painted is some(paint) and @leads_to(paint, office, tin)
  }
}

// Whoever is new, or has a new office or number, has one that's on nobody else's lid.
pub spec fn issues_no_held_number(before: Book, after: Book) -> Bool {
  opaque

  every id, now in after.customers {
    (before.customers.get(id) is some(was) and was.office == now.office and was.tin == now.tin)
      or not after.is_held_against(id, now.office, now.tin)
  }
}

// A lid has old paint from when its code changes until it's ticked off.
pub fn Book.has_old_paint(self, id: CustomerId) -> Bool {
  @customers.get(id)?.painted is some(paint) and @lid(id) != paint
}

// The last four marks on one customer's lid. `office` has the strokes of the first three.
data Ending { customer: CustomerId, office: (Text, Text, Text), tin: Mark }

spec fn Book.is_painted_with(self, ending: Ending) -> Bool {
  @customers.get(ending.customer)?.painted is some(paint)
    and paint.office.strokes() returns _
    and ending.office == paint.office.strokes()
    and ending.tin == paint.tin
}

spec fn Book.has_endings(self, endings: [Ending]) -> Bool {
  (every it in endings { @is_painted_with(it) }) and every id, customer in @customers {
    customer.painted is none or any it in endings { it.customer == id }
  }
}

fn Book.painted_endings(self) -> List<Ending> {
  claim @has_endings(result)

  var endings = List<Ending>()
  for id, customer in @customers {
    invariant every it in endings { @is_painted_with(it) }

    paint = customer.painted else continue
    endings.push(Ending { customer: id, office: paint.office.strokes(), tin: paint.tin })
  }

  endings
}

// The lids that hold a number at this office. Nobody's own lid holds one against them.
fn Book.lids_for(self, endings: [Ending], office: DoorId, except: CustomerId?) -> List<Ending> {
  proved require @has_endings(endings)
  claim every it in result { @customers.has(it.customer) }
  claim every tin: Mark {
    @is_held_against(except, office, tin) == any it in result { look_alike(it.tin, tin) }
  }

  half = @half(office) else return []
  wanted = half.strokes()
  holders = endings.filter(it => except != it.customer and it.office == wanted)
  prove every it in endings {
    @customers[it.customer].painted is some(paint)
      and paint.office.looks_like(half) == (it.office == wanted)
  }

  prove every it in holders {
    except != it.customer
      and @customers.get(it.customer)?.painted is some(paint)
      and paint.office.looks_like(half)
      and paint.tin == it.tin
  }

  prove every other, customer in @customers {
    if except != other and customer.painted is some(paint) and paint.office.looks_like(half) {
      any it in holders { it.tin == paint.tin }
    }
  }

  holders
}

// What's held against a customer only depends on the others' paint, and on the office's marks.
proof fn holds_the_same(
  before: Book,
  after: Book,
  id: CustomerId?,
  now: CustomerId?,
  office: DoorId,
) {
  require before.half(office) == after.half(office)
  require every other: CustomerId {
    (if id == other { none } else { before.customers.get(other)?.painted })
      == if now == other { none } else { after.customers.get(other)?.painted }
  }

  claim every tin: Mark {
    before.is_held_against(id, office, tin) == after.is_held_against(now, office, tin)
  }
}
