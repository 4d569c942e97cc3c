part of book

// Whether sorters who go by this paint would bring the tin to that number in that office.
pub spec fn Book.leads_to(self, paint: Lid, office: DoorId, tin: Mark) -> Bool {
  @half(office) is some(half)
    and look_alike(paint.office.station, half.station)
    and look_alike(paint.office.round, half.round)
    and look_alike(paint.office.door, half.door)
    and look_alike(paint.tin, tin)
}

// Whether someone else's lid has that number for that office, or marks that look like them.
pub spec fn Book.is_held_against(self, id: CustomerId?, office: DoorId, tin: Mark) -> Bool {
  any other, it in @customers {
    id != other and it.painted is some(paint) and @leads_to(paint, office, tin)
  }
}

// Whoever is new, or has a new office or number, has one that's on nobody else's lid.
pub spec fn issues_no_held_number(before: Book, after: Book) -> Bool {
  every id, now in after.customers {
    (before.customers.get(id) is some(was) and was.office == now.office and was.tin == now.tin)
      or not after.is_held_against(id, now.office, now.tin)
  }
}
