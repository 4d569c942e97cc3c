part of book

// A customer's details, without the tin number that the book gives them.
pub data CustomerEntry { name: Text, home: DoorId, office: DoorId }

// Whether everyone is still in the book, paused or not as they were, and with the same paint on
// record. Paint that's forgotten or made up would make the Paint list wrong.
pub spec fn keeps_paint_and_pauses(before: Book, after: Book) -> Bool {
  every id, was in before.customers {
    after.customers.get(id) is some(now)
      and now.painted == was.painted
      and now.is_paused == was.is_paused
  }
}

// A customer keeps their number, unless someone at their new office has one like it, or it's held
// there.
pub spec fn keeps_number_if_free(before: Book, after: Book, id: CustomerId) -> Bool {
  was = before.customers.get(id) else return false
  now = after.customers.get(id) else return false
  now.tin == was.tin
    or after.is_held_against(id, now.office, was.tin)
    or any other, rival in before.customers {
      other != id and rival.office == now.office and look_alike(rival.tin, was.tin)
    }
}

pub fn Book.save_customer(
  edit self,
  id: CustomerId?,
  entry: CustomerEntry,
  picked: Mark? = none,
) -> ignorable CustomerId {
  claim if succeeds {
    @customers.get(result) is some(saved)
      and (id is none or id == result)
      and entry == CustomerEntry { name: saved.name, home: saved.home, office: saved.office }
      and (picked is none or picked == saved.tin)
  }

  // A newcomer is active, with a bare lid.
  claim if succeeds and id is none {
    not (old @customers).has(result)
      and not @customers[result].is_paused
      and @customers[result].painted is none
  }

  claim keeps_paint_and_pauses(old self, self)
  claim issues_no_held_number(old self, self)
  claim every other, was in old @customers { id == other or @customers.get(other) == was }

  // The book always finds a number, so a move between doors that it has is never refused.
  claim if picked is none
      and id is some(mover)
      and (old @customers).has(mover)
      and (old @doors).get(entry.home)?.side == Side.home
      and (old @doors).get(entry.office)?.side == Side.office {
    succeeds and result == mover
  }

  // Nor is a newcomer, or a number that's picked by hand and is free.
  claim if (if id is some(known) { (old @customers).has(known) })
      and (old @doors).get(entry.home)?.side == Side.home
      and (old @doors).get(entry.office)?.side == Side.office
      and (if picked is some(mark) { (old self).is_free(id, entry.office, mark) }) {
    succeeds
  }

  claim if succeeds and picked is none and id is some(known) {
    keeps_number_if_free(old self, self, known)
      and ((old @customers)[known].office != entry.office
        or @customers[known].tin == (old @customers)[known].tin)
  }

  // One customer's move never changes another's lid.
  claim every other, _ in old @customers { id == other or @lid(other) == (old self).lid(other) }

  // On their own lid, the end that they haven't moved from stays as it was.
  claim if succeeds
      and id is some(mover)
      and (old self).lid(mover) is some(was)
      and @lid(mover) is some(now) {
    (entry.home != (old @customers)[mover].home or now.home == was.home)
      and (entry.office != (old @customers)[mover].office
        or picked is not none
        or (now.office == was.office and now.tin == was.tin))
  }

  CustomerEntry { name, home, office } = entry
  current = look_up(@customers, id)
  if look_up(@doors, home)?.side != Side.home or look_up(@doors, office)?.side != Side.office {
    fail Refusal.wrong_side
  }

  tin = @choose_number(id, current, name, office, picked)
  saved = id else CustomerId(new_id(edit @next_id))
  is_paused = current?.is_paused else false
  @customers[saved] = Customer { name, home, office, tin, is_paused, painted: current?.painted }
  proof holds_the_same(old self, self, id, saved, office)
  saved
}

// Settles a customer's tin number. Someone who stays at their office keeps theirs, even if it has
// come to be held.
fn Book.choose_number(
  self,
  id: CustomerId?,
  current: Customer?,
  name: Str,
  office: DoorId,
  picked: Mark?,
) -> Mark {
  spec stays = picked is none and current?.office == office
  claim if picked is some(mark) {
    succeeds == @is_free(id, office, mark) and (fails or result == mark)
  } else {
    succeeds
  }

  claim if succeeds {
    if stays { current?.tin == result } else { @is_free(id, office, result) }
  }

  claim if succeeds and picked is none and current is some(it) and @is_free(id, office, it.tin) {
    result == it.tin
  }

  if picked is none and current is some(it) and it.office == office { return it.tin }

  holders = @lids_for(@painted_endings(), office, id)
  if picked is some(mark)
      and holders.first_where(it => look_alike(it.tin, mark) and @has_old_paint(it.customer))
        is some(holder) {
    fail Refusal.number_held(@customers[holder.customer].name)
  }

  taken = @tin_marks(office, id) + holders.map(it => it.tin)
  prove every tin: Mark {
    @is_free(id, office, tin) == every other in taken { not look_alike(other, tin) }
  }

  choose_mark(@scheme.alphabet(:tin), name, picked, mark_to_keep(current?.tin, true, taken), taken)
}

// Whether nobody else has a number like this at the office, either in the book or on their lid.
pub spec fn Book.is_free(self, id: CustomerId?, office: DoorId, tin: Mark) -> Bool {
  not @is_held_against(id, office, tin) and every other, rival in @customers {
    id == other or rival.office != office or not look_alike(rival.tin, tin)
  }
}

// A paused customer is a rival too, so their number waits for them.
fn Book.tin_marks(self, office: DoorId, except: CustomerId?) -> List<Mark> {
  rivals = @customers.filter((id, customer) => except != id and customer.office == office)
  rivals.values().map(customer => customer.tin)
}

pub fn Book.set_paused(edit self, id: CustomerId, is_paused: Bool) {
  claim succeeds == (old @customers).has(id)
  claim if succeeds {
    @customers.get(id) == Customer { ..(old @customers)[id], is_paused }
  }

  claim every other: CustomerId {
    other == id or @customers.get(other) == (old @customers).get(other)
  }

  claim has_same_codes(old self, self)

  edit customer = @customers.get(id) else fail Refusal.gone
  customer.is_paused = is_paused
}

pub fn Book.remove_customer(edit self, id: CustomerId) {
  claim every other: CustomerId {
    @customers.get(other) == if other == id { none } else { (old @customers).get(other) }
  }

  claim every other, _ in @customers { @lid(other) == (old self).lid(other) }

  @customers.retain((other, _) => other != id)
}

// The caller says which lid was painted, since the code may have changed since it was shown.
pub fn Book.record_paint(edit self, id: CustomerId, lid: Lid) {
  claim succeeds == (old @customers).has(id)
  claim if succeeds {
    @customers.get(id) == Customer { ..(old @customers)[id], painted: lid }
  }

  claim every other: CustomerId {
    other == id or @customers.get(other) == (old @customers).get(other)
  }

  claim has_same_codes(old self, self)

  edit customer = @customers.get(id) else fail Refusal.gone
  customer.painted = lid
}
