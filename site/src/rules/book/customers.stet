part of book

// A customer's details, without the tin number that the book gives them.
pub data CustomerEntry { name: Text, home: DoorId, office: DoorId }

pub fn Book.save_customer(
  edit self,
  id: CustomerId?,
  entry: CustomerEntry,
  picked: Mark? = none,
) -> ignorable CustomerId {
  claim if succeeds {
    @customers.get(result) is some(saved)
      and saved.home == entry.home
      and saved.office == entry.office
  }

  // The book always finds a number, so a move between doors that it has is never refused.
  claim if picked is none
      and id is some(mover)
      and (old @customers).has(mover)
      and (old @doors).get(entry.home)?.side == Side.home
      and (old @doors).get(entry.office)?.side == Side.office {
    succeeds and result == mover
  }

  // One customer's move never changes another's lid.
  claim every other, _ in old @customers { id == other or @lid(other) == (old self).lid(other) }

  // On their own lid, the end that they haven't moved from stays as it was.
  claim if succeeds
      and id is some(mover)
      and (old self).lid(mover) is some(was)
      and @lid(mover) is some(now) {
    (entry.home != (old @customers)[mover].home or now.home == was.home)
      and (entry.office != (old @customers)[mover].office
        or picked is not none
        or (now.office == was.office and now.tin == was.tin))
  }

  CustomerEntry { name, home, office } = entry
  current = look_up(@customers, id)
  if look_up(@doors, home)?.side != Side.home or look_up(@doors, office)?.side != Side.office {
    fail Refusal.wrong_side
  }

  taken = @tin_marks(office, id)
  tin = choose_mark(@scheme.alphabet(:tin), name, picked, current?.tin, taken)
  saved = id else CustomerId(new_id(edit @next_id))
  is_paused = current?.is_paused else false
  @customers[saved] = Customer { name, home, office, tin, is_paused, painted: current?.painted }
  saved
}

// A paused customer is a rival too, so their number waits for them.
fn Book.tin_marks(self, office: DoorId, except: CustomerId?) -> List<Mark> {
  rivals = @customers.filter((id, customer) => except != id and customer.office == office)
  rivals.values().map(customer => customer.tin)
}

pub fn Book.set_paused(edit self, id: CustomerId, is_paused: Bool) {
  claim if succeeds { @customers.get(id)?.is_paused == is_paused }
  claim has_same_codes(old self, self)

  edit customer = @customers.get(id) else fail Refusal.gone
  customer.is_paused = is_paused
}

pub fn Book.remove_customer(edit self, id: CustomerId) {
  claim every other, _ in @customers { @lid(other) == (old self).lid(other) }

  @customers.retain((other, _) => other != id)
}

// The caller says which lid was painted, since the code may have changed since it was shown.
pub fn Book.record_paint(edit self, id: CustomerId, lid: Lid) {
  edit customer = @customers.get(id) else fail Refusal.gone
  customer.painted = lid
}
