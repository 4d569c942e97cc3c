part of book

// The old paint on `holder`'s lid would take their tin to `receiver`'s desk.
pub data MixUp { holder: CustomerId, receiver: CustomerId }

// The receiver has a desk as soon as their office is on a round, even if they have no code yet.
pub spec fn Book.sends_to(self, holder: CustomerId, receiver: CustomerId) -> Bool {
  holder != receiver
    and @customers.get(holder)?.painted is some(paint)
    and @customers.get(receiver) is some(it)
    and @leads_to(paint, it.office, it.tin)
}

pub fn Book.mix_ups(self) -> List<MixUp> {
  claim every pair: MixUp {
    result.has(pair) == (@has_old_paint(pair.holder) and @sends_to(pair.holder, pair.receiver))
  }

  desks = @desks()
  var pairs = List<MixUp>()
  for holder, customer in @customers {
    invariant every pair: MixUp {
      pairs.has(pair)
        == (not _rest.has(pair.holder)
          and @has_old_paint(pair.holder)
          and @sends_to(pair.holder, pair.receiver))
    }

    paint = customer.painted else continue
    if not @has_old_paint(holder) { continue }
    desk = (paint.office.strokes(), strokes(paint.tin))
    prove every at, ids in desks {
      every id in ids {
        (at == desk) == @leads_to(paint, @customers[id].office, @customers[id].tin)
      }
    }

    prove every id: CustomerId {
      @sends_to(holder, id) == (id != holder and desks.get(desk) is some(ids) and ids.has(id))
    }

    receivers = desks.get(desk) else continue
    pairs.extend(receivers.filter(it => it != holder).map(receiver => MixUp { holder, receiver }))
  }

  pairs
}

// The strokes of the four marks that lead to a desk.
type Desk = ((Text, Text, Text), Text)

spec fn Book.sits_at(self, id: CustomerId, desk: Desk) -> Bool {
  @customers.get(id) is some(it)
    and @half(it.office) is some(half)
    and half.strokes() returns _
    and strokes(it.tin) returns _
    and desk == (half.strokes(), strokes(it.tin))
}

// Looking lids up in this is quick enough for a preview, even if every lid has old paint.
fn Book.desks(self) -> Map<Desk, List<CustomerId>> {
  claim every desk, ids in result {
    every id in ids { @sits_at(id, desk) }
  }

  claim every id, it in @customers {
    @half(it.office) is none or any _, ids in result { ids.has(id) }
  }

  var desks = Map<Desk, List<CustomerId>>()
  for id, customer in @customers {
    invariant every desk, ids in desks {
      every done in ids { @sits_at(done, desk) }
    }

    invariant every done, it in @customers {
      _rest.has(done) or @half(it.office) is none or any _, ids in desks { ids.has(done) }
    }

    half = @half(customer.office) else continue
    desks.get_or_insert((half.strokes(), strokes(customer.tin)), []).push(id)
  }

  desks
}

// Whenever one customer's paint would take their tin to another's desk, the book reports it. If
// the paint is up to date, it's the marks themselves that look alike.
pub proof fn no_misdelivery_is_silent(book: Book, holder: CustomerId, receiver: CustomerId) {
  require book.sends_to(holder, receiver)

  claim book.mix_ups().has(MixUp { holder, receiver }) or book.look_alikes() is not none
}
