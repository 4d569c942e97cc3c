part of book

// The old paint on `holder`'s lid would take their tin to `receiver`'s desk.
pub data MixUp { holder: CustomerId, receiver: CustomerId }

// The receiver has a desk as soon as their office is on a round, even if they have no code yet.
pub spec fn Book.sends_to(self, holder: CustomerId, receiver: CustomerId) -> Bool {
  holder != receiver
    and @customers.get(holder)?.painted is some(paint)
    and @customers.get(receiver) is some(it)
    and @leads_to(paint, it.office, it.tin)
}

pub fn Book.mix_ups(self) -> List<MixUp> {
  claim every pair: MixUp {
    result.has(pair) == (@has_old_paint(pair.holder) and @sends_to(pair.holder, pair.receiver))
  }

  []
}

// Whenever one customer's paint would take their tin to another's desk, the book reports it. If
// the paint is up to date, it's the marks themselves that look alike.
pub proof fn no_misdelivery_is_silent(book: Book, holder: CustomerId, receiver: CustomerId) {
  require book.sends_to(holder, receiver)

  claim book.mix_ups().has(MixUp { holder, receiver }) or book.look_alikes() is not none
}
