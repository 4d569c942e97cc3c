import ../book { Book }
import ../day { Day }
import ../drawn_steps { Step, after_steps }
import ../effect { Effect }
import ../lid { Lid }
import ../marks { look_alike }
import ../records { CustomerId }
import ../sample { sample_book }
import ../slow_models { offices_reached }

fn reached_by(book: Book, paint: Lid) -> List<CustomerId> {
  offices = offices_reached(book, paint)
  book.customers.filter((_, it) => offices.has(it.office) and look_alike(it.tin, paint.tin)).keys()
}

// Each lid's customer, with someone else who might be given their tin.
fn misdeliveries(book: Book) -> List<(CustomerId, CustomerId)> {
  var pairs = List<(CustomerId, CustomerId)>()
  for id, it in book.customers {
    for other in reached_by(book, it.painted else continue) {
      if other != id { pairs.push((id, other)) }
    }
  }

  pairs
}

test "no newcomer, move, picked number or redraw of numbers sends a lid to someone else" (
  steps: List<Step>,
) {
  var book = sample_book()
  for step in steps {
    before = misdeliveries(book)
    book = after_steps(book, [step])
    if step is :add(_, _) | :move(_, _, _) | :pick_number(_, _) | :remark(:tin, _) {
      expect misdeliveries(book).filter(pair => not before.has(pair)) == []
    }
  }
}

test "the book reports just the lids that would go to someone else, and a preview the new ones" (
  steps: List<Step>,
) {
  // With marks from so few, one office often takes over another's.
  var book = after_steps(sample_book(), [:remark(:office, :numbers)])
  sample.paint_all(edit book)
  for step in steps {
    before = Day(book)
    book = after_steps(book, [step])
    expect book.mix_ups().map(it => (it.holder, it.receiver)) == misdeliveries(book)
    warned = Effect(before, Day(book)).mix_ups.map(it => (it.holder, it.receiver))
    for pair in misdeliveries(book) {
      expect warned.has(pair) or misdeliveries(before.book).has(pair)
    }
  }
}
