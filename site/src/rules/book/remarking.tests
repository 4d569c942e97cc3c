import ../book { Book }
import ../drawn_steps { Step, after_steps }
import ../marks { Alphabet, Mark }
import ../records { CustomerId }
import ../sample { sample_book }
import ../scheme { Kind }
import ../slow_models { Marked, marked_records, offices_reached }

fn rival_marks(all: Map<Int, Marked>, id: Int) -> List<Mark> {
  among = all[id].among else return []
  all.filter((other, it) => other != id and it.among == among).values().map(it => it.mark)
}

// The marks that a record's has to differ from. For a tin, that includes the numbers on other lids
// that would go to its office.
fn marks_in_the_way(book: Book, id: Int) -> List<Mark> {
  var marks = rival_marks(marked_records(book), id)
  office = book.customers.get(CustomerId(id))?.office else return marks
  for other, it in book.customers {
    paint = it.painted else continue
    if Int(other) != id and offices_reached(book, paint).has(office) { marks.push(paint.tin) }
  }

  marks
}

test "a mark that the book draws is the first that's free in its alphabet, for its own name" (
  scheme: List<(Kind, Alphabet)>,
  steps: List<Step>,
) {
  var book = sample_book()
  for kind in Kind.all { book.set_alphabet(kind, :initials) }
  for (kind, alphabet) in scheme { book.set_alphabet(kind, alphabet) }
  for step in steps {
    before = marked_records(book)
    book = after_steps(book, [step])
    if step is :pick_number(_, _) | :pick_mark(_, _) | :remark(_, _) { continue }
    after = marked_records(book)
    for id, it in after {
      if before.get(id)?.mark == it.mark { continue }

      // A joined round takes over a mark, which isn't drawn.
      if step is :join(_, _) and it.kind is :home_round | :office_round { continue }
      expect it.mark
        == book.scheme.alphabet(it.kind).first_free(it.name, marks_in_the_way(book, id))
    }
  }
}

// The old marks are still in the way as each is redrawn, so it may not be the very first.
test "a redraw gives every mark of its kind one of the alphabet's first few" (
  steps: List<Step>,
  kind: Kind,
  alphabet: Alphabet,
) {
  book = after_steps(sample_book(), steps + [:remark(kind, alphabet)])
  var first_by_name = Map<Text, List<Mark>>()
  for id, it in marked_records(book).filter((_, it) => it.kind == kind) {
    few = marks_in_the_way(book, id).size + 1
    edit first = first_by_name.get_or_insert(it.name, [])
    while first.size < few { first.push(alphabet.first_free(it.name, first)) }
    expect first[..few].has(it.mark)
  }
}
