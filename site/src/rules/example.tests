import ./day { Day }
import ./loads
import ./repaint

test "the example has one flagged tin, two lids to repaint and one carrier with too much" {
  day = Day(example_book())
  flagged = day.tins.filter(tin => tin.status is :flagged(_, _))
  expect flagged.map(tin => tin.customer.name) == ["Devika Sen"]
  expect repaint.repaints(day).size == 2
  overloaded = loads.loads(day).filter(load => load.is_over())
  expect overloaded.map(load => day.book.carriers[load.carrier].name) == ["Ganpat Medge"]
}
