import json
import ./day { Status }
import ./drawn_steps { Step, after_steps, shared_book }
import ./lid { Lid }

// Each tin's code, and then its trains on both trips, or else why it isn't travelling.
fn itineraries(book: Book) -> List<(Lid?, List<Hop>, Status?)> {
  Day(book).tins.map(tin => match tin.status {
    :travelling(out, back) => (tin.lid, (out.rides + back.rides).map(ride => ride.hop), none)
    else => (tin.lid, [], tin.status)
  })
}

test "giving out crates changes no code, no flag and no tin's trains" (
  steps: List<Step>,
  gifts: List<(u8, u8, u8)>,
) {
  before = after_steps(shared_book(), steps)
  after =
    after_steps(before, gifts.map(((train, round, carrier)) => Step.give(train, round, carrier)))
  expect itineraries(after) == itineraries(before)
}

test "marking someone away and back leaves everything as it was" (steps: List<Step>, n: u8) {
  before = after_steps(shared_book(), steps + [:away(n, false)])
  after = after_steps(before, [:away(n, true), :away(n, false)])
  expect json.encode(after) == json.encode(before) and Day(after) == Day(before)
}
