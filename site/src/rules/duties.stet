// What a carrier has to do with one trip of a round or a train.
import ./book { Book }
import ./records { CarrierId, Crew, RoundId, Shares, Trip }

pub type Role = own | covering | reserve

// `lead` is being in charge, or standing by to be.
pub type Duty = lead | crates(List<RoundId>)

// A carrier's own work is any list that he's first on, and the crates that he has been given. He
// covers what he has today for someone who's away, and is in reserve if he has neither. A street
// round has no shares.
pub fn duty(
  book: Book,
  crew: Crew,
  shares: Shares,
  trip: Trip,
  id: CarrierId,
  role: Role,
) -> Duty? {
  if not crew.on(trip).has(id) { return none }
  is_first = book.remaining(crew).on(trip).first() == id
  is_in_charge = book.in_charge(crew, trip) == id
  given = book.remaining_shares(shares, crew).on(trip)
  his = given.filter((_, carrier) => carrier == id).keys()
  left = given.filter((_, carrier) => not book.is_at_work(carrier)).keys()
  match role {
    :own if is_first => :lead
    :own if not his.is_empty() => :crates(his)
    :covering if is_in_charge and not is_first => :lead
    :covering if is_in_charge and not left.is_empty() => :crates(left)
    :reserve if not is_first and not is_in_charge and his.is_empty() => :lead
    else => none
  }
}
