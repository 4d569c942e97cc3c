// The places where tins part ways, and the one mark that's read at each.
import ./book { Book, is_legible }
import ./day { Day, Tin, go_together }
import ./lid { Slot }
import ./marks { Mark, look_alike }
import ./railway { leads }
import ./records { CarrierId, CustomerId, DoorId, RoundId, StationId, Trip }
import ./route { Ride, Route, is_unbroken }

part sorting/shared_piles
part sorting/turns
part sorting/parting
part sorting/sheets

// The tins on one station's platform that are bound for another, as in "Dadar platform, pile for
// Church Gate".
pub data StationPile { at: StationId, to: StationId }

fn pile_of(route: Route, ride: Ride) -> StationPile {
  StationPile { at: ride.hop.from, to: route.to.station }
}

// On a platform, tins go on by train or leave the station. A pile that several carriers share is
// then sorted into their crates. In the yard outside, tins are sorted into its rounds. Along the
// street they're left at doors, and in an office's lobby they go to their owners.
pub type Point =
  | platform(StationId)
  | shared_pile(StationPile)
  | yard(StationId)
  | street(RoundId)
  | lobby(DoorId)

pub type Way =
  | train(Ride)
  | by_round(StationPile)
  | exit
  | round(RoundId)
  | door(DoorId)
  | owner(CustomerId)

// Which way one tin goes at one point.
pub data Turn { at: Point, way: Way }

pub table slot_read(point: Point, trip: Trip) -> Slot {
  :platform(_)    | :out  => :office_station
  :shared_pile(_) | :out  => :office_round
  :yard(_)        | :out  => :office_round
  :street(_)      | :out  => :office
  :platform(_)    | :back => :home_station
  :shared_pile(_) | :back => :home_round
  :yard(_)        | :back => :home_round
  :street(_)      | :back => :home
  :lobby(_)       | _     => :tin
}

pub fn mark_read(tin: Tin, point: Point, trip: Trip) -> Mark? {
  (try tin.lid).mark(slot_read(point, trip))
}
