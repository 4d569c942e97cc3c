// Which form is open. Any screen can open one, and the layout draws it.
import ../rules/book { Book }
import ../rules/overlap { Pick, Seen, likeness }
import ../rules/records { CarrierId, CustomerId, DoorId, RoundId, Side, StationId, TrainId }
import ../rules/scheme { Kind }
import ../state

// An id of none is for a new record. A new door starts out on `round`.
pub type Editor =
  | customer(CustomerId?)
  | carrier(CarrierId?)
  | round(id: RoundId?, side: Side)
  | divide(RoundId)
  | join(RoundId)
  | train(TrainId?)
  | station(StationId?)
  | door(id: DoorId?, side: Side, round: RoundId?)
  | alphabet(Kind)
  | replace(question: Text, book: Book)

pub var current: Editor? = none
pub var seen = Seen { book: Book() }

pub fn open(editor: Editor) { (@current, @seen) = (editor, Seen { book: state.book }) }

// A field calls this as a record is picked in it, and PickSelect does so for any select. A record
// that isn't noted has to be as it was when the form opened. picking.tests tries every field.
pub fn note(pick: Pick) { @seen.picks[pick] = likeness(state.book, pick) }

pub fn close() { @current = none }
