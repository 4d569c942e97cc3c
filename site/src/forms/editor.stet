// Which form is open. Any screen can open one, and the layout draws it.
import ../rules/book { Book }
import ../rules/records { CarrierId, CustomerId, DoorId, RoundId, Side, StationId, TrainId }
import ../rules/scheme { Kind }

// An id of none is for a new record. A new door starts out on `round`.
pub type Editor =
  | customer(CustomerId?)
  | carrier(CarrierId?)
  | round(id: RoundId?, side: Side)
  | divide(RoundId)
  | join(RoundId)
  | train(TrainId?)
  | station(StationId?)
  | door(id: DoorId?, side: Side, round: RoundId?)
  | alphabet(Kind)
  | replace(question: Text, book: Book)

pub var current: Editor? = none

pub fn open(editor: Editor) { @current = editor }

pub fn close() { @current = none }
