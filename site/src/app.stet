// Lunch Tin Code Book. The rules are in rules/, the book that's open is in state.stet, and each
// screen gives its own address.
import calls { CallError }
import widgets/dialog
import ./layout { Layout }
import ./rules/change
import ./rules/overlap
import ./screens/carriers
import ./screens/repaint
import ./screens/rounds
import ./screens/scheme
import ./screens/stations
import ./screens/tin
import ./screens/tins
import ./screens/today
import ./state

// Only these save the book, so no screen can go round `changed` and its claims.
claim never uses Storage.set except [state.make, state.undo, state.redo, state.discard_unreadable]

// The text of a book that can't be read is only discarded once the organizer has said yes.
claim before state.discard_unreadable(_) { dialog.confirm returned true }

// Nor can one make a change without saying which book it had seen.
claim never uses change.changed except [overlap.changed_since]

view Missing(_: CallError) at else in Layout {
  <title>"Not in the book"</title>
  <h1>"That page isn't in the book"</h1>
  <p><a href="/">"Go to today's page"</a></p>
}
