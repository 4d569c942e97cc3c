// Which form is open. Any screen can open one, and the layout draws it.
import ../rules/records { CarrierId, CustomerId }

pub type Editor = customer(CustomerId?) | carrier(CarrierId?)

pub var current: Editor? = none

pub fn open(editor: Editor) { @current = editor }

pub fn close() { @current = none }
