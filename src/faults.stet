// The single faults that the library considers.

pub type FaultKind =
  | blown_fuse
  | broken_wire
  // None of the connector's pins makes contact.
  | unplugged
  | bad_pin
  | dead_load
  // The switch never conducts. An open diode is the same.
  | stuck_open
  | stuck_closed
  // The switch's diode conducts both ways.
  | shorted_diode
  // The board doesn't drive this column, or doesn't read this row.
  | dead_line
  // This column or row is shorted to ground. With one fault, that may be anywhere along its wire.
  // With several, it's at the point where the line begins on the board.
  | grounded_line

// What a fault gives the current.
pub type Paths = more | fewer

pub fn FaultKind.paths(self) -> Paths {
  match self {
    :stuck_closed | :shorted_diode | :grounded_line => :more
    :blown_fuse | :broken_wire | :unplugged | :bad_pin | :dead_load | :stuck_open | :dead_line =>
      :fewer
  }
}

// One thing wrong with one part, which has the name that the wiring gave it.
pub data Fault { part: Text, kind: FaultKind }

// Returns whether a machine's one fault, if any, is of this kind and in this part.
pub fn has(fault: Fault?, part: Str, kind: FaultKind) -> Bool {
  fault is some(cause) and cause.kind == kind and cause.part == part
}

// Any two faults can go together, except one switch stuck both open and closed.
pub fn Fault.rules_out(self, other: Fault) -> Bool {
  @part == other.part
    and (@kind, other.kind) is (:stuck_open, :stuck_closed) | (:stuck_closed, :stuck_open)
}
