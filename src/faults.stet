// The single faults that the library considers.

pub type FaultKind =
  | blown_fuse
  | broken_wire
  // None of the connector's pins makes contact.
  | unplugged
  | bad_pin
  | dead_load

// One thing wrong with one part, which has the name that the wiring gave it.
pub data Fault { part: Text, kind: FaultKind }
