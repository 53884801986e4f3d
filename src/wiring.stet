// A machine as its restorer describes it. Parts run between points, such as lugs and splices. A
// point needs no declaration: parts that give the same name to an end meet there.

// A part with two ends. It doesn't matter which end is which.
pub data Link { name: Text, from: Text, to: Text }

// A plug and its socket. Each pin links a point on one side to a point on the other.
pub data Connector { name: Text, pins: List<Link> }

// A column's driver or a row's receiver on the board, and the point where its wire begins.
pub data Line { name: Text, point: Text }

// A switch and its diode. The wires that its sides are joined to give its place in the grid.
pub data Switch {
  // What the machine's switch test calls it.
  number: Int,
  name: Text,
  column_side: Text,
  row_side: Text,
  // It conducts until it's operated, as an opto does until a ball blocks it.
  is_closed_at_rest: Bool = false,
}

// The board pulls each column low in turn, and sees which rows follow it.
pub data Grid {
  // The point that has to have power for the board to read any switch, if that's described.
  power: Text? = none,
  columns: List<Line> = [],
  rows: List<Line> = [],
  switches: List<Switch> = [],
}

// All of a machine. Every part, including each pin, needs a name of its own.
pub data Wiring {
  // The point that current returns to.
  ground: Text,
  // The points that power comes from.
  supplies: List<Text> = [],
  fuses: List<Link> = [],
  // A shared wire is one link for each stretch between two points, since each can break.
  wires: List<Link> = [],
  connectors: List<Connector> = [],
  // Lamps, coils and motors, which work with power at one end and ground at the other.
  loads: List<Link> = [],
  grid: Grid = Grid {},
}

// What's wrong with a description.
pub type WiringProblem =
  | blank_name
  | repeated_name(Text)
  // Both ends of this part are at one point.
  | same_ends(Text)
  // This connector has no pins.
  | no_pins(Text)
  // These two points or lines are wired straight to each other, and have to be apart.
  | short_circuit(Text, Text)
  // This load wouldn't work even in a sound machine.
  | unwired_load(Text)
  // No supply reaches this point, which powers the grid.
  | unpowered_grid(Text)
  | repeated_number(Int)
  // This switch doesn't have a column on its column side and a row on its row side.
  | unwired_switch(Text)
  // These two switches have the same column and row, so the machine couldn't tell them apart.
  | same_place(Text, Text)

WiringProblem is Shown {
  fn text(self) -> Text { @message() }
}

// Returns the problem in words, for the restorer.
export fn WiringProblem.message(self) -> Text {
  match self {
    :blank_name => "a part or a point has no name"
    :repeated_name(name) => "two parts are named {name}"
    :same_ends(name) => "both ends of {name} are at the same point"
    :no_pins(name) => "{name} has no pins"
    :short_circuit(a, b) => "{a} is wired straight to {b}"
    :unwired_load(name) => "{name} isn't wired between a supply and ground"
    :unpowered_grid(point) => "no supply reaches {point}, which powers the switch grid"
    :repeated_number(number) => "two switches have the number {number}"
    :unwired_switch(name) => "{name} isn't wired from a column to a row"
    :same_place(a, b) => "{a} and {b} have the same column and row"
  }
}
