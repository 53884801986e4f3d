// Makes machines with branches, loops, shared connectors and gaps in their grids. None, some or all
// of their switches are closed at rest.

import random { Rng }
import /src/faults { Fault }
import /src/readings { Test }
import /src/wiring { Connector, Line, Link, Switch, Wiring }
import ./model

// It has up to `most` each of supplies, connectors, loads, columns, rows and points along a wire.
pub type RandomMachine {
  pub readonly wiring: Wiring,
  most: Size,
  points: List<Text> = [],
  rng: Rng,
}

pub fn RandomMachine.new(seed: u64, most: Size = 3) -> RandomMachine {
  connectors = List.filled_by(most, i => Connector { name: "J{i}", pins: [] })
  wiring = Wiring { ground: "ground", connectors }
  var made = RandomMachine { wiring, most, rng: random.new(seed) }
  made.add_power()
  made.add_grid()
  made.wiring.connectors.retain(connector => not connector.pins.is_empty())
  made
}

// It has several loads, one connector and no grid, so that a voltmeter can often be fooled.
pub fn RandomMachine.with_one_plug(seed: u64) -> RandomMachine {
  wiring = Wiring { ground: "ground", connectors: [Connector { name: "J0", pins: [] }] }
  var made = RandomMachine { wiring, most: 5, rng: random.new(seed) }
  made.add_power()
  made.wiring.connectors.retain(connector => not connector.pins.is_empty())
  made
}

pub fn RandomMachine.below(edit self, limit: Size) -> Int { @rng.below(limit) }

// Returns any test that can be done on this machine.
pub fn RandomMachine.any_test(edit self) -> Test {
  switches = @wiring.grid.switches
  match @below(8) {
    0 => :power_at(@any_point())
    1 | 2 => :continuity(@any_point(), @any_point())
    3 => :energize(@pick(@wiring.loads).name)
    4 if not switches.is_empty() => :diode(@pick(switches).number)
    else => @any_hold()
  }
}

pub fn RandomMachine.any_point(edit self) -> Text { @pick(@points) }

// Returns a test that holds none, a few or most of the switches.
pub fn RandomMachine.any_hold(edit self) -> Test {
  share = @below(4)
  :hold(@wiring.grid.switches.map(switch => switch.number).filter(_ => @below(4) < share))
}

// Returns up to this many faults that can go together. Those of the grid interact the most, so
// they're drawn more often.
pub fn RandomMachine.any_combination(edit self, most: Size) -> List<Fault> {
  all = model.faults(@wiring)
  in_grid = all.filter(fault => fault.kind is :stuck_closed | :shorted_diode | :grounded_line)
  var causes = List<Fault>()
  for _ in 0..most {
    cause = if @below(3) == 0 { @pick(in_grid) } else { @pick(all) }
    if model.is_possible(causes + [cause]) { causes.push_unique(cause) }
  }

  causes
}

pub fn RandomMachine.pick<T: Copy + Owned>(edit self, choices: [T]) -> T {
  choices[@below(choices.size)]
}

fn RandomMachine.add_power(edit self) {
  grounded = @add_net("ground")
  supplies = List.filled_by(1 + @below(@most), i => "supply {i}")
  powered = supplies.flat_map(supply => @add_net(supply))
  @wiring.supplies = supplies
  if powered.size > 1 and @below(4) == 0 { @add_link(powered[0], @pick(powered[1..])) }

  if @below(4) > 0 { @wiring.grid.power = @pick(powered) }

  for i in 0..=@below(@most) {
    var from = @pick(powered), to = @pick(grounded)
    if @below(2) == 0 { swap(edit from, edit to) }
    @wiring.loads.push(Link { name: "load {i}", from, to })
  }
}

fn RandomMachine.add_grid(edit self) {
  columns = List.filled_by(1 + @below(@most), i => @add_net("c{i}"))
  rows = List.filled_by(1 + @below(@most), i => @add_net("r{i}"))
  @wiring.grid.columns = columns.map(net => Line { name: "line {net[0]}", point: net[0] })
  @wiring.grid.rows = rows.map(net => Line { name: "line {net[0]}", point: net[0] })

  gaps_in_five = @pick([0, 1, 1, 2, 3])
  closed_in_four = @pick([0, 0, 1, 1, 2, 4])
  for c, column in columns {
    for r, row in rows {
      if @below(5) < gaps_in_five { continue }
      number = @most * r - c  // The numbers aren't in the order of the list, and may be negative.
      (column_side, row_side) = (@pick(column), @pick(row))
      (name, is_closed_at_rest) = ("switch {number}", @below(4) < closed_in_four)
      @wiring.grid.switches.push(Switch { number, name, column_side, row_side, is_closed_at_rest })
    }
  }
}

// Adds points that are all joined to a root, and returns them with the root first.
fn RandomMachine.add_net(edit self, root: Str) -> List<Text> {
  var net: List<Text> = [root]
  for i in 0..@below(@most + 1) {
    point = "{root}.{i}"
    @add_link(@pick(net), point)
    if @below(4) == 0 { @add_link(point, @pick(net)) }
    net.push(point)
  }

  @points.extend(net)
  net
}

fn RandomMachine.add_link(edit self, from: Str, to: Str) {
  count = @wiring.fuses.size + @wiring.wires.size + @wiring.connectors.sum(plug => plug.pins.size)
  link = Link { name: "link {count}", from, to }
  match @below(4) {
    0 => @wiring.fuses.push(link)
    1 => @wiring.wires.push(link)
    else => {
      at = @below(@wiring.connectors.size)
      @wiring.connectors[at].pins.push(link)
    }
  }
}
