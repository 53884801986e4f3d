// A slow, plain model of the electricity, which follows the current from point to point. It knows
// nothing of nets, places or rectangles, and calls none of the library's code.

import /src/faults { Fault, FaultKind }
import /src/readings { Reading, Test }
import /src/wiring { Wiring }

// A step that a voltage can take, from the first point to the second.
type Step = (Text, Text)

// Returns the faults that README.md lists, part by part in the order of the description.
pub fn faults(wiring: Wiring) -> List<Fault> {
  var found = wiring.fuses.map(fuse => Fault { part: fuse.name, kind: :blown_fuse })
  found += wiring.wires.map(wire => Fault { part: wire.name, kind: :broken_wire })
  for connector in wiring.connectors {
    found.push(Fault { part: connector.name, kind: :unplugged })
    found += connector.pins.map(pin => Fault { part: pin.name, kind: :bad_pin })
  }

  found += wiring.loads.map(load => Fault { part: load.name, kind: :dead_load })
  for line in wiring.grid.columns + wiring.grid.rows {
    found += [FaultKind.dead_line, :grounded_line].map(kind => Fault { part: line.name, kind })
  }

  for switch in wiring.grid.switches {
    kinds = [FaultKind.stuck_open, :stuck_closed, :shorted_diode]
    found += kinds.map(kind => Fault { part: switch.name, kind })
  }

  found
}

pub fn is_possible(causes: [Fault]) -> Bool {
  not causes.any(cause => cause.kind == :stuck_open and is_at(causes, cause.part, :stuck_closed))
}

pub fn reading(wiring: Wiring, fault: Fault?, asked: Test) -> Reading {
  reading_together(wiring, listed(fault), asked)
}

pub fn reading_together(wiring: Wiring, causes: [Fault], asked: Test) -> Reading {
  steps = copper(wiring, causes)
  is_yes = match asked {
    :hold(held) => return :shows(scan(wiring, causes, held))
    :power_at(point) => spread(wiring.supplies, steps).has(point)
    :continuity(a, b) => spread([a], steps).has(b)
    :diode(number) => wiring.grid.switches.all(switch => {
      switch.number != number or not is_at(causes, switch.name, :shorted_diode)
    })
    :energize(name) => {
      load = wiring.loads.first_where(load => load.name == name) else panic("no such load")
      (high, low) = (spread(wiring.supplies, steps), spread([wiring.ground], steps))
      not is_at(causes, name, :dead_load)
        and ((high.has(load.from) and low.has(load.to))
          or (high.has(load.to) and low.has(load.from)))
    }
  }

  if is_yes { :yes } else { :no }
}

// Returns what a restorer reads who trusts a meter, which takes a working load for a wire.
pub fn real_reading(wiring: Wiring, fault: Fault?, asked: Test) -> Reading {
  is_yes = match asked {
    :continuity(a, b) => beeps(wiring, listed(fault), a, b)
    :power_at(point) => with_voltage(wiring, listed(fault)).has(point)
    else => return reading(wiring, fault, asked)
  }

  if is_yes { :yes } else { :no }
}

// Returns the points where a voltmeter finds power. It gets through loads, but not past ground.
pub fn with_voltage(wiring: Wiring, causes: [Fault]) -> Set<Text> {
  wires = copper(wiring, causes)
  grounded = spread([wiring.ground], wires)
  steps = wires + loads(wiring, causes)
  spread(wiring.supplies, steps.filter(((_, to)) => not grounded.has(to)))
}

pub fn beeps(wiring: Wiring, causes: [Fault], a: Text, b: Text) -> Bool {
  spread([a], copper(wiring, causes) + loads(wiring, causes)).has(b)
}

// Returns those of the tests whose answer the loads don't change, under any one fault or none.
pub fn unfoolable(wiring: Wiring, tests: [Test]) -> List<Test> {
  var found = fooled(wiring, [], tests)
  for fault in faults(wiring) { found.add_all(fooled(wiring, [fault], tests)) }
  tests.filter(asked => not found.has(asked))
}

fn fooled(wiring: Wiring, causes: [Fault], tests: [Test]) -> Set<Test> {
  steps = copper(wiring, causes)
  ideal = with_continuity(tests, steps)
  var found = with_continuity(tests, steps + loads(wiring, causes)).difference(ideal)
  seem_live = with_voltage(wiring, causes).difference(spread(wiring.supplies, steps))
  found.extend(seem_live.map(point => Test.power_at(point)))
  found
}

fn with_continuity(tests: [Test], steps: [Step]) -> Set<Test> {
  var reaches = List<Set<Text>>(), found = Set<Test>()
  for asked in tests {
    :continuity(a, b) = asked else continue
    if not reaches.any(reach => reach.has(a)) { reaches.push(spread([a], steps)) }
    if reaches.any(reach => reach.has(a) and reach.has(b)) { found.add(asked) }
  }

  found
}

// Returns the points that are wired to any of these in a sound machine.
pub fn wired_to(wiring: Wiring, starts: [Text]) -> Set<Text> { spread(starts, copper(wiring, [])) }

fn listed(fault: Fault?) -> List<Fault> {
  if fault is some(cause) { [cause] } else { [] }
}

fn is_at(causes: [Fault], part: Str, kind: FaultKind) -> Bool { causes.has(Fault { part, kind }) }

fn copper(wiring: Wiring, causes: [Fault]) -> List<Step> {
  var links = wiring.fuses.filter(fuse => not is_at(causes, fuse.name, :blown_fuse))
  links += wiring.wires.filter(wire => not is_at(causes, wire.name, :broken_wire))
  for connector in wiring.connectors {
    if is_at(causes, connector.name, :unplugged) { continue }
    links += connector.pins.filter(pin => not is_at(causes, pin.name, :bad_pin))
  }

  var steps = List<Step>()
  for link in links { steps += [(link.from, link.to), (link.to, link.from)] }
  for line in wiring.grid.columns + wiring.grid.rows {
    if is_at(causes, line.name, :grounded_line) {
      steps += [(line.point, wiring.ground), (wiring.ground, line.point)]
    }
  }

  steps
}

fn loads(wiring: Wiring, causes: [Fault]) -> List<Step> {
  working = wiring.loads.filter(load => not is_at(causes, load.name, :dead_load))
  working.flat_map(load => [(load.from, load.to), (load.to, load.from)])
}

fn spread(starts: [Text], steps: [Step]) -> Set<Text> {
  var reached = Set.of(starts)
  loop {
    size = reached.size
    for (from, to) in steps {
      if reached.has(from) { reached.add(to) }
    }

    if reached.size == size { return reached }
  }
}

// Does what the board does: pulls each column low in turn, and reads the rows.
fn scan(wiring: Wiring, causes: [Fault], held: [Int]) -> List<Int> {
  grid = wiring.grid
  var steps = copper(wiring, causes), shown = List<Int>()
  if grid.power is some(point) and not spread(wiring.supplies, steps).has(point) { return [] }

  for switch in grid.switches {
    var is_closed = switch.is_closed_at_rest
    if held.has(switch.number) { is_closed = not is_closed }
    if is_at(causes, switch.name, :stuck_closed) { is_closed = true }
    if not is_closed or is_at(causes, switch.name, :stuck_open) { continue }
    steps.push((switch.column_side, switch.row_side))
    if is_at(causes, switch.name, :shorted_diode) {
      steps.push((switch.row_side, switch.column_side))
    }
  }

  sound = copper(wiring, [])
  rows = grid.rows.map(row => (row, spread([row.point], sound)))
  for column in grid.columns {
    var pulled_low: List<Text> = [wiring.ground]
    if not is_at(causes, column.name, :dead_line) { pulled_low.push(column.point) }
    (low, on_column) = (spread(pulled_low, steps), spread([column.point], sound))

    for (row, on_row) in rows {
      if not low.has(row.point) or is_at(causes, row.name, :dead_line) { continue }
      for switch in grid.switches {
        if on_column.has(switch.column_side) and on_row.has(switch.row_side) {
          shown.push(switch.number)
        }
      }
    }
  }

  shown.sorted()
}
